# Reviews

## 2027-01-09, at 150cb5e

I read all the code but its tests and styles, and used the built page in Chromium. It agreed with a
model of my own on 179 drawn conversions: their blends, decisions, plain and starred lists, and CSV.
Nothing went wrong with two editions of 70,000 codes, 660 blends, a merger of 7,778 codes, two tabs,
full storage, a saved file cut short, or Save work, Start over and Open work with 17 MB.

I found three bugs. Each gives a finished list that's wrong, with no error or warning.

### 1. A heading with nothing indented under it passes for a patient's code, and hides its range

The old edition indents only its dotted codes. The new one is the same, with `D21 Dull` at the end,
and the table is `D20 -> D20, D21`.

    D10-D11 Honey blood
    D10 Young
      D10.0 Mild
    D11 Old
      D11.0 Mild
    D20 Sharp

- **Right:** the list `D10-D11` takes in D10.0 and D11.0, and `D* except D10-D11` takes them out, or
  else there's an error. README.md says that this is a range, and that a line that could be read in two
  ways stops the conversion. With no indents, the same tree is refused. The ticket about headings
  (1f5a011) left indented trees as they were, but called this answer wrong in a flat one.
- **Seen:** `D10-D11` gives the list `D10-D11`, with or without stars, which catches no patient. The
  report's only row is "Carried over: D10-D11 Honey blood". `D* except D10-D11` gives D10.0, D11.0, D20
  and D21, so it catches both codes that were excepted.
- It also hides a blend. With the old tree as both editions and the table `D20 -> D20, D10.0`, the list
  `D10 to D11` waits for a decision, and `D10-D11` is finished with no question.

### 2. A typed row that wraps after a comma loses a link, and hides a blend

The old edition is the branch A, with `A1 Ague` and `A2 Fever`. The new one is the branch A, with
`A2 Fever` and `A3 Rash`. The table is:

    A1 -> A3,
          A2
    A2 -> A2

- **Right:** the list `A1` waits for a decision on A2, as it does when the first row is on one line, or
  else the table has an error. SPEC.md says that a blend always requires a decision, and README.md
  that a line that could be read in two ways stops the conversion. A list's exceptions are refused
  when they wrap like this.
- **Seen:** the list `A1` gives `A3`, and A1 is "Carried over", though its patients who are now coded
  A2 are missed. The list `A2` gives `A2`, and the report doesn't say that it now catches A1's.

### 3. Indenting K1, K2 and K10 under one top line doesn't help if that line begins with "Code"

The new edition is the branch N, with N1, N2 and N10. The table is `K2 -> N2` and `K10 -> N10`, the
list is `K1`, and the old edition is:

    Code Label
      K1 Ague
      K2 Fever
      K10 Rash

- **Right:** nothing is approved, and K1 is reported as having no successor, as it is when the top line
  is `K Label`. README.md says that such codes stay leaves when they're indented under one top line,
  and that a tree is nested by spelling only if nothing is indented.
- **Seen:** the list is `N10`, and the report's only row is "Carried over: K10 Rash". K1 is dropped
  without a word, which SPEC.md rules out.

### For the owner to decide

I saw each of these too. They follow README.md, but could hurt a user, and none has a warning.

- **One stray indent, in codes with no dots.** The tree is A00, A000, A001, A01 and A010, with a space
  before the last. `A* except A00` then keeps A000 and A001. Without the space it takes them out. Only
  dotted codes are checked for this.
- **A shortened range, where chapters are numbered.** With chapters 3 and 4, and 250.0 in chapter 3,
  `250.0-4` runs to the end of chapter 4, and not to 250.4. Expand does show that.
- **An empty old cell that means "as above".** In a published table with the rows `A1,N1`, `,N2` and
  `A2,N2`, the list `A2` gives N2 with no question.
- **A table that's cut short** reads as one of changes only. The codes whose rows are lost can't make a
  blend, and an excluded one shows only as "No successor, not on the list".
- **Stars on part of an edition.** With only K1, K1.0 and K1.1 pasted, the list is `K1*`, which would
  catch K10 in the engine. The page doesn't say to paste the whole edition.
- **The CSV doesn't say that a decision has lapsed,** though the list does. A code whose successor was
  left out, and has gone back in, is just "Carried over".
- **`5-8.*`,** pasted back as a list, also takes in the codes 5 and 8.
- **Limits that the owner has let stand (50bb49c).** In a flat tree, the list `K1` becomes K10's
  successor, and K1 is never reported. `A9-B1` misses A10 and A11. With no D14, `D* except D10-D14`
  keeps D10.0. The CSV leaves MAR1 unmarked, though I had no Excel to open it in.
