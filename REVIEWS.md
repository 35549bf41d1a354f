# Reviews

The five numbered bugs below have been fixed. The cases for the owner to decide are still open.

## 2027-01-09, at 150cb5e

I read all the code but its tests and styles, and used the built page in Chromium. It agreed with a
model of my own on 179 drawn conversions: their blends, decisions, plain and starred lists, and CSV.
Nothing went wrong with two editions of 70,000 codes, 660 blends, a merger of 7,778 codes, two tabs,
full storage, a saved file cut short, or Save work, Start over and Open work with 17 MB.

I found three bugs. Each gives a finished list that's wrong, with no error or warning.

### 1. A heading with nothing indented under it passes for a patient's code, and hides its range

The old edition indents only its dotted codes. The new one is the same, with `D21 Dull` at the end,
and the table is `D20 -> D20, D21`.

    D10-D11 Honey blood
    D10 Young
      D10.0 Mild
    D11 Old
      D11.0 Mild
    D20 Sharp

- **Right:** the list `D10-D11` takes in D10.0 and D11.0, and `D* except D10-D11` takes them out, or
  else there's an error. README.md says that this is a range, and that a line that could be read in two
  ways stops the conversion. With no indents, the same tree is refused. The ticket about headings
  (1f5a011) left indented trees as they were, but called this answer wrong in a flat one.
- **Seen:** `D10-D11` gives the list `D10-D11`, with or without stars, which catches no patient. The
  report's only row is "Carried over: D10-D11 Honey blood". `D* except D10-D11` gives D10.0, D11.0, D20
  and D21, so it catches both codes that were excepted.
- It also hides a blend. With the old tree as both editions and the table `D20 -> D20, D10.0`, the list
  `D10 to D11` waits for a decision, and `D10-D11` is finished with no question.

### 2. A typed row that wraps after a comma loses a link, and hides a blend

The old edition is the branch A, with `A1 Ague` and `A2 Fever`. The new one is the branch A, with
`A2 Fever` and `A3 Rash`. The table is:

    A1 -> A3,
          A2
    A2 -> A2

- **Right:** the list `A1` waits for a decision on A2, as it does when the first row is on one line, or
  else the table has an error. SPEC.md says that a blend always requires a decision, and README.md
  that a line that could be read in two ways stops the conversion. A list's exceptions are refused
  when they wrap like this.
- **Seen:** the list `A1` gives `A3`, and A1 is "Carried over", though its patients who are now coded
  A2 are missed. The list `A2` gives `A2`, and the report doesn't say that it now catches A1's.

### 3. Indenting K1, K2 and K10 under one top line doesn't help if that line begins with "Code"

The new edition is the branch N, with N1, N2 and N10. The table is `K2 -> N2` and `K10 -> N10`, the
list is `K1`, and the old edition is:

    Code Label
      K1 Ague
      K2 Fever
      K10 Rash

- **Right:** nothing is approved, and K1 is reported as having no successor, as it is when the top line
  is `K Label`. README.md says that such codes stay leaves when they're indented under one top line,
  and that a tree is nested by spelling only if nothing is indented.
- **Seen:** the list is `N10`, and the report's only row is "Carried over: K10 Rash". K1 is dropped
  without a word, which SPEC.md rules out.

### For the owner to decide

I saw each of these too. They follow README.md, but could hurt a user, and none has a warning.

- **One stray indent, in codes with no dots.** The tree is A00, A000, A001, A01 and A010, with a space
  before the last. `A* except A00` then keeps A000 and A001. Without the space it takes them out. Only
  dotted codes are checked for this.
- **A shortened range, where chapters are numbered.** With chapters 3 and 4, and 250.0 in chapter 3,
  `250.0-4` runs to the end of chapter 4, and not to 250.4. Expand does show that.
- **An empty old cell that means "as above".** In a published table with the rows `A1,N1`, `,N2` and
  `A2,N2`, the list `A2` gives N2 with no question.
- **A table that's cut short** reads as one of changes only. The codes whose rows are lost can't make a
  blend, and an excluded one shows only as "No successor, not on the list".
- **Stars on part of an edition.** With only K1, K1.0 and K1.1 pasted, the list is `K1*`, which would
  catch K10 in the engine. The page doesn't say to paste the whole edition.
- **The CSV doesn't say that a decision has lapsed,** though the list does. A code whose successor was
  left out, and has gone back in, is just "Carried over".
- **`5-8.*`,** pasted back as a list, also takes in the codes 5 and 8.
- **Limits that the owner has let stand (50bb49c).** In a flat tree, the list `K1` becomes K10's
  successor, and K1 is never reported. `A9-B1` misses A10 and A11. With no D14, `D* except D10-D14`
  keeps D10.0. The CSV leaves MAR1 unmarked, though I had no Excel to open it in.

## 2027-01-09, at 2ce5c50

The code is the same as above, so I looked elsewhere, in the built page in Chromium. Nothing went wrong
with a paste that holds a picture as well as cells, typing with a second tab open, a frozen tab, the
Back button, or editions that were replaced or undone while each stage was showing. Nor did it with
columns that come and go, searching the report, deciding far down 400 blends, a 70,000-line file in the
wrong box, or a phone's width. 2,400 drawn sets of inputs, with odd codes and characters, gave no crash,
and 812 of them reached a finished list. I didn't check those lists against a model.

I found two more bugs.

### 1. Two old codes in a typed row's first cell are read as one old code and its successor

The old edition is the branch A, with `A1 Ague`, `A2 Fever` and `A3 Rash`. The new one is the branch A,
with `A2 Fever`, `A3 Rash` and `A4 Chill`. The table is one row of a spreadsheet, read as Typed, and
its first cell holds both A1 and A2.

- **Right:** an error, as for `"A1, A2",A4`, which gets "The first cell has several codes". Or else
  both codes are old ones, as they are when the table is read as Published. The page says that columns
  from a spreadsheet work, and README.md that a line that could be read in two ways stops the
  conversion.
- **Seen, with an empty second cell,** which retires both codes. The row is `"A1, A2",` or `A1, A2` and
  a tab. The list `A1, A2` gives `A2`, and both are "Carried over", with no warning. SPEC.md says that
  a code with no successor is reported. With `none` in that cell, the row is refused.
- **Seen, with A4 in the second cell,** in a CSV that needs no quotation marks there. The row is
  `A1, A2;A4` or `A1; A2,A4`. The list `A1` asks only about A2. Once that's left out, the list is `A4`,
  which also stands for the excluded A2. That blend is never asked about, and the report has no row
  for A2. With `A1, A2 -> A4`, A4 waits.

### 2. A long list of wildcards freezes the page at every key

Both editions have 26 chapters and 7,000 branches, named like A001, with ten leaves each. The table is
`A000.0 -> A000.0`, and the list names every second branch. I tick Stars for branches, download the
list, which has 3,500 stars, and open it as the code list. Then I type `A000.1` on a new line.

- **Right:** a few seconds at most. With the same branches named plainly, those seven keys took 2.5
  seconds. README.md says that a starred list can be pasted back in, and gives a time only for 100
  wildcards.
- **Seen:** opening the list froze the tab for 33 seconds, and the seven keys for 176. Each reload on
  that rule then took about 24. With 500 wildcards, each key took 3 seconds.

### For the owner to decide

I saw each of these too. They follow README.md or it's silent on them, and none has a warning.

- **One indent too many, even among dotted codes.** With K1.1, K1.2 and K1.3 under K1, one more space
  before the old K1.2 makes K1.1 a branch. If K1.1 has no row, the list `K1` gives K1.2 and K1.3, and
  K1.1 is never reported. **The Tab key can do this.** It indents in every box of text and doesn't move
  on, and the page doesn't say to press Escape first.
- **Exceptions that go on at the same indent.** I type `K10`, an indented `except K10.1`, Enter and
  `K10.2`. The box indents that last line to match, and K10.2 stays on the list.
- **A list that wraps before its exceptions.** `K10,` and then `K11 except *.9` keeps K10.9. Only a
  comma after the exceptions is refused.
- **A label that wraps, with no quotation marks.** In the new edition, `N1 Ague with` is followed by an
  indented `rash`. The published row `A1,N1` then gives the list `rash`, and A1 is "Carried over".
- **A tree that's indented only one level.** With E11.2 and E11.21 side by side under E11,
  `E11 except E11.2` keeps E11.21. With no indents, it would go under E11.2.
- **A browser that's killed keeps only part of the work.** I opened saved work, made a decision, and
  killed Chromium 20 seconds later. It came back with the opened table, but with the rules from before,
  and without the decision. Stet's guide says that a minute of such saves can be undone.
- **A double click on Forget** forgets two lapsed decisions, since the next moves under the pointer.
  There's no Undo, and the list's comments then name neither.
