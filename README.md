# Code Lists to New Edition

A hospital rule, such as an alert, picks out its patients by a list of classification codes. When the
classification is revised, some of those codes are split, merged or retired. This web page carries the
list into the new edition, and asks you to decide wherever that would change what the rule means. It has
no server, so what you paste stays in your browser.

To start it, run `stet run --watch` in this folder, and open http://127.0.0.1:8080. You need Stet, and
Node 22.15 or later. The page opens with an example in which every code and illness is invented. Stet's
pages are experimental, and this one has only been tried in Chromium.

## Converting a list

Press **Start over** and choose **With a blank page**. Name the rule `Fever alert`, and paste this into
**Code list**:

```
A except A3
```

Paste this into **Old edition**. Its indents put four codes under the branch A.

```
A Fevers
  A1 Marsh ague
  A2 Lantern fever
  A3 Suspected lantern fever
  A4 Mill fever
```

Paste this into **New edition**:

```
N Fevers
  N1 Three-day ague
  N2 Four-day ague
  N3 Lantern fever, proven or suspected
  N4 Tonic fever
```

Paste this into **Link table**. It says that A1 was split, that A2 and A3 were merged, and that A4 was
retired.

```
A1 -> N1, N2
A2, A3 -> N3
A4 -> none
```

Then press **Next** to go through the other stages.

1. **Expand** shows what each line of the list takes in, which here is A1, A2 and A4.
2. **Translate** draws every split, merger and blend. A *blend* is a new code that comes both from a
   code on the list and from one that isn't, as N3 does from A2 and A3.
3. **Decide** asks about each blend. Including N3 widens the rule to suspected cases, and leaving it out
   narrows the rule, which then misses lantern fever. Choose to **include** it.
4. **Result** has the compact list and the change report, to copy or download. This is the list:

```
# Fever alert
N except N4  # Fevers
# No successor, so not covered: A4 Mill fever
```

The report says that A4 has no successor, that A3 is now caught too, and that A1 and A2 are carried
over. If you leave N3 out instead, the list has just N1 and N2.

## What is proved, in short

These three rules are proved for every input:

- The compact list expands to exactly the approved codes.
- A new code that combines included and excluded old codes always requires a decision.
- An old code with no successor is reported, and never silently dropped.

It's also proved that the rule widens or narrows only where you chose that, or where a code has no
successor, and that the report says what really becomes of each old code.

**The proofs start from your text as the page has read it.** Most of that reading is only tested, and so
are drawing the page, saving, and writing the report's files. If the page misreads a tree, a list or a
row, the result can be wrong though every proof holds, so look at Expand and Translate. The finished
list's text is read back and checked on every call. [Proofs and tests](#proofs-and-tests) has the
details, and [Limits](#limits) has slips that get no warning.

## The rules

Only the *leaves* of a tree are codes that a patient can have, and a *branch* stands for its leaves.
Every old code that isn't on the list is *excluded*, whether or not an `except` names it.

Nothing is guessed. An unknown code, or a line that could be read in two ways, is an error, and an error
in any input holds the result back. Capitals matter, and so do dots, unless a published table ignores
them. A no-break space counts as a space. You can paste each input or drop a file on it, and it shows
its first eight problems and counts the rest.

### The list

| In a list | Means |
|-|-|
| `FV10.1, FV12` | A code, and a whole branch |
| `FV11.0-FV11.2`, `FV10 to FV12`, `FV10.x-FV12.x` | A range, in the tree's order |
| `FV1*`, `FV1%`, `FV10.x`, `FV1?.0` | Any run of characters, or any one |
| `FV10 except FV10.8, FV10.9` | Exceptions to this line |
| `except FV10.8` | Exceptions to all the lines above |
| `# Side rooms` | A comment |

- **Exceptions** end with their line, so a comma after the last one, or at the start of the next line,
  is an error. So is indenting the next line of codes further, unless it begins with `except`.
- **A range** from a branch to a code under it is an error if it has a spaced hyphen or dash, since
  `K10 - K10.8` looks like a subtraction. Write `to` or `except`.
- **A wildcard** takes in a leaf only if it matches the leaf's own code, or a branch above it whose code
  begins the leaf's. So `D10*` doesn't take in D11.0 through a heading named D10-D14, and `K1*` doesn't
  take in a K9 that's under K1. The same goes after `except`. To take a whole branch however its codes
  are spelled, name it plainly. A wildcard that takes in no leaf is an error, which names a heading if
  it matches one.

### The two trees

A tree has a code and its label on each line. A label can be quoted as in a CSV, but has to stay on one
line. A first line that begins with the word "code" is a *title*, and is skipped. Any other top line is
read as a code.

- **In an indented tree,** indentation puts one code under another. Tabs stop at every fourth column,
  as the page shows them, and empty cells in a CSV indent a code too. Codes that are indented further
  than the title count as indented. A code that's another code, a dot and more, as K1.1 is to K1, is an
  error unless it's somewhere under that code.
- **A tree with no indentation** is sorted by spelling, and each code goes under the longest other code
  that begins it. So in A8, A9, A10, A11, B1 the range `A9-B1` misses A10 and A11. And K10 goes under
  K1, so listing K1 takes it in, and K1 is never reported as having no successor. To keep such codes in
  their order, and as leaves, indent them under one top line.
- **A heading** is two of the tree's own codes joined by a hyphen, such as D10-D14. It's an error unless
  codes are indented under it, so indent them or remove the line. Any other name is an ordinary code,
  such as 5-820, a numeral such as IX, or D10-D14 in a tree that has no D14. With nothing under that,
  there's no error, and `D* except D10-D14` still takes in D10.0.

### The link table

The table is read as Typed or as Published. **My own rows** is a second box, which always takes typed
rows. They add links, but never take away one that the table gives, even through a branch.

There has to be a row in one of the two boxes, even if it links nothing, and a heading or a comment
isn't one. In either kind of row, `-` or `none` in any capitals means no code, and no code can follow a
word with that meaning on its side. The table's errors are shown before its warnings.

A table need only list **what has changed**. This is what becomes of an old leaf, counting the rows of
both boxes:

| In the new edition, its code is | With no row | With rows |
|-|-|-|
| A leaf with just the same label | It carries on as itself, which counts as a link everywhere | It gets only what they give, with a warning if they don't link it to itself |
| A leaf with another label, or a branch | The table has an error until you add a row | It gets only what they give |
| Missing | It has no successor | It gets only what they give |

**Codes that may carry on** lists every leaf that has that warning, or the error for a changed label,
with its old and new labels. Tick some or all, and its button adds `X -> X` to your own rows for each.

#### Typed rows

A row is an old code and then its successors, with commas, tabs, spaces or an arrow between them. It
can't have a range or a branch. The table can have a heading, but no other columns. If any of the old
edition's leaves is a plain word, a heading could be a mistyped link, so it needs a `#` before it.

Several old codes need an arrow after them, so `A1,A2,A4` always means one old code and two successors.
A row with no arrow is an error, which shows both meanings, if its second code is another old one and
the first two seem to share a cell:

| A row such as | Has its first two codes |
|-|-|
| `"A1, A2",` | In one quoted cell |
| `A1 A2, A4` | Parted by just spaces, with a comma, semicolon, bar or tab later |
| `A1, A2;A4` | Parted by just a comma, semicolon or bar and any spaces, with a different one, or a tab, later and outside quotation marks |

A tab before the row's comment counts as a later tab. Whatever the codes are, it's also an error if
quotation marks or a tab set the first few codes apart from later ones.

A row has to stay on one line. So it's an error if a row with an arrow ends in a comma, semicolon or
bar, or if the next row is indented further and has no arrow. Comments and blank lines hide neither, and
a heading is let off both, even if it has an arrow. A row with no arrow can end in empty cells, as a
CSV's does. Other wraps aren't noticed: `A1 -> A4` and then `A2` at the same indent are two rows, and so
are `A1, A4,` and then an indented `A2`.

#### Published tables

A published table is used untouched. You choose what parts its cells (tabs, commas, semicolons or runs
of spaces), whether its first line is a heading, and two different columns for the old and the new
codes. It isn't ready until both are chosen. With commas, a heading, and the old codes in column 3 and
the new in column 2, this links FV10.2 to two codes, every leaf of FV11 but FV11.3 to 4F2.A, and FV11.3
to nothing:

```
title,new,old,flags
"Lantern fever, with rash","4F1.C, 4F1.D",FV10.2,10000
Marsh ague,4F2.A,FV11,10000
Healthy carrier,NoDx,FV11.3,11000
```

- **Lines.** The other columns are ignored, `#` and arrows mean nothing, and blank lines are skipped. A
  line whose chosen cells are both empty isn't a row. Every line needs as many cells as the first, so a
  title above the heading is an error. So is a heading whose old cell holds an old code.
- **Quotation marks.** A cell can be quoted as in a CSV, but has to be closed on its line. If more text
  follows, as in `"Grey" fever`, the cell is read as it stands, unless there's a separator between the
  marks, which is an error. A mark in the middle of a cell is just a character. With runs of spaces, a
  cell has to be quoted if it's empty or holds a space.
- **Codes.** A cell can hold several, parted by commas, semicolons or spaces, and each old one is linked
  to each new one. An empty cell means no code, and so does `NoDx` in any capitals, even if an edition
  has a code of that name. Ranges, such as `A1-A3` or `A1 - A3`, and combined codes, such as `N1&X5`,
  are errors.
- **Ignore dots.** With this, a code matches the edition's code that's the same once dots are removed
  from both. If several match, that's an error, even if one is spelled just the same. So is `1..3` if 1
  and 3 are codes, since it looks like a range. Results use the edition's spelling.
- **Branches.** A new branch stands for all its leaves. An old leaf that no published row names takes
  the rows of the nearest branch above it that has any, and they count as its own. A leaf that a
  published row names takes nothing from a branch.

### Decisions

A new code's *sources* are the old codes that lead to it, and a *newcomer* has none. A new code is
*approved* if you included it, or if it comes only from listed codes and you haven't left it out. Every
blend waits for a decision, and holds the list back until it has one. An old code with no successor
doesn't. You can also add a newcomer that's near the list, or leave out a part of a split.

A decision counts only while its question is the same. The question is the new code, its listed sources
and its excluded ones, each kind in the old tree's order, and all their labels. A branch has no
question, and nor does a code that comes only from excluded ones. If a file of saved work holds two
answers to one question, the later one counts.

When its question changes, a decision *lapses*. A blend then waits again, but a part of a split goes
back in, and a newcomer drops out. If the list now goes against the decision, it's named in Decide, in
Result and in the list's comments, until you decide again or forget it. The CSV doesn't name it.

### The result

The compact list is the shortest list of branches and exceptions in which no exception is put back by
another line. Its comments name each listed code that has no successor.

The report has a row for each newcomer that you added, and this row for each old leaf:

| Its successors | On the list | Excluded |
|-|-|-|
| There are none | No successor | No successor, not on the list |
| One or more is waiting | Waiting for a decision | Waiting for a decision |
| All are approved | Carried over | Now caught too |
| Some are approved, and the rest left out | Partly lost | Now partly caught |
| All are left out | No longer caught | (no row) |

**Stars for branches** is a tick box for a rule engine that has no tree, where a plain term has to equal
a patient's code and `*` stands for any ending. When it's ticked, every term is a leaf or a branch with
a star, so `N except N4` above becomes `N* except N4`. The list that's shown, copied, downloaded or in
the downloaded report follows the box, and no decision, count or row of the report changes.

A star goes by spelling alone, capitals included, so a branch whose star would catch the wrong codes is
written as its parts, which get stars in their turn. Such a list needn't be the shortest. Stars are
judged against the leaves that you pasted, so paste the whole new edition.

| Without stars | With them | Because |
|-|-|-|
| `N except N4` | `N* except N4*` | Both are branches here, and each star catches just its own |
| `K1` | `K1.0` and `K1.1` | `K1*` would catch K10, which isn't approved |
| `K except K1` | `K* except K1.0, K1.1` | `K1*` would take out K10, which is approved |
| `K1` and `K10` | `K1*` and `K10` | `K1*` catches K10 too, but that's approved |
| `D10-D14` | `D10*`, `D11*` and `D14` | `D10-D14*` would miss the codes under it |

A starred list can be pasted back in as a list, unless a branch's code ends in a dot and joins two other
codes. If 5 and 8 are codes, this page reads `5-8.*` as a range.

### Several rules, and saved work

The Rule menu keeps several lists, each with its own decisions. They share the editions, the table and
its choices, your own rows and the box for stars. A rule isn't deleted if another tab changes it while
you're being asked.

The browser keeps all of that, and Save work puts it in one file. At first, after Start over, and in
work that was saved without those choices, the table is Typed and stars are off. Saved work is read by
the current rules. So text that an earlier version accepted can now have an error, and a code that now
carries on can make a new blend, or make a decision lapse.

## Limits

These get no warning:

- **A tree's indents are trusted.** One too many, as from the Tab key, makes a patient's code a branch
  that's never reported. A stray one among dotless codes changes the nesting, a wrapped label becomes a
  code, and E11.21 beside E11.2 isn't under it.
- **A list is read a line at a time.** Exceptions don't reach a line that wraps before them, or take in
  a next line at the same indent. And `250.0-4` can run to a chapter named 4.
- **A table is taken as it stands.** An empty old cell never means "as above", and a table that's cut
  short reads as one of changes only.
- **Work can be lost.** A double click on Forget can forget two decisions, and a killed browser can lose
  recent saves.
- **Excel may turn a code such as MAR1 into a date,** since the CSV marks a code as text only if it looks
  like a number or a formula.

These are slow:

- **A row from one branch to another** makes a link for every pair of their leaves. Reading a million
  links takes a few seconds, but Translate takes much longer. With the list `A` and the published row
  `A,N`, between branches of 1,000 leaves, going through that stage to Result took 50 seconds. Many
  millions freeze the tab, as can happen if you choose two columns of chapters. When that was tried, the
  choice wasn't saved, so closing the tab undid it.
- **Editing a whole classification** isn't what the page is for. It shows only the first lines of one
  until you press Edit, which can take a few seconds. Otherwise two trees of 70,000 codes loaded in
  under 2 seconds on the author's machine. Moving between stages or typing in the list took 0.3 or less,
  and reading a published table of 70,000 rows, or ticking Stars for branches, about 0.5.
- **A line's time grows with its codes times its exceptions.** A key took about 0.5 seconds in a list
  that excepts 7,000 scattered codes. Excepting 12,000 from a branch of 30,000 added over 10 seconds to
  a pass through the stages.
- **A wildcard such as `*.9` or `FV1?.0`** is tried on every code at every key. With 70,000 codes, 100 of
  them took about 0.5 seconds a key, and thousands freeze the page. Only a code's beginning and then one
  `*`, `%` or `.x` is about as quick as a plain name. A list of 3,500 of those opened in a second.

## Proofs and tests

### What is proved

- **The compact list.** Its branches and exceptions expand to exactly the approved codes, and only a leaf
  is ever approved. With stars, its terms catch exactly the approved leaves of the edition that you
  pasted, and no exception catches an approved one. Its text is only checked on every call, by reading
  it back as this page or the engine would, and isn't shown if it's wrong.
- **Blends.** Every undecided blend waits, nothing else does, and there's a list just when none is
  waiting. Decide is given every blend to ask about.
- **The rule's meaning.** A newcomer, or a code with an excluded source, is approved only if you included
  it. A successor of a listed code is left out only if you left it out.
- **Decisions.** Your last answer to the current question is carried out, and no other counts. The page
  finds every decision that the list goes against, unless it has asked you about that code again.
  Deciding on one code, taking that back or giving a reason leaves your other decisions alone.
- **The report.** It has just the rows that [The result](#the-result) describes, and an old leaf's has
  its code and label. The compact list holds every successor of a code that's called carried over.
  Wherever it catches an excluded code, or misses a successor of a listed one, the report says so.
- **Links.** They're just the table's, your own rows', and one from each unchanged leaf with no row to
  itself, and each joins two leaves. There's an error if a leaf with no row has a new label, or has
  become a branch.
- **A table with no error,** once it has been split into rows and codes. A typed one gives just the links
  that are written. A published one gives just those that its two chosen columns call for, with or
  without dots and through branches. Each of its rows has as many cells as the first line, and a
  branch's rows count as its leaves' own.
- **Lists.** A wildcard takes in just the leaves that [The list](#the-list) describes, and is an error
  just when there are none. Exceptions come out of their own line, or out of all the lines above if
  theirs begins with `except`, and out of no other.
- **Trees.** No two codes of a tree are the same once it's read. If it has no error, no leaf is two of
  its codes joined by a hyphen.
- **Deleting a rule** leaves the others alone, and is refused just when that rule has changed or gone
  since you were asked.

The proofs don't rule out a crash or a freeze.

### What is only tested

- **Reading a tree:** each line's code and label, what's under what, and noticing a stray indent. So it
  isn't proved which codes are leaves.
- **Reading a list:** splitting it into terms, telling codes, ranges and wildcards apart, reading `%` and
  `.x`, and what a plain code, a branch or a range takes in.
- **Reading a table:** splitting it into rows, cells and codes, which codes are the old ones, which words
  mean no code, and skipping a typed heading. A link that's missed here can hide a blend.
- **Problems:** that a doubtful line is refused, that a sound one isn't, that an error holds the result
  back, the warnings, and Codes that may carry on.
- **The compact list:** its comments, and that it's the shortest, which is tried on small trees. With
  stars, that no branch is named plainly, that the list keeps its terms if each star catches just its
  own branch, and that nothing else changes.
- **The report:** its rows' order, their successors and reasons, and writing them as a table, a document
  or a CSV.
- **The page:** passing your choices and each step's answer on to the next, that a control acts on the
  right code of the right rule, saving, and everything that's drawn, including lapsed decisions.

The tests are examples, runs of the page in Chromium, and comparisons with plain models on generated
input. The widest, end_to_end.tests, goes from drawn trees and lists to the plain and starred lists, the
report and its CSV, as decisions are made and lapse. published_model.tests draws published tables in
every format. test/starred_speed.stet times the reading of long starred lists against plain ones.

## The code

```
stet prove          # proves the claims
stet test           # runs the tests, which need Chromium
stet test --scripts # also times long starred lists
stet release        # writes the site to site/dist
```

site/src/core has the rules, as plain functions. workspace.stet holds the state and derives each stage
from it, and site/src/views draws them. The three main rules are the claims on `convert` in
conversion.stet, and its other claims are in conversion_claims.stet. The rest are beside the functions
that feed it or use its answer.

The page uses Stet's look, data_table, tree_view, code_view, uploads, icons, tabs, menus, dialog and
toasts. It leaves out diff_view, since the old and new lists share no text to compare, and panes, since
the inputs have to stack on a phone. It splits a published table itself, since Stet's csv has no runs of
spaces, lets a cell run over lines, and doesn't say where in a line a cell is.
