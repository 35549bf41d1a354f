# Code Lists to New Edition

A web page that carries a hospital rule's list of codes into a revised classification, and shows
where splits and mergers would change what the rule means. It has no server: what you paste stays in
your browser. It opens with an example in which every code and illness is invented.

It's written in Stet, whose pages are experimental. It has only been tried in Chromium.

    stet run --watch    # serves it at http://127.0.0.1:8080
    stet prove          # proves the claims
    stet test           # runs the tests, which need Node 22.15 or later and Chromium
    stet test --scripts # also times long starred lists
    stet release        # writes the site to site/dist

## Using it

1. **Paste** the list, both code trees and the table that links them, or drop files on them.
2. **Expand** shows what each line of the list really takes in.
3. **Translate** draws every split, merger and blend. A *blend* is a new code that comes both from
   a code on the list and from one that isn't.
4. **Decide** whether to include each blend, which widens the rule, or to leave it out, which narrows
   it. You can also add a brand-new code that's near the list, or drop a part of a split.
5. **Result** has the compact list and the change report, to copy or download.

The Rule menu keeps several lists for one pair of editions, each with its own decisions. Save work
puts everything in one file. A rule isn't deleted if another tab changes it while you're being asked.

| In a list | Means |
|-|-|
| `FV10.1, FV12` | A code, and a whole branch |
| `FV11.0-FV11.2`, `FV10 to FV12`, `FV10.x-FV12.x` | A range, in the tree's order |
| `FV1*`, `FV1%`, `FV10.x`, `FV1?.0` | Any run of characters, or any one |
| `FV10 except FV10.8, FV10.9` | Exceptions to this line |
| `except FV10.8` | Exceptions to all the lines above |
| `# Side rooms` | A comment |

Exceptions end with their line, so a comma after the last one, or at the start of the next line, is
an error. So is indenting the next line of codes further, unless it begins with `except`. A spaced
hyphen or dash from a branch to a code under it, as in `K10 - K10.8`, looks like a subtraction, and
is an error too: write `to` or `except`.

A **wildcard** takes in a leaf only if it matches the leaf's own code, or a branch above it whose code
begins the leaf's. So `D10*` doesn't take in D11.0 through a heading named D10-D14, and `K1*` doesn't
take in a K9 that's under K1. The same goes after `except`. To take a whole branch however its codes
are spelled, name it plainly. A wildcard that matches only headings is an error, which names one.

A **tree** has a code and its label on each line, and indentation puts one code under another. Tabs
stop at every fourth column, as the page shows them, and empty cells in a CSV indent a code too. If
nothing is indented, a code goes under the longest other code that begins it. In such a tree, old or
new, two of its own codes joined by a hyphen, as in D10-D14, look like a heading. That's an error:
indent the tree, or remove the line. Any other code with a hyphen, such as 5-820, is an ordinary code.

In an indented tree, old or new, such a heading is an error if it's a leaf: indent its codes under it,
or remove the line. And a code that's another of its codes, a dot and more, as K1.1 is to K1, is an
error unless it's somewhere under that code.

A label can be quoted as in a CSV, but has to stay on one line. A first line that begins with the word
"code" is skipped, and any other title is read as a code. If codes are indented further than that
skipped line, the tree counts as indented.

The link table is read as Typed or as Published. In a **typed** one, a row is an old code and then its
successors, with commas, tabs, spaces or an arrow between them. Several old codes need an arrow after
them, and there are no ranges. `none` or `-` means no code, and no code can follow it on its side. The
table can have a heading, but no other columns. If any of the old edition's leaves is a plain word, a
heading could be a mistyped link, so it needs a `#` before it.

A row needs an arrow too if its second code is another old one, and the first two seem to share a
cell. The error shows both meanings.

| A row such as | Has its first two codes |
|-|-|
| `"A1, A2",` | In one quoted cell |
| `A1 A2, A4` | Parted by just spaces, with a comma, semicolon, bar or tab later |
| `A1, A2;A4` | Parted by just a comma, semicolon or bar and any spaces, with a different one, or a tab, later and outside quotation marks |

A typed row has to stay on one line. So it's an error if a row with an arrow ends in a comma,
semicolon or bar, comments aside, or if the next line of codes is indented further and has no arrow.
A row with no arrow can end in empty cells, as a CSV's does.

A **published** table is used untouched. You choose what parts its cells (tabs, commas, semicolons or
runs of spaces), whether its first line is a heading, and two different columns for the old and the
new codes. It isn't ready until both are chosen. With commas, a heading, and the old codes in column 3
and the new in column 2, this links FV10.2 to two codes, every leaf of FV11 but FV11.3 to 4F2.A, and
FV11.3 to nothing:

    title,new,old,flags
    "Lantern fever, with rash","4F1.C, 4F1.D",FV10.2,10000
    Marsh ague,4F2.A,FV11,10000
    Healthy carrier,NoDx,FV11.3,11000

- The other columns are ignored, `#` and arrows mean nothing, and blank lines are skipped. A cell can
  be quoted as in a CSV, within one line. A row with more or fewer cells than the first line is an
  error, and so is a heading whose old cell holds an old code.
- A cell can hold several codes, parted by commas, semicolons or spaces, and each old one is linked to
  each new one. An empty cell, `none`, `-` or `NoDx`, in any capitals, means no code. Any other unknown
  code is an error. **Ranges, such as `A1-A3` or `A1 - A3`, and combined codes, such as `N1&X5`, are
  errors.**
- With **Ignore dots**, a code matches the edition's code that's the same once dots are removed from
  both. If several match, that's an error, even if one is spelled just the same. Results use the
  edition's spelling.
- A new **branch** stands for all its leaves. An old leaf that no published row names takes the rows of
  the nearest branch above it that has any, and they count as its own. A leaf that a published row
  names takes nothing from a branch.

**My own rows** is a second box, which takes typed rows whichever way the table is read. They count as
rows, and add links, but never take away one that the table gives, even through a branch. An error in
them holds the result back. They and the table's choices are shared by all rules, and are saved with
the rest. Work that was saved without them opens as Typed.

A table need only list **what has changed**, but has to have a row. An old leaf with no row carries on
as itself if the new edition has a leaf with just the same code and label, and that counts as a link
everywhere. If the code is there with another label, or as a branch, the table has an error until you
add a row for it. If it isn't there, it has no successor. A code that has rows gets only what they
give, with a warning if they leave out a new leaf with its own code and label.

**Codes that may carry on** lists every old leaf that has that warning, or the error for a changed
label, with its old and new labels. Tick some or all, and its button adds `X -> X` to your own rows for
each.

**Stars for branches**, a tick box on the compact list, is for a rule engine that has no tree, where a
plain term has to equal a patient's code and `*` stands for any ending. When it's ticked, every term
is a leaf or a branch with a star, so the example's `4F except 4F1.G, 4F2.C` becomes
`4F* except 4F1.G, 4F2.C`. The list that's shown, copied, downloaded or in the downloaded report
follows the box, and no decision, count or row of the report changes. All rules share the choice, and
it's saved with the rest. It's off at first, after Start over, and in work that was saved without it.

A star goes by spelling alone, so **a branch whose star would catch the wrong codes is written as its
parts**, which get stars in their turn. Such a list needn't be the shortest.

| Without stars | With them | Because |
|-|-|-|
| `N except N4` | `N* except N4*` | Each star catches just its branch |
| `K1` | `K1.0` and `K1.1` | `K1*` would catch K10, which isn't approved |
| `K except K1` | `K* except K1.0, K1.1` | `K1*` would take out K10, which is approved |
| `K1` and `K10` | `K1*` and `K10` | `K1*` catches K10 too, but that's approved |
| `D10-D14` | `D10*`, `D11*` and `D14` | `D10-D14*` would miss the codes under it |

## The rules that it keeps

A new code's *sources* are the old codes that lead to it, and a *newcomer* has none. A new code is
*approved* if you included it, or if it comes only from listed codes and you haven't left it out.

**The proofs start from your text as the page has read it.** If it misreads a tree, a list or a row,
the result can be wrong though every proof holds. [Where the proofs stop](#where-the-proofs-stop) has
the gaps that all these rules share.

**The compact list expands to exactly the approved codes.** That's proved of its branches and
exceptions, and so is that only a leaf is ever approved. Its text is read back and checked on every
call, and isn't shown if it's wrong. That it's the shortest such list, with stars off, is only tested,
on small trees.

**With stars, an engine that has no tree catches exactly the approved codes.** That's proved of the
list's terms, for the leaves of the new edition that you pasted, and so is that no exception catches an
approved code. The text is read back as the engine would read it, and checked on every call. It's only
tested that no branch is named plainly, that the list keeps its terms if each star catches just its own
branch, and that the box changes no decision, count or row of the report.

**A new code that combines included and excluded old codes always requires a decision.** It's proved
that every undecided blend waits, that nothing else does, and that there's no compact list while one
is waiting. It's also proved that Decide is given every blend to ask about.

**The rule never widens or narrows unless you chose that, or a code has no successor.** It's proved
that a newcomer, or a code with an excluded source, is approved only if you included it. A successor
of a listed code is left out only if you left it out.

**An unchanged code with no row carries on, and the page adds no other link.** It's proved that the
links are just the table's, your own rows', and one from each old leaf with no row to a new leaf with
the same code and label. So such a code can make a blend, and your rows take away no link that the
table's rows give. If a leaf with no row has a new label, or has become a branch, it's proved that
there's an error. The warning that a code isn't linked to itself, and the box Codes that may carry on,
are only tested.

**A typed table with no error gives just the links that are written.** That's proved once it has been
split into rows, and each row into old and new codes.

**A published table with no error gives just the links that its two chosen columns call for.** That's
proved once it has been split into cells and words, with or without dots, and through branches. It's
also proved that each row has as many cells as the first line, that no other column gives a link, and
that a branch's rows count as its leaves' own.

**A decision counts only while its question is the same.** The question is the new code and its listed
and excluded sources, with all their labels. If any of that changes, the decision *lapses*. It's proved
that your last answer to the current question is carried out, and that no other counts. A branch has no
question, and nor does a code that comes only from excluded ones. It's also proved that deciding on one
code, taking that back or giving a reason leaves your decisions on other codes alone.

**The list never goes against a decision without telling you.** When a decision lapses, a blend waits
again, but a part of a split goes back in, and a newcomer drops out. It's proved that the page finds
every decision that the list goes against, unless it has asked you about that code again. Showing
those in Decide, in Result and in the list's comments, until you decide again or forget them, is only
tested. The CSV doesn't name them.

**An old code with no successor is reported, and never silently dropped.** It's proved that each such
leaf has a row in the report, and so does every leaf on the list. The comments that name them in the
compact list are only tested.

**The report says what really becomes of each old code.** It's proved that each old leaf has the row
that this table gives, with its code and label. Each newcomer that you added has a row too, and no row
is about anything else.

| Its successors | On the list | Excluded |
|-|-|-|
| There are none | No successor | No successor, not on the list |
| One or more is waiting | Waiting for a decision | Waiting for a decision |
| All are approved | Carried over | Now caught too |
| Some are approved, and the rest left out | Partly lost | Now partly caught |
| All are left out | No longer caught | (no row) |

It's also proved that the compact list holds every successor of a code that's called carried over.
Wherever it catches an excluded code, or misses a successor of a listed one, the report says so. The
rows' order, their successors and reasons, and writing them as a table, a document or a CSV are only
tested.

**A wildcard never takes a code in, or out, just because of how a heading above it is named.** It's
proved that a wildcard takes in just the leaves that [Using it](#using-it) describes, and is an error
just when there are none. That covers the quick search for a code's beginning and a star, whose speed
is only tested.

These are proved too:

- Exceptions come out of their own line, or out of all the lines above if theirs begins with `except`,
  and out of no other.
- Whatever is pasted, no two codes of a tree are the same once it's read, and every link joins two
  leaves.
- In a tree with no error, no leaf is two of that tree's codes joined by a hyphen.
- Deleting a rule leaves the others alone, and is refused just when that rule has changed or gone
  since you were asked.

### Where the proofs stop

All of this is only tested:

- **Reading a tree:** each line's code and label, what's under what, and noticing a stray indent.
  So it isn't proved which codes are leaves. A heading that's taken for a leaf counts as a patient's
  code, and a patient's code that's taken for a branch is never reported.
- **Reading a list:** splitting it into terms, telling codes, ranges and wildcards apart, reading `%`
  and `.x`, and what a plain code, a branch or a range takes in. Expand shows what was read.
- **Reading a table:** splitting it into rows, cells and codes, which codes are the old ones, which
  words mean no code, and skipping a typed heading. A link that's missed here can hide a blend.
- **Errors:** that a doubtful line is refused, that a sound one isn't, and that an error holds the
  result back.
- **The page:** passing your choices and each step's answer on to the next, that a control acts on
  the right code of the right rule, saving, and everything that's drawn.

[Limits](#limits) has cases where text is misread without a warning, and so do the lists in REVIEWS.md
that are for the owner to decide.

The proofs don't rule out a crash or a freeze. Most are the claims on `convert` in
site/src/core/conversion.stet, and the rest are beside the functions that feed it or use its answer.

The tests are examples, runs of the page in Chromium, and comparisons with plain models on generated
input. The widest, in end_to_end.tests, pastes drawn trees of ten codes, flat or indented, with lists
of ranges, wildcards and exceptions. It then compares the compact list, the report and its CSV with a
model, before and after decisions are made, and once some of them have lapsed. Another, in
published_model.tests, draws published tables in every format, with rows of the author's own, and
compares their links, blends and codes with no successor. Starred lists are compared with a model of
the engine, in end_to_end.tests and list_text.tests. test/starred_speed.stet times the reading of long
starred lists against plain ones, without the page's drawing.

## Where the brief was silent

- Every old code that isn't on the list counts as excluded, whether or not an `except` names it.
- Only the leaves of a tree are codes that a patient can have. A branch stands for its leaves, and a
  typed link to or from one is an error.
- Nothing is guessed. An unknown code, a wildcard that takes in no leaf, or a line that could be
  read in two ways stops the conversion. Capitals matter, and so do dots, unless a published table
  ignores them.
- An old code with no successor doesn't hold the list back.
- A typed heading isn't a row, so it can end in a comma and have rows indented under it, even if it
  has an arrow. Blank lines and comments between two lines of codes don't hide a wrap.
- A tab before a typed row's comment counts as a later tab, so `A1, A2` needs an arrow if one follows.
- A table with only a heading or comments is empty. One with a row is ready even if it links nothing,
  and one of your own rows is enough. A published row counts unless both its chosen cells are empty.
- Your own row for an unchanged code that has no other row stops it carrying on by itself, with the
  usual warning. That link was the page's and not the table's, and the page adds none for a code that
  has a row.
- In a published cell, as in a typed row, no code can follow a word that means no code. And `1..3` is
  a range, and so an error, if 1 and 3 are codes, though without dots it matches 1.3.
- A quotation mark in the middle of a published cell is just a character. One that opens a cell has to
  be closed on its line. If more text follows, as in `"Grey" fever`, the cell is read as it stands,
  unless there's a separator between the marks, which is an error.
- If a file of saved work holds two answers to one question, the later one counts.
- An exception in the compact list is never put back by another line.
- Stars are judged against the leaves of the new edition as it's pasted, and capitals matter. A star
  also catches any code that begins the same way and isn't in that tree, so paste the whole edition.

## Limits

- A heading with nothing indented under it isn't noticed if either of its ends is missing, or if it's
  a numeral such as IX. With no D14, D10-D14 is an ordinary code, so `D* except D10-D14` still takes
  in D10.0. Indent its codes under it.
- A tree with no indentation is sorted and nested by spelling. So in A8, A9, A10, A11, B1 the range
  `A9-B1` misses A10 and A11. And K10 goes under K1, so listing K1 takes it in, and K1 is never
  reported as having no successor. Codes such as K1, K2 and K10 keep their order, and stay leaves,
  when they're indented under one top line.
- Other wraps in typed rows aren't noticed. `A1 -> A4` and then `A2` at the same indent are two rows,
  and so are `A1, A4,` and then an indented `A2`. Neither links A1 to A2.
- The typed row `A1,A2,A4` always means one old code and two successors, even if A2 is an old code too.
- A decision lapses if its new code's label or sources, their being on the list, or any of their
  labels change, or if the code becomes a branch. It also lapses if two listed sources, or two excluded
  ones, change places in the old tree. Only a blend then holds the list back.
- A starred list can be pasted back in as a list, with one exception. If a branch's code ends in a dot
  and joins two other codes, as `5-8.` does 5 and 8, this page reads `5-8.*` as a range.
- The CSV marks a code as text only if it looks like a number or a formula. Excel may turn one such as
  MAR1 into a date.
- Saved work is read by the current rules. So text that an earlier version accepted can now have an
  error, and a code that now carries on can make a new blend, or make a decision lapse.
- Each input shows its first eight problems, and counts the rest. The table's errors come before its
  warnings. Codes that may carry on are all listed, but a code that has become a branch isn't one.
- A published table's first line sets its number of columns, so a title above the heading is an error.
  With runs of spaces, an empty cell or one with a space in it has to be quoted. A no-break space counts
  as a space. `NoDx` means no code even if an edition has a code of that name.
- A row from one branch to another makes a link for every pair of their leaves. A million links took
  a few seconds, and many millions freeze the tab, as can happen if you choose two columns of chapters.
  When that was tried, the choice wasn't saved, so closing the tab undid it.
- The page isn't meant for editing a whole classification. It shows only the first lines of one until
  you press Edit, which can take a few seconds. With two trees of 70,000 codes, loading took under
  2 seconds on the author's machine, and moving between stages or typing in the list 0.3 or less.
  Typing took about 0.5 in a list that excepts 7,000 scattered codes. A line's time grows with its
  codes times its exceptions, so excepting 12,000 scattered codes from a branch of 30,000 added over
  10 seconds to a pass through the stages. Reading a published table of 70,000 rows and six columns
  took about 0.4 seconds, and ticking Stars for branches about 0.5, even where that made 70,000 lines.
- Only a wildcard that's the beginning of a code and then one `*` or `%`, or `.x`, is about as quick as
  a plain name, before `except` or after it. With 70,000 codes, a list of 3,500 opened in a second and
  took 0.2 for a key. Any other, such as `*.9` or `FV1?.0`, is tried on every code at every key. There
  100 took about 0.5 seconds a key, and thousands freeze the page.

## The code

site/src/core has the rules, as plain functions. workspace.stet holds the state and derives each
stage from it, and site/src/views draws them.

It uses Stet's look, data_table, tree_view, code_view, uploads, icons, tabs, menus, dialog and toasts.
It leaves out diff_view, since the old and new lists share no text to compare, and panes, since the
inputs have to stack on a phone. It splits a published table itself, since Stet's csv has no runs of
spaces, lets a cell run over lines, and doesn't say where in a line a cell is.
