# Code Lists to New Edition

A web page that carries a hospital rule's list of codes into a revised classification, and shows
where splits and mergers would change what the rule means. It has no server: what you paste stays in
your browser. It opens with an example in which every code and illness is invented.

It's written in Stet, whose pages are experimental. It has only been tried in Chromium.

    stet run --watch    # serves it at http://127.0.0.1:8080
    stet prove          # proves the claims
    stet test           # runs the tests, which need Node 22.15 or later and Chromium
    stet release        # writes the site to site/dist

## Using it

1. **Paste** the list, both code trees and the table that links them, or drop files on them.
2. **Expand** shows what each line of the list really takes in.
3. **Translate** draws every split, merger and blend. A *blend* is a new code that comes both from
   a code on the list and from one that isn't.
4. **Decide** whether to include each blend, which widens the rule, or to leave it out, which narrows
   it. You can also add a brand-new code that's near the list, or drop a part of a split.
5. **Result** has the compact list and the change report, to copy or download.

The Rule menu keeps several lists for one pair of editions, each with its own decisions. Save work
puts everything in one file.

| In a list | Means |
|-|-|
| `FV10.1, FV12` | A code, and a whole branch |
| `FV11.0-FV11.2`, `FV10 to FV12`, `FV10.x-FV12.x` | A range, in the tree's order |
| `FV1*`, `FV1%`, `FV10.x`, `FV1?.0` | Any run of characters, or any one |
| `FV10 except FV10.8, FV10.9` | Exceptions to this line |
| `except FV10.8` | Exceptions to all the lines above |
| `# Side rooms` | A comment |

A **wildcard** takes in a leaf only if it matches the leaf's own code, or a branch above it whose code
begins the leaf's. So `D10*` doesn't take in D11.0 through a heading named D10-D14, and `K1*` doesn't
take in a K9 that's under K1. The same goes after `except`. To take a whole branch however its codes
are spelled, name it plainly.

A **tree** has a code and its label on each line, and indentation puts one code under another. If
nothing is indented, a code goes under the longest other code that begins it. In such a tree, old or
new, two of its own codes joined by a hyphen, as in D10-D14, look like a heading. That's an error:
indent the tree, or remove the line. Any other code with a hyphen, such as 5-820, is an ordinary code.
So a heading isn't noticed if either of its ends is missing from the tree, or if it's a numeral such
as IX, and a tree with those has to be indented.

A **link** is an old code and then its successors, with commas, tabs, spaces or an arrow between them.
The table can have a heading, but no other columns.

## The rules that it keeps

**The compact list expands to exactly the approved codes.** That's proved for the list's branches and
exceptions. Writing them as text isn't proved, so the text is read back and checked every time, and
isn't shown if it differs. That no list of branches and exceptions is shorter is only tested, on
small trees.

**A new code that combines included and excluded old codes always requires a decision.** It's proved
that a code waits just when it's an undecided blend, and that there's no compact list while one
waits. It's also proved that a decision counts only for the very question that it answered. Putting
that question together, from the codes and labels on both sides, is only tested.

**An old code with no successor is reported, and never silently dropped.** It's proved that each one
is among the changes, as is every code on the list, and that no code is called carried over if it
has lost a successor. Turning the changes into the report, and into the comments that name such
codes in the list itself, is only tested.

**A wildcard never takes a code in, or out, just because of how a heading above it is named.** It's
proved that a pattern takes in exactly the leaves described above, that it matches a beginning of
each one's code, and that it's an error just when there are none. Telling a wildcard from a code or a
range, reading `%` and `.x` as patterns, and attaching each `except` to its lines are only tested.

Two more things are proved. A new code with an excluded source, or with no source, is approved only
if the author included it. And a successor of a listed code is left out only if they chose that.

These proofs start from trees, links and terms that have already been read, and are about calls that
return. They're the claims on `convert` in site/src/core/conversion.stet, on `expand` in
clauses.stet, and on `matches` in terms.stet. Reading the pasted text (which includes noticing a
heading in a tree with no indentation), saving, and everything that's drawn are only tested: by
examples, by comparing wildcards, such headings and the whole conversion with plain models on
generated input, and by driving the page in Chromium.

## Where the brief was silent

- Every old code that isn't on the list counts as excluded, whether or not an `except` names it.
- Only the leaves of a tree are codes that a patient can have. A branch stands for its leaves, and a
  link to or from one is an error.
- Nothing is guessed. An unknown code, a wildcard that takes in no leaf, or a line that could be
  read in two ways stops the conversion. Capitals and dots matter.
- An old code that the table doesn't mention has no successor. That's reported, but doesn't hold the
  list back.
- A decision lapses if its new code's sources, their being on the list, or any of their labels
  change. The Decide stage says so.
- An exception in the compact list is never put back by another line.
- The page isn't meant for editing a whole classification. It shows only the first lines of one until
  you press Edit, which can take a few seconds. With two trees of 70,000 codes, loading took under
  2 seconds on the author's machine, and moving between stages or typing in the list 0.3 or less.
  Typing took about 0.5 in a list of 100 wildcards, or one that excepts 7,000 scattered codes.

## The code

site/src/core has the rules, as plain functions. workspace.stet holds the state and derives each
stage from it, and site/src/views draws them.

It uses Stet's look, data_table, tree_view, code_view, uploads, icons, tabs, menus, dialog and toasts.
It leaves out diff_view, since the old and new lists share no text to compare, and panes, since the
inputs have to stack on a phone.
