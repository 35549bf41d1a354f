// Settles the links from old codes to new ones, once a table's rows have been read. A code that
// hasn't changed needs no row.
import ./edition { Edition, Node }
import ./source { Problem, Word }

// `from` is a position in the old edition, and `to` is one in the new.
pub data Link { from: Int, to: Int }

pub fn Link.joins_leaves(self, old_edition: Edition, new_edition: Edition) -> Bool {
  old_edition.has_leaf_at(@from) and new_edition.has_leaf_at(@to)
}

// What some rows say, before any code carries on without one.
pub data Written {
  row_count: Int = 0,
  // The old codes that have a row, even one that's refused.
  named: Set<Int> = Set(),
  // Where each is first named in a row that isn't refused.
  first_words: Map<Int, Word> = Map(),
  links: Set<Link> = Set(),
  problems: List<Problem> = [],
}

// The links are sorted and all different, so the order of the rows never shows.
pub data Table { has_rows: Bool, links: List<Link>, problems: List<Problem> }

pub fn settle(old_edition: Edition, new_edition: Edition, written: Written) -> Table {
  var problems = written.problems
  links = link_up(old_edition, new_edition, written, edit problems)

  // The page shows only the first few problems, so the warnings come last.
  problems.append(left_behind(old_edition, new_edition, written, links))
  Table {
    has_rows: written.row_count > 0,
    links: links.into_list().sorted_by(link => (link.from, link.to)),
    problems,
  }
}

spec fn carries_on(
  old_edition: Edition,
  new_edition: Edition,
  written: Written,
  link: Link,
) -> Bool {
  link.joins_leaves(old_edition, new_edition)
    and written.row_count > 0
    and not written.named.has(link.from)
    and new_edition.nodes[link.to].code == old_edition.nodes[link.from].code
    and new_edition.nodes[link.to].label == old_edition.nodes[link.from].label
}

// Links each old leaf that has no row to itself, or asks for a row if the new edition has changed
// it.
fn link_up(
  old_edition: Edition,
  new_edition: Edition,
  written: Written,
  edit problems: List<Problem>,
) -> Set<Link> {
  // The page adds no link for a code that has a row, or between codes that differ at all. And a
  // link that's missing could hide a blend, so none is.
  claim every link: Link {
    result.has(link)
      == (written.links.has(link) or carries_on(old_edition, new_edition, written, link))
  }

  // A code that the new edition still has, in any form, isn't dropped just for want of a row.
  claim every from, node in old_edition.nodes {
    if old_edition.is_leaf(from)
        and new_edition.find(node.code) is some(to)
        and written.row_count > 0 {
      written.named.has(from) or result.has(Link { from, to }) or source.has_errors(problems)
    }
  }

  var links = written.links
  if written.row_count <= 0 { return links }
  for from, node in old_edition.nodes {
    if not old_edition.is_leaf(from) or written.named.has(from) { continue }
    to = new_edition.find(node.code) else continue
    if is_unchanged(old_edition, new_edition, Link { from, to }) {
      links.add(Link { from, to })
    } else {
      problems.push(Problem {
        severity: :error,
        word: none,
        message: ask_for_row(node, new_edition, to),
      })
    }
  }

  links
}

// The link is between two nodes that have the same code.
fn is_unchanged(old_edition: Edition, new_edition: Edition, link: Link) -> Bool {
  link.joins_leaves(old_edition, new_edition)
    and old_edition.nodes[link.from].label == new_edition.nodes[link.to].label
}

// Warns of each unchanged code whose rows don't link it to itself.
fn left_behind(
  old_edition: Edition,
  new_edition: Edition,
  written: Written,
  links: Set<Link>,
) -> List<Problem> {
  var warnings = List<Problem>()
  for from, word in written.first_words {
    code = old_edition.code(from)
    link = Link { from, to: new_edition.find(code) else continue }
    if links.has(link) or not is_unchanged(old_edition, new_edition, link) { continue }
    finding =
      "The new edition still has {code}, with the same label, but {code} isn’t linked to it."
    warnings.push(word.warning("{finding} If it carries on, add “{code} -> {code}”."))
  }

  warnings
}

// `to` is where the new edition has the old leaf's code.
fn ask_for_row(leaf: Node, new_edition: Edition, to: Int) -> Text {
  code = leaf.code
  if new_edition.is_leaf(to) {
    return "{code} has no row, and its label has changed from “{leaf.label}” to “{new_edition.nodes[to].label}”. "
      + "Add “{code} -> {code}” if it means the same, or else a row with its successors, or “{code} -> none”."
  }

  var first_leaf = to
  while not new_edition.is_leaf(first_leaf) { first_leaf += 1 }
  "{code} has no row, and is a branch in the new edition. "
    + "Add a row with its successors, such as “{code} -> {new_edition.code(first_leaf)}”, or “{code} -> none”."
}
