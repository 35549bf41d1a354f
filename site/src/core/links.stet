// Settles the links from old codes to new ones, once the table and the author's own rows have been
// read. A code that hasn't changed needs no row.
import fields
import ./edition { Edition, Node }
import ./source { Problem, Word }

// `from` is a position in the old edition, and `to` is one in the new.
pub data Link { from: Int, to: Int }

pub fn Link.joins_leaves(self, old_edition: Edition, new_edition: Edition) -> Bool {
  old_edition.has_leaf_at(@from) and new_edition.has_leaf_at(@to)
}

pub fn link_each(edit links: Set<Link>, old_leaves: [Int], new_leaves: [Int]) {
  claim every link: Link {
    links.has(link)
      == ((old links).has(link) or (old_leaves.has(link.from) and new_leaves.has(link.to)))
  }

  for to in new_leaves {
    for from in old_leaves { links.add(Link { from, to }) }
  }
}

// What some rows say, before any code carries on without one.
pub data Written {
  row_count: Size = 0,
  // The old codes that have a row, even one that's refused.
  named: Set<Int> = Set(),
  // Where each is first named in a row that isn't refused.
  first_words: Map<Int, Word> = Map(),
  links: Set<Link> = Set(),
  problems: List<Problem> = [],
}

// An old leaf that the new edition has too, and that isn't linked to it unless the author says so.
pub data Candidate { code: Text, old_label: Text, new_label: Text }
pub Candidate is fields.Fields

// The links are sorted and all different, so the order of the rows never shows.
pub data Table {
  has_rows: Bool,
  links: List<Link>,
  problems: List<Problem>,
  own_problems: List<Problem>,
  candidates: List<Candidate>,
}

pub fn settle(old_edition: Edition, new_edition: Edition, table: Written, own: Written) -> Table {
  // Neither box takes away a link that the other gives, or hides an error in it.
  claim every link: Link {
    result.links.has(link) == is_due(old_edition, new_edition, table, own, link)
  }

  claim if source.has_errors(table.problems) { source.has_errors(result.problems) }
  claim if source.has_errors(own.problems) { source.has_errors(result.own_problems) }

  var problems = table.problems, own_problems = own.problems
  links = link_up(old_edition, new_edition, table, own, edit problems)

  // The page shows only the first few problems, so the warnings come last.
  for from, word in table.first_words {
    if is_left_behind(old_edition, new_edition, links, from) {
      problems.push(word.warning(ask_to_link(old_edition.code(from))))
    }
  }

  for from, word in own.first_words {
    if is_left_behind(old_edition, new_edition, links, from) and not table.first_words.has(from) {
      own_problems.push(word.warning(ask_to_link(old_edition.code(from))))
    }
  }

  candidates = find_candidates(old_edition, new_edition, table, own, links)
  Table {
    has_rows: table.row_count > 0 or own.row_count > 0,
    links: links.into_list().sorted_by(link => (link.from, link.to)),
    problems,
    own_problems,
    candidates,
  }
}

spec fn lacks_row(table: Written, own: Written, from: Int) -> Bool {
  (table.row_count > 0 or own.row_count > 0)
    and not table.named.has(from)
    and not own.named.has(from)
}

spec fn is_same_leaf(old_edition: Edition, new_edition: Edition, link: Link) -> Bool {
  link.joins_leaves(old_edition, new_edition)
    and new_edition.nodes[link.to].code == old_edition.nodes[link.from].code
    and new_edition.nodes[link.to].label == old_edition.nodes[link.from].label
}

spec fn is_due(
  old_edition: Edition,
  new_edition: Edition,
  table: Written,
  own: Written,
  link: Link,
) -> Bool {
  table.links.has(link)
    or own.links.has(link)
    or (lacks_row(table, own, link.from) and is_same_leaf(old_edition, new_edition, link))
}

// Joins what's written, and links each old leaf that has no row to itself, or asks for a row if the
// new edition has changed it.
fn link_up(
  old_edition: Edition,
  new_edition: Edition,
  table: Written,
  own: Written,
  edit problems: List<Problem>,
) -> Set<Link> {
  // The page adds no link for a code that has a row, or between codes that differ at all. And a
  // link that's missing could hide a blend, so none is.
  claim every link: Link {
    result.has(link) == is_due(old_edition, new_edition, table, own, link)
  }

  // A code that the new edition still has, in any form, isn't dropped just for want of a row.
  claim every from, node in old_edition.nodes {
    if old_edition.is_leaf(from)
        and new_edition.find(node.code) is some(to)
        and lacks_row(table, own, from) {
      result.has(Link { from, to }) or source.has_errors(problems)
    }
  }

  var links = table.links
  for link in own.links { links.add(link) }
  if table.row_count == 0 and own.row_count == 0 { return links }
  for from, node in old_edition.nodes {
    if not old_edition.is_leaf(from) or table.named.has(from) or own.named.has(from) { continue }
    to = new_edition.find(node.code) else continue
    if is_unchanged(old_edition, new_edition, Link { from, to }) {
      links.add(Link { from, to })
    } else {
      problems.push(Problem {
        severity: :error,
        word: none,
        message: ask_for_row(node, new_edition, to),
      })
    }
  }

  links
}

// The link is between two nodes that have the same code.
fn is_unchanged(old_edition: Edition, new_edition: Edition, link: Link) -> Bool {
  link.joins_leaves(old_edition, new_edition)
    and old_edition.nodes[link.from].label == new_edition.nodes[link.to].label
}

// Whether an old code is unchanged in the new edition, but isn't linked to itself.
fn is_left_behind(old_edition: Edition, new_edition: Edition, links: Set<Link>, from: Int) -> Bool {
  link = Link { from, to: new_edition.find(old_edition.code(from)) else return false }
  is_unchanged(old_edition, new_edition, link) and not links.has(link)
}

// Returns the old leaves that have the error for a changed label, or the warning of being left
// behind.
fn find_candidates(
  old_edition: Edition,
  new_edition: Edition,
  table: Written,
  own: Written,
  links: Set<Link>,
) -> List<Candidate> {
  var candidates = List<Candidate>()
  if table.row_count == 0 and own.row_count == 0 { return candidates }
  for from, node in old_edition.nodes {
    link = Link { from, to: new_edition.find(node.code) else continue }
    if not link.joins_leaves(old_edition, new_edition) or links.has(link) { continue }
    new_label = new_edition.nodes[link.to].label
    is_asked_about = if node.label == new_label {
      table.first_words.has(from) or own.first_words.has(from)
    } else {
      not table.named.has(from) and not own.named.has(from)
    }

    if is_asked_about {
      candidates.push(Candidate { code: node.code, old_label: node.label, new_label })
    }
  }

  candidates
}

fn ask_to_link(code: Str) -> Text {
  "The new edition still has {code}, with the same label, but {code} isn’t linked to it. "
    + "If it carries on, add “{code} -> {code}” to “My own rows”."
}

// `to` is where the new edition has the old leaf's code.
fn ask_for_row(leaf: Node, new_edition: Edition, to: Int) -> Text {
  code = leaf.code
  if new_edition.is_leaf(to) {
    return "{code} has no row, and its label has changed from “{leaf.label}” to “{new_edition.nodes[to].label}”. "
      + "In “My own rows”, add “{code} -> {code}” if it means the same, or else a row with its successors, or “{code} -> none”."
  }

  var first_leaf = to
  while not new_edition.is_leaf(first_leaf) { first_leaf += 1 }
  "{code} has no row, and is a branch in the new edition. "
    + "In “My own rows”, add a row with its successors, such as “{code} -> {new_edition.code(first_leaf)}”, or “{code} -> none”."
}
