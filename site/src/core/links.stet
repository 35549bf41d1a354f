// Settles the links from old codes to new ones, once the table and the author's own rows have been
// read. A code that hasn't changed needs no row.
import fields
import ./edition { Edition }
import ./source { Problem, Word }

// `from` is a position in the old edition, and `to` is one in the new.
pub data Link { from: Int, to: Int }

pub fn Link.joins_leaves(self, old_edition: Edition, new_edition: Edition) -> Bool {
  old_edition.has_leaf_at(@from) and new_edition.has_leaf_at(@to)
}

pub fn link_each(edit links: Set<Link>, old_leaves: [Int], new_leaves: [Int]) {
  claim every link: Link {
    links.has(link)
      == ((old links).has(link) or (old_leaves.has(link.from) and new_leaves.has(link.to)))
  }

  for to in new_leaves {
    for from in old_leaves { links.add(Link { from, to }) }
  }
}

// What some rows say, before any code carries on without one.
pub data Written {
  row_count: Size = 0,
  // The old codes that have a row, even one that's refused.
  named: Set<Int> = Set(),
  // Where each is first named in a row that isn't refused.
  first_words: Map<Int, Word> = Map(),
  links: Set<Link> = Set(),
  problems: List<Problem> = [],
}

// An old leaf that the new edition has too, and that isn't linked to it unless the author says so.
pub data Candidate { code: Text, old_label: Text, new_label: Text }
pub Candidate is fields.Fields

// The links are sorted and all different, so the order of the rows never shows.
pub data Table {
  has_rows: Bool = false,
  links: List<Link> = [],
  problems: List<Problem> = [],
  own_problems: List<Problem> = [],
  candidates: List<Candidate> = [],
}

// Until the table can be read, the author's own rows mustn't pass for the whole of it.
pub fn without_table(own: Written) -> Table { Table { own_problems: own.problems } }

spec fn lacks_row(table: Written, own: Written, from: Int) -> Bool {
  (table.row_count > 0 or own.row_count > 0)
    and not table.named.has(from)
    and not own.named.has(from)
}

spec fn is_same_leaf(old_edition: Edition, new_edition: Edition, link: Link) -> Bool {
  link.joins_leaves(old_edition, new_edition)
    and new_edition.nodes[link.to].code == old_edition.nodes[link.from].code
    and new_edition.nodes[link.to].label == old_edition.nodes[link.from].label
}

spec fn is_due(
  old_edition: Edition,
  new_edition: Edition,
  table: Written,
  own: Written,
  link: Link,
) -> Bool {
  table.links.has(link)
    or own.links.has(link)
    or (lacks_row(table, own, link.from) and is_same_leaf(old_edition, new_edition, link))
}

pub fn settle(old_edition: Edition, new_edition: Edition, table: Written, own: Written) -> Table {
  // Neither box takes away a link that the other gives, and the page adds one just for an unchanged
  // code that has no row.
  claim every link: Link {
    result.links.has(link) == is_due(old_edition, new_edition, table, own, link)
  }

  // A code that the new edition still has, in any form, isn't dropped just for want of a row.
  claim every from, node in old_edition.nodes {
    if old_edition.is_leaf(from)
        and new_edition.find(node.code) is some(to)
        and lacks_row(table, own, from) {
      result.links.has(Link { from, to }) or source.has_errors(result.problems)
    }
  }

  // An error in either box is never hidden.
  claim if source.has_errors(table.problems) { source.has_errors(result.problems) }
  claim if source.has_errors(own.problems) { source.has_errors(result.own_problems) }

  has_rows = table.row_count > 0 or own.row_count > 0
  var links = table.links, problems = table.problems, own_problems = own.problems
  for link in own.links { links.add(link) }

  var candidates = List<Candidate>(), left_behind = Set<Int>()
  for from, node in old_edition.nodes {
    invariant every link: Link {
      links.has(link)
        == (is_due(old_edition, new_edition, table, own, link)
          and (link.from < from or table.links.has(link) or own.links.has(link)))
    }

    invariant source.has_errors(problems) or every done in 0..from {
      if old_edition.is_leaf(done)
          and new_edition.find(old_edition.nodes[done].code) is some(to)
          and lacks_row(table, own, done) {
        links.has(Link { from: done, to })
      }
    }

    if not has_rows or not old_edition.is_leaf(from) { continue }
    link = Link { from, to: new_edition.find(node.code) else continue }
    new_label = new_edition.nodes[link.to].label
    fate = fate_of(old_edition, new_edition, table, own, link)
    match fate {
      :as_written => continue
      :carries_on => links.add(link)
      :left_behind => left_behind.add(from)
      :relabeled => problems.push(ask_about_label(node.code, node.label, new_label))
      :made_a_branch => problems.push(ask_about_branch(new_edition, link.to))
    }

    if fate is :left_behind | :relabeled {
      candidates.push(Candidate { code: node.code, old_label: node.label, new_label })
    }
  }

  // The page shows only the first few problems, so the warnings come last.
  problems.append(take_warnings(edit left_behind, old_edition, table))
  own_problems.append(take_warnings(edit left_behind, old_edition, own))
  Table {
    has_rows,
    links: links.into_list().sorted_by(link => (link.from, link.to)),
    problems,
    own_problems,
    candidates,
  }
}

// What becomes of an old leaf whose code the new edition still has. The first three are for one
// with no row. One that's `left_behind` is unchanged, but has rows that don't link it to itself.
type Fate = carries_on | relabeled | made_a_branch | left_behind | as_written

// `link` runs from the old leaf to the new node that has its code.
fn fate_of(
  old_edition: Edition,
  new_edition: Edition,
  table: Written,
  own: Written,
  link: Link,
) -> Fate {
  Link { from, to } = link
  has_row = table.named.has(from) or own.named.has(from)
  if not new_edition.is_leaf(to) {
    return if has_row { :as_written } else { :made_a_branch }
  }

  if old_edition.nodes[from].label != new_edition.nodes[to].label {
    return if has_row { :as_written } else { :relabeled }
  }

  if not has_row { return :carries_on }

  // A row that's refused may have been meant to link the code to itself.
  has_accepted_row = table.first_words.has(from) or own.first_words.has(from)
  is_linked = table.links.has(link) or own.links.has(link)
  if has_accepted_row and not is_linked { :left_behind } else { :as_written }
}

// Returns a warning for each of these codes that the box names, and takes it out of the set, so
// that the other box doesn't repeat it.
fn take_warnings(edit left_behind: Set<Int>, old_edition: Edition, box: Written) -> List<Problem> {
  var warnings = List<Problem>()
  for from, word in box.first_words {
    if left_behind.swap_remove(from) {
      warnings.push(word.warning(ask_to_link(old_edition.code(from))))
    }
  }

  warnings
}

fn ask_to_link(code: Str) -> Text {
  "The new edition still has {code}, with the same label, but {code} isn’t linked to it. "
    + "If it carries on, add “{code} -> {code}” to “My own rows”."
}

fn ask_about_label(code: Str, old_label: Str, new_label: Str) -> Problem {
  source.omission(
    "{code} has no row, and its label has changed from “{old_label}” to “{new_label}”. "
      + "In “My own rows”, add “{code} -> {code}” if it means the same, or else a row with its successors, or “{code} -> none”."
  )
}

fn ask_about_branch(new_edition: Edition, branch: Int) -> Problem {
  code = new_edition.code(branch)
  var first_leaf = branch
  while not new_edition.is_leaf(first_leaf) { first_leaf += 1 }
  source.omission(
    "{code} has no row, and is a branch in the new edition. "
      + "In “My own rows”, add a row with its successors, such as “{code} -> {new_edition.code(first_leaf)}”, or “{code} -> none”."
  )
}
