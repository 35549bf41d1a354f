// Writes a set of leaves for a rule engine that has no tree, to which a branch is its code and a
// star. That catches the leaves whose codes begin with the branch's, which needn't be those under
// it: K1* catches K10, and D10-D14* catches nothing. Where that matters, its parts are named
// instead.
import ./clauses { Clause, Span, branch_span }
import ./compact
import ./edition { Edition }

// Each span is written as one term: a leaf's code, which has to equal the patient's, or a branch's
// code and a star, which has to begin it. So what it catches doesn't go by its extent.
spec fn is_caught(edition: Edition, terms: [Span], leaf: Int) -> Bool {
  any term in terms {
    (named, code) = (edition.nodes[term.start].code, edition.nodes[leaf].code)
    if edition.is_leaf(term.start) { code == named } else { code.starts_with(named) }
  }
}

pub fn clauses_for(edition: Edition, is_approved: [Bool]) -> List<Clause> {
  require is_approved.size == edition.size()
  claim every clause in result {
    compact.are_branches(edition, clause.included)
      and compact.are_branches(edition, clause.excepted)
  }

  // The engine catches exactly the approved codes.
  claim every leaf in 0..edition.size() {
    if edition.is_leaf(leaf) {
      is_approved[leaf] == any clause in result {
        is_caught(edition, clause.included, leaf) and not is_caught(edition, clause.excepted, leaf)
      }
    }
  }

  // No exception touches an approved code, even one that another line would put back.
  claim every clause in result {
    every leaf in 0..edition.size() {
      if edition.is_leaf(leaf) and is_approved[leaf] {
        not is_caught(edition, clause.excepted, leaf)
      }
    }
  }

  is_chosen = compact.choose_branches(edition, is_approved)
  caught = caught_leaves(edition)
  var found = List<Clause>(), at = 0
  while at < edition.size() {
    invariant every leaf in 0..edition.size() {
      if edition.is_leaf(leaf) and (leaf < at or not is_approved[leaf]) {
        is_approved[leaf] == any clause in found {
          is_caught(edition, clause.included, leaf)
            and not is_caught(edition, clause.excepted, leaf)
        }
      }
    }

    is_named = if edition.is_leaf(at) {
      is_approved[at]
    } else {
      is_chosen[at] and can_include(edition, is_approved, at, caught[at])
    }

    if is_named {
      span = branch_span(edition, at)
      excepted = exceptions(edition, is_approved, span, caught)
      found.push(Clause { included: [span], excepted })
      at = span.end
    } else {
      at += 1
    }
  }

  found
}

// Returns terms that take out the span's leaves that aren't approved, and no leaf that is.
fn exceptions(
  edition: Edition,
  is_approved: [Bool],
  within: Span,
  caught: [List<Int>],
) -> List<Span> {
  require 0 <= within.start and within.end <= edition.size() == is_approved.size
  proved require are_caught_leaves(edition, caught)
  claim compact.are_branches(edition, result)
  claim every leaf in 0..edition.size() {
    if edition.is_leaf(leaf) and (is_approved[leaf] or within.has(leaf)) {
      is_caught(edition, result, leaf) != is_approved[leaf]
    }
  }

  var found = List<Span>(), at = within.start
  while at < within.end {
    if can_except(edition, is_approved, at, caught[at]) {
      found.push(branch_span(edition, at))
      at = edition.end(at)
    } else {
      at += 1
    }
  }

  found
}

// A line's exceptions come from under its branch, so all that it catches elsewhere has to be
// wanted.
fn can_include(edition: Edition, is_approved: [Bool], at: Int, caught: [Int]) -> Bool {
  caught.all(leaf => is_approved[leaf] or branch_span(edition, at).has(leaf))
    and edition.leaves_under(at).all(leaf => not is_approved[leaf] or catches(edition, at, leaf))
}

fn can_except(edition: Edition, is_approved: [Bool], at: Int, caught: [Int]) -> Bool {
  not caught.any(leaf => is_approved[leaf])
    and edition.leaves_under(at).all(leaf => catches(edition, at, leaf))
}

// Whether the term for the node at `at` catches the leaf.
fn catches(edition: Edition, at: Int, leaf: Int) -> Bool {
  if edition.is_leaf(at) { at == leaf } else { edition.code(leaf).starts_with(edition.code(at)) }
}

spec fn are_caught_leaves(edition: Edition, caught: [List<Int>]) -> Bool {
  caught.size == edition.size() and every at in 0..edition.size() {
    every leaf: Int {
      caught[at].has(leaf) == (edition.has_leaf_at(leaf) and catches(edition, at, leaf))
    }
  }
}

// Returns the leaves that each node's term catches, anywhere in the edition. Looking up the
// beginnings of each code saves comparing every branch with every leaf.
fn caught_leaves(edition: Edition) -> List<List<Int>> {
  claim are_caught_leaves(edition, result)

  var caught = List.filled(edition.size(), List<Int>())
  for leaf, node in edition.nodes {
    if not edition.is_leaf(leaf) { continue }
    for size in 0..=node.code.size {
      invariant caught.size == edition.size() and every term in 0..edition.size() {
        every other: Int {
          caught[term].has(other)
            == ((other < leaf or (other == leaf and edition.nodes[term].code.size < size))
              and edition.has_leaf_at(other)
              and catches(edition, term, other))
        }
      }

      at = edition.find(node.code[..size]) else continue
      if catches(edition, at, leaf) { caught[at].push(leaf) }
    }
  }

  caught
}
