// Writes a set of leaves for a rule engine that has no tree, to which a branch is its code and a
// star. That catches the leaves whose codes begin with the branch's, which needn't be those under
// it: K1* catches K10, and D10-D14* catches nothing. Where that matters, its parts are named
// instead.
import ./clauses { Clause, Span, branch_span }
import ./compact
import ./edition { Edition }

// Each span is written as one term: a leaf's code, which has to equal the patient's, or a branch's
// code and a star, which has to begin it. So what it catches doesn't go by its extent.
spec fn is_caught(edition: Edition, terms: [Span], leaf: Int) -> Bool {
  any term in terms {
    (named, code) = (edition.nodes[term.start].code, edition.nodes[leaf].code)
    if edition.is_leaf(term.start) { code == named } else { code.starts_with(named) }
  }
}

pub fn term(edition: Edition, at: Int) -> Text {
  if edition.is_leaf(at) { edition.code(at) } else { "{edition.code(at)}*" }
}

pub fn clauses_for(edition: Edition, is_approved: [Bool]) -> List<Clause> {
  require is_approved.size == edition.size()
  claim every clause in result {
    compact.are_branches(edition, clause.included)
      and compact.are_branches(edition, clause.excepted)
  }

  // The engine catches exactly the approved codes.
  claim every leaf in 0..edition.size() {
    if edition.is_leaf(leaf) {
      is_approved[leaf] == any clause in result {
        is_caught(edition, clause.included, leaf) and not is_caught(edition, clause.excepted, leaf)
      }
    }
  }

  // No exception touches an approved code, even one that another line would put back.
  claim every clause in result {
    every leaf in 0..edition.size() {
      if edition.is_leaf(leaf) and is_approved[leaf] {
        not is_caught(edition, clause.excepted, leaf)
      }
    }
  }

  is_chosen = compact.choose_branches(edition, is_approved)
  named = compact.outermost(edition, Span { start: 0, end: edition.size() }, at => {
    if edition.is_leaf(at) {
      is_approved[at]
    } else {
      is_chosen[at] and can_include(edition, is_approved, at)
    }
  })

  named.map(span => Clause { included: [span], excepted: exceptions(edition, is_approved, span) })
}

// Returns terms that take out the span's leaves that aren't approved, and no leaf that is.
fn exceptions(edition: Edition, is_approved: [Bool], within: Span) -> List<Span> {
  require 0 <= within.start and within.end <= edition.size() == is_approved.size
  claim compact.are_branches(edition, result)
  claim every leaf in 0..edition.size() {
    if edition.is_leaf(leaf) and (is_approved[leaf] or within.has(leaf)) {
      is_caught(edition, result, leaf) != is_approved[leaf]
    }
  }

  compact.outermost(edition, within, at => {
    if edition.is_leaf(at) { not is_approved[at] } else { can_except(edition, is_approved, at) }
  })
}

// A line's exceptions come from under its branch, so all that it catches elsewhere has to be
// wanted.
fn can_include(edition: Edition, is_approved: [Bool], branch: Int) -> Bool {
  edition.leaves_under(branch).all(leaf => not is_approved[leaf] or catches(edition, branch, leaf))
    and caught_by(edition, branch)
      .all(leaf => is_approved[leaf] or branch_span(edition, branch).has(leaf))
}

fn can_except(edition: Edition, is_approved: [Bool], branch: Int) -> Bool {
  edition.leaves_under(branch).all(leaf => not is_approved[leaf] and catches(edition, branch, leaf))
    and not caught_by(edition, branch).any(leaf => is_approved[leaf])
}

// Whether a branch's star catches the leaf.
fn catches(edition: Edition, branch: Int, leaf: Int) -> Bool {
  edition.code(leaf).starts_with(edition.code(branch))
}

// Returns the leaves that a branch's star catches, anywhere in the edition.
fn caught_by(edition: Edition, branch: Int) -> List<Int> {
  claim every leaf: Int {
    result.has(leaf) == (edition.has_leaf_at(leaf) and catches(edition, branch, leaf))
  }

  edition.beginning_with(edition.code(branch)).filter(at => edition.is_leaf(at))
}
