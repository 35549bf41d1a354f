// Writes a set of leaves as a few branches with exceptions.
//
// `choose_branches` picks the branches that make the list shortest. It needs no proof, since
// `compact` is exact whichever ones it picks.
import ./clauses { Clause, Span, branch_span }
import ./edition { Edition }

// Whether each span is one code and all that's under it, so that it can be written as that code.
pub spec fn are_branches(edition: Edition, spans: [Span]) -> Bool {
  every span in spans {
    0 <= span.start < edition.size() and span.end == edition.end(span.start)
  }
}

pub fn compact(edition: Edition, is_approved: [Bool]) -> List<Clause> {
  require is_approved.size == edition.size()
  claim every at in 0..edition.size() {
    if edition.is_leaf(at) { result.any(clause => clause.has(at)) == is_approved[at] }
  }

  claim every clause in result {
    are_branches(edition, clause.included) and are_branches(edition, clause.excepted)
  }

  is_chosen = choose_branches(edition, is_approved)
  named = outermost(edition, Span { start: 0, end: edition.size() }, at => {
    if edition.is_leaf(at) { is_approved[at] } else { is_chosen[at] }
  })

  named.map(span => Clause { included: [span], excepted: exceptions(edition, is_approved, span) })
}

// Returns the largest branches inside the span that have no approved leaf.
fn exceptions(edition: Edition, is_approved: [Bool], within: Span) -> List<Span> {
  require 0 <= within.start and within.end <= edition.size() == is_approved.size
  claim are_branches(edition, result)
  claim every at in within.start..within.end {
    if edition.is_leaf(at) { result.any(span => span.has(at)) != is_approved[at] }
  }

  outermost(
    edition,
    within,
    at => not has_approved_leaf(edition, is_approved, branch_span(edition, at)),
  )
}

// Returns each wanted node in the span, with all that's under it, unless one above it is wanted
// too.
pub fn outermost(edition: Edition, within: Span, is_wanted: pure fn(Int) -> Bool) -> List<Span> {
  require 0 <= within.start and within.end <= edition.size()
  claim are_branches(edition, result)
  claim every span in result { within.has(span.start) and is_wanted(span.start) }
  claim every at in within.start..within.end {
    if is_wanted(at) { result.any(span => span.has(at)) }
  }

  var found = List<Span>(), at = within.start
  while at < within.end {
    if is_wanted(at) {
      found.push(branch_span(edition, at))
      at = edition.end(at)
    } else {
      at += 1
    }
  }

  found
}

fn has_approved_leaf(edition: Edition, is_approved: [Bool], span: Span) -> Bool {
  for at in span.start..span.end {
    if edition.is_leaf(at) and is_approved[at] { return true }
  }

  false
}

// How many codes have to be written for all that's under a node, if the node is named with its
// exceptions, and if its children are left to speak for themselves.
data Cost { exceptions: Int = 0, by_children: Int = 0 }

// A branch is chosen only if that's strictly shorter, since plain codes are easier to check.
pub fn choose_branches(edition: Edition, is_approved: [Bool]) -> List<Bool> {
  var costs = List.filled(edition.size(), Cost {}), is_chosen = List.filled(edition.size(), false)

  // Going backward reaches a node's children before the node.
  for at, node in reverse edition.nodes {
    if edition.is_leaf(at) and is_approved[at] { costs[at].by_children = 1 }
    cost = costs[at]
    is_chosen[at] = 1 + cost.exceptions < cost.by_children
    shortest = min(1 + cost.exceptions, cost.by_children)

    parent = node.parent else continue
    costs[parent].by_children += shortest
    costs[parent].exceptions += if shortest == 0 { 1 } else { cost.exceptions }
  }

  is_chosen
}
