// What an author has decided about new codes. A decision holds the whole question that it answered,
// so it stops counting if the list, the links or a label changes what that question is.
import json { Json }
import ./edition { Concept }
import ./translation { Crosswalk, Sources }

pub data Question { about: Concept, listed: List<Concept>, unlisted: List<Concept> }
pub type Choice = include | leave_out
pub data Decision { question: Question, choice: Choice, reason: Text = "" }

pub Question is Json
pub Choice is Json
pub Decision is Json

pub fn question(crosswalk: Crosswalk, at: Int, sources: Sources) -> Question {
  Question {
    about: crosswalk.new_edition.concept(at),
    listed: sources.listed.map(from => crosswalk.old_edition.concept(from)),
    unlisted: sources.unlisted.map(from => crosswalk.old_edition.concept(from)),
  }
}

// A newcomer that has since become a branch has the same question as before, but no patients.
fn is_open_to_decision(crosswalk: Crosswalk, at: Int, sources: Sources) -> Bool {
  crosswalk.new_edition.is_leaf(at) and sources.origin() != :outside
}

// Returns the decisions that still count, by the position of their new code.
pub fn in_force(
  crosswalk: Crosswalk,
  sources: [Sources],
  decisions: [Decision],
) -> Map<Int, Decision> {
  claim every at, decision in result {
    decisions.has(decision)
      and 0 <= at < sources.size
      and is_open_to_decision(crosswalk, at, sources[at])
      and decision.question == question(crosswalk, at, sources[at])
  }

  var found = Map<Int, Decision>()
  for decision in decisions {
    at = crosswalk.new_edition.find(decision.question.about.code) else continue
    if not is_open_to_decision(crosswalk, at, sources[at]) { continue }
    if decision.question == question(crosswalk, at, sources[at]) { found[at] = decision }
  }

  found
}
