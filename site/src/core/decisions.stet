// What an author has decided about new codes. A decision holds the whole question that it answered,
// so it stops counting if the list, the links or a label changes what that question is.
import json { Json }
import ./edition { Concept, Node }
import ./translation { Crosswalk, Sources }

pub data Question { about: Concept, listed: List<Concept>, unlisted: List<Concept> }
pub type Choice = include | leave_out
pub data Decision { question: Question, choice: Choice, reason: Text = "" }

pub Question is Json
pub Choice is Json
pub Decision is Json

pub fn Decision.title(self) -> Text {
  verb = if @choice == :include { "Included" } else { "Left out" }
  "{verb} {@question.about.title()}"
}

// Whether this is the question about a new code as things stand. It goes by the nodes and the links
// themselves, so that it shares nothing with the code that puts a question together.
pub spec fn is_current(asked: Question, crosswalk: Crosswalk, is_listed: [Bool], at: Int) -> Bool {
  links = crosswalk.links
  listed = links.filter(link => link.to == at and is_listed[link.from]).map(link => link.from)
  unlisted = links.filter(link => link.to == at and not is_listed[link.from]).map(link => link.from)
  names_just(asked, crosswalk, at, listed, unlisted)
}

spec fn names_just(
  asked: Question,
  crosswalk: Crosswalk,
  at: Int,
  listed: [Int],
  unlisted: [Int],
) -> Bool {
  describes(asked.about, crosswalk.new_edition.nodes[at])
    and describe_each(asked.listed, crosswalk.old_edition.nodes, listed)
    and describe_each(asked.unlisted, crosswalk.old_edition.nodes, unlisted)
}

spec fn describes(concept: Concept, node: Node) -> Bool {
  concept.code == node.code and concept.label == node.label
}

spec fn describe_each(concepts: [Concept], nodes: [Node], positions: [Int]) -> Bool {
  concepts.size == positions.size
    and every i, at in positions { 0 <= at < nodes.size and describes(concepts[i], nodes[at]) }
}

pub fn question(crosswalk: Crosswalk, at: Int, sources: Sources) -> Question {
  claim every asked: Question {
    (asked == result) == names_just(asked, crosswalk, at, sources.listed, sources.unlisted)
  }

  Question {
    about: crosswalk.new_edition.concept(at),
    listed: sources.listed.map(from => crosswalk.old_edition.concept(from)),
    unlisted: sources.unlisted.map(from => crosswalk.old_edition.concept(from)),
  }
}

// Whether no later decision answers the same question.
pub spec fn is_last_word(made: [Decision], index: Int) -> Bool {
  every later in index + 1..made.size { made[later].question != made[index].question }
}

// A newcomer that has since become a branch has the same question as before, but no patients.
fn is_open_to_decision(crosswalk: Crosswalk, at: Int, sources: Sources) -> Bool {
  crosswalk.new_edition.is_leaf(at) and sources.origin() != :outside
}

spec fn settles(decision: Decision, crosswalk: Crosswalk, at: Int, sources: Sources) -> Bool {
  is_open_to_decision(crosswalk, at, sources)
    and names_just(decision.question, crosswalk, at, sources.listed, sources.unlisted)
}

// Returns the decisions that still count, by the position of their new code.
pub fn in_force(
  crosswalk: Crosswalk,
  sources: [Sources],
  decisions: [Decision],
) -> Map<Int, Decision> {
  require sources.size == crosswalk.new_edition.size()
  claim every at, decision in result {
    decisions.has(decision)
      and 0 <= at < sources.size
      and settles(decision, crosswalk, at, sources[at])
      and decision.question == question(crosswalk, at, sources[at])
  }

  claim every index, decision in decisions {
    every at in 0..sources.size {
      if settles(decision, crosswalk, at, sources[at]) and is_last_word(decisions, index) {
        result.get(at) == decision
      }
    }
  }

  var found = Map<Int, Decision>()
  for done, decision in decisions {
    invariant every index in 0..done {
      every at in 0..sources.size {
        if settles(decisions[index], crosswalk, at, sources[at])
            and is_last_word(decisions, index) {
          found.get(at) == decisions[index]
        }
      }
    }

    at = crosswalk.new_edition.find(decision.question.about.code) else continue
    if not is_open_to_decision(crosswalk, at, sources[at]) { continue }
    if decision.question == question(crosswalk, at, sources[at]) { found[at] = decision }
  }

  found
}
