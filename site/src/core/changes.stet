// What becomes of each old code: whether the rule still catches the patients who had it.
import fields
import ./conversion { Verdict }
import ./edition { Edition }

// These are in the order of the report, which begins with what matters most.
pub table Effect | label: Str {
  no_successor   | "No successor"
  waiting        | "Waiting for a decision"
  lost           | "No longer caught"
  partly_lost    | "Partly lost"
  gained         | "Now caught too"
  partly_gained  | "Now partly caught"
  added          | "Added new code"
  kept           | "Carried over"
  retired        | "No successor, not on the list"
}

pub Effect is fields.Fields

pub data Change { from: Int, effect: Effect }

// Returns none for a code that's outside the rule in both editions.
fn effect_on(is_listed: Bool, successors: [Int], verdicts: [Verdict]) -> Effect? {
  if successors.is_empty() {
    return if is_listed { :no_successor } else { :retired }
  }

  if successors.any(to => verdicts[to] == :waiting) { return :waiting }

  if successors.all(to => verdicts[to] == :approved) {
    if is_listed { :kept } else { :gained }
  } else if successors.any(to => verdicts[to] == :approved) {
    if is_listed { :partly_lost } else { :partly_gained }
  } else {
    if is_listed { :lost } else { none }
  }
}

pub fn find(
  old_edition: Edition,
  is_listed: [Bool],
  successors: [List<Int>],
  verdicts: [Verdict],
) -> List<Change> {
  require is_listed.size == successors.size == old_edition.size()
  claim every from in 0..old_edition.size() {
    if old_edition.is_leaf(from) and successors[from].is_empty() {
      result.has(Change { from, effect: if is_listed[from] { :no_successor } else { :retired } })
    }
  }

  claim every from in 0..old_edition.size() {
    if old_edition.is_leaf(from) and is_listed[from] { result.any(change => change.from == from) }
  }

  claim every change in result {
    if change.effect == :kept { successors[change.from].all(to => verdicts[to] == :approved) }
  }

  var found = List<Change>()
  for from in 0..old_edition.size() {
    invariant every change in found {
      0 <= change.from < from
        and if change.effect == :kept {
          successors[change.from].all(to => verdicts[to] == :approved)
        }
    }

    if not old_edition.is_leaf(from) { continue }
    if effect_on(is_listed[from], successors[from], verdicts) is some(effect) {
      found.push(Change { from, effect })
    }
  }

  found
}
