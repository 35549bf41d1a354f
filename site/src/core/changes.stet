// What becomes of each old code: whether the rule still catches the patients who had it.
import fields
import ./conversion { Verdict }
import ./edition { Edition }

// These are in the order of the report, which begins with what matters most.
pub table Effect | label: Str {
  no_successor   | "No successor"
  waiting        | "Waiting for a decision"
  lost           | "No longer caught"
  partly_lost    | "Partly lost"
  gained         | "Now caught too"
  partly_gained  | "Now partly caught"
  added          | "Added new code"
  kept           | "Carried over"
  retired        | "No successor, not on the list"
}

pub Effect is fields.Fields

pub data Change { from: Int, effect: Effect }

// What each effect tells the reader, by whether the code is on the list, and whether any of its
// successors is approved, is left out or is waiting.
pub spec fn is_true_of(
  effect: Effect,
  is_listed: Bool,
  caught: Bool,
  missed: Bool,
  waits: Bool,
) -> Bool {
  match effect {
    :no_successor => is_listed and not (caught or missed or waits)
    :retired => not is_listed and not (caught or missed or waits)
    :waiting => waits
    :kept => is_listed and caught and not missed and not waits
    :partly_lost => is_listed and caught and missed and not waits
    :lost => is_listed and not caught and missed and not waits
    :gained => not is_listed and caught and not missed and not waits
    :partly_gained => not is_listed and caught and missed and not waits
    :added => false
  }
}

spec fn fits(effect: Effect, is_listed: Bool, successors: [Int], verdicts: [Verdict]) -> Bool {
  is_true_of(
    effect,
    is_listed,
    successors.any(to => verdicts.get(to) == :approved),
    successors.any(to => verdicts.get(to) == :left_out),
    successors.any(to => verdicts.get(to) == :waiting),
  )
}

// Returns none for a code that's outside the rule in both editions.
fn effect_on(is_listed: Bool, successors: [Int], verdicts: [Verdict]) -> Effect? {
  claim every effect: Effect {
    (result == effect) == fits(effect, is_listed, successors, verdicts)
  }

  if successors.is_empty() {
    return if is_listed { :no_successor } else { :retired }
  }

  if successors.any(to => verdicts[to] == :waiting) { return :waiting }

  if successors.all(to => verdicts[to] == :approved) {
    if is_listed { :kept } else { :gained }
  } else if successors.any(to => verdicts[to] == :approved) {
    if is_listed { :partly_lost } else { :partly_gained }
  } else {
    if is_listed { :lost } else { none }
  }
}

pub fn find(
  old_edition: Edition,
  is_listed: [Bool],
  successors: [List<Int>],
  verdicts: [Verdict],
) -> List<Change> {
  require is_listed.size == successors.size == old_edition.size()
  claim every index in 1..result.size { result[index - 1].from < result[index].from }
  claim every change in result {
    old_edition.has_leaf_at(change.from)
      and fits(change.effect, is_listed[change.from], successors[change.from], verdicts)
  }

  claim every from in 0..old_edition.size() {
    every effect: Effect {
      if old_edition.is_leaf(from) and fits(effect, is_listed[from], successors[from], verdicts) {
        result.has(Change { from, effect })
      }
    }
  }

  var found = List<Change>()
  for from in 0..old_edition.size() {
    if not old_edition.is_leaf(from) { continue }
    if effect_on(is_listed[from], successors[from], verdicts) is some(effect) {
      found.push(Change { from, effect })
    }
  }

  found
}
