// Carries a list into the new edition. The claims on `convert` are the rules that the page keeps.
import ./changes { Change, Effect }
import ./clauses { Clause }
import ./compact
import ./decisions { Choice, Decision }
import ./edition { Edition }
import ./links { Link }
import ./translation { Crosswalk, Origin, Sources, has_listed_source, has_unlisted_source }

pub type Verdict = approved | left_out | waiting

table verdict(origin: Origin, choice: Choice?) -> Verdict {
  :outside  | _                => :left_out
  _         | some(:include)   => :approved
  _         | some(:leave_out) => :left_out
  :clean    | none             => :approved
  :blend    | none             => :waiting
  :newcomer | none             => :left_out
}

// Only `convert` can make one of these.
pub type Conversion {
  // These are by position in the new edition.
  pub readonly sources: List<Sources>,
  pub readonly decisions: Map<Int, Decision>,
  pub readonly verdicts: List<Verdict>,
  // These are by position in the old one.
  pub readonly is_listed: List<Bool>,
  pub readonly successors: List<List<Int>>,
  pub readonly changes: List<Change>,
  // The compact list as it's shown without stars. With them, list_text.stet shows one from
  // stars.stet instead. There's neither while a decision is waiting.
  pub readonly plain_list: List<Clause>?,
  // The decisions that have lapsed, where the list now goes against them without asking again.
  pub readonly overturned: List<Decision>,
}

pub fn Conversion.choice(self, at: Int) -> Choice? { @decisions.get(at)?.choice }

pub fn Conversion.is_split(self, from: Int) -> Bool { @successors[from].size > 1 }
pub fn Conversion.count(self, wanted: Verdict) -> Int { @verdicts.count(each => each == wanted) }

pub fn Conversion.old_codes_with(self, effect: Effect) -> List<Int> {
  @changes.filter(change => change.effect == effect).map(change => change.from)
}

// Whether a listed code leads to this new one, whatever is decided about it.
pub fn Conversion.is_reached(self, to: Int) -> Bool { not @sources[to].listed.is_empty() }

pub fn Conversion.reached_count(self) -> Int {
  @sources.count(sources => not sources.listed.is_empty())
}

spec fn leads_to(links: [Link], verdicts: [Verdict], from: Int, wanted: Verdict) -> Bool {
  links.any(link => link.from == from and verdicts[link.to] == wanted)
}

// Whether the list does what the author chose, or else they've been asked about that code again.
spec fn is_respected(
  decision: Decision,
  edition: Edition,
  verdicts: [Verdict],
  counted: Map<Int, Decision>,
) -> Bool {
  any at in 0..edition.size() {
    edition.is_leaf(at)
      and edition.nodes[at].code == decision.question.about.code
      and ((verdicts[at] == :approved) == (decision.choice == :include)
        or verdicts[at] == :waiting
        or counted.has(at))
  }
}

pub fn convert(crosswalk: Crosswalk, is_listed: [Bool], made: [Decision]) -> Conversion {
  require is_listed.size == crosswalk.old_edition.size()
  spec new_edition = crosswalk.new_edition
  spec links = crosswalk.links
  claim result.is_listed == is_listed and result.verdicts.size == new_edition.size()

  // The Decide stage and the report read these in place of the links.
  claim result.sources.size == new_edition.size() and result.successors.size == is_listed.size
  claim every to, sources in result.sources {
    sources.listed.is_empty() != has_listed_source(links, is_listed, to)
      and sources.unlisted.is_empty() != has_unlisted_source(links, is_listed, to)
  }

  claim every from, successors in result.successors {
    every to: Int { successors.has(to) == links.has(Link { from, to }) }
  }

  // The compact list expands to exactly the approved codes.
  claim if result.plain_list is some(list) {
    every at in 0..new_edition.size() {
      if new_edition.is_leaf(at) {
        list.any(clause => clause.has(at)) == (result.verdicts[at] == :approved)
      }
    }
  }

  // Only a leaf is ever approved or waited for, so the page counts nothing that the list can't
  // hold.
  claim every at, verdict in result.verdicts {
    if verdict != :left_out { new_edition.is_leaf(at) }
  }

  // The list is made of whole branches, so each part of it can be written as one code.
  claim if result.plain_list is some(list) {
    every clause in list {
      compact.are_branches(new_edition, clause.included)
        and compact.are_branches(new_edition, clause.excepted)
    }
  }

  // A code waits just when it's a blend with no decision, and there's a list just when none waits.
  claim every at, verdict in result.verdicts {
    (verdict == :waiting)
      == (has_listed_source(links, is_listed, at)
        and has_unlisted_source(links, is_listed, at)
        and not result.decisions.has(at))
  }

  claim (result.plain_list is none) == result.verdicts.has(:waiting)

  // Each decision that counts is the author's, and answered the question as it stands now.
  claim every at, decision in result.decisions {
    if decisions.question(crosswalk, at, result.sources[at]) returns asked {
      made.has(decision) and decision.question == asked
    }
  }

  claim every at, decision in result.decisions {
    decisions.is_current(decision.question, crosswalk, is_listed, at)
  }

  // The author's last word on the question as it stands does count. Only a code that comes wholly
  // from excluded ones has no question.
  claim every index, decision in made {
    every at in 0..new_edition.size() {
      if new_edition.is_leaf(at)
          and (has_listed_source(links, is_listed, at)
            or not has_unlisted_source(links, is_listed, at))
          and decisions.is_current(decision.question, crosswalk, is_listed, at)
          and decisions.is_last_word(made, index) {
        result.decisions.get(at) == decision
      }
    }
  }

  // Each decision that counts is carried out, so the report names none that wasn't.
  claim every at, decision in result.decisions {
    new_edition.has_leaf_at(at)
      and result.verdicts[at] == if decision.choice == :include { :approved } else { :left_out }
  }

  // The list never goes against anything that the author decided without their being told.
  claim every decision: Decision {
    result.overturned.has(decision)
      == (made.has(decision)
        and not is_respected(decision, new_edition, result.verdicts, result.decisions))
  }

  // The rule never catches what the author didn't list, unless they chose that.
  claim every link in links {
    if not is_listed[link.from] and result.verdicts[link.to] == :approved {
      result.choice(link.to) == some(:include) and has_listed_source(links, is_listed, link.to)
    }
  }

  claim every at, verdict in result.verdicts {
    if verdict == :approved and not has_listed_source(links, is_listed, at) {
      result.choice(at) == some(:include)
    }
  }

  // The rule never loses a successor of what they did list, unless they chose that.
  claim every link in links {
    if is_listed[link.from] {
      (result.verdicts[link.to] == :left_out) == (result.choice(link.to) == some(:leave_out))
    }
  }

  // The changes name each old code at most once, and give it just the effect that's true of it.
  claim every index in 1..result.changes.size {
    result.changes[index - 1].from < result.changes[index].from
  }

  claim every change in result.changes { crosswalk.old_edition.has_leaf_at(change.from) }
  claim every from in 0..is_listed.size {
    every effect: Effect {
      if crosswalk.old_edition.is_leaf(from) {
        result.changes.has(Change { from, effect }) == changes.is_true_of(
          effect,
          is_listed[from],
          leads_to(links, result.verdicts, from, :approved),
          leads_to(links, result.verdicts, from, :left_out),
          leads_to(links, result.verdicts, from, :waiting),
        )
      }
    }
  }

  // Wherever the finished list treats a patient differently from the old one, the changes say so.
  claim if result.plain_list is some(list) {
    every link in links {
      is_caught = list.any(clause => clause.has(link.to))
      if is_caught != is_listed[link.from] {
        result.changes.any(change => {
          change.from == link.from
            and if is_caught {
              change.effect is :gained | :partly_gained
            } else {
              change.effect is :lost | :partly_lost
            }
        })
      }
    }
  }

  // An old code with no successor is among the changes, whether or not it's on the list.
  claim every from in 0..is_listed.size {
    if crosswalk.old_edition.is_leaf(from) and not links.any(link => link.from == from) {
      result.changes.has(Change {
        from,
        effect: if is_listed[from] { :no_successor } else { :retired },
      })
    }
  }

  // Every listed code is among them too, and isn't called kept if it has lost a successor.
  claim every from in 0..is_listed.size {
    if crosswalk.old_edition.is_leaf(from) and is_listed[from] {
      result.changes.any(change => change.from == from)
    }
  }

  claim every change in result.changes {
    if change.effect == :kept {
      every link in links {
        if link.from == change.from { result.verdicts[link.to] == :approved }
      }
    }
  }

  // No patient of a code that's called kept is missed by the list that the author takes away.
  claim if result.plain_list is some(list) {
    every link in links {
      if result.changes.has(Change { from: link.from, effect: :kept }) {
        new_edition.is_leaf(link.to) and list.any(clause => clause.has(link.to))
      }
    }
  }

  successors = translation.find_successors(crosswalk.links, crosswalk.old_edition.size())
  sources = translation.find_sources(crosswalk.links, is_listed, crosswalk.new_edition.size())
  counted = decisions.in_force(crosswalk, sources, made)
  verdicts =
    List.filled_by(sources.size, at => verdict(sources[at].origin(), counted.get(at)?.choice))
  plain_list = if verdicts.has(:waiting) {
    none
  } else {
    compact.compact(crosswalk.new_edition, verdicts.map(each => each == :approved))
  }

  overturned =
    made.filter(decision => is_overturned(decision, crosswalk.new_edition, verdicts, counted))
  Conversion {
    sources,
    decisions: counted,
    verdicts,
    is_listed,
    successors,
    changes: changes.find(crosswalk.old_edition, is_listed, successors, verdicts),
    plain_list,
    overturned,
  }
}

fn is_overturned(
  decision: Decision,
  edition: Edition,
  verdicts: [Verdict],
  counted: Map<Int, Decision>,
) -> Bool {
  require verdicts.size == edition.size()
  claim result != is_respected(decision, edition, verdicts, counted)

  at = edition.find(decision.question.about.code) else return true
  if not edition.is_leaf(at) { return true }
  opposite: Verdict = if decision.choice == :include { :left_out } else { :approved }
  verdicts[at] == opposite and not counted.has(at)
}
