// Carries a list into the new edition. The claims on `convert` are SPEC.md's three rules, and the
// rest of what's proved of it is in conversion_claims.stet. Claims about reading the inputs, about
// stars and about the report's rows are beside that code.
import ./changes { Change, Effect }
import ./clauses { Clause }
import ./compact
import ./decisions { Choice, Decision }
import ./edition { Edition }
import ./links { Link }
import ./translation { Crosswalk, Origin, Sources, has_listed_source, has_unlisted_source }

part conversion_claims

pub type Verdict = approved | left_out | waiting

table verdict(origin: Origin, choice: Choice?) -> Verdict {
  :outside  | _                => :left_out
  _         | some(:include)   => :approved
  _         | some(:leave_out) => :left_out
  :clean    | none             => :approved
  :blend    | none             => :waiting
  :newcomer | none             => :left_out
}

// Only `convert` can make one of these.
pub type Conversion {
  // These are by position in the new edition.
  pub readonly sources: List<Sources>,
  pub readonly decisions: Map<Int, Decision>,
  pub readonly verdicts: List<Verdict>,
  // These are by position in the old one.
  pub readonly is_listed: List<Bool>,
  pub readonly successors: List<List<Int>>,
  pub readonly changes: List<Change>,
  // The compact list as it's shown without stars. With them, list_text.stet shows one from
  // stars.stet instead. There's neither while a decision is waiting.
  pub readonly plain_list: List<Clause>?,
  // The decisions that have lapsed, where the list now goes against them without asking again.
  pub readonly overturned: List<Decision>,
}

pub fn Conversion.choice(self, at: Int) -> Choice? { @decisions.get(at)?.choice }

pub fn Conversion.is_split(self, from: Int) -> Bool { @successors[from].size > 1 }
pub fn Conversion.count(self, wanted: Verdict) -> Int { @verdicts.count(each => each == wanted) }

pub fn Conversion.old_codes_with(self, effect: Effect) -> List<Int> {
  @changes.filter(change => change.effect == effect).map(change => change.from)
}

// Whether a listed code leads to this new one, whatever is decided about it.
pub fn Conversion.is_reached(self, to: Int) -> Bool { not @sources[to].listed.is_empty() }

pub fn Conversion.reached_count(self) -> Int {
  @sources.count(sources => not sources.listed.is_empty())
}

pub fn convert(crosswalk: Crosswalk, is_listed: [Bool], made: [Decision]) -> Conversion {
  require is_listed.size == crosswalk.old_edition.size()
  spec new_edition = crosswalk.new_edition
  spec links = crosswalk.links

  // The compact list expands to exactly the approved codes.
  claim if result.plain_list is some(list) {
    every at in 0..new_edition.size() {
      if new_edition.is_leaf(at) {
        list.any(clause => clause.has(at)) == (result.verdicts[at] == :approved)
      }
    }
  }

  // A new code that combines included and excluded old codes always requires a decision. Nothing
  // else waits, and there's a list just when nothing does.
  claim every at, verdict in result.verdicts {
    (verdict == :waiting)
      == (has_listed_source(links, is_listed, at)
        and has_unlisted_source(links, is_listed, at)
        and not result.decisions.has(at))
  }

  claim (result.plain_list is none) == result.verdicts.has(:waiting)

  // An old code with no successor is reported and never silently dropped, whether or not it's on
  // the list.
  claim every from in 0..is_listed.size {
    if crosswalk.old_edition.is_leaf(from) and not links.any(link => link.from == from) {
      result.changes.has(Change {
        from,
        effect: if is_listed[from] { :no_successor } else { :retired },
      })
    }
  }

  successors = translation.find_successors(crosswalk.links, crosswalk.old_edition.size())
  sources = translation.find_sources(crosswalk.links, is_listed, crosswalk.new_edition.size())
  counted = decisions.in_force(crosswalk, sources, made)
  verdicts =
    List.filled_by(sources.size, at => verdict(sources[at].origin(), counted.get(at)?.choice))
  plain_list = if verdicts.has(:waiting) {
    none
  } else {
    compact.compact(crosswalk.new_edition, verdicts.map(each => each == :approved))
  }

  overturned =
    made.filter(decision => is_overturned(decision, crosswalk.new_edition, verdicts, counted))
  Conversion {
    sources,
    decisions: counted,
    verdicts,
    is_listed,
    successors,
    changes: changes.find(crosswalk.old_edition, is_listed, successors, verdicts),
    plain_list,
    overturned,
  }
}

// Whether the list does what the author chose, or else they've been asked about that code again.
spec fn is_respected(
  decision: Decision,
  edition: Edition,
  verdicts: [Verdict],
  counted: Map<Int, Decision>,
) -> Bool {
  any at in 0..edition.size() {
    edition.is_leaf(at)
      and edition.nodes[at].code == decision.question.about.code
      and ((verdicts[at] == :approved) == (decision.choice == :include)
        or verdicts[at] == :waiting
        or counted.has(at))
  }
}

fn is_overturned(
  decision: Decision,
  edition: Edition,
  verdicts: [Verdict],
  counted: Map<Int, Decision>,
) -> Bool {
  require verdicts.size == edition.size()
  claim result != is_respected(decision, edition, verdicts, counted)

  at = edition.find(decision.question.about.code) else return true
  if not edition.is_leaf(at) { return true }
  opposite: Verdict = if decision.choice == :include { :left_out } else { :approved }
  verdicts[at] == opposite and not counted.has(at)
}
