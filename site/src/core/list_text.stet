// Writes the compact list in the same shorthand that authors paste.
import ./clauses { Clause, Span }
import ./conversion { Conversion }
import ./decisions { Decision }
import ./edition { Edition }
import ./engine { Engine }
import ./shorthand
import ./source
import ./stars
import ./translation { Crosswalk }

// Returns none while a decision is waiting. The codes with no successor and the decisions that no
// longer count are named in comments, so that the warning goes wherever the list is pasted.
pub fn write(
  name: Str,
  crosswalk: Crosswalk,
  outcome: Conversion,
  has_stars: Bool = false,
) -> Text? {
  claim (result is none) == (outcome.compact_list is none)

  // This holds because every call checks it.
  claim if result is some(written) {
    reads_back(crosswalk.new_edition, written, outcome, has_stars)
  }

  shortest = try outcome.compact_list
  list = if has_stars {
    stars.clauses_for(crosswalk.new_edition, outcome.verdicts.map(each => each == :approved))
  } else {
    shortest
  }

  var lines = [comment(name)] + clause_lines(crosswalk.new_edition, list, has_stars)
  for change in outcome.changes {
    if change.effect == :no_successor {
      lines.push(
        comment(
          "No successor, so not covered: {crosswalk.old_edition.concept(change.from).title()}"
        )
      )
    }
  }

  for decision in outcome.overturned { lines.push(comment(lapse_notice(decision))) }

  text = lines.join("\n")
  if not reads_back(crosswalk.new_edition, text, outcome, has_stars) {
    panic("the compact list doesn't read back as the approved codes")
  }

  text
}

fn lapse_notice(decision: Decision) -> Text {
  about = decision.question.about
  verb = if decision.choice == :include { "include" } else { "leave out" }
  notice = "The decision to {verb} {about.code} no longer counts."
  if about.label.is_empty() { notice } else { "{notice} It was about “{about.label}”." }
}

// The clauses are proved exact, but their text isn't. So it's read again, as if it had been pasted
// here or, with stars, into the rule engine.
fn reads_back(edition: Edition, text: Str, outcome: Conversion, has_stars: Bool = false) -> Bool {
  if has_stars {
    engine = Engine(text)
    return edition.leaves()
      .all(at => engine.catches(edition.code(at)) == (outcome.verdicts[at] == :approved))
  }

  reading = shorthand.read(edition, text)
  not source.has_errors(reading.problems)
    and edition.leaves().all(at => reading.is_listed[at] == (outcome.verdicts[at] == :approved))
}

const widest_aligned = 32

fn clause_lines(edition: Edition, list: [Clause], has_stars: Bool) -> List<Text> {
  texts = list.map(clause => clause_text(edition, clause, has_stars))
  width = texts.map(text => text.size).filter(size => size <= widest_aligned).max() else 0
  List.filled_by(list.size, index => {
    label = edition.nodes[list[index].included[0].start].label
    if label.is_empty() { texts[index] } else { "{texts[index].pad_end(width)}  {comment(label)}" }
  })
}

fn clause_text(edition: Edition, clause: Clause, has_stars: Bool) -> Text {
  included = terms(edition, clause.included, has_stars)
  if clause.excepted.is_empty() { return included }
  "{included} except {terms(edition, clause.excepted, has_stars)}"
}

fn terms(edition: Edition, branches: [Span], has_stars: Bool) -> Text {
  branches.map(branch => term(edition, branch.start, has_stars)).join(", ")
}

fn term(edition: Edition, at: Int, has_stars: Bool) -> Text {
  if has_stars and not edition.is_leaf(at) { "{edition.code(at)}*" } else { edition.code(at) }
}

fn comment(text: Str) -> Text { "# {source.lines(text).join(" ")}" }
