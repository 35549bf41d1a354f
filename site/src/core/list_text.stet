// Writes the compact list in the same shorthand that authors paste.
import ./clauses { Clause }
import ./conversion { Conversion }
import ./decisions { Decision }
import ./edition { Edition }
import ./engine { Engine }
import ./shorthand
import ./source
import ./stars
import ./translation { Crosswalk }

// Returns none while a decision is waiting. The codes with no successor and the decisions that no
// longer count are named in comments, so that the warning goes wherever the list is pasted.
pub fn write(
  name: Str,
  crosswalk: Crosswalk,
  outcome: Conversion,
  has_stars: Bool = false,
) -> Text? {
  claim (result is none) == (outcome.plain_list is none)

  // This holds because every call checks it.
  claim if result is some(written) {
    reads_back(crosswalk.new_edition, written, outcome, has_stars)
  }

  edition = crosswalk.new_edition
  plain_list = try outcome.plain_list
  code_lines = if has_stars {
    starred_list = stars.clauses_for(edition, outcome.verdicts.map(each => each == :approved))
    clause_lines(edition, starred_list, at => stars.term(edition, at))
  } else {
    clause_lines(edition, plain_list, at => edition.code(at))
  }

  var lines = [comment(name)] + code_lines
  for change in outcome.changes {
    if change.effect == :no_successor {
      lines.push(
        comment(
          "No successor, so not covered: {crosswalk.old_edition.concept(change.from).title()}"
        )
      )
    }
  }

  for decision in outcome.overturned { lines.push(comment(lapse_notice(decision))) }

  text = lines.join("\n")
  if not reads_back(edition, text, outcome, has_stars) {
    panic("the compact list doesn't read back as the approved codes")
  }

  text
}

fn lapse_notice(decision: Decision) -> Text {
  about = decision.question.about
  verb = if decision.choice == :include { "include" } else { "leave out" }
  notice = "The decision to {verb} {about.code} no longer counts."
  if about.label.is_empty() { notice } else { "{notice} It was about “{about.label}”." }
}

// The clauses are proved exact, but their text isn't. So it's read again, as if it had been pasted
// here or, with stars, into the rule engine.
fn reads_back(edition: Edition, text: Str, outcome: Conversion, has_stars: Bool = false) -> Bool {
  if has_stars {
    engine = Engine(text)
    return edition.leaves()
      .all(at => engine.catches(edition.code(at)) == (outcome.verdicts[at] == :approved))
  }

  reading = shorthand.read(edition, text)
  not source.has_errors(reading.problems)
    and edition.leaves().all(at => reading.is_listed[at] == (outcome.verdicts[at] == :approved))
}

const widest_aligned = 32

// `term` writes the code at a position.
fn clause_lines(edition: Edition, list: [Clause], term: fn(Int) -> Text) -> List<Text> {
  texts = list.map(clause => {
    included = clause.included.map(span => term(span.start)).join(", ")
    if clause.excepted.is_empty() { return included }
    "{included} except {clause.excepted.map(span => term(span.start)).join(", ")}"
  })

  width = texts.map(text => text.size).filter(size => size <= widest_aligned).max() else 0
  List.filled_by(list.size, index => {
    label = edition.nodes[list[index].included[0].start].label
    if label.is_empty() { texts[index] } else { "{texts[index].pad_end(width)}  {comment(label)}" }
  })
}

fn comment(text: Str) -> Text { "# {source.lines(text).join(" ")}" }
