// The change report: a row for each old code that's affected, and for each new code that's added.
import csv
import fields
import ./changes { Change, Effect }
import ./conversion { Conversion }
import ./decisions { Decision }
import ./edition { Concept }
import ./rule { Rule }
import ./translation { Crosswalk }

// `code` is an old code, except in a row that's `added`.
pub data Row { effect: Effect, code: Text, label: Text, successors: Text = "", reasons: Text = "" }
pub Row is fields.Fields

spec fn tells_of(row: Row, change: Change, crosswalk: Crosswalk) -> Bool {
  row.effect == change.effect
    and crosswalk.old_edition.nodes.get(change.from) is some(node)
    and row.code == node.code
    and row.label == node.label
}

spec fn tells_of_addition(row: Row, decision: Decision) -> Bool {
  row.effect == :added and row.code == decision.question.about.code
}

spec fn adds_newcomer(decision: Decision) -> Bool {
  decision.choice == :include
    and decision.question.listed.is_empty()
    and decision.question.unlisted.is_empty()
}

pub fn rows(crosswalk: Crosswalk, outcome: Conversion) -> List<Row> {
  // Each change and each added code has its row, and there's no row about anything else.
  claim every change in outcome.changes { result.any(row => tells_of(row, change, crosswalk)) }
  claim every _, decision in outcome.decisions {
    if adds_newcomer(decision) { result.any(row => tells_of_addition(row, decision)) }
  }

  claim every row in result {
    outcome.changes.any(change => tells_of(row, change, crosswalk))
      or outcome.decisions.any(
        (_, decision) => adds_newcomer(decision) and tells_of_addition(row, decision)
      )
  }

  changed = outcome.changes.map(change => change_row(crosswalk, outcome, change))
  (changed + added_rows(outcome)).sorted_by(row => Int(row.effect))
}

fn added_rows(outcome: Conversion) -> List<Row> {
  claim every _, decision in outcome.decisions {
    if adds_newcomer(decision) { result.any(row => tells_of_addition(row, decision)) }
  }

  claim every row in result {
    outcome.decisions.any(
      (_, decision) => adds_newcomer(decision) and tells_of_addition(row, decision)
    )
  }

  var found = List<Row>()
  for decision in decisions_in_order(outcome) {
    Concept { code, label } = decision.question.about
    is_newcomer = decision.question.listed.is_empty() and decision.question.unlisted.is_empty()
    if is_newcomer and decision.choice == :include {
      found.push(Row { effect: :added, code, label, reasons: decision.reason.trim() })
    }
  }

  found
}

fn decisions_in_order(outcome: Conversion) -> List<Decision> {
  claim every _, decision in outcome.decisions { result.has(decision) }
  claim every decision in result { outcome.decisions.any((_, counted) => counted == decision) }

  outcome.decisions.keys().sorted().map(at => outcome.decisions[at])
}

fn change_row(crosswalk: Crosswalk, outcome: Conversion, change: Change) -> Row {
  claim tells_of(result, change, crosswalk)

  var successors = List<Text>(), reasons = List<Text>()
  for to in outcome.successors[change.from] {
    code = crosswalk.new_edition.code(to)
    successors.push(match outcome.verdicts[to] {
      :approved => "{code}"
      :left_out => "{code} (left out)"
      :waiting => "{code} (waiting)"
    })

    if outcome.decisions.get(to) is some(decision) and not decision.reason.is_blank() {
      reasons.push("{code}: {decision.reason.trim()}")
    }
  }

  concept = crosswalk.old_edition.concept(change.from)
  Row {
    effect: change.effect,
    code: concept.code,
    label: concept.label,
    successors: successors.join(", "),
    reasons: reasons.join("; "),
  }
}

pub fn to_csv(report: [Row]) -> Text {
  var out = csv.Writer.for_people(',', [:general, :words, :general, :words, :general])
  out.write_row(["Change", "Code", "Label", "Successors", "Reason"])
  for row in report {
    out.write_row([row.effect.label, row.code, row.label, row.successors, row.reasons])
  }

  // Excel needs this mark to read the file as UTF-8.
  "\u{feff}{out.take_text()}"
}

// The report as a document, with both lists, for whoever signs the change off.
pub fn to_text(rule: Rule, new_list: Str, crosswalk: Crosswalk, outcome: Conversion) -> Text {
  var text = "Change report: {rule.title()}\n"
  text += section("Old list", rule.list.lines().map(line => "{line}"))
  text += section("New list", new_list.lines().map(line => "{line}"))
  text += section("Decisions", decisions_in_order(outcome).flat_map(decision_lines))

  report = rows(crosswalk, outcome)
  for effect in Effect.all {
    lines = report.filter(row => row.effect == effect).map(row_line)
    text += section("{effect.label} ({lines.size})", lines)
  }

  text
}

fn section(heading: Str, lines: [Text]) -> Text {
  if lines.is_empty() { return "" }
  "\n{heading}\n{lines.map(line => "  {line}\n").join("")}"
}

fn decision_lines(decision: Decision) -> List<Text> {
  question = decision.question
  var lines: List<Text> = [decision.title()]
  lines.append(question.listed.map(concept => "  from listed {concept.title()}"))
  lines.append(question.unlisted.map(concept => "  from excluded {concept.title()}"))
  if not decision.reason.is_blank() { lines.push("  Reason: {decision.reason.trim()}") }
  lines
}

fn row_line(row: Row) -> Text {
  title = Concept { code: row.code, label: row.label }.title()
  if row.successors.is_empty() { title } else { "{title} -> {row.successors}" }
}
