// From pasted text to everything that can be downloaded, against a model that works on the codes'
// text and is written from README.md.
import csv
import random
import ./decisions { Choice }
import ./helpers
import ./list_text
import ./model { Entry, ListDraw, Tree, TreeDraw }
import ./report
import ./rule { Rule }
import ./translation { Crosswalk }

data World {
  old_tree: Tree,
  new_tree: Tree,
  links: List<(Text, Text)>,
  listed: List<Text>,
  choices: Map<Text, Choice> = Map(),
  // Each of these has its code's label as it was.
  lapsed: List<(Entry, Choice)> = [],
}

fn World.sources(self, to: Str, is_listed: Bool) -> List<Entry> {
  @old_tree.leaves()
    .filter(from => @links.has((from.code, to)) and @listed.has(from.code) == is_listed)
}

fn World.successors(self, from: Str) -> List<Text> {
  @new_tree.leaves().map(to => to.code).filter(to => @links.has((from, to)))
}

fn World.has_listed(self, to: Str) -> Bool { not @sources(to, true).is_empty() }
fn World.has_excluded(self, to: Str) -> Bool { not @sources(to, false).is_empty() }

fn World.is_waiting(self, to: Str) -> Bool {
  @has_listed(to) and @has_excluded(to) and not @choices.has(to)
}

fn World.is_approved(self, to: Str) -> Bool {
  if @choices.get(to) is some(choice) { return choice == :include }
  @has_listed(to) and not @has_excluded(to)
}

// A blend is asked about again, so its lapsed decision needs no notice.
fn World.lapse_notices(self) -> List<Text> {
  var notices = List<Text>()
  for (to, choice) in @lapsed {
    if @choices.has(to.code) or @is_approved(to.code) == (choice == :include) { continue }
    verb = if choice == :include { "include" } else { "leave out" }
    label = if to.label.is_empty() { "" } else { " It was about “{to.label}”." }
    notices.push("# The decision to {verb} {to.code} no longer counts.{label}")
  }

  notices
}

// Only an included code is given a reason, and it's one that a spreadsheet would run.
fn reason_for(to: Str) -> Text { "=Why {to}, \"really\"" }

const headings: List<Text> = [
  "No successor", "Waiting for a decision", "No longer caught", "Partly lost", "Now caught too",
  "Now partly caught", "Added new code", "Carried over", "No successor, not on the list",
]

fn World.heading(self, from: Str) -> Str? {
  successors = @successors(from)
  caught = successors.count(to => @is_approved(to))
  if successors.any(to => @is_waiting(to)) { return "Waiting for a decision" }

  match (@listed.has(from), caught > 0, caught < successors.size) {
    (true, false, false) => "No successor"
    (true, false, true) => "No longer caught"
    (true, true, true) => "Partly lost"
    (true, true, false) => "Carried over"
    (false, false, false) => "No successor, not on the list"
    (false, false, true) => none
    (false, true, true) => "Now partly caught"
    (false, true, false) => "Now caught too"
  }
}

data Finding { heading: Text, about: Entry, successors: Text = "", reasons: Text }

fn World.findings(self) -> List<Finding> {
  var found = List<Finding>()
  for from in @old_tree.leaves() {
    heading = @heading(from.code) else continue
    successors = @successors(from.code)
    marked = successors.map(to => {
      if @is_waiting(to) {
        "{to} (waiting)"
      } else if @is_approved(to) {
        to
      } else {
        "{to} (left out)"
      }
    })

    reasons =
      successors.filter(to => @choices.get(to) == :include).map(to => "{to}: {reason_for(to)}")
    found.push(Finding {
      heading,
      about: from,
      successors: marked.join(", "),
      reasons: reasons.join("; "),
    })
  }

  for to in @new_tree.leaves() {
    if @is_approved(to.code) and not @has_listed(to.code) {
      found.push(Finding { heading: "Added new code", about: to, reasons: reason_for(to.code) })
    }
  }

  headings.flat_map(heading => found.filter(finding => finding.heading == heading))
}

fn World.spreadsheet(self) -> List<List<Text>> {
  var rows: List<List<Text>> = [["Change", "Code", "Label", "Successors", "Reason"]]
  for finding in @findings() {
    about = finding.about
    rows.push([finding.heading, about.code, about.label, finding.successors, finding.reasons])
  }

  rows
}

// The lines of the document that follow the two lists, without their indentation or the gaps.
fn World.document(self) -> List<Text> {
  var lines = List<Text>()
  if not @choices.is_empty() { lines.push("Decisions") }
  for to in @new_tree.leaves() {
    choice = @choices.get(to.code) else continue
    lines.push("{if choice == :include { "Included" } else { "Left out" }} {to.title()}")
    for from in @sources(to.code, true) { lines.push("from listed {from.title()}") }
    for from in @sources(to.code, false) { lines.push("from excluded {from.title()}") }
    if choice == :include { lines.push("Reason: {reason_for(to.code)}") }
  }

  findings = @findings()
  for heading in headings {
    under = findings.filter(finding => finding.heading == heading)
    if not under.is_empty() { lines.push("{heading} ({under.size})") }
    for finding in under {
      lines.push("{finding.about.title()} -> {finding.successors}".trim_suffix(" -> "))
    }
  }

  lines
}

// Reads a compact list as another program would, knowing only branches and exceptions.
fn expand_plainly(tree: Tree, list: Str) -> List<Text> {
  var found = List<Text>()
  for line in list.lines() {
    (branch, exceptions) = line.cut('#').0.trim().cut_text(" except ")
    excepted = (exceptions else "").split_text(", ").flat_map(code => tree.leaves_under(code))
    found.append(tree.leaves_under(branch).filter(code => not excepted.has(code)))
  }

  found
}

fn plain_lines(text: Str) -> List<Text> {
  text.lines().map(line => "{line.trim()}").filter(line => not line.is_empty())
}

fn comment_lines(text: Str) -> List<Text> {
  plain_lines(text).filter(line => line.starts_with("#"))
}

fn check_downloads(world: World, walk: Crosswalk, rule: Rule) {
  outcome = helpers.converted(walk, rule.list, rule.decisions)
  cells = csv.rows(report.to_csv(report.rows(walk, outcome)), ',') catch _ { panic("it isn't CSV") }
  expect cells.map(row => row.map(csv.unescape_formula)) == world.spreadsheet()
  expect not cells.any(row => row.any(cell => cell.starts_with("=")))

  new_codes = world.new_tree.leaves().map(leaf => leaf.code)
  written = list_text.write(rule.name, walk, outcome)
  expect (written is none) == new_codes.any(to => world.is_waiting(to))
  with_stars = list_text.write(rule.name, walk, outcome, has_stars: true)
  expect (with_stars is none) == (written is none)
  (some(list), some(starred)) = (written, with_stars) else return
  expect world.new_tree.caught_by_list(starred) == new_codes.filter(to => world.is_approved(to))
  expect comment_lines(starred) == comment_lines(list)
  expect expand_plainly(world.new_tree, list) == new_codes.filter(to => world.is_approved(to))

  orphans = world.findings().filter(finding => finding.heading == "No successor")
  expect comment_lines(list)[1..]
    == orphans.map(orphan => "# No successor, so not covered: {orphan.about.title()}")
      + world.lapse_notices()

  var document: List<Text> = ["Change report: {rule.name}"]
  if not rule.list.is_empty() { document.append(["Old list"] + plain_lines(rule.list)) }
  document.append(["New list"] + plain_lines(list) + world.document())
  expect plain_lines(report.to_text(rule, list, walk, outcome)) == document
}

// Decides in the model, and in the rule as the page does.
fn decide(edit world: World, edit rule: Rule, walk: Crosswalk, to: Str, choice: Choice) {
  question = helpers.decision(walk, rule.list, to, choice).question
  rule.decide(question, choice)
  if choice == :include { rule.give_reason(question, reason_for(to)) }
  world.choices[to] = choice
}

fn decide_blends(edit world: World, edit rule: Rule, walk: Crosswalk, edit rng: random.Rng) {
  for to in world.new_tree.leaves() {
    if world.is_waiting(to.code) {
      decide(edit world, edit rule, walk, to.code, Choice.all[rng.below(2)])
    }
  }
}

// Edits the label of a new code that's been decided on, so that the decision lapses.
fn World.relabel(edit self, code: Str) {
  for edit entry in @new_tree.entries {
    if entry.code != code { continue }
    @lapsed.push((entry, @choices[code]))
    entry.label = "{entry.label} II".trim()
  }

  @choices.retain((other, _) => other != code)
  @new_tree.text = @new_tree.text.lines()
    .map(line => if line.trim().cut(' ').0 == code { "{line} II" } else { "{line}" })
    .join("\n")
}

// The links and the choices come from a seed, since generated lists are too short to have many
// splits that run into blends.
test "the list, the report and its CSV agree with a plain model as decisions are made" (
  old_shape: TreeDraw,
  new_shape: TreeDraw,
  keeps_codes: Bool,
  lines: ListDraw,
  seed: u64,
) {
  old_tree = model.grow("A", old_shape)
  new_tree = model.grow(if keeps_codes { "A" } else { "B" }, new_shape)
  new_codes = new_tree.leaves().map(leaf => leaf.code)
  var rng = random.new(seed), links = List<(Text, Text)>()
  for from in old_tree.leaves() {
    for _ in 0..rng.below(4) {
      links.push((from.code, new_codes[rng.below(new_codes.size)]))
    }
  }

  rng.shuffle(edit links)
  var table = links.map(((from, to)) => "{from},{to}").join("\n")

  // A code that's kept has its label too, and needs no row unless it has become a branch.
  for leaf in old_tree.leaves() {
    if links.any(((from, _)) => from == leaf.code) { continue }
    if new_codes.has(leaf.code) and not table.is_empty() {
      links.push((leaf.code, leaf.code))
    } else if keeps_codes {
      table += "\n{leaf.code},none"
    }
  }

  list = model.write_list(old_tree, lines)
  var world = World { old_tree, new_tree, links, listed: list.codes }
  walk = helpers.crosswalk(old_tree.text, new_tree.text, table)
  var rule = Rule { id: 1, name: "Fevers", list: list.text }
  check_downloads(world, walk, rule)

  // The author decides on some blends, parts of splits and newcomers, and then on the other blends.
  for to in reverse new_codes {
    is_asked = world.has_listed(to) or not world.has_excluded(to)
    if is_asked and rng.below(2) == 0 {
      decide(edit world, edit rule, walk, to, Choice.all[rng.below(2)])
    }
  }

  check_downloads(world, walk, rule)
  decide_blends(edit world, edit rule, walk, edit rng)
  check_downloads(world, walk, rule)

  // Some of those decisions lapse. A code with a new label needs a row, so every link gets one.
  for to in world.choices.keys() {
    if rng.below(2) == 0 { world.relabel(to) }
  }

  for (from, to) in links { table += "\n{from},{to}" }
  relabeled = helpers.crosswalk(old_tree.text, world.new_tree.text, table)
  check_downloads(world, relabeled, rule)
  decide_blends(edit world, edit rule, relabeled, edit rng)
  check_downloads(world, relabeled, rule)
}
