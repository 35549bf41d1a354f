// A table that lists only what has changed, from the pasted text to the report.
import ./helpers { converted, crosswalk, last_year, this_year }
import ./outline
import ./report
import ./typed

fn approved(table: Str, list: Str, new_tree: Str = this_year) -> Text {
  walk = crosswalk(last_year, new_tree, table)
  outcome = converted(walk, list)
  expect outcome.plain_list is not none
  leaves = walk.new_edition.leaves().filter(at => outcome.verdicts[at] == :approved)
  leaves.map(at => "{walk.new_edition.code(at)}").join(" ")
}

fn findings(table: Str, list: Str, new_tree: Str = this_year) -> List<Text> {
  walk = crosswalk(last_year, new_tree, table)
  report.rows(walk, converted(walk, list)).map(row => "{row.code}: {row.effect.label}")
}

fn problems(table: Str, new_tree: Str = this_year) -> List<Text> {
  helpers.typed_table(
    outline.read(last_year).edition,
    outline.read(new_tree).edition,
    table,
  ).problems.map(problem => "{problem.severity.name} {helpers.with_line(problem)}")
}

test "an excluded code that carries on without a row makes a blend" {
  walk = crosswalk(last_year, this_year, "A1 -> A2")
  expect converted(walk, "A1").plain_list is none
  expect findings("A1 -> A2", "A1") == ["A1: Waiting for a decision", "A2: Waiting for a decision"]

  made = helpers.decision(walk, "A1", "A2", :include)
  expect made.question.listed.map(from => from.title()) == ["A1 Ague"]
  expect made.question.unlisted.map(from => from.title()) == ["A2 Fever"]
  expect report.rows(walk, converted(walk, "A1", [made]))
      .map(row => "{row.code}: {row.effect.label}")
    == ["A2: Now caught too", "A1: Carried over"]
}

test "a listed code that hasn't changed is carried over without a row" {
  expect approved("A1 -> A2", "A1, A2") == "A2" and problems("A1 -> A2") == []
  expect findings("A1 -> A2", "A1, A2") == ["A1: Carried over", "A2: Carried over"]
  expect approved("A1 -> A2", "A3") == "A3" and findings("A1 -> A2", "A3") == ["A3: Carried over"]
}

test "a code that has gone has no successor, with a row or without" {
  table = each("A1 -> none", "none -> A4")
  expect approved(table, "A1, A3") == "A3" and problems(table) == []
  expect findings(table, "A1, A3") == ["A1: No successor", "A3: Carried over"]
}

test "a code that's alone in its row has no successor, however the row above ends" {
  table = each("A1,A4,,\nA2,,,", "A1 -> A4\nA2", "A1 -> A4\nA2 ->")
  expect approved(table, "A1, A2") == "A4"
  expect findings(table, "A1, A2") == ["A2: No successor", "A1: Carried over"]
}

test "two old codes before an arrow are retired together, or make a blend" {
  expect approved("A1, A2 -> none", "A1, A2") == ""
  expect findings("A1, A2 -> none", "A1, A2") == ["A1: No successor", "A2: No successor"]
  expect helpers.waiting_codes(crosswalk(last_year, this_year, "A1, A2 -> A4"), "A1") == ["A4"]
}

test "new codes that share the first cell are successors, and can make a blend" {
  expect approved(each(`"A1, A4",`, "A1, A4\t"), "A1") == "A4"
  expect helpers.waiting_codes(crosswalk(last_year, this_year, "A1, A4;A2"), "A1") == ["A2"]
}

test "a code with no row whose label has changed is an error, until it has one" {
  label = each("Pox", "rash", "")
  tree = this_year.replace("Rash", label)
  expect problems("A1 -> A2", tree) == [
    "error A3 has no row, and its label has changed from “Rash” to “{label}”. "
      + "In “My own rows”, add “A3 -> A3” if it means the same, or else a row with its successors, or “A3 -> none”.",
  ]

  (kept, dropped) = ("A1 -> A2\nA3 -> A3", "A1 -> A2\nA3 -> none")
  expect problems(kept, tree) == [] and approved(kept, "A3", tree) == "A3"
  expect problems(dropped, tree) == [] and approved(dropped, "A3", tree) == ""
  expect findings(dropped, "A3", tree) == ["A3: No successor"]
}

test "a code with no row that has become a branch is an error, until it has one" {
  tree = this_year.replace("Rash", "Rash\n    A3.0")
  expect problems("A1 -> A2", tree) == [
    "error A3 has no row, and is a branch in the new edition. "
      + "In “My own rows”, add a row with its successors, such as “A3 -> A3.0”, or “A3 -> none”.",
  ]

  table = "A1 -> A2\nA3 -> A3.0"
  expect problems(table, tree) == [] and approved(table, "A3", tree) == "A3.0"
}

test "a code with rows gets only their successors, and a warning if they leave it out" {
  warning =
    "warning 1: The new edition still has A2, with the same label, but A2 isn’t linked to it. "
      + "If it carries on, add “A2 -> A2” to “My own rows”."

  expect approved("A2 -> A4", "A2") == "A4" and problems("A2 -> A4") == [warning]
  expect approved("A2 -> none", "A2") == "" and problems("A2 -> none\nA2 -> A4") == [warning]

  table = each("A2 -> A2, A4", "A2 -> A4\nA2 -> A2")
  expect approved(table, "A2") == "A2 A4" and problems(table) == []
}

// The page shows only the first few problems.
test "a warning never comes before an error" {
  found = problems("A2 -> A4\nA1 -> A9", this_year.replace("Rash", "Pox"))
  expect found.map(problem => "{problem.cut(' ').0}") == ["error", "error", "warning"]
}

// What the new edition does with an old leaf, and what the table says of it.
type Fate = unchanged | relabeled | respelled | made_a_branch | gone
type Told = no_row | to_none | to_other | to_itself

test "whatever becomes of each code, the table gives just the links and problems that it should" (
  drawn: [(Fate, Told); 4],
) {
  var old_tree = "top", new_tree = "top\n N", table = ""
  var meant = List<Text>(), errors = List<Text>(), warnings = List<Text>()
  var offered = List<Text>()
  for number, (fate, told) in drawn {
    (code, label) = ("A{number}", if number == 0 { "" } else { "Fever" })
    old_tree += "\n {code} {label}"
    new_tree += match fate {
      :unchanged => "\n {code} {label}"
      :relabeled => "\n {code} fever"
      :respelled => "\n a{number} {label}"
      :made_a_branch => "\n {code} {label}\n  {code}.0 {label}"
      :gone => ""
    }

    if told == :no_row {
      if fate == :unchanged { meant.push("{code}>{code}") }
      if fate is :relabeled | :made_a_branch { errors.push(code) }
      if fate == :relabeled { offered.push(code) }
    } else if told == :to_itself and fate is :unchanged | :relabeled {
      table += "{code} -> {code}\n"
      meant.push("{code}>{code}")
    } else {
      table += "{code} -> {if told == :to_none { "none" } else { "N" }}\n"
      if told != :to_none { meant.push("{code}>N") }
      if fate == :unchanged {
        warnings.push(code)
        offered.push(code)
      }
    }
  }

  (old_edition, new_edition) = (outline.read(old_tree).edition, outline.read(new_tree).edition)
  found = helpers.typed_table(old_edition, new_edition, table)
  if table.is_empty() {
    expect found.links == [] and found.problems == [] and found.candidates == []
    return
  }

  expect helpers.link_names(old_edition, new_edition, found) == meant
  expect found.problems.size == errors.size + warnings.size
  for index, code in errors + warnings {
    expect found.problems[index].message.contains("“{code} -> ")
    expect (found.problems[index].severity == :error) == (index < errors.size)
  }

  // Taking up every offer leaves only the errors for codes that have become branches.
  expect found.candidates.map(candidate => candidate.code) == offered
  after = helpers.typed_table(old_edition, new_edition, table, typed.with_self_links("", offered))
  expect after.candidates == [] and after.own_problems == []
  expect after.links.size == found.links.size + offered.size
  expect after.problems == found.problems.filter(problem => problem.message.contains("is a branch"))
}
