import ./helpers { last_year, this_year }
import ./outline

// Returns the links, the table's problems and those of the author's own rows.
fn settled(table: Str, own_rows: Str, new_tree: Str = this_year) -> (Text, List<Text>, List<Text>) {
  (old_edition, new_edition) = (outline.read(last_year).edition, outline.read(new_tree).edition)
  found = helpers.typed_table(old_edition, new_edition, table, own_rows)
  (
    helpers.link_names(old_edition, new_edition, found).join(" "),
    found.problems.map(helpers.with_line),
    found.own_problems.map(helpers.with_line),
  )
}

test "my own rows add links, and take none away" {
  expect settled("A1 -> A2", "A1 -> A4") == ("A1>A2 A1>A4 A2>A2 A3>A3", [], [])
  expect settled("A1 -> A2", "A1 -> none") == ("A1>A2 A2>A2 A3>A3", [], [])
}

test "my own rows count as rows" {
  expect settled("", "A1 -> A4") == ("A1>A4 A2>A2 A3>A3", [], [])
  expect settled("A1 -> A4", "A3 -> none", this_year.replace("Rash", "Pox"))
    == ("A1>A4 A2>A2", [], [])
  expect settled("A2 -> A4", "A2 -> A2") == ("A2>A2 A2>A4 A3>A3", [], [])
}

test "a code that's left behind is warned of once, where it's first named" {
  warning = ask_to_link("A2")
  expect settled("A1 -> A4", "\nA2 -> A4") == ("A1>A4 A2>A4 A3>A3", [], ["2: {warning}"])
  expect settled("A2 -> A3", "\nA2 -> A4") == ("A2>A3 A2>A4 A3>A3", ["1: {warning}"], [])
}

test "an error in my own rows is kept apart from the table's" {
  (_, problems, own_problems) = settled("A8 -> A4", "\nA -> A4")
  expect problems == ["1: “A8” isn’t a code in the old edition."]
  expect own_problems == ["2: A is a branch. Link the codes under it."]
}
