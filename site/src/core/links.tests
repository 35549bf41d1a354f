import ./helpers { last_year, open_end, this_year }
import ./outline

// What comes of a typed table and the author's own rows. `offered` has the codes that may carry on.
data Settled {
  links: Text,
  problems: List<Text> = [],
  own_problems: List<Text> = [],
  offered: List<Text> = [],
}

fn settled(table: Str, own_rows: Str = "", new_tree: Str = this_year) -> Settled {
  (old_edition, new_edition) = (outline.read(last_year).edition, outline.read(new_tree).edition)
  found = helpers.typed_table(old_edition, new_edition, table, own_rows)
  Settled {
    links: helpers.link_names(old_edition, new_edition, found).join(" "),
    problems: found.problems.map(helpers.with_line),
    own_problems: found.own_problems.map(helpers.with_line),
    offered: found.candidates.map(candidate => candidate.code),
  }
}

test "my own rows add links, and take none away" {
  expect settled("A1 -> A2", "A1 -> A4") == Settled { links: "A1>A2 A1>A4 A2>A2 A3>A3" }
  expect settled("A1 -> A2", "A1 -> none") == Settled { links: "A1>A2 A2>A2 A3>A3" }
}

test "my own rows count as rows" {
  expect settled("", "A1 -> A4") == Settled { links: "A1>A4 A2>A2 A3>A3" }
  expect settled("A1 -> A4", "A3 -> none", this_year.replace("Rash", "Pox"))
    == Settled { links: "A1>A4 A2>A2" }
  expect settled("A2 -> A4", "A2 -> A2") == Settled { links: "A2>A2 A2>A4 A3>A3" }
}

test "a code that's left behind is warned of once, where it's first named" {
  warning = ask_to_link("A2")
  expect settled("A1 -> A4", "\nA2 -> A4")
    == Settled { links: "A1>A4 A2>A4 A3>A3", own_problems: ["2: {warning}"], offered: ["A2"] }
  expect settled("A2 -> A3", "\nA2 -> A4")
    == Settled { links: "A2>A3 A2>A4 A3>A3", problems: ["1: {warning}"], offered: ["A2"] }
}

test "an error in my own rows is kept apart from the table's" {
  found = settled("A8 -> A4", "\nA -> A4")
  expect found.problems == ["1: “A8” isn’t a code in the old edition."]
  expect found.own_problems == ["2: A is a branch. Link the codes under it."]
}

test "a refused row counts as a row, but its code is neither warned of nor offered" {
  relabeled = this_year.replace("Rash", "Pox")
  expect settled("A2 -> A4,\nA3 -> A4,", new_tree: relabeled)
    == Settled { links: "", problems: ["1: {open_end}", "2: {open_end}"] }
  expect settled("A2 -> A4\nA3 -> A4", new_tree: relabeled)
    == Settled { links: "A2>A4 A3>A4", problems: ["1: {ask_to_link("A2")}"], offered: ["A2"] }
}

test "a row with an unknown successor gets the warning, and a refused one leaves it to my own rows" {
  warning = "1: {ask_to_link("A2")}"
  expect settled("A2 -> A9") == Settled {
    links: "A3>A3",
    problems: ["1: “A9” isn’t a code in the new edition.", warning],
    offered: ["A2"],
  }

  expect settled("A2 -> A4,", "A2 -> A4") == Settled {
    links: "A2>A4 A3>A3",
    problems: ["1: {open_end}"],
    own_problems: [warning],
    offered: ["A2"],
  }
}

test "the warnings are in the order of the rows, and the offers in that of the tree" {
  found = settled("A3 -> A4\nA2 -> A4")
  expect found.problems == ["1: {ask_to_link("A3")}", "2: {ask_to_link("A2")}"]
  expect found.offered == ["A2", "A3"]
}
