import test_tabs { css, open_tab }
import ../core/helpers as samples
import ../workspace { Input }
import ./helpers {
  all_badges, all_problems, badge_in, compact_list, paste_over, paste_yearly, problems_in, status,
  statuses, use_rule_menu,
}

with test_tabs

test "the example is read as the page opens" {
  tab = open_tab("/")
  expect all_badges(tab) == ["12 codes", "22 codes", "23 links", "19 codes"]
  expect all_problems(tab) == []
}

test "a mistake is shown with its line, and goes once it's mended" {
  tab = open_tab("/")
  tab.type("Code list", "FV12\nfv11 except FV13")
  expect badge_in(tab, :list) == "1 error"
  expect all_problems(tab) == ["Line 2: “fv11” isn’t a code in the old edition. Did you mean FV11?"]

  tab.type("Code list", "FV12\nFV11 except FV13")
  expect badge_in(tab, :list) == "7 codes"
  expect all_problems(tab) == ["Line 2: There’s nothing here for “FV13” to take out."]
}

test "a flood of errors is cut short" {
  tab = open_tab("/")
  tab.type("New edition", "Z1")
  expect badge_in(tab, :link_table) == "23 errors"
  expect all_problems(tab)[8..] == ["And 15 more."]
}

test "without an edition, the inputs that need it wait" {
  tab = open_tab("/")
  tab.type("Old edition", "")
  expect all_badges(tab)
    == ["Needs the old edition", "No codes yet", "Needs the old edition", "19 codes"]
  expect all_problems(tab) == []
}

test "what's pasted outlasts a reload, and shows in another tab" {
  tab = open_tab("/")
  other = open_tab("/")
  tab.type("Code list", "FV13")
  other.type("Link table", "FV13.0 5T1")
  expect other.value("Code list") == "FV13" and tab.value("Link table") == "FV13.0 5T1"
  tab.reload()
  expect tab.value("Code list") == "FV13" and tab.value("Link table") == "FV13.0 5T1"
}

test "a table of changes only is enough, and is held back by an error but not by a warning" {
  tab = open_tab("/")
  paste_yearly(tab, "A1 -> A2", "A1")
  expect status(tab, :decide) == "1 blend waiting" and status(tab, :result) == "Held back"
  expect badge_in(tab, :link_table) == "3 links"

  paste_over(tab, "Link table", "A1 -> A2\nA2 -> A4")
  expect tab.has_text(css(".problems .warning"), "Line 2: The new edition still has A2")
  expect status(tab, :result) == "1 code approved"

  paste_over(tab, "New edition", samples.this_year.replace("Rash", "Pox"))
  expect tab.texts(css("#input-link_table .problems .error"))[0].starts_with("A3 has no row")
  expect status(tab, :result) == "Not ready"
}

test "a table is ready once it has a row, even one that links nothing" {
  tab = open_tab("/")
  paste_over(tab, "Old edition", samples.last_year)
  paste_over(tab, "New edition", samples.this_year)
  tab.type("Code list", "A1, A3")
  for empty in ["", "old,new\n# Nothing yet"] {
    paste_over(tab, "Link table", empty)
    expect badge_in(tab, :link_table) == "No links yet"
    expect status(tab, :result) == "Not ready"
  }

  paste_over(tab, "Link table", "A1 -> none")
  expect status(tab, :result) == "1 code approved"

  paste_over(tab, "New edition", "N1")
  expect badge_in(tab, :link_table) == "0 links"
  expect status(tab, :result) == "0 codes approved"
}

test "a stray indent in either tree stops the conversion" {
  input = each(Input.old_tree, Input.new_tree)
  tab = open_tab("/")
  paste_over(tab, input.title, "K1\nK1.1\nK2\n  K2.1")
  expect problems_in(tab, input)
    == ["Line 2: K1.1 isn’t under K1. Indent it there, or else indent nothing in this tree."]
  expect status(tab, :result) == "Not ready"
}

test "a heading with nothing under it, in either tree, stops the conversion until it's removed" {
  bare = samples.bare_heading_tree
  mended = bare.trim_prefix("D10-D11 Honey blood\n")
  tab = open_tab("/")
  paste_over(tab, "Link table", "D20 -> D20, D10.0")
  for (old_tree, new_tree) in [(bare, bare), (bare, mended), (mended, bare)] {
    paste_over(tab, "Old edition", old_tree)
    paste_over(tab, "New edition", new_tree)
    for (input, tree) in [(Input.old_tree, old_tree), (Input.new_tree, new_tree)] {
      expect problems_in(tab, input).count(problem => problem.starts_with("Line 1: D10-D11 looks"))
        == if tree == bare { 1 } else { 0 }
    }

    for list in ["D* except D10-D11", "D10-D11"] {
      paste_over(tab, "Code list", list)
      expect status(tab, :result) == "Not ready"
    }
  }

  paste_over(tab, "New edition", mended)
  expect status(tab, :expand) == "2 old codes"
    and status(tab, :decide) == "1 blend waiting"
    and status(tab, :result) == "Held back"
}

test "a code that's indented under the line Code Label, in either tree, is a patient's code" {
  tree = "Code Label\n  K1 Ague\n  K2 Fever\n  K10 Rash"
  tab = open_tab("/")
  paste_over(tab, "Old edition", tree)
  paste_over(tab, "New edition", "N\n  N1\n  N2\n  N10")
  paste_over(tab, "Link table", "K2 -> N2\nK10 -> N10")
  tab.type("Code list", "K1")
  expect status(tab, :result) == "0 codes approved" and compact_list(tab) == []
  expect tab.copied() == "# Isolation alert\n# No successor, so not covered: K1 Ague"

  paste_over(tab, "Old edition", tree.replace("  ", ""))
  expect compact_list(tab) == ["N10"]

  paste_over(tab, "Old edition", samples.last_year)
  paste_over(tab, "New edition", tree)
  paste_over(tab, "Link table", "A1 -> K1")
  tab.type("Code list", "A1")
  expect all_problems(tab) == [] and compact_list(tab) == ["K1"]
}

test "my own rows add links, and an error in them shows there and holds the result back" {
  tab = open_tab("/")
  paste_over(tab, "My own rows", "FV11.3 -> 4F2.A\nFV10.1 -> none")
  expect all_badges(tab)[2..] == ["24 links", "19 codes", "2 rows"]
  expect statuses(tab)
    == ["4 inputs read", "12 old codes", "12 new codes", "4 blends waiting", "Held back"]

  paste_over(tab, "My own rows", "FV11.3 -> 4F2.A\nFV99 -> 4F2.A")
  expect problems_in(tab, :own_rows) == ["Line 2: “FV99” isn’t a code in the old edition."]
  expect problems_in(tab, :link_table) == []
  expect status(tab, :paste) == "1 input not ready" and status(tab, :result) == "Not ready"
  expect tab.is_visible("The picture appears once both editions and the links have been read.")
}

test "a row that wraps, in either box, stops the conversion until it's on one line" {
  input = each(Input.link_table, Input.own_rows)
  tab = open_tab("/")
  paste_yearly(tab, "A3 -> A3", "A1")
  for wrapped in ["A4,\n      A2", "A4,\nA2", "A4\n      A2", "\n      A2"] {
    paste_over(tab, input.title, "A1 -> {wrapped}\nA2 -> A2")
    expect problems_in(tab, input).any(problem => problem.contains("Keep each row on one line."))
    expect status(tab, :result) == "Not ready"
  }

  for rows in ["A1 -> A4, A2\nA2 -> A2", "A1 -> A4\n  A1 -> A2"] {
    paste_over(tab, input.title, rows)
    expect status(tab, :decide) == "1 blend waiting" and status(tab, :result) == "Held back"
  }
}

test "an indented first line of my own rows doesn't carry on the table's last row" {
  tab = open_tab("/")
  paste_yearly(tab, "A1 -> A4", "A1, A2")
  paste_over(tab, "My own rows", "  A2")
  expect badge_in(tab, :own_rows) == "1 row" and compact_list(tab) == ["A4"]
  expect tab.copied() == "# Isolation alert\nA4  # Chill\n# No successor, so not covered: A2 Fever"
}

test "two old codes in a first cell, in either box, stop the conversion until they have an arrow" {
  input = each(Input.link_table, Input.own_rows)
  tab = open_tab("/")
  paste_yearly(tab, "A3 -> A3", "A1")
  for row in [`"A1, A2",`, "A1, A2\t", "A1, A2;", "A1, A2;A4", "A1; A2,A4", "A1, A2|A4"] {
    paste_over(tab, input.title, row)
    expect problems_in(tab, input).any(problem => problem.contains("“A1 A2 -> "))
    expect status(tab, :result) == "Not ready"
  }

  paste_over(tab, input.title, "A1, A2 -> A4")
  expect status(tab, :decide) == "1 blend waiting" and status(tab, :result) == "Held back"
}

test "my own rows are shared by every rule and tab, and outlast a reload" {
  (tab, other) = (open_tab("/"), open_tab("/"))
  use_rule_menu(other, "Isolation alert", "Lung clinic recall")
  paste_over(tab, "My own rows", "BR21.2 -> 6L2")
  expect other.value("My own rows") == "BR21.2 -> 6L2"
    and status(other, :decide) == "1 blend waiting"
  tab.reload()
  expect tab.value("My own rows") == "BR21.2 -> 6L2"
}
