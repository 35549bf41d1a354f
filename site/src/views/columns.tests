import test_tabs { css, open_tab }
import ../core/helpers as samples
import ./helpers {
  badge_in, choose_columns, compact_list, drop_file, open_stage, paste_over, problems_in, publish,
  status,
}

with test_tabs

test "a table of spaces, flags and codes without dots is used untouched" {
  tab = open_tab("/")
  publish(tab, samples.dotless_table)
  tab.type("Code list", "A1, A3")
  tab.type("Cells are parted by", "Runs of spaces")
  choose_columns(tab, 1, 2)
  expect problems_in(tab, :link_table)[0].starts_with("Line 1: “A10” isn’t a code")
  tab.click("Ignore dots")
  expect badge_in(tab, :link_table) == "4 links"
    and status(tab, :decide) == "1 blend waiting"
    and status(tab, :result) == "Held back"

  open_stage(tab, :decide)
  tab.click("Include N1.1")
  open_stage(tab, :result)
  expect tab.texts(css(".effect"))[..2] == ["No successor", "Now partly caught"]
  expect tab.texts(css("td.code"))[..2] == ["A3", "A2"]
  expect compact_list(tab) == ["N1"]

  paste_over(tab, "Old edition", "{samples.dry_and_wet}\nA10")
  expect problems_in(tab, :link_table)
    == ["Line 1: Without dots, “A10” could be A1.0 or A10 in the old edition."]
  expect status(tab, :result) == "Not ready" and tab.value("Link table") == samples.dotless_table
}

test "a table with titles and a heading is previewed, and read from the two chosen columns" {
  tab = open_tab("/")
  publish(tab, samples.titled_table)
  tab.click("The first line is a heading")
  choose_columns(tab, 4, 2)
  expect tab.texts(css("#columns th")) == [
    "Line",
    "Column 1: title",
    "Column 2: ed11 (new codes)",
    "Column 3: note",
    "Column 4: ed10 (old codes)",
  ]
  expect tab.texts(css("#columns td"))[..5] == ["2", "Ague, dry #1", "N1.0", "A2 -> N1.1", "A1.0"]
  expect tab.texts(css("td.old-codes")) == ["A1.0", "A2", ""]
  expect tab.texts(css("td.new-codes")) == ["N1.0", "N2.0, N2.1", "N1.1"]
  expect badge_in(tab, :link_table) == "3 links"
  for (list, expected) in [("A2", "N2"), ("A1.0", "N1.0")] {
    tab.type("Code list", list)
    expect compact_list(tab) == ["{expected}"]
  }

  paste_over(tab, "Link table", samples.titled_table.replace(`"Ague, dry #1"`, "Ague, dry #1"))
  expect problems_in(tab, :link_table)
    == ["Line 2: This row has 5 cells, but the first line has 4."]
  paste_over(tab, "Link table", samples.titled_table.lines()[1..].join("\n"))
  expect problems_in(tab, :link_table)
    == ["Line 1: This line should be a heading, but A1.0 is an old code."]
  expect status(tab, :result) == "Not ready"
}

test "there's no result without two different columns, even with rows of my own" {
  tab = open_tab("/")
  publish(tab, samples.branch_table)
  tab.type("Code list", "A2")
  paste_over(tab, "My own rows", "A3 -> N1.0")
  advice = "Choose a column of old codes, and a different one of new codes."
  expect badge_in(tab, :link_table) == "Needs its columns" and tab.is_visible(advice)
  for unusable in ["Choose a column", "Column 1"] {
    choose_columns(tab, 1, 2)
    expect status(tab, :result) == "2 codes approved" and not tab.is_visible(advice)
    tab.type("New codes", unusable)
    expect badge_in(tab, :link_table) == "Needs its columns" and status(tab, :result) == "Not ready"
  }
}

test "a chosen column stays chosen while the table lacks it" {
  tab = open_tab("/")
  publish(tab, samples.branch_table)
  choose_columns(tab, 1, 2)
  tab.type("Cells are parted by", "Tabs")
  expect problems_in(tab, :link_table) == ["Line 1: This line has 1 cell, so there’s no column 2."]
  expect tab.value("New codes") == "2"

  paste_over(tab, "Link table", "")
  tab.click("The first line is a heading")
  expect badge_in(tab, :link_table) == "No links yet"
    and tab.is_visible("The table has no rows yet.")
  paste_over(tab, "Link table", "old\tnew\nA2\tN2")
  expect badge_in(tab, :link_table) == "2 links" and tab.value("New codes") == "2"
}

test "a published table can link branches, and a typed one still can't" {
  tab = open_tab("/")
  publish(tab, samples.branch_table)
  choose_columns(tab, 1, 2)
  tab.type("Code list", "A2")
  expect badge_in(tab, :link_table) == "5 links" and compact_list(tab) == ["N2"]
  tab.type("Code list", "A1.0")
  open_stage(tab, :decide)
  expect tab.is_visible("Include N1.0") and tab.has_text(css("#blends"), "A1.1")

  open_stage(tab, :paste)
  paste_over(tab, "Link table", "{samples.branch_table}\nA1.1,N1.1")
  expect badge_in(tab, :link_table) == "4 links" and compact_list(tab) == ["N1.0"]
  tab.click("Typed")
  expect problems_in(tab, :link_table) == [
    "Line 1: A1 is a branch. Link the codes under it.",
    "Line 1: N1 is a branch. Link the codes under it.",
    "Line 3: N2 is a branch. Link the codes under it.",
  ]
}

test "my own rows add to what a branch gives, and can make a blend" {
  tab = open_tab("/")
  publish(tab, samples.branch_table)
  choose_columns(tab, 1, 2)
  tab.type("Code list", "A2")
  for rows in ["A1.1 -> N2.0", "A1.1 -> N2.0\nA2 -> none"] {
    paste_over(tab, "My own rows", rows)
    expect badge_in(tab, :link_table) == "6 links" and status(tab, :decide) == "1 blend waiting"
    open_stage(tab, :decide)
    expect tab.is_visible("Include N2.0") and tab.has_text(css("#blends"), "A1.1")
    open_stage(tab, :paste)
  }

  paste_over(tab, "My own rows", "A1.1 -> N2.0\nA9 -> N1.0")
  expect problems_in(tab, :own_rows) == ["Line 2: “A9” isn’t a code in the old edition."]
  expect status(tab, :result) == "Not ready"
}

test "a file with a byte-order mark and accents is read, and its errors are shown" {
  tab = open_tab("/")
  publish(tab, "")
  drop_file(tab, :link_table, "table.csv", "\u{feff}A2,éé,éé\r\nA3,N2,é\r\n".bytes)
  choose_columns(tab, 1, 2)
  expect problems_in(tab, :link_table) == ["Line 1: “éé” isn’t a code in the new edition."]
}
