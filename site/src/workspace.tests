import json
import test_tabs { BrowserTab, css, open_blank_tab, open_tab }
import /test/large_edition
import ./core/rulebook { Rulebook }
import ./views/helpers {
  badge_in, choose_columns, compact_list, drop_text, finish_example, open_stage, open_work,
  stars_box, start_over, status, statuses, use_rule_menu,
}

with test_tabs

fn numbered(count: Size, line: fn(Text) -> Text) -> Text {
  List.filled_by(count, number => line(number.zero_pad(5))).join("\n")
}

// Together these are more than the 5 MB that a browser's plain storage holds.
test "editions of 30,000 codes are converted, and outlast a reload" {
  set_time_limit(3m)
  label = "An illness with a long name, ".repeat(3)
  tab = open_tab("/")
  for (input, text) in [
    (Input.old_tree, numbered(30_000, number => "A{number} {label}")),
    (Input.new_tree, numbered(30_000, number => "B{number} {label}")),
    (Input.link_table, numbered(29_990, number => "A{number},B{number}") + "\nA00100,B29000"),
  ] {
    drop_text(tab, input, text)
  }

  tab.type("Code list", "A29*")
  expected: List<Text> = [
    "4 inputs read", "1,000 old codes", "990 new codes", "1 blend waiting", "Held back",
  ]
  expect statuses(tab) == expected
  tab.reload()
  expect statuses(tab) == expected
  expect tab.texts(css(".preview small"))
    == ["30,000 lines in all", "29,991 lines in all", "30,000 lines in all"]

  tab.click("Edit Link table")
  expect tab.value("Link table").ends_with("A00100,B29000")
}

test "if the browser can't save, the page says so and goes on working" {
  tab = open_tab("/")
  tab.set_storage_full(true)
  tab.type("Code list", "FV13")
  expect tab.has_text(css(".app > .alert"), "couldn’t keep your latest change")
  expect status(tab, :expand) == "2 old codes"
}

test "saved rules that can't be read aren't passed off as the author's" {
  tab = open_blank_tab()
  tab.store(:local, "rules", "not JSON")
  tab.visit("/")
  expect tab.has_text(css(".app > .alert"), "the example is in its place")
}

test "a saved tree or link table that can't be read isn't passed off as the author's" {
  input = each(Input.all.filter(input => input != :list))
  tab = open_tab("/")
  tab.store_file("inputs/{input.name}", "not JSON".bytes)
  tab.reload()
  expect tab.texts(css(".app > .alert"))
    == ["Some of your earlier work couldn’t be read, so the example is in its place."]
}

fn stored_rules(tab: BrowserTab) -> List<Rule> {
  (json.try_decode<Rulebook>(tab.stored(:local, "rules") else "") else panic("none saved")).rules
}

// What another tab does to the first rule, while an Undo or a Delete for it waits to be pressed.
type Meanwhile = nothing | edit_it | delete_it | replace_it | start_over

fn interfere(tab: BrowserTab, meanwhile: Meanwhile) {
  use_rule_menu(tab, "Lung clinic recall", "Isolation alert")
  if meanwhile is :delete_it | :replace_it {
    use_rule_menu(tab, "Isolation alert", "Delete this rule")
    tab.click("Delete")
  }

  if meanwhile == :replace_it { use_rule_menu(tab, "Lung clinic recall", "New rule") }
  if meanwhile is :edit_it | :replace_it { tab.type("Code list", "FV13") }
  if meanwhile == :start_over {
    start_over(tab, "With the example")
    tab.click("Replace")
  }
}

test "a press that was waited for changes its own rule as it was left, or else nothing" {
  set_time_limit(6m)
  (button, meanwhile) = (each("Undo", "Delete"), each(Meanwhile.all))
  (tab, other) = (open_tab("/"), open_tab("/"))

  // Both rules get the same list, so that only their ids tell them apart.
  use_rule_menu(other, "Isolation alert", "Lung clinic recall")
  other.type("Code list", "FV11")
  original = stored_rules(tab)
  drop_text(tab, :list, "FV11")
  if button == "Delete" { use_rule_menu(tab, "Isolation alert", "Delete this rule") }

  interfere(other, meanwhile)
  left = stored_rules(tab)
  tab.click(button)
  expect stored_rules(tab) == match (meanwhile, button) {
    (:nothing, "Undo") => original
    (:nothing, _) => [original[1]]
    else => left
  }
}

test "an edition of 30,000 codes carries on through a table of one row" {
  set_time_limit(3m)
  tab = open_tab("/")
  drop_text(tab, :old_tree, numbered(30_000, number => "A{number} Fever"))
  drop_text(tab, :new_tree, numbered(30_000, number => "A{number} Chill"))
  drop_text(tab, :link_table, "A00100 -> A29000")
  expect badge_in(tab, :link_table) == "29,999 errors"

  drop_text(tab, :new_tree, numbered(30_000, number => "A{number} Fever"))
  tab.type("Code list", "A29*")
  expect badge_in(tab, :link_table) == "30,000 links"
  expect statuses(tab)
    == ["4 inputs read", "1,000 old codes", "1,000 new codes", "1 blend waiting", "Held back"]
}

test "saved choices that can't be read aren't passed off as the author's" {
  tab = open_tab("/")
  tab.store_file("formats/link_table", each("not JSON", `{"old_column":0}`).bytes)
  tab.reload()
  expect tab.has_text(css(".app > .alert"), "Some of your earlier work couldn’t be read")
}

test "two tabs on different rules take turns at the same table's choices" {
  (tab, other) = (open_tab("/"), open_tab("/"))
  use_rule_menu(other, "Isolation alert", "Lung clinic recall")
  tab.click("Published")
  other.type("Old codes", "1")
  tab.type("Cells are parted by", "Tabs")
  other.click("Ignore dots")
  for each_tab in [tab, other] {
    expect each_tab.value("Old codes") == "1" and each_tab.value("Cells are parted by") == "tabs"
    expect each_tab.is_checked("Ignore dots")
  }
}

test "300 reworded codes among 70,000 can be looked through, and carried on with one press" {
  set_time_limit(5m)
  tab = open_tab("/")
  drop_text(
    tab,
    :old_tree,
    numbered(70_000, number => "A{number[..3]}.{number[3..]} Fever {number}"),
  )
  drop_text(tab, :new_tree, numbered(70_000, number => {
    "A{number[..3]}.{number[3..]} {if number < "69700" { "Fever" } else { "Chill" }} {number}"
  }))

  tab.click("Published")
  tab.click("Ignore dots")
  drop_text(tab, :link_table, numbered(69_700, number => {
    "{number},A{number},\"Fever, old {number}\",A{number},\"Fever, new {number}\",10000"
  }))

  choose_columns(tab, 2, 4)
  expect badge_in(tab, :link_table) == "300 errors"
    and tab.texts(css("#candidates .badge")) == ["300 codes"]
  expect tab.texts(css("#candidates td.wrap"))[..2] == ["Fever 69700", "Chill 69700"]
  tab.scroll_by(css("#candidates [style*=max-height]"), 0.0, 100_000.0)
  expect tab.is_visible("Chill 69999")

  tab.click("Select all rows shown")
  tab.click("Add ticked codes to my own rows")
  expect badge_in(tab, :link_table) == "70,000 links" and badge_in(tab, :own_rows) == "300 rows"
  tab.type("Code list", "A699*")
  expect status(tab, :result) == "100 codes approved"
}

test "two tabs on different rules take turns at the one box for stars" {
  (tab, other) = (open_tab("/"), open_tab("/"))
  finish_example(tab)
  use_rule_menu(other, "Isolation alert", "Lung clinic recall")
  open_stage(other, :result)
  tab.click(stars_box)
  expect other.is_checked(stars_box) and other.has_text(css(".list-text"), "6L*")
  other.click(stars_box)
  expect not tab.is_checked(stars_box) and compact_list(tab) == ["4F except 4F1.G, 4F2.C"]
}

test "the page says so if the choice of stars can't be kept, or read" {
  tab = open_tab("/")
  finish_example(tab)
  tab.set_storage_full(true)
  tab.click(stars_box)
  expect tab.has_text(css(".app > .alert"), "couldn’t keep your latest change")

  tab.set_storage_full(false)
  tab.store(:local, "stars", "not JSON")
  tab.reload()
  expect tab.has_text(css(".app > .alert"), "Some of your earlier work couldn’t be read")
}

// The heading's star would catch nothing, so each branch under it needs a line.
test "a heading over 70,000 codes is written as its 7,000 starred branches" {
  set_time_limit(5m)
  tree = "A0-A6\n" + numbered(7_000, number => {
    " A{number}\n" + List.filled_by(10, last => "  A{number}.{last} Fever").join("\n")
  })

  tab = open_tab("/")
  drop_text(tab, :old_tree, tree)
  drop_text(tab, :new_tree, tree)
  drop_text(tab, :link_table, "A00000.0 -> A00000.0")
  tab.type("Code list", "A0-A6 except A06999.9")
  open_stage(tab, :result)
  tab.click(stars_box)
  tab.click("Copy list")
  expect tab.copied()
    == "# Isolation alert\n{numbered(6_999, number => "A{number}*")}\nA06999* except A06999.9"
}

test "a list of 3,500 starred branches is opened, reloaded and typed in, as a plain one is" {
  set_time_limit(2m)
  star = each("", "*")
  tree = large_edition.tree()
  lines = large_edition.every_second("", at => "{large_edition.branch(at)}{star}\n")
  book = Rulebook { rules: [Rule { id: 1, list: lines }] }
  saved = Work { old_tree: tree, new_tree: tree, link_table: "A000.0 -> A000.0", book }

  tab = open_tab("/")
  open_work(tab, json.encode(saved))
  open_stage(tab, :result)
  expect status(tab, :expand) == "35,000 old codes"
    and status(tab, :result) == "35,000 codes approved"

  tab.reload()
  open_stage(tab, :paste)
  tab.press_in("Code list", "control+end")
  for key in "A001.1".chars { tab.press("{key}") }
  expect status(tab, :expand) == "35,001 old codes"
    and status(tab, :result) == "35,001 codes approved"
}
