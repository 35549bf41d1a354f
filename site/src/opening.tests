import test_tabs { BrowserTab, css, open_tab }
import ./core/helpers as samples
import ./views/helpers {
  badge_in, choose_columns, compact_list, convert_to_branches, drop_file, drop_text, finish_example,
  open_stage, open_work, paste_over, publish, stars_box, start_over, status, use_rule_menu,
}

with test_tabs

test "a dropped file replaces an input, and that can be undone" {
  tab = open_tab("/")
  drop_text(tab, :list, "FV11\r\nFV12\r\n")
  expect status(tab, :expand) == "7 old codes"
  tab.click("Undo")
  expect status(tab, :expand) == "12 old codes"
}

test "Undo doesn't erase what was typed after the file" {
  tab = open_tab("/")
  drop_text(tab, :list, "FV11")
  tab.type("Code list", "FV13")
  tab.click("Undo")
  expect tab.value("Code list") == "FV13"
}

test "a file that isn't text changes nothing" {
  tab = open_tab("/")
  drop_file(tab, :list, "list.txt", [0xff, 0xfe, 0x00])
  expect tab.is_visible("list.txt isn’t plain UTF-8 text, so it wasn’t opened.")
  expect status(tab, :expand) == "12 old codes"
}

test "saved work opens in another browser, with its decisions" {
  author = open_tab("/")
  finish_example(author)
  author.click("Save work")

  colleague = open_tab("/", browser: "colleague")
  start_over(colleague, "With a blank page")
  expect status(colleague, :paste) == "4 inputs not ready"
  open_work(colleague, author.downloads()[0].text())
  expect status(colleague, :decide) == "None waiting"
    and status(colleague, :result) == "10 codes approved"
}

test "a file that isn't saved work changes nothing" {
  tab = open_tab("/")
  rules = each(`[]`, `[{"id":1},{"id":1}]`, `7`)
  open_work(tab, `{"old_tree":"","new_tree":"","link_table":"","book":{"rules":` + rules + `}}`)
  expect tab.is_visible("work.json isn’t a file that this page saved.")
  expect status(tab, :expand) == "12 old codes"
}

test "starting over asks first if there's work to lose" {
  tab = open_tab("/")
  tab.type("Code list", "FV13")
  start_over(tab, "With the example")
  tab.click("Cancel")
  expect tab.value("Code list") == "FV13"
  start_over(tab, "With the example")
  tab.click("Replace")
  expect tab.value("Code list").contains("FV11.0-FV11.2")
}

test "Undo doesn't put one rule's old list in another rule" {
  tab = open_tab("/")
  drop_text(tab, :list, "FV11")
  use_rule_menu(tab, "Isolation alert", "Lung clinic recall")
  tab.type("Code list", "FV11")
  tab.click("Undo")
  expect tab.value("Code list") == "FV11"

  use_rule_menu(tab, "Lung clinic recall", "Isolation alert")
  expect status(tab, :expand) == "12 old codes"
}

fn expect_published_work(tab: BrowserTab) {
  expect ["Cells are parted by", "Old codes", "New codes", "My own rows"].map(
    field => tab.value(field)
  ) == ["spaces", "1", "2", "A3 -> N2.1"]
  expect tab.is_checked("Ignore dots") and tab.value("Link table") == samples.dotless_table
  expect compact_list(tab) == ["N1", "N2.1"]
}

test "the table's choices, my rows and a decision outlast a reload, a saved file and retyping" {
  set_time_limit(2m)
  tab = open_tab("/")
  publish(tab, samples.dotless_table)
  tab.type("Code list", "A1, A3")
  tab.type("Cells are parted by", "Runs of spaces")
  choose_columns(tab, 1, 2)
  tab.click("Ignore dots")
  open_stage(tab, :decide)
  tab.click("Include N1.1")
  open_stage(tab, :paste)
  paste_over(tab, "My own rows", "A3 -> N2.1")
  expect_published_work(tab)
  tab.reload()
  expect_published_work(tab)

  tab.click("Save work")
  start_over(tab, "With a blank page")
  tab.click("Replace")
  expect not tab.is_visible("Ignore dots") and tab.value("My own rows") == ""
  open_work(tab, tab.downloads()[0].text())
  expect_published_work(tab)

  tab.click("Typed")
  paste_over(tab, "Link table", "A1.0 -> N1.0\nA1.1 -> N1.1\nA2 -> N1.1, N2.0")
  expect compact_list(tab) == ["N1", "N2.1"]
}

test "work that was saved before there were choices opens as Typed, with no rows of my own" {
  tab = open_tab("/")
  tab.click("Published")
  paste_over(tab, "My own rows", "A1 -> N2")
  book = `"book":{"rules":[{"id":1,"name":"","list":"A1","decisions":[]}]}`
  open_work(tab, `{"old_tree":"A1\nA2","new_tree":"N1\nN2","link_table":"A1 -> N1",` + book + "}")
  tab.click("Replace")
  expect tab.attribute("Typed", "aria-pressed") == "true" and tab.value("My own rows") == ""
  expect badge_in(tab, :link_table) == "1 link" and compact_list(tab) == ["N1"]
}

test "a dropped table is kept byte for byte, whatever is chosen" {
  text = "new;old\r\n4F1.A;\"FV10\" \r\n"
  tab = open_tab("/")
  drop_file(tab, :link_table, "table.csv", text.bytes)
  tab.click("Published")
  tab.type("Cells are parted by", "Semicolons")
  tab.click("The first line is a heading")
  choose_columns(tab, 2, 1)
  expect badge_in(tab, :link_table) == "7 links"
  tab.click("Save work")
  expect json.try_decode<Work>(tab.downloads()[0].text())?.link_table == text
}

fn expect_stars(tab: BrowserTab, is_ticked: Bool, list: [Text]) {
  open_stage(tab, :result)
  expect tab.is_checked(stars_box) == is_ticked and compact_list(tab) == list
}

test "stars outlast a reload and a saved file, but not starting over or opening older work" {
  set_time_limit(2m)
  tab = open_tab("/")
  convert_to_branches(tab, "A except A4")
  tab.click(stars_box)
  tab.reload()
  expect_stars(tab, true, ["N* except N4*", "P5"])

  tab.click("Save work")
  saved = tab.downloads()[0].text()
  start_over(tab, each("With a blank page", "With the example"))
  tab.click("Replace")
  convert_to_branches(tab, "A1")
  expect_stars(tab, false, ["N1"])
  open_work(tab, saved)
  tab.click("Replace")
  expect_stars(tab, true, ["N* except N4*", "P5"])

  trees = `"old_tree":"A1","new_tree":"N\nN1\nN2","link_table":"A1 -> N1, N2"`
  book = `"book":{"rules":[{"id":1,"name":"","list":"A1","decisions":[]}]}`
  open_work(tab, "\{{trees},{book}}")
  tab.click("Replace")
  expect_stars(tab, false, ["N"])
}
