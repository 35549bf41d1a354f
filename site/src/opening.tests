import test_tabs { BrowserTab, css, open_tab }
import ./views/helpers { finish_example, statuses }

with test_tabs

fn drop_on_list(tab: BrowserTab, contents: [u8]) {
  tab.add_file("list.txt", "text/plain", contents)
  tab.drop_files(css("#input-list"), ["list.txt"])
}

fn choose_work(tab: BrowserTab, text: Str) {
  tab.add_file("work.json", "application/json", text.bytes)
  tab.type(css(".masthead input[type=file]"), "work.json")
}

fn start_over(tab: BrowserTab, choice: Str) {
  tab.click("Start over")
  tab.click(choice)
}

test "a dropped file replaces an input, and that can be undone" {
  tab = open_tab("/")
  drop_on_list(tab, "FV11\r\nFV12\r\n".bytes)
  expect statuses(tab)[1] == "7 old codes"
  tab.click("Undo")
  expect statuses(tab)[1] == "12 old codes"
}

test "Undo doesn't erase what was typed after the file" {
  tab = open_tab("/")
  drop_on_list(tab, "FV11".bytes)
  tab.type("Code list", "FV13")
  tab.click("Undo")
  expect tab.value("Code list") == "FV13"
}

test "a file that isn't text changes nothing" {
  tab = open_tab("/")
  drop_on_list(tab, [0xff, 0xfe, 0x00])
  expect tab.is_visible("list.txt isn’t plain UTF-8 text, so it wasn’t opened.")
  expect statuses(tab)[1] == "12 old codes"
}

test "saved work opens in another browser, with its decisions" {
  author = open_tab("/")
  finish_example(author)
  author.click("Save work")

  colleague = open_tab("/", browser: "colleague")
  start_over(colleague, "With a blank page")
  expect statuses(colleague)[0] == "4 inputs not ready"
  choose_work(colleague, author.downloads()[0].text())
  expect statuses(colleague)[3..] == ["None waiting", "10 codes approved"]
}

test "a file that isn't saved work changes nothing" {
  tab = open_tab("/")
  rules = each(`[]`, `[{"id":1},{"id":1}]`, `7`)
  choose_work(tab, `{"old_tree":"","new_tree":"","link_table":"","book":{"rules":` + rules + `}}`)
  expect tab.is_visible("work.json isn’t a file that this page saved.")
  expect statuses(tab)[1] == "12 old codes"
}

test "starting over asks first if there's work to lose" {
  tab = open_tab("/")
  tab.type("Code list", "FV13")
  start_over(tab, "With the example")
  tab.click("Cancel")
  expect tab.value("Code list") == "FV13"
  start_over(tab, "With the example")
  tab.click("Replace")
  expect tab.value("Code list").contains("FV11.0-FV11.2")
}

test "Undo doesn't put one rule's old list in another rule" {
  tab = open_tab("/")
  drop_on_list(tab, "FV11".bytes)
  tab.click("Rule: Isolation alert")
  tab.click("Lung clinic recall")
  tab.type("Code list", "FV11")
  tab.click("Undo")
  expect tab.value("Code list") == "FV11"

  tab.click("Rule: Lung clinic recall")
  tab.click("Isolation alert")
  expect statuses(tab)[1] == "12 old codes"
}
