import test_tabs { BrowserTab, becomes_true, css, open_tab }
import ../core/helpers as samples
import ./helpers {
  all_problems, choose_columns, compact_list, paste_over, problems_in, publish, status,
}

with test_tabs

const revised = samples.dry_and_wet.replace("Wet", "Damp") + "\nA4 Hives"
const table = "Current,Previous\nA4,A3"
const button = "Add ticked codes to my own rows"

fn open_revision() -> BrowserTab {
  tab = open_tab("/")
  publish(tab, table, new_tree: revised)
  tab.type("Code list", "A1, A3")
  tab.click("The first line is a heading")
  choose_columns(tab, 2, 1)
  tab
}

fn offered(tab: BrowserTab) -> List<Text> { tab.texts(css("#candidates td:is(.code, .wrap)")) }

test "each ticked code gets a row of my own that links it to itself" {
  tab = open_revision()
  expect status(tab, :result) == "Not ready" and tab.is_disabled(button)
  expect offered(tab) == ["A1.1", "Wet", "Damp", "A3", "Rash", "Rash"]

  tab.click("Select A1.1")
  tab.click(button)
  expect tab.value("My own rows") == "A1.1 -> A1.1\n" and tab.is_disabled(button)
  expect offered(tab) == ["A3", "Rash", "Rash"] and problems_in(tab, :link_table).size == 1
  expect status(tab, :result) == "3 codes approved" and compact_list(tab) == ["A1", "A4"]

  tab.click("Select A3")
  tab.click(button)
  expect tab.value("My own rows") == "A1.1 -> A1.1\nA3 -> A3\n"
  expect compact_list(tab) == ["A1", "A3", "A4"]
    and all_problems(tab) == []
    and tab.count(css("#candidates")) == 0
  expect tab.value("Link table") == table
}

test "all can be ticked at once, for a typed table too, and the rows that I had stay" {
  tab = open_revision()
  tab.click("Typed")
  paste_over(tab, "Link table", "A3 -> A4")
  paste_over(tab, "My own rows", "A2 -> A4 # Checked")
  tab.click("Select all rows shown")
  tab.click(button)
  expect tab.value("My own rows") == "A2 -> A4 # Checked\nA1.1 -> A1.1\nA2 -> A2\nA3 -> A3\n"
  expect all_problems(tab) == [] and tab.count(css("#candidates")) == 0
}

test "a tick doesn't count once another tab has changed that code's label or given it a row" {
  (field, text) =
    each(("New edition", revised.replace("Damp", "Dry")), ("My own rows", "A1.1 -> none"))
  tab = open_revision()
  tab.click("Select A1.1")
  expect not tab.is_disabled(button)
  paste_over(open_tab("/"), field, text)
  expect becomes_true(5s, () => tab.value(field) == text)
  expect tab.is_disabled(button)
}

test "nothing is offered while the columns or an edition aren't ready" {
  (field, text) = each(("New codes", "Choose a column"), ("Old edition", "A1.1 Wet\nA1.1 Twice"))
  tab = open_revision()
  paste_over(tab, "My own rows", "A2 -> A2")
  tab.type(field, text)
  expect tab.count(css("#candidates")) == 0
}

test "the columns and the offered codes fit a phone" {
  tab = open_revision()
  tab.resize(360, 740)
  expect not tab.overflows_horizontally(css("html"))
}

test "random use of a published table doesn't break the page" {
  set_time_limit(3m)
  open_revision().run_random_steps(60)
}
