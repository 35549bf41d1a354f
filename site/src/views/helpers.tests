// Steps that the page's tests share.
import test_tabs { BrowserTab, css }
import ../core/helpers as samples
import ../stages { Stage }
import ../workspace { Input }

pub fn open_stage(tab: BrowserTab, stage: Stage) { tab.click(css(".stage-{stage.name}")) }

// What the stage bar says under each stage's name, or under one.
pub fn statuses(tab: BrowserTab) -> List<Text> { tab.texts(css(".stage-label small")) }
pub fn status(tab: BrowserTab, stage: Stage) -> Text { statuses(tab)[Int(stage)] }

// Settles the example's three blends, and goes on to the result.
pub fn finish_example(tab: BrowserTab) {
  open_stage(tab, :decide)
  tab.click("Include 4F1.A")
  tab.type("Reason for 4F1.A", "Safer to isolate")
  tab.click("Leave out 5T3")
  tab.click("Leave out 6L1.A")
  tab.click("Next: Result")
}

// A test types a key at a time, which is slow for a whole tree.
pub fn paste_over(tab: BrowserTab, field: Str, text: Str) {
  tab.type(field, "")
  tab.paste(field, text)
}

// Pastes last year's edition and this year's, with a typed table and a list.
pub fn paste_yearly(tab: BrowserTab, table: Str, list: Str) {
  paste_over(tab, "Old edition", samples.last_year)
  paste_over(tab, "New edition", samples.this_year)
  paste_over(tab, "Link table", table)
  tab.type("Code list", list)
}

// Pastes both editions and a table, and switches to Published.
pub fn publish(tab: BrowserTab, table: Str, new_tree: Str = samples.two_branches) {
  paste_over(tab, "Old edition", samples.dry_and_wet)
  paste_over(tab, "New edition", new_tree)
  paste_over(tab, "Link table", table)
  tab.click("Published")
}

pub fn choose_columns(tab: BrowserTab, old_column: Int, new_column: Int) {
  tab.type("Old codes", "{old_column}")
  tab.type("New codes", "{new_column}")
}

// What the page says of one input, or of all of them in the order that it shows them.
pub fn badge_in(tab: BrowserTab, input: Input) -> Text {
  [badge] = tab.texts(css("#input-{input.name} .badge")) else panic("an input has one badge")
  badge
}

pub fn problems_in(tab: BrowserTab, input: Input) -> List<Text> {
  tab.texts(css("#input-{input.name} .problems li"))
}

pub fn all_badges(tab: BrowserTab) -> List<Text> { tab.texts(css(".editor .badge")) }
pub fn all_problems(tab: BrowserTab) -> List<Text> { tab.texts(css(".problems li")) }

pub fn drop_file(tab: BrowserTab, input: Input, name: Str, contents: [u8]) {
  tab.add_file(name, if name.ends_with(".csv") { "text/csv" } else { "text/plain" }, contents)
  tab.drop_files(css("#input-{input.name}"), [name])
}

pub fn drop_text(tab: BrowserTab, input: Input, text: Str) {
  drop_file(tab, input, "{input.name}.txt", text.bytes)
}

pub fn open_work(tab: BrowserTab, text: Str) {
  tab.add_file("work.json", "application/json", text.bytes)
  tab.type(css(".masthead input[type=file]"), "work.json")
}

pub fn start_over(tab: BrowserTab, choice: Str) {
  tab.click("Start over")
  tab.click(choice)
}

// The menu is found by the rule that's showing, so this checks that too.
pub fn use_rule_menu(tab: BrowserTab, showing: Str, item: Str) {
  tab.click("Rule: {showing}")
  tab.click(item)
}

pub const stars_box = "Stars for branches"

// Pastes a pair of editions in which four old codes each become a branch, and opens the result.
pub fn convert_to_branches(tab: BrowserTab, list: Str, last_row: Str = "A5 -> P5") {
  numbers = [1, 2, 3, 4]
  branches = numbers.map(n => "  N{n}\n    N{n}.0\n    N{n}.1\n").join("")
  rows = numbers.map(n => "A{n} -> N{n}.0, N{n}.1\n").join("")
  open_stage(tab, :paste)
  paste_over(tab, "Old edition", "A\n  A1\n  A2\n  A3\n  A4\n  A5")
  paste_over(tab, "New edition", "N\n{branches}P5")
  paste_over(tab, "Link table", "{rows}{last_row}")
  tab.type("Code list", list)
  open_stage(tab, :result)
}

// Returns the lines of the compact list, without their comments, and goes back to Paste.
pub fn compact_list(tab: BrowserTab) -> List<Text> {
  open_stage(tab, :result)
  tab.click("Copy list")
  open_stage(tab, :paste)
  (tab.copied() else "").lines()
    .map(line => "{line.cut('#').0.trim()}")
    .filter(line => not line.is_empty())
}
