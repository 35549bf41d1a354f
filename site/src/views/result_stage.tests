import test_tabs { BrowserTab, css, open_tab }
import ../stages { Stage }
import ./helpers {
  compact_list, convert_to_branches, finish_example, open_stage, paste_over, paste_yearly,
  stars_box, status, statuses, use_rule_menu,
}

with test_tabs

const example_list = """
  # Isolation alert
  4F except 4F1.G, 4F2.C  # Catching fevers
  # No successor, so not covered: FV12.2 Millers’ ember sickness
  """

test "there's no list until the last blend is decided" {
  tab = open_tab("/")
  open_stage(tab, :decide)
  tab.click("Include 4F1.A")
  tab.click("Leave out 5T3")
  tab.click("Next: Result")
  expect tab.is_visible("1 blend still needs a decision.") and status(tab, :result) == "Held back"
  expect not tab.is_visible("Copy list")

  tab.click("Back to Decide")
  tab.click("Include 6L1.A")
  tab.click("Next: Result")
  expect tab.is_visible("Copy list") and status(tab, :result) == "11 codes approved"
}

test "the list that's shown, copied and downloaded is the approved one" {
  tab = open_tab("/")
  finish_example(tab)
  expect tab.has_text(css(".list-text"), "4F except 4F1.G, 4F2.C")
  expect tab.texts(css(".stage-header p")) == ["12 old codes became 10 approved codes."]
  expect tab.texts(css(".figure dd")) == ["9", "1", "2", "1"]
  expect tab.texts(css(".node.leaf.taken .code")).join(" ")
    == "4F1.A 4F1.B 4F1.C 4F1.D 4F1.E 4F1.F 4F2.A 4F2.B 4F3.A 4F3.B"

  tab.click("Copy list")
  expect tab.copied() == example_list
  tab.click("Download list")
  expect tab.downloads().map(file => (file.name, file.text()))
    == [("isolation-alert-list.txt", "{example_list}\n")]
}

test "a download is named after its rule, whatever that's called" {
  tab = open_tab("/")
  paste_yearly(tab, "A1 -> A4", "A1")
  for name in ["Sepsis / ICU (2027)", "???", "   "] {
    open_stage(tab, :paste)
    tab.type("Rule’s name", name)
    open_stage(tab, :result)
    tab.click("Download list")
  }

  expect tab.downloads().map(file => file.name)
    == ["sepsis-icu-2027-list.txt", "rule-list.txt", "untitled-rule-list.txt"]
}

test "a list that has lost every code says so" {
  tab = open_tab("/")
  tab.type("Code list", "FV12.2")
  open_stage(tab, :result)
  expect tab.is_visible("No code is approved, so this rule would catch nobody.")
  expect tab.texts(css(".figure dd")) == ["0", "0", "0", "1"]
}

test "a code that's only partly caught counts as widening the rule" {
  tab = open_tab("/")
  open_stage(tab, :decide)
  for code in ["4F1.A", "5T3", "6L1.A"] { tab.click("Include {code}") }
  tab.click("See the result")
  expect tab.texts(css(".figure dd")) == ["11", "3", "0", "1"]
}

test "a code that was unticked doesn't come back into the finished list unannounced" {
  tab = open_tab("/")
  open_stage(tab, :decide)
  tab.click("4F1.D Lantern fever with blisters")
  finish_example(tab)
  expect status(tab, :result) == "9 codes approved" and tab.count(css(".overturned")) == 0

  open_stage(tab, :paste)
  paste_over(tab, "New edition", tab.value("New edition").replace("blisters", "boils"))
  open_stage(tab, :result)
  expect status(tab, :result) == "10 codes approved"
  expect tab.texts(css(".overturned li span")) == ["Left out 4F1.D Lantern fever with blisters"]
}

test "a ticked newcomer that becomes a branch is pointed out until it's forgotten" {
  tab = open_tab("/")
  open_stage(tab, :decide)
  tab.click("4F1.G Lantern fever, drug-resistant")
  finish_example(tab)
  open_stage(tab, :paste)
  tree = tab.value("New edition").replace("drug-resistant", "drug-resistant\n      4F1.G1 Mild")
  paste_over(tab, "New edition", tree)
  for stage in [Stage.decide, :result] {
    open_stage(tab, stage)
    expect tab.texts(css(".overturned li span")) == ["Included 4F1.G Lantern fever, drug-resistant"]
  }

  tab.click("Forget the decision on 4F1.G")
  expect tab.count(css(".overturned")) == 0 and status(tab, :result) == "10 codes approved"
}

test "a decision that no longer counts is named wherever the list goes, until it's forgotten" {
  set_time_limit(2m)
  tab = open_tab("/")
  paste_over(tab, "Old edition", "A1")
  paste_over(tab, "New edition", "N1 Left\nN2 Right")
  paste_over(tab, "Link table", "A1 -> N1, N2")
  tab.type("Code list", "A1")
  open_stage(tab, :decide)
  tab.click("N2 Right")
  open_stage(tab, :paste)
  paste_over(tab, "New edition", "N1 Left\nN2 Other")
  open_stage(tab, :result)
  expect status(tab, :result) == "2 codes approved"

  list = "# Isolation alert\nN1  # Left\nN2  # Other"
  notice = "# The decision to leave out N2 no longer counts. It was about “Right”."
  expect tab.has_text(css(".list-text"), notice)
  for button in ["Copy list", "Download list", "Download report"] { tab.click(button) }
  expect tab.copied() == "{list}\n{notice}" and tab.downloads()[0].text() == "{list}\n{notice}\n"
  expect tab.downloads()[1].text().contains("  N2  # Other\n  {notice}\n")

  tab.click("Forget the decision on N2")
  for button in ["Copy list", "Download list", "Download report"] { tab.click(button) }
  expect tab.copied() == list and not tab.has_text(css(".list-text"), notice)
  expect tab.downloads().map(file => file.text().contains(notice)) == [true, true, false, false]
}

// All that Result shows and gives out. `counts` has the figures, the tree and the report's rows.
data Answers { shown: Text, copied: Text?, list: Text, report: Text, csv: Text, counts: List<Text> }

fn answers(tab: BrowserTab) -> Answers {
  for button in ["Copy list", "Download list", "Download report", "Download CSV"] {
    tab.click(button)
  }

  [.., list, report, csv] = tab.downloads() else panic("a download is missing")
  Answers {
    shown: tab.texts(css(".list-text")).join(""),
    copied: tab.copied(),
    list: list.text(),
    report: report.text(),
    csv: csv.text(),
    counts: statuses(tab)
      + tab.texts(css(".stage-header p, .checked, .figure dd, .node.taken, td")),
  }
}

test "the box stars the list wherever it goes, and changes nothing else" {
  set_time_limit(2m)
  tab = open_tab("/")
  finish_example(tab)
  plain = answers(tab)
  expect not tab.is_checked(stars_box) and plain.copied == example_list

  tab.click(stars_box)
  starred = example_list.replace("4F except", "4F* except")
  expect tab.has_text(css(".list-text"), "4F* except 4F1.G, 4F2.C")
  expect status(tab, :result) == "10 codes approved"
  expect answers(tab) == Answers {
    ..plain,
    shown: plain.shown.replace("4F except", "4F* except"),
    copied: starred,
    list: "{starred}\n",
    report: plain.report.replace("4F except", "4F* except"),
  }

  tab.click(stars_box)
  expect answers(tab) == plain
}

test "all rules share the box, and a starred list waits for decisions too" {
  set_time_limit(2m)
  tab = open_tab("/")
  finish_example(tab)
  tab.click(stars_box)
  use_rule_menu(tab, "Isolation alert", "Lung clinic recall")
  expect tab.is_checked(stars_box) and compact_list(tab) == ["6L*"]

  use_rule_menu(tab, "Lung clinic recall", "Isolation alert")
  open_stage(tab, :decide)
  tab.click("Take back the decision on 5T3")
  open_stage(tab, :result)
  expect tab.is_visible("1 blend still needs a decision.") and tab.count(css(".list-text")) == 0
  expect not tab.is_visible("Copy list") and not tab.is_visible("Download report")

  open_stage(tab, :decide)
  tab.click("Leave out 5T3")
  expect compact_list(tab) == ["4F* except 4F1.G, 4F2.C"]
}

test "a branch gets a star after except too, and a leaf gets none" {
  set_time_limit(2m)
  tab = open_tab("/")
  convert_to_branches(tab, "A except A4")
  tab.click(stars_box)
  expect compact_list(tab) == ["N* except N4*", "P5"]
  tab.type("Code list", "A1, A5")
  expect compact_list(tab) == ["N1*", "P5"]
  open_stage(tab, :decide)
  tab.click("N1.1")
  expect compact_list(tab) == ["N1.0", "P5"]
}

test "a starred list that has lost every code says so" {
  tab = open_tab("/")
  convert_to_branches(tab, "A5", last_row: "A5 -> none")
  tab.click(stars_box)
  expect tab.is_visible("No code is approved, so this rule would catch nobody.")
  tab.click("Copy list")
  expect tab.copied() == "# Isolation alert\n# No successor, so not covered: A5"
}

test "a branch whose star would catch an excluded code is written as its parts" {
  tab = open_tab("/")
  paste_over(tab, "Old edition", "A1\nA2")
  paste_over(tab, "New edition", "N1 Fever\n  N1.0 Dry\n  N1.1 Wet\nN10 Rash")
  paste_over(tab, "Link table", "A1 -> N1.0, N1.1\nA2 -> N10")
  tab.type("Code list", "A1")
  expect compact_list(tab) == ["N1"]
  open_stage(tab, :result)
  tab.click(stars_box)
  tab.click("Copy list")
  expect tab.copied() == "# Isolation alert\nN1.0  # Dry\nN1.1  # Wet"
  expect tab.is_visible("A branch whose star would catch the wrong codes is written as its parts.")
}
