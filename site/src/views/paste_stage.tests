import test_tabs { css, open_tab }

with test_tabs

test "the example is read as the page opens" {
  tab = open_tab("/")
  expect tab.texts(css(".editor .badge")) == ["12 codes", "22 codes", "23 links", "19 codes"]
  expect tab.count(css(".problems li")) == 0
}

test "a mistake is shown with its line, and goes once it's mended" {
  tab = open_tab("/")
  tab.type("Code list", "FV12\nfv11 except FV13")
  expect tab.texts(css("#input-list .badge")) == ["1 error"]
  expect tab.texts(css(".problems li"))
    == ["Line 2: “fv11” isn’t a code in the old edition. Did you mean FV11?"]

  tab.type("Code list", "FV12\nFV11 except FV13")
  expect tab.texts(css("#input-list .badge")) == ["7 codes"]
  expect tab.texts(css(".problems li")) == ["Line 2: There’s nothing here for “FV13” to take out."]
}

test "a flood of errors is cut short" {
  tab = open_tab("/")
  tab.type("New edition", "Z1")
  expect tab.texts(css("#input-link_table .badge")) == ["23 errors"]
  expect tab.texts(css(".problems li"))[8..] == ["And 15 more."]
}

test "without an edition, the inputs that need it wait" {
  tab = open_tab("/")
  tab.type("Old edition", "")
  expect tab.texts(css(".editor .badge"))
    == ["Needs the old edition", "No codes yet", "Needs the old edition", "19 codes"]
  expect tab.count(css(".problems li")) == 0
}

test "what's pasted outlasts a reload, and shows in another tab" {
  tab = open_tab("/")
  other = open_tab("/")
  tab.type("Code list", "FV13")
  other.type("Link table", "FV13.0 5T1")
  expect other.value("Code list") == "FV13" and tab.value("Link table") == "FV13.0 5T1"
  tab.reload()
  expect tab.value("Code list") == "FV13" and tab.value("Link table") == "FV13.0 5T1"
}
