import test_tabs { css, open_tab }
import ./helpers { all_problems, open_stage, status }

with test_tabs

test "each line shows what it takes in and out" {
  tab = open_tab("/")
  tab.type("Code list", "# Marsh\nFV11.1 - FV12.0 except FV11.3, FV10\nBR20\nexcept *.0")
  tab.click("Next: Expand")
  expect status(tab, :expand) == "4 old codes"
  expect tab.texts(css(".line header small")) == ["Line 2", "Line 3", "Line 4"]
  expect tab.texts(css(".line header b"))
    == ["FV11.1 to FV12.0 except FV11.3, FV10", "BR20", "except *.0"]
  expect tab.texts(css(".line .caption"))
    == ["Takes in 3", "Takes out 1", "Takes in 3", "Takes out 2"]
  expect tab.texts(css(".chip:not(.struck)"))
    == ["FV11.1", "FV11.2", "FV12.0", "BR20.0", "BR20.1", "BR20.2"]
  expect tab.texts(css(".chip.struck")) == ["FV11.3", "FV12.0", "BR20.0"]
}

test "the tree ticks the listed codes, and counts them in each branch" {
  tab = open_tab("/")
  tab.type("Code list", "FV11 except FV11.1\nBR21.0")
  open_stage(tab, :expand)
  expect tab.has_text(css(".stage-header"), "takes in 4 of the old edition’s 22 codes")
  expect tab.texts(css(".node.leaf.taken .code")) == ["FV11.0", "FV11.2", "FV11.3", "BR21.0"]
  expect tab.texts(css(".node small"))
    == ["3 of 16", "0 of 7", "3 of 4", "0 of 3", "0 of 2", "1 of 6", "0 of 3", "1 of 3"]
}

test "a list that's only partly readable is never converted" {
  tab = open_tab("/")
  tab.type("Code list", "FV11, FV99")
  open_stage(tab, :result)
  expect tab.is_visible("Still empty or in error: code list.")
    and status(tab, :result) == "Not ready"
}

test "an error stops the later stages, and points back" {
  tab = open_tab("/")
  tab.type("Link table", "FV10.0 4F1.A\nFV10.8 4F1.a")
  expect status(tab, :paste) == "1 input not ready" and status(tab, :expand) == "Not ready"
  open_stage(tab, :expand)
  expect tab.is_visible("Still empty or in error: link table.")
  tab.click("Back to Paste")
  expect all_problems(tab).size == 1
}
