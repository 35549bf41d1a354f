import test_tabs { css, open_tab }
import ./helpers { open_stage, status }

with test_tabs

test "the example's crossings are counted and can be filtered" {
  tab = open_tab("/")
  tab.resize(1280, 1400)
  open_stage(tab, :translate)
  expect status(tab, :translate) == "12 new codes"
  expect tab.texts(css(".toolbar button"))
    == ["All 11", "Blends 3", "No successor 1", "Splits 1", "Mergers 1", "One to one 5"]

  tab.click("Blends 3")
  expect tab.texts(css(".old .tone-carried b")) == ["FV10.0", "FV12.1", "BR20.2"]
  expect tab.texts(css(".old .tone-outside b")) == ["FV10.8", "FV13.1", "BR20.0"]
  expect tab.texts(css(".new .tone-waiting b")) == ["4F1.A", "5T3", "6L1.A"]

  tab.click("No successor 1")
  expect tab.texts(css(".old .tone-lost b")) == ["FV12.2"]
  expect tab.is_visible("Nothing in the new edition")
}

test "each wire joins the rows of its own two codes" {
  tab = open_tab("/")
  tab.type("Code list", "FV12.1")
  open_stage(tab, :translate)
  expect tab.texts(css(".code-card b")) == ["FV12.1", "FV13.1", "4F3.B", "5T3"]
  expect tab.count(css(".wire")) == 3
  expect tab.attribute(css(".wire.tone-carried"), "d") == "M0 25C50 25 50 25 100 25"
  expect tab.attribute(css(".wire.tone-waiting:not(.from-excluded)"), "d")
    == "M0 25C50 25 50 75 100 75"
  expect tab.attribute(css(".wire.from-excluded"), "d") == "M0 75C50 75 50 75 100 75"
}
