import test_tabs { css, open_tab }

with test_tabs

test "the picture follows the list as it's typed" {
  tab = open_tab("/")
  expect tab.texts(css(".caption"))
    == ["3 blends need a decision, and 1 listed code has no successor."]
  expect tab.texts(css(".new_side .tone-waiting")) == ["4F1.A", "5T3", "6L1.A"]
  expect tab.texts(css(".old_side .tone-lost")) == ["FV12.2"]

  tab.type("Code list", "BR21")
  expect tab.texts(css(".old_side .tone-carried")) == ["BR21.0", "BR21.1"]
  expect tab.texts(css(".new_side .tone-carried")) == ["6L2"]
  expect tab.count(css(".ribbon")) == 23 and tab.count(css(".ribbon.tone-carried")) == 2

  tab.type("Code list", "BR21.0, BR22")
  expect tab.texts(css(".old_side .tone-carried")) == ["BR21.0"]
  expect tab.texts(css(".caption")) == ["This is only as much of the list as can be read so far."]

  tab.type("Link table", "")
  expect tab.is_visible("The picture appears once both editions and the links have been read.")
}

test "a ribbon runs from its old code to its new one" {
  tab = open_tab("/")
  tab.type("Old edition", "A\nB")
  tab.type("New edition", "P\nQ\nR\nS")
  tab.type("Link table", "A S")
  tab.type("Code list", "A")
  expect tab.attribute(css(".old_side .tone-carried"), "transform") == "translate(200)"
  expect tab.attribute(css(".new_side .tone-carried"), "transform") == "translate(700)"
  expect tab.attribute(css(".ribbon"), "d") == "M200 74C200 160 700 160 700 246"
}

test "pointing at a code names it and picks out its links" {
  tab = open_tab("/")
  tab.hover(css(".old_side text", text: "FV10.2"))
  expect tab.texts(css(".caption")) == ["FV10.2 Lantern fever with rash"]
  expect tab.count(css(".ribbon:not(.faded)")) == 2
  tab.hover(css("h1"))
  expect tab.count(css(".ribbon.faded")) == 0
}
