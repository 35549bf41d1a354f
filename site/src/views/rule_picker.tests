import test_tabs { css, open_tab }
import ./helpers { badge_in, open_stage, status, use_rule_menu }

with test_tabs

test "each rule keeps its own list, and a reload keeps the choice" {
  tab = open_tab("/")
  use_rule_menu(tab, "Isolation alert", "Lung clinic recall")
  expect tab.value("Code list") == "BR2? except BR21.2"
  expect status(tab, :expand) == "5 old codes"
    and status(tab, :translate) == "3 new codes"
    and status(tab, :decide) == "None waiting"
    and status(tab, :result) == "3 codes approved"

  tab.type("Code list", "BR21")
  tab.reload()
  expect tab.value("Code list") == "BR21"
  use_rule_menu(tab, "Lung clinic recall", "Isolation alert")
  expect status(tab, :expand) == "12 old codes"
}

test "a decision for one rule doesn't settle the same blend in another" {
  tab = open_tab("/")
  open_stage(tab, :decide)
  tab.click("Include 4F1.A")
  use_rule_menu(tab, "Isolation alert", "New rule")
  expect tab.is_focused("Rule’s name") and tab.value("Code list") == ""
  tab.type("Rule’s name", "Early cases")
  tab.type("Code list", "FV10.0")
  expect tab.is_visible("Rule: Early cases") and status(tab, :decide) == "1 blend waiting"
}

test "a rule is deleted only when that's confirmed, and the last leaves a blank one" {
  tab = open_tab("/")
  for (title, answer) in [
    ("Isolation alert", "Cancel"), ("Isolation alert", "Delete"), ("Lung clinic recall", "Delete"),
  ] {
    use_rule_menu(tab, title, "Delete this rule")
    tab.click(answer)
  }

  expect tab.is_visible("Rule: Untitled rule") and tab.value("Code list") == ""
  expect badge_in(tab, :old_tree) == "22 codes"
}

test "a tab whose rule is deleted elsewhere moves on, and leaves the other rule alone" {
  (first, second) = (open_tab("/"), open_tab("/"))
  use_rule_menu(second, "Isolation alert", "Delete this rule")
  second.click("Delete")
  expect first.is_visible("Rule: Lung clinic recall")
  expect first.value("Code list") == "BR2? except BR21.2"
}

test "confirming a deletion doesn't delete a rule that another tab has made since" {
  (first, second) = (open_tab("/"), open_tab("/"))
  for tab in [first, second] { use_rule_menu(tab, "Isolation alert", "Delete this rule") }

  second.click("Delete")
  use_rule_menu(second, "Lung clinic recall", "New rule")
  second.type("Rule’s name", "Early cases")
  first.click("Delete")
  expect second.value("Rule’s name") == "Early cases"
}
