import test_tabs { css, open_tab }
import ./views/helpers { finish_example, open_stage, paste_over, statuses }

with test_tabs

test "an author converts a list of their own, from a blank page" {
  tab = open_tab("/")
  tab.click("Start over")
  tab.click("With a blank page")
  tab.type("Rule’s name", "Sprains")
  paste_over(tab, "Code list", "S1 except S1.3")
  paste_over(
    tab,
    "Old edition",
    "code,label\nS1,Sprain\nS1.1,Wrist\nS1.2,Knee\nS1.3,Pride\nS1.4,Tail",
  )
  paste_over(tab, "New edition", "T\tInjury\nT1\tArm\nT2\tLeg or pride\nT3\tCut")
  paste_over(tab, "Link table", "old\tnew\nS1.1\tT1\nS1.2\tT2\nS1.3\tT2")
  expect statuses(tab)
    == ["4 inputs read", "3 old codes", "2 new codes", "1 blend waiting", "Held back"]

  for next in ["Expand", "Translate", "Decide"] { tab.click("Next: {next}") }
  tab.click("Leave out T2")
  tab.click("T3 Cut")
  tab.click("See the result")
  tab.click("Copy list")
  expect tab.copied()
    == "# Sprains\nT1  # Arm\nT3  # Cut\n# No successor, so not covered: S1.4 Tail"
  expect tab.texts(css(".effect"))
    == ["No successor", "No longer caught", "Added new code", "Carried over"]
}

test "a finished list is taken away when another tab adds a blend" {
  (reader, editor) = (open_tab("/"), open_tab("/"))
  finish_example(reader)
  expect reader.is_visible("Copy list")
  paste_over(editor, "Link table", "{editor.value("Link table")}\nFV11.3 -> 4F2.A")
  expect reader.is_visible("1 blend still needs a decision.") and not reader.is_visible("Copy list")
}

test "every stage fits a phone" {
  tab = open_tab("/")
  tab.resize(360, 740)
  finish_example(tab)
  for stage in stages.Stage.all {
    open_stage(tab, stage.name)
    expect not tab.overflows_horizontally(css("html"))
  }
}

test "random use doesn't break the page" {
  set_time_limit(3m)
  tab = open_tab("/")
  open_stage(tab, each("paste", "decide"))
  tab.run_random_steps(60)
}
