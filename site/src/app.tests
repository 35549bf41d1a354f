import test_tabs { css, open_tab }
import ./core/helpers as samples
import ./stages { Stage }
import ./views/helpers {
  all_problems, compact_list, finish_example, open_stage, paste_over, problems_in, stars_box,
  start_over, status, statuses,
}

with test_tabs

test "README.md's example runs as shown" {
  old_tree = """
    A Fevers
      A1 Marsh ague
      A2 Lantern fever
      A3 Suspected lantern fever
      A4 Mill fever
    """

  new_tree = """
    N Fevers
      N1 Three-day ague
      N2 Four-day ague
      N3 Lantern fever, proven or suspected
      N4 Tonic fever
    """

  tab = open_tab("/")
  start_over(tab, "With a blank page")
  tab.type("Rule’s name", "Fever alert")
  paste_over(tab, "Code list", "A except A3")
  paste_over(tab, "Old edition", old_tree)
  paste_over(tab, "New edition", new_tree)
  paste_over(tab, "Link table", "A1 -> N1, N2\nA2, A3 -> N3\nA4 -> none")
  tab.click("Next: Expand")
  expect tab.texts(css(".chip:not(.struck)")) == ["A1", "A2", "A4"]

  for button in ["Next: Translate", "Next: Decide", "Include N3", "Next: Result", "Copy list"] {
    tab.click(button)
  }

  expect tab.copied() == """
    # Fever alert
    N except N4  # Fevers
    # No successor, so not covered: A4 Mill fever
    """
  expect tab.texts(css("td.code")) == ["A4", "A3", "A1", "A2"]
  expect tab.texts(css(".effect"))
    == ["No successor", "Now caught too", "Carried over", "Carried over"]

  tab.click(stars_box)
  expect compact_list(tab) == ["N* except N4"]
  open_stage(tab, :decide)
  tab.click("Leave out N3")
  expect compact_list(tab) == ["N1", "N2"]
}

test "an author converts a list of their own, from a blank page" {
  tab = open_tab("/")
  start_over(tab, "With a blank page")
  tab.type("Rule’s name", "Sprains")
  paste_over(tab, "Code list", "S1 except S1.3")
  paste_over(
    tab,
    "Old edition",
    "code,label\nS1,Sprain\nS1.1,Wrist\nS1.2,Knee\nS1.3,Pride\nS1.4,Tail",
  )
  paste_over(tab, "New edition", "T\tInjury\nT1\tArm\nT2\tLeg or pride\nT3\tCut")
  paste_over(tab, "Link table", "old\tnew\nS1.1\tT1\nS1.2\tT2\nS1.3\tT2")
  expect statuses(tab)
    == ["4 inputs read", "3 old codes", "2 new codes", "1 blend waiting", "Held back"]

  for next in ["Expand", "Translate", "Decide"] { tab.click("Next: {next}") }
  tab.click("Leave out T2")
  tab.click("T3 Cut")
  tab.click("See the result")
  tab.click("Copy list")
  expect tab.copied()
    == "# Sprains\nT1  # Arm\nT3  # Cut\n# No successor, so not covered: S1.4 Tail"
  expect tab.texts(css(".effect"))
    == ["No successor", "No longer caught", "Added new code", "Carried over"]
}

test "a wildcard under a heading such as D10-D14 converts only the codes that it spells" {
  tab = open_tab("/")
  paste_over(tab, "Old edition", samples.old_blood_tree)
  paste_over(tab, "New edition", samples.new_blood_tree)
  paste_over(tab, "Link table", samples.blood_links)
  tab.type("Code list", "D0*")
  expect all_problems(tab) == [
    "Line 1: “D0*” matches only headings, such as D00-D49. For all that’s under it, write D00-D49 plainly.",
  ]

  tab.type("Code list", "D10*")
  expect statuses(tab)
    == ["4 inputs read", "2 old codes", "2 new codes", "1 blend waiting", "Held back"]
  open_stage(tab, :expand)
  expect tab.texts(css(".chip")) == ["D10.0", "D10.9"]

  open_stage(tab, :decide)
  tab.click("Leave out 5A0")
  tab.click("Next: Result")
  tab.click("Copy list")
  expect tab.copied() == "# Isolation alert\n5A1"
  expect tab.texts(css(".effect")) == ["No longer caught", "Carried over"]
}

test "a heading in a tree with no indentation stops the conversion until it's removed" {
  flat_tree = "D10\nD10.0\nD10.9\nD11\nD11.0\nD11.9"
  tab = open_tab("/")
  paste_over(tab, "Old edition", "D10-D11\n{flat_tree}")
  paste_over(tab, "New edition", samples.new_blood_tree)
  paste_over(tab, "Link table", samples.blood_links.lines()[..4].join("\n"))
  tab.type("Code list", "D10-D11")
  expect status(tab, :result) == "Not ready"
  expect problems_in(tab, :old_tree)
    == ["Line 1: D10-D11 looks like a heading. Either indent the tree or remove the line."]

  paste_over(tab, "Old edition", flat_tree)
  expect statuses(tab)
    == ["4 inputs read", "4 old codes", "3 new codes", "None waiting", "3 codes approved"]
  open_stage(tab, :result)
  tab.click("Copy list")
  expect tab.copied() == "# Isolation alert\n5A0\n5A1\n5A2"

  open_stage(tab, :paste)
  paste_over(tab, "New edition", "5A0\n5A0-5A2\n5A1\n5A2")
  expect status(tab, :result) == "Not ready"
  expect problems_in(tab, :new_tree)
    == ["Line 2: 5A0-5A2 looks like a heading. Either indent the tree or remove the line."]
}

test "a finished list is taken away when another tab adds a blend" {
  (reader, editor) = (open_tab("/"), open_tab("/"))
  finish_example(reader)
  expect reader.is_visible("Copy list")
  paste_over(editor, "Link table", "{editor.value("Link table")}\nFV11.3 -> 4F2.A")
  expect reader.is_visible("1 blend still needs a decision.") and not reader.is_visible("Copy list")
}

test "one bad line in any input takes the finished list away until it's mended" {
  set_time_limit(2m)
  tab = open_tab("/")
  finish_example(tab)
  for (field, bad_line) in [
    ("Code list", "FV99"),
    ("Old edition", "FV10 Twice"),
    ("New edition", "4F1 Twice"),
    ("Link table", "FV12.2 -> 4F3"),
    ("Link table", "FV13 -> 4F1.B"),
  ] {
    open_stage(tab, :paste)
    sound = tab.value(field)
    paste_over(tab, field, "{sound}\n{bad_line}")
    open_stage(tab, :result)
    expect status(tab, :result) == "Not ready" and not tab.is_visible("Copy list")

    open_stage(tab, :paste)
    paste_over(tab, field, sound)
    expect status(tab, :result) == "10 codes approved"
  }
}

test "a ticked newcomer that becomes a branch is neither counted nor reported as added" {
  tab = open_tab("/")
  open_stage(tab, :decide)
  tab.click("4F1.G Lantern fever, drug-resistant")
  finish_example(tab)
  expect status(tab, :result) == "11 codes approved"
  expect tab.texts(css(".effect")).has("Added new code")

  open_stage(tab, :paste)
  tree = tab.value("New edition").replace("drug-resistant", "drug-resistant\n      4F1.G1 Mild")
  paste_over(tab, "New edition", tree)
  open_stage(tab, :result)
  expect status(tab, :result) == "10 codes approved"
  expect not tab.texts(css(".effect")).has("Added new code")
}

test "every stage fits a phone" {
  tab = open_tab("/")
  tab.resize(360, 740)
  finish_example(tab)
  for stage in Stage.all {
    open_stage(tab, stage)
    expect not tab.overflows_horizontally(css("html"))
  }
}

test "random use doesn't break the page" {
  set_time_limit(3m)
  tab = open_tab("/")
  open_stage(tab, each(Stage.paste, Stage.decide))
  tab.run_random_steps(60)
}
