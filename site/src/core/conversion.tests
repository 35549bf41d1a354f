import ./helpers { converted, crosswalk, decision }
import ./report

fn codes(walk: Crosswalk, outcome: Conversion, wanted: Verdict) -> Text {
  leaves = walk.new_edition.leaves().filter(at => outcome.verdicts[at] == wanted)
  leaves.map(at => "{walk.new_edition.code(at)}").join(" ")
}

test "splits and mergers within the list are approved, and a blend holds the list back" {
  walk = crosswalk()
  outcome = converted(walk, "K")
  expect codes(walk, outcome, :approved) == "N1 N2 N3 N4"
  expect codes(walk, outcome, :waiting) == "N5"
  expect outcome.plain_list is none
}

test "either decision about a blend releases the list" {
  walk = crosswalk()
  included = converted(walk, "K", [decision(walk, "K", "N5", :include)])
  expect codes(walk, included, :approved) == "N1 N2 N3 N4 N5" and included.plain_list is not none
  left_out = converted(walk, "K", [decision(walk, "K", "N5", :leave_out)])
  expect codes(walk, left_out, :approved) == "N1 N2 N3 N4" and left_out.plain_list is not none
}

test "an author can drop half of a split and add a newcomer, but not an unrelated code" {
  walk = crosswalk()
  made = [
    decision(walk, "K2", "N3", :leave_out),
    decision(walk, "K2", "N6", :include),
    decision(walk, "K2", "P1", :include),
  ]

  expect codes(walk, converted(walk, "K2", made), :approved) == "N2 N6"
}

test "a decision outlasts an edit that leaves its blend alone" {
  made = [decision(crosswalk(), "K", "N5", :include)]
  walk = crosswalk(table: "L1 N5\nK5 N5\nK1 N2")
  expect codes(walk, converted(walk, "K1, K5", made), :approved) == "N2 N5"
}

test "a decision outlasts codes that are added above it, and a lapsed one beside it" {
  made = [decision(crosswalk(), "K", "N5", :include), decision(crosswalk(), "L1", "N5", :leave_out)]
  walk = crosswalk("J Aches\n{helpers.old_tree}", "M Aches\n{helpers.new_tree}")
  expect codes(walk, converted(walk, "K5", made), :approved) == "N5"
}

test "a blend has to be decided again once it means something else" {
  made = [decision(crosswalk(), "K", "N5", :include)]
  expect converted(crosswalk(), "L1", made).plain_list is none

  more_links = crosswalk(table: "{helpers.link_table}\nL2 N5")
  expect converted(more_links, "K", made).plain_list is none

  relabeled = crosswalk(new_text: helpers.new_tree.replace("Any fever", "Any illness"))
  expect converted(relabeled, "K", made).plain_list is none

  for label in ["True fever", "False fever"] {
    walk = crosswalk(old_text: helpers.old_tree.replace(label, "Odd fever"))
    expect converted(walk, "K", made).plain_list is none
  }
}

test "including a clean code doesn't settle the blend that it becomes" {
  walk = crosswalk()
  made = [decision(walk, "K3, K4", "N4", :include)]
  expect codes(walk, converted(walk, "K3", made), :waiting) == "N4"
}

test "a heading's name doesn't hide a blend from a wildcard" {
  walk = crosswalk(helpers.old_blood_tree, helpers.new_blood_tree, helpers.blood_links)
  for list in ["D10*", "D10%", "D1* except D10%"] {
    outcome = converted(walk, list)
    expect codes(walk, outcome, :waiting) == "5A0" and outcome.plain_list is none
  }

  left_out = converted(walk, "D10*", [decision(walk, "D10*", "5A0", :leave_out)])
  expect codes(walk, left_out, :approved) == "5A1" and left_out.plain_list is not none
  expect codes(walk, converted(walk, "D20*"), :approved) == "5A4"
}

test "a newcomer's decision lapses when codes are put under it" {
  made = [decision(crosswalk(), "K1", "N6", :include)]
  walk = crosswalk(new_text: helpers.new_tree.replace("N6 Novel fever", "N6 Novel fever\n    N61"))
  outcome = converted(walk, "K1", made)
  expect outcome.decisions.is_empty() and outcome.count(:approved) == 1
  expect report.rows(walk, outcome).all(row => row.effect != :added)
}

// The page never asks about such a code, but a file of saved work can hold anything.
test "a decision on a code that comes only from excluded ones doesn't count" {
  walk = crosswalk()
  expect converted(walk, "K1", [decision(walk, "K1", "P1", :include)]).decisions.is_empty()
}

test "a lapsed decision is overturned only if the list goes against it without asking" {
  made = [
    decision(crosswalk(), "K", "N1", :include),
    decision(crosswalk(), "K", "N3", :leave_out),
    decision(crosswalk(), "K", "N5", :include),
    decision(crosswalk(), "K", "N6", :include),
  ]
  expect converted(crosswalk(), "K", made).overturned == []

  relabeled = crosswalk(new_text: helpers.new_tree.replace("fever", "ague"))
  expect converted(relabeled, "K", made).overturned == [made[1], made[3]]

  renamed = crosswalk(
    new_text: helpers.new_tree.replace("N3", "N7"),
    table: helpers.link_table.replace("N3", "N7"),
  )
  expect converted(renamed, "K", made).overturned == [made[1]]
}
