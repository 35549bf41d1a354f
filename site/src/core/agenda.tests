import ./decisions { Decision }
import ./helpers
import ./translation { Crosswalk }

fn described(walk: Crosswalk, list: Str, made: [Decision] = []) -> List<Text> {
  agenda = find(walk.new_edition, helpers.converted(walk, list, made))
  [agenda.blends, agenda.split_parts, agenda.newcomers].map(
    codes => codes.map(at => "{walk.new_edition.code(at)}").join(" ")
  )
}

test "the agenda has the blends, the splits and the newcomers beside them" {
  expect described(helpers.crosswalk(), "K") == ["N5", "N2 N3", "N6"]
  expect described(helpers.crosswalk(), "L2") == ["", "", "P2"]
}

test "a whole new branch is near the list if its parent is" {
  walk = helpers.crosswalk(new_text: "N\n N1\n X\n  X1\nY\n Y1", table: "K1 N1")
  expect described(walk, "K1") == ["", "", "X1"]
}

test "a decision stays on the agenda when the list has moved away from it" {
  walk = helpers.crosswalk()
  made = [
    helpers.decision(walk, "K", "N6", :include),
    helpers.decision(walk, "K", "N1", :leave_out),
  ]
  expect described(walk, "L2", made) == ["", "", "N6 P2"]
  expect described(walk, "K1", made) == ["", "N1", "N6"]
}
