import ./decisions { Choice }
import ./helpers

fn effects(list: Str, choices: [(Str, Choice)], table: Str = helpers.link_table) -> Text {
  walk = helpers.crosswalk(table: table)
  made = choices.map(((code, choice)) => helpers.decision(walk, list, code, choice))
  helpers.converted(walk, list, made).changes
    .map(change => "{walk.old_edition.code(change.from)} {change.effect.name}")
    .join(", ")
}

test "a code with no successor is a change, on the list or off it" {
  expect effects("K1, K6", []) == "K1 kept, K6 no_successor, L3 retired"
  expect effects("", []) == "K6 retired, L3 retired"
}

test "a blend widens the rule or narrows it" {
  expect effects("K5", []) == "K5 waiting, K6 retired, L1 waiting, L3 retired"
  expect effects("K5", [("N5", :include)]) == "K5 kept, K6 retired, L1 gained, L3 retired"
  expect effects("K5", [("N5", :leave_out)]) == "K5 lost, K6 retired, L3 retired"
}

test "a code that was split can be lost or caught in part" {
  table = "{helpers.link_table}\nK5 N1\nL1 P1\nK6 N6\nL3 P2"
  expect effects("K1, K5", [("N5", :leave_out)], table: table) == "K1 kept, K5 partly_lost"
  expect effects("K1, K5", [("N5", :include)], table: table) == "K1 kept, K5 kept, L1 partly_gained"
}
