import ./helpers { listed_codes, old_blood_tree }
import ./outline

test "a wildcard doesn't take in a heading's codes by the heading's name" {
  expect listed_codes(old_blood_tree, each("D10*", "D10%", "D10.x", "D?0.?")) == "D10.0 D10.9"
  expect listed_codes(old_blood_tree, "D20*") == "D20"
  expect listed_codes(old_blood_tree, "*14") == "D14"
}

test "a wildcard after except doesn't take out a heading's codes by the heading's name" {
  list = each("D1* except D10%", "D1*\nexcept D10*")
  expect listed_codes(old_blood_tree, list) == "D11.0 D11.9 D14"
}

test "a wildcard that matches only headings is an error" {
  term = each("D0*", "D10-*", "D??-D??")
  message = "No code in the old edition matches “{term}”."
  expect look_up(outline.read(old_blood_tree).edition, term) fails BadTerm { message }
}

test "a wildcard takes in the codes that begin with a branch that it matches" {
  expect listed_codes(old_blood_tree, "D1?") == "D10.0 D10.9 D11.0 D11.9 D14"
  expect listed_codes("K1\n  IX\n    K10\n    K9\n    K11", "K?") == "K10 K9 K11"
  expect listed_codes("K1\n  IX\n    K10\n    K9\n    K11", "?1") == "K10 K11"
}

test "a heading that's named plainly takes in all that's under it" {
  expect listed_codes(old_blood_tree, "D10-D14") == "D10.0 D10.9 D11.0 D11.9 D14"
  expect listed_codes(old_blood_tree, "D00-D49") == "D10.0 D10.9 D11.0 D11.9 D14 D20 D21"
}

test "a chapter's numeral isn't taken for the beginning of its codes" {
  tree = "I\n  A00\nIX\n  I10\n  I11"
  expect listed_codes(tree, "I*") == "I10 I11"
  expect listed_codes(tree, "I") == "A00"
}
