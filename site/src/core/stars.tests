import ./helpers

fn named(tree: Str, approved: Str) -> List<Text> {
  helpers.named_clauses(tree, approved, clauses_for)
}

const one_and_ten = "K\n K1\n  K1.0\n  K1.1\n K2\n K3\n K4\n K10\nZ"

test "a branch is named wherever its star catches the right codes" {
  expect named(one_and_ten, "K1.0 K1.1 K2 K3 K4 K10 Z") == ["K/", "Z/"]
  expect named(one_and_ten, "K2 K3 K4 K1.0 K10") == ["K/K1.1"]
  expect named(one_and_ten, "") == []
}

test "a star may reach beyond its branch only to codes that are approved" {
  expect named(one_and_ten, "K1.0 K1.1") == ["K1.0/", "K1.1/"]
  expect named(one_and_ten, "K1.0 K1.1 K10") == ["K1/", "K10/"]
}

test "a star after except takes out no code that's approved" {
  expect named(one_and_ten, "K2 K3 K4 K10") == ["K/K1.0 K1.1"]
  expect named(one_and_ten.replace("K4", "K4\n K5"), "K2 K3 K4 K5") == ["K/K1 K10"]
}

test "another line never has to put back what a star took out" {
  tree = "K\n K1\n  K1.0\n  K1.1\n K2\n K3\n K4\nZ\n K10\n Z1"
  expect named(tree, "K2 K3 K4 K10") == ["K/K1.0 K1.1", "K10/"]
}

test "a heading that doesn't begin its codes gives way to the branches that do" {
  tree = "D\n D10-D14\n  D10\n   D10.0\n   D10.9\n  D14\n D2\n D3\n D4\n D5"
  expect named(tree, "D10.0 D10.9 D14") == ["D10/", "D14/"]
  expect named(tree, "D2 D3 D4 D5") == ["D/D10 D14"]
}

test "a code that's spelled unlike its branch is neither missed nor let in" {
  tree = "K\n K1\n  K1.0\n  K1.1\n  K1.2\n  K9\n K2\n K3\n K4"
  expect named(tree, "K1.0 K1.1 K1.2 K9") == ["K1.0/", "K1.1/", "K1.2/", "K9/"]
  expect named(tree, "K1.0 K1.1 K1.2") == ["K1/K9"]
  expect named(tree, "K2 K3 K4") == ["K/K1.0 K1.1 K1.2 K9"]
}

test "a leaf has no star, so it doesn't matter what it begins" {
  expect named("K\n K1\n K10\n K11", "K1") == ["K1/"]
  expect named("K\n K1\n K10\n K11\n K12", "K10 K11 K12") == ["K/K1"]
}
