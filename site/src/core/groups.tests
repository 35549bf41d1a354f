import ./helpers

fn described(list: Str, table: Str = helpers.link_table) -> List<Text> {
  walk = helpers.crosswalk(table: table)
  find(helpers.converted(walk, list)).map(group => {
    old_codes = group.old_codes.map(at => "{walk.old_edition.code(at)}").join(" ")
    new_codes = group.new_codes.map(at => "{walk.new_edition.code(at)}").join(" ")
    "{group.kind.name}: {old_codes}>{new_codes} by {group.links.size}"
  })
}

test "each kind of crossing is told apart" {
  expect described("K") == [
    "blend: K5 L1>N5 by 2",
    "no_successor: K6> by 0",
    "split: K2>N2 N3 by 2",
    "merger: K3 K4>N4 by 2",
    "one_to_one: K1>N1 by 1",
  ]
}

test "listed codes chain into one group, and an unlisted code doesn't join two" {
  table = "K1 N1\nK2 N1 N2\nK3 N2"
  expect described("K1-K3", table: table) == ["regrouped: K1 K2 K3>N1 N2 by 4"]
  expect described("K1, K3", table: table) == ["blend: K1 K2>N1 by 2", "blend: K2 K3>N2 by 2"]
}
