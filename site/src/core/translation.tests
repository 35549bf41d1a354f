const sample = [
  Link { from: 0, to: 0 },
  Link { from: 0, to: 1 },
  Link { from: 1, to: 0 },
  Link { from: 2, to: 1 },
  Link { from: 2, to: 2 },
]

test "a new code's origin depends on which of its sources are listed" {
  sources = find_sources(sample, [true, true, false, true], 4)
  expect sources.map(each => each.origin()) == [:clean, :blend, :outside, :newcomer]
  expect sources[0] == Sources { listed: [0, 1] }
  expect sources[1] == Sources { listed: [0], unlisted: [2] }
}

test "an old code has all of its successors, or none" {
  expect find_successors(sample, 4) == [[0, 1], [0], [1, 2], []]
}
