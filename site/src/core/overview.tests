import ./helpers

// Two editions of this many codes, in which A0 and A1 merge, and the others keep their numbers.
fn large(size: Size) -> Crosswalk {
  helpers.crosswalk(
    old_text: List.filled_by(size, at => "A{at.zero_pad(3)}").join("\n"),
    new_text: List.filled_by(size, at => "B{at.zero_pad(3)}").join("\n"),
    table: List.filled_by(size, at => "A{at.zero_pad(3)} B{max(at, 1).zero_pad(3)}").join("\n"),
  )
}

test "small editions are drawn whole, with a gap between branches" {
  walk = helpers.crosswalk()
  drawn = lay_out(walk, helpers.converted(walk, "K1")) else panic("it's small")
  steps = drawn.old_strip.places.values().map(x => (x / drawn.old_strip.step).to_fixed(1))
  expect steps.join(" ") == "0.5 1.5 2.5 3.5 4.5 5.5 7.1 8.1 9.1"
  expect drawn.new_strip.places.size == 8 and drawn.links.size == 8
}

test "of large editions, only what the list touches is drawn" {
  walk = large(41)
  drawn = lay_out(walk, helpers.converted(walk, "A001, A007")) else panic("it touches few")
  expect drawn.old_strip.places.keys() == [0, 1, 7] and drawn.new_strip.places.keys() == [1, 7]
  expect drawn.links.size == 3
}

test "a very long list has no picture" {
  walk = large(301)
  expect lay_out(walk, helpers.converted(walk, "A*")) is none
  expect lay_out(walk, helpers.converted(walk, "A* except A300")) is not none
}
