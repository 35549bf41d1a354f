import ./helpers { listed_codes, old_blood_tree }
import ./model
import ./outline
import ./shorthand
import ./source

test "a wildcard doesn't take in a heading's codes by the heading's name" {
  expect listed_codes(old_blood_tree, each("D10*", "D10%", "D10.x", "D?0.?")) == "D10.0 D10.9"
  expect listed_codes(old_blood_tree, "D20*") == "D20"
  expect listed_codes(old_blood_tree, "*14") == "D14"
}

test "a wildcard after except doesn't take out a heading's codes by the heading's name" {
  list = each("D1* except D10%", "D1*\nexcept D10*")
  expect listed_codes(old_blood_tree, list) == "D11.0 D11.9 D14"
}

test "a wildcard that matches only headings is an error that names one" {
  (term, heading) = each(("D0*", "D00-D49"), ("D10-*", "D10-D14"), ("D??-D??", "D00-D49"))
  message = "“{term}” matches only headings, such as {heading}. For all that’s under it, write {heading} plainly."
  expect look_up(outline.read(old_blood_tree).edition, term) fails BadTerm { message }
}

test "a wildcard takes in the codes that begin with a branch that it matches" {
  expect listed_codes(old_blood_tree, "D1?") == "D10.0 D10.9 D11.0 D11.9 D14"
  expect listed_codes("K1\n  IX\n    K10\n    K9\n    K11", "K?") == "K10 K9 K11"
  expect listed_codes("K1\n  IX\n    K10\n    K9\n    K11", "?1") == "K10 K11"
}

test "a heading that's named plainly takes in all that's under it" {
  expect listed_codes(old_blood_tree, "D10-D14") == "D10.0 D10.9 D11.0 D11.9 D14"
  expect listed_codes(old_blood_tree, "D00-D49") == "D10.0 D10.9 D11.0 D11.9 D14 D20 D21"
}

test "a chapter's numeral isn't taken for the beginning of its codes" {
  tree = "I\n  A00\nIX\n  I10\n  I11"
  expect listed_codes(tree, "I*") == "I10 I11"
  expect listed_codes(tree, "I") == "A00"
}

// Some of these begin others, and the rest are the kinds of name that headings have.
const codes: List<Text> = ["I", "IX", "I1", "I10", "I1.0", "I1.1", "I1-I2", "I2", "I2.0", "A1"]

// Each form of wildcard, with the codes above that it matches, worked out by hand.
const wildcards: List<(Text, List<Text>)> = [
  ("I1*", ["I1", "I10", "I1.0", "I1.1", "I1-I2"]),
  ("I2%", ["I2", "I2.0"]),
  ("*2", ["I1-I2", "I2"]),
  ("?", ["I"]),
  ("I?", ["IX", "I1", "I2"]),
  ("?1", ["I1", "A1"]),
  ("I?.0", ["I1.0", "I2.0"]),
  ("I1.x", ["I1.0", "I1.1"]),
  ("A1.x", []),
]

// Makes a tree of all the codes, in the order of their ranks, with each at most one level below the
// one before. Returns its text, and the path from the top to each leaf.
fn grow_tree(places: [(u8, u8)]) -> (Text, List<List<Text>>) {
  var text = "root", path: List<Text> = ["root"], paths = List<List<Text>>()
  for at in List.filled_by(codes.size, at => at).sorted_by(at => places[at].0) {
    depth = path.size - Int(places[at].1) % path.size
    if depth < path.size { paths.push(path) }
    path.truncate(depth)
    path.push(codes[at])
    text.add("\n{" ".repeat(depth)}{codes[at]}")
  }

  (text, paths + [path])
}

test "in any tree, a wildcard takes in or out just what a plain model says" (
  places: [(u8, u8); 10],
) {
  (tree, paths) = grow_tree(places)
  for (term, matched) in wildcards {
    var taken = List<Text>(), others = List<Text>()
    for path in paths {
      leaf = path[path.size - 1]
      is_spelled = path.any(code => matched.has(code) and leaf.starts_with(code))
      if is_spelled { taken.push(leaf) } else { others.push(leaf) }
    }

    if taken.is_empty() {
      // Whatever it matches is then a heading, and the first of those is the one to name.
      heading = paths.flat_map(path => path).first_where(code => matched.has(code))
      advice = if heading is some(code) { "write {code} plainly." } else { "matches “{term}”." }
      for list in [term, "root except {term}"] {
        problems = shorthand.read(outline.read(tree).edition, list).problems
        expect source.has_errors(problems) and problems[0].message.ends_with(advice)
      }
    } else {
      expect listed_codes(tree, term) == taken.join(" ")
      expect listed_codes(tree, "root except {term}") == others.join(" ")
      expect listed_codes(tree, "root\nexcept {term}") == others.join(" ")
    }
  }
}

test "in any tree, a code's beginning and a star take in or out just the leaves that begin so" (
  places: [(u8, u8); 10],
  number: u8,
  is_percent: Bool,
) {
  (tree, paths) = grow_tree(places)
  leaves = paths.map(path => path[path.size - 1])
  code = model.pick(codes + ["0", "I11", "Z"], number)
  for size in 0..=code.size {
    (stem, star) = (code[..size], if is_percent { "%" } else { "*" })
    taken = leaves.filter(leaf => leaf.starts_with(stem))
    if taken.is_empty() {
      heading = paths.flat_map(path => path).first_where(above => above.starts_with(stem))
      advice = if heading is some(name) { "write {name} plainly." } else { "“{stem}{star}”." }
      problems = shorthand.read(outline.read(tree).edition, stem + star).problems
      expect source.has_errors(problems) and problems[0].message.ends_with(advice)
    } else {
      expect listed_codes(tree, stem + star) == taken.join(" ")
      expect listed_codes(tree, "root except {stem}{star}")
        == leaves.filter(leaf => not taken.has(leaf)).join(" ")
    }
  }
}

test "what comes before a final star can be a pattern too" {
  expect listed_codes(old_blood_tree, each("D?0.*", "*0.*", `D\10*`)) == "D10.0 D10.9"
}

test "a percent sign is a wildcard before .x too" {
  expect listed_codes(helpers.dotted_tree, each("K1*.x", "K1%.x")) == "K10.1 K10.2 K10.8 K10.9"
}

const pattern_pieces: List<Text> = ["D", "D1", "0", ".", "?", "*"]

type PatternPieces = List<u8> where 1 <= it.size <= 4

test "a wildcard means the same however its stars are spelled" (drawn: PatternPieces) {
  edition = outline.read(old_blood_tree).edition
  stem = drawn.map(number => model.pick(pattern_pieces, number)).join("")
  meant = shorthand.read(edition, "{stem}.*").is_listed
  for spelled in [stem, stem.replace("*", "%"), stem.replace_first("*", "%")] {
    expect shorthand.read(edition, spelled).is_listed == shorthand.read(edition, stem).is_listed
    for ending in [".%", ".x"] {
      expect shorthand.read(edition, spelled + ending).is_listed == meant
    }
  }
}
