import csv
import ./helpers
import ./model { TreeDraw }
import ./shorthand

// Writes each node as its code, followed by its parent's.
fn shape(text: Str) -> List<Text> {
  edition = read(text).edition
  edition.nodes.map(node => if node.parent is some(parent) {
    "{node.code}<{edition.code(parent)}"
  } else {
    node.code
  })
}

fn problems(text: Str) -> List<Text> { read(text).problems.map(helpers.with_line) }

test "indentation nests codes, whatever they're called" {
  text = "Z top\n  B\n    Q\n    A\n\n  # A comment\n  C\nY"
  expect shape(text) == ["Z", "B<Z", "Q<B", "A<B", "C<Z", "Y"]
  expect read(text).edition.nodes.map(node => node.end) == [5, 4, 3, 4, 5, 6]
  expect read(text).edition.leaves() == [2, 3, 4, 5]
  expect shape("A\n\tB\n    C") == ["A", "B<A", "C<A"]
}

test "a flat list is nested by its prefixes, in any order" {
  expect shape("K11\nK10.1\nK1\nK10\nK2") == ["K1", "K10<K1", "K10.1<K10", "K11<K1", "K2"]
  expect shape("  K10\n  K1") == ["K1", "K10<K1"]
}

test "rows from a spreadsheet are read, without their title" {
  nodes = read("Code,Label\n\"K1\",\"Fever, type #2\"\nK2\tChill\nK3").edition.nodes
  expect nodes.map(node => "{node.code}={node.label}") == ["K1=Fever, type #2", "K2=Chill", "K3="]
}

test "a repeated code and a stray indent are errors" {
  expect problems("A\n    B\n  C\nB")
    == ["3: C doesn’t line up with any code above it.", "4: B is already on line 2."]
}

test "with no indentation, two of the tree's codes joined by a hyphen are an error" {
  advice = "looks like a heading. Either indent the tree or remove the line."
  expect problems("D10-D11\nD10\nD10.0\nD10.9\nD11\nD11.0\nD11.9") == ["1: D10-D11 {advice}"]
  expect problems("Code,Label\nD10,Young\n\nD10-D10,Blood") == ["4: D10-D10 {advice}"]
  expect problems("  5-820\n  5-820-5-821\n  5-821") == ["2: 5-820-5-821 {advice}"]
}

test "in an indented tree, a leaf that's two of its codes joined by a hyphen is an error" {
  advice = "looks like a heading. Either indent its codes under it or remove the line."
  expect problems(helpers.bare_heading_tree) == ["1: D10-D11 {advice}"]
  expect problems("5\n  5-820\n  5-821\n  5-820-5-821") == ["4: 5-820-5-821 {advice}"]
}

test "a heading with its codes under it is no error, and nor is any other leaf with a hyphen" {
  tree = "D10-D11\n  D10\n    D10.0\n  D11\n    D11.0\nD20"
  expect problems(tree) == [] and helpers.listed_codes(tree, "D10-D11") == "D10.0 D11.0"
  walk = helpers.crosswalk(tree, tree, "D20 -> D20, D10.0")
  expect helpers.waiting_codes(walk, "D10-D11") == ["D10.0"]

  numbered = "5\n  5-820\n  5-821"
  expect problems(numbered) == [] and helpers.listed_codes(numbered, "5-82*") == "5-820 5-821"
}

test "any other code with a hyphen is an ordinary one" {
  expect problems(each("5\n5-820\n5-821", "D10-D14\nD10\nD11", "D10-D11\n  D10\n  D11")) == []
  expect helpers.listed_codes("5\n5-820\n5-821", "5-82*") == "5-820 5-821"
}

test "a code can't look like shorthand" {
  code = each("K*", "K?", "-K", "K-", ".K", "Except", "É")
  expect problems(code) == ["1: “{code}” can’t be a code. {code_advice}"]
}

test "an unknown code is met with a near one" {
  edition = read("K10.1").edition
  expect edition.explain_unknown("k101", "old")
    == "“k101” isn’t a code in the old edition. Did you mean K10.1?"
  expect edition.explain_unknown("K2", "new") == "“K2” isn’t a code in the new edition."
}

test "any text gives a tree in which each code can be found" (text: Text) {
  edition = read(text).edition
  for at, node in edition.nodes { expect edition.find(node.code) == at }
}

// With so few parts, a drawn code is often two others joined, at any of its hyphens.
type Part = a | b
type Parts = List<Part> where 1 <= it.size <= 4
type Drawn = List<Parts> where it.size <= 12

fn distinct_codes(drawn: Drawn) -> List<Text> {
  Set.of(drawn.map(parts => parts.map(part => "{part.name}").join("-"))).into_list()
}

test "a flat tree's errors are on just the lines that join two of its codes" (drawn: Drawn) {
  codes = distinct_codes(drawn)
  joined = codes.flat_map(from => codes.map(to => "{from}-{to}"))
  var expected = List<(Size?, source.Severity)>()
  for index, code in codes {
    if joined.has(code) { expected.push((index + 1, :error)) }
  }

  found = read(codes.join("\n")).problems
  expect found.map(problem => (problem.word?.line, problem.severity)) == expected
}

test "an indented tree's errors are on just the leaves that join two of its codes" (
  drawn: Drawn,
  steps_back: [u8; 12],
) {
  codes = distinct_codes(drawn)
  var text = "top", depths = List<Int>()
  for index, code in codes {
    depths.push(max(1, (depths.last() else 0) + 1 - Int(steps_back[index] % 3)))
    text.add("\n{" ".repeat(depths[index])}{code}")
  }

  joined = codes.flat_map(from => codes.map(to => "{from}-{to}"))
  var expected = List<(Size?, source.Severity)>()
  for index, code in codes {
    is_branch = depths.get(index + 1) is some(next) and next > depths[index]
    if joined.has(code) and not is_branch { expected.push((index + 2, :error)) }
  }

  expect read(text).problems.map(problem => (problem.word?.line, problem.severity)) == expected
}

test "no line of an accepted flat tree changes what a range of its codes means" (drawn: Drawn) {
  codes = distinct_codes(drawn)
  outline = read(codes.join("\n"))
  if source.has_errors(outline.problems) { return }

  for from in codes {
    for to in codes {
      hyphenated = shorthand.read(outline.edition, "{from}-{to}")
      if source.has_errors(hyphenated.problems) { continue }
      expect hyphenated.is_listed == shorthand.read(outline.edition, "{from} to {to}").is_listed
    }
  }
}

test "codes that line up on the screen are at the same level, whatever indents them" {
  text = each("K\n  K1\n\u{a0}\u{a0}K2", "K\n\tK1\n \tK2", "K\n \u{a0}K1\n\u{a0}\u{a0}K2")
  expect shape(text) == ["K", "K1<K", "K2<K"]
}

test "a spreadsheet's indentation outlasts being saved as CSV" {
  expect shape(each("K,Top\n,X1,One\n,X2,Two", "\"K\",Top\n\"  X1\",One\n  X2,Two"))
    == ["K", "X1<K", "X2<K"]
}

// Each of these is four columns wide.
const steps: List<Text> = [
  "    ",
  "\t",
  " \t",
  "   \t",
  "\u{a0}\t",
  "\u{a0}\u{a0}\u{a0}\u{a0}",
  "\u{a0} \u{a0} ",
  ",,,,",
  ";;;;",
]

test "a tree has the same shape however each line's margin is made up" (
  draw: TreeDraw,
  margins: [(u8, u8, Bool); 10],
) {
  tree = model.grow("A", draw)
  lines = List.filled_by(tree.entries.size, at => {
    (first, stride, is_quoted) = margins[at]
    entry = tree.entries[at]
    levels = List.filled_by(entry.path.size - 1, level => first +% stride *% u8(level))
    line = levels.map(number => model.pick(steps, number)).join("") + entry.code
    if is_quoted { "\"{line}\"" } else { line }
  })

  expect problems(lines.join("\n")) == []
  expect shape(lines.join("\n")) == tree.entries.map(entry => match entry.path {
    [.., parent, code] => "{code}<{parent}"
    else => entry.code
  })
}

fn read_labels(text: Str) -> List<Text> { read(text).edition.nodes.map(node => node.label) }

test "a label keeps the quotation marks that are its own" {
  expect read_labels("K1 The \"grey\"\nK2 \"Grey\" chill\nK3,\"The \"\"grey\"\" chill\"")
    == [`The "grey"`, `"Grey" chill`, `The "grey" chill`]

  text = "\"K1 Fever, early\"\n\"K2\",\"Chill\",\"\"\n\"K3\"\nK4 6\" nail"
  expect read_labels(text) == ["Fever, early", "Chill", "", `6" nail`] and problems(text) == []
}

test "a quoted label that runs onto the next line is an error" {
  expect problems("K\n  K1,\"Fever\nwith rash\"\n  K2,Chill")
    == ["2: K1’s label has an open quotation mark. Keep each label on one line."]
}

const pieces: List<Text> = ["a", "\"", ", b", " c", "; #d", "\ne"]

type Pieces = List<u8> where it.size <= 5

test "a label that's saved as CSV is read back as it was, or refused if it has two lines" (
  opens_with_quote: Bool,
  drawn: Pieces,
  has_empty_column: Bool,
) {
  label = (if opens_with_quote { "\"" } else { "F" })
    + drawn.map(piece => model.pick(pieces, piece)).join("")
  for separator in ",;\t".bytes {
    var out = csv.Writer.for_programs(separator)
    out.write_row(if has_empty_column { ["K1", label, ""] } else { ["K1", label] })
    text = out.take_text()
    expect source.has_errors(read(text).problems) == label.has('\n')
    if not label.has('\n') { expect read_labels(text) == [label] }
  }
}

test "one stray indent doesn't take a code out of its branch" {
  expect problems("K1\nK1.1\nK2\n  K2.1")
    == ["2: K1.1 isn’t under K1. Indent it there, or else indent nothing in this tree."]

  expect problems("K1\nK1.1\nK2\nK2.1") == []
  expect helpers.listed_codes("K1\nK1.1\nK2\nK2.1", "K* except K1") == "K2.1"
}

test "codes that are indented under one top line keep their order, and stay leaves" {
  tree = "K\n  K1\n  K2\n  K10"
  expect problems(tree) == [] and helpers.listed_codes(tree, "K") == "K1 K2 K10"
}

test "codes that are indented under a title that begins with Code stay leaves too" {
  text = each("Code Label\n  K1 Ague\n  K2 Fever\n  K10 Rash", "code,label\n,K1\n,K2\n,K10")
  expect problems(text) == [] and shape(text) == ["K1", "K2", "K10"]
}

test "codes that aren't indented further than such a title are nested by spelling" {
  text = each("Code\nK1\nK2\nK10", "  Code\n  K1\n  K2\n  K10", "  Code\nK1\nK2\nK10")
  expect problems(text) == [] and shape(text) == ["K1", "K10<K1", "K2"]
}

test "a line that begins with Code is skipped only above the first code" {
  expect shape("K1 Ague\nCode Blue\nK2 Fever") == ["Code", "K1", "K2"]
  expect shape("Code\n*\n  Code\n  K1\n  K10") == ["K1", "K10"]
  expect problems("Code,\"Label\n*\nCode\nK1") == [
    "1: Code’s label has an open quotation mark. Keep each label on one line.",
    "2: “*” can’t be a code. {code_advice}",
  ]
}

test "the advice for a bare heading goes by whether the codes are indented under the line Code" {
  tree = "Code Label\n  K1-K2 All\n  K1 Ague\n  K2 Fever"
  doubt = "2: K1-K2 looks like a heading."
  expect problems(tree) == ["{doubt} Either indent its codes under it or remove the line."]
  expect problems(tree.replace("  ", "")) == ["{doubt} Either indent the tree or remove the line."]
}

const titles: List<Text> = ["Code", "code\tlabel", `"CODE","Label"`, "# Last year\n\nCode Label"]

test "a skipped title changes nothing, unless it's a top line that codes are indented under" (
  draw: TreeDraw,
  title: u8,
  step: u8,
) {
  lines = model.grow("A", draw).text.lines().map(line => "{line}")
  (top, margin) = (model.pick(titles, title), model.pick(steps, step))
  indented = lines.map(line => margin + line).join("\n")
  expect shape("{top}\n{lines.join("\n")}") == shape(lines.join("\n"))
  expect shape("{margin}Code\n{indented}") == shape(lines.join("\n"))

  // Then it's like any other top line, but for not being a code.
  expect shape("{top}\n{indented}")
    == shape("Z\n{indented}")[1..].map(node => node.replace("<Z", ""))
  expect problems("{top}\n{indented}") == problems("{"\n".repeat(top.count("\n"))}Z\n{indented}")
}

// Each code, with those that it's a dot and more beyond, worked out by hand.
const dotted_codes: List<(Text, List<Text>)> = [
  ("K1", []),
  ("K1.", []),
  ("K1.1", ["K1"]),
  ("K1.1.1", ["K1", "K1.1"]),
  ("K1.10", ["K1"]),
  ("K1..2", ["K1", "K1."]),
  ("K10", []),
  ("K10.1", ["K10"]),
  ("k1.1", []),
]

// Each line has a code, and a number of levels to step back by.
type Places = List<(u8, u8)> where it.size <= 7

test "a dotted code is under the code before its dot, or else its line is an error" (
  places: Places,
) {
  var lines = List<Text>(), paths = List<List<Text>>(), stems = List<List<Text>>()
  for (number, steps_back) in places {
    (code, its_stems) = model.pick(dotted_codes, number)
    if paths.any(path => path.has(code)) { continue }
    above = paths.last() else []
    depth = max(0, above.size - Int(steps_back % 3))
    lines.push("{" ".repeat(depth)}{code}")
    paths.push(above[..depth] + [code])
    stems.push(its_stems)
  }

  var expected = List<Size?>()
  for index, path in paths {
    is_astray = stems[index].any(stem => paths.any(other => other.has(stem)) and not path.has(stem))
    if is_astray and paths.any(other => other.size > 1) { expected.push(index + 1) }
  }

  outline = read(lines.join("\n"))
  expect outline.problems.map(problem => problem.word?.line) == expected
  expect outline.problems.all(problem => problem.severity == :error)
  if not expected.is_empty() { return }

  // So naming a code takes in all of its dotted ones, in a flat tree too.
  for (code, its_stems) in dotted_codes {
    at = outline.edition.find(code) else continue
    for stem in its_stems.filter_map(stem => outline.edition.find(stem)) {
      expect stem < at < outline.edition.end(stem)
    }
  }
}
