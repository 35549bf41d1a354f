import ./helpers { dotted_tree }
import ./model { ListDraw, Sign, TreeDraw }
import ./outline

// K9 is out of order, to show that a range follows the tree and not the spelling.
const tree = """
  K1
    K10
      K10.1
      K10.2
      K10.3
    K9
    K11
      K11.1
      K11.2
  K2
    K20
    K2-A
    K2.x
  """

fn expansion(text: Str) -> Text { helpers.listed_codes(tree, text) }

fn problems(text: Str) -> List<Text> {
  read(outline.read(tree).edition, text).problems
    .map(problem => "{problem.severity.name} at {problem.word?.text else ""}: {problem.message}")
}

test "a branch stands for its leaves, and a code counts once" {
  expect expansion("K11, K9; K11.1 # K20") == "K9 K11.1 K11.2"
  expect expansion("") == ""
}

test "a range follows the tree, through the whole of its last code" {
  text = each("K10.3-K11", "K10.3–K11", "K10.3..K11", "K10.3 - K11", "K10.3 TO K11")
  expect expansion(text) == "K10.3 K9 K11.1 K11.2"
}

test "a range from a branch to a code under it stops at that code" {
  expect expansion("K1-K10.2") == "K10.1 K10.2"
}

test "a range's ends can be written as whole branches" {
  expect expansion(each("K10.x-K11.x", "K10.* to K11.*")) == "K10.1 K10.2 K10.3 K9 K11.1 K11.2"
}

test "a wildcard takes each code that it matches, with those under it that it begins" {
  expect expansion("K11*") == "K11.1 K11.2"
  expect expansion("K1?.2") == "K10.2 K11.2"
  expect expansion("K1%") == "K10.1 K10.2 K10.3 K11.1 K11.2"
  expect expansion("K10.x") == "K10.1 K10.2 K10.3"
}

test "a real code isn't mistaken for shorthand" {
  expect expansion("K2-A K2.x") == "K2-A K2.x"
  expect expansion("K2-*") == "K2-A"
  expect expansion("K20-K2-A") == "K20 K2-A"
  edition = outline.read("A\nA-B\nB-C\nC").edition
  expect read(edition, "A-B-C").problems.map(problem => problem.message)
    == ["“A-B-C” could be more than one range."]
}

test "an exception comes out of its own line" {
  expect expansion("K1 except K10.1 - K10.2, K11*") == "K10.3 K9"
  expect expansion("K10.1\nK1 EXCEPT K10;") == "K10.1 K9 K11.1 K11.2"
}

test "a line of exceptions comes out of every line above it, and none below" {
  expect expansion("K10\nK11\nexcept K1?.2, K10.3\nK10.3") == "K10.1 K10.3 K11.1"
}

test "a term that names nothing is an error" {
  expect problems("k9") == ["error at k9: “k9” isn’t a code in the old edition. Did you mean K9?"]
  expect problems("K7*") == ["error at K7*: No code in the old edition matches “K7*”."]
  expect problems("K9-K12") == ["error at K9-K12: “K12” isn’t a code in the old edition."]
  expect problems("K9-K10")
    == ["error at K9-K10: This range runs backward: K10 comes before K9 in the tree."]
}

test "what could be read in two ways is refused" {
  text = each(
    "K10 -K10.3",
    "K10, - K10.3",
    "K10 except",
    "K1 except K10 except K10.1",
    "K10 except K10.1, # and\nK10.2",
    "K10 except K10.1; K20",
    "K10 (except K10.1)",
    "K10.1 to\nK10.3",
  )

  expect source.has_errors(read(outline.read(tree).edition, text).problems)
}

test "an exception that changes nothing gets a warning" {
  expect problems("K10 except K9") == ["warning at K9: There’s nothing here for “K9” to take out."]
  expect problems("except K9\nK1") == ["warning at K9: There’s nothing here for “K9” to take out."]
  expect problems("K10 except K10.1\nK1")
    == ["warning at K10.1: Another line puts “K10.1” back on the list."]
  expect problems("K1 except K10\nK10.1") == []
}

test "any text can be read, and each problem points into its line" (text: Text) {
  for problem in read(outline.read(tree).edition, text).problems {
    expect problem.word is some(word)
      and word.start < word.end <= source.lines(text)[word.line - 1].size
  }
}

test "in any tree, flat or indented, a list takes in just what a plain model says" (
  shape: TreeDraw,
  lines: ListDraw,
) {
  drawn = model.grow("A", shape)
  list = model.write_list(drawn, lines)
  expect outline.read(drawn.text).problems == []
  expect helpers.listed_codes(drawn.text, list.text) == list.codes.join(" ")
}

test "exceptions that are wrapped before their comma don't go back on the list" {
  message = "It isn’t clear whether this comma carries on the exceptions above."
  expect problems("K10 except K10.1\n  , K10.2")
    == ["error at K10.2: {message} Remove it, or begin this line with “except” too."]
}

test "wherever a line is wrapped at a comma, it's refused if that's among its exceptions" {
  wrap = each(",\n", ", # and\n", ",;\n", "\n,", "\n\t, ", " # and\n\n# also\n\u{a0},", ",\n,")
  for start in ["K10 except", "K10\nexcept"] {
    expect problems("{start} K10.1{wrap}K10.2").any(problem => problem.starts_with("error"))
  }

  expect expansion("K10 except K10.1\nK9{wrap}K11 except K11.1") == "K10.2 K10.3 K9 K11.2"
  expect expansion("K10 except K10.1\n, except K10.2") == "K10.3"
}

test "a spaced hyphen or dash from a branch to a code under it isn't guessed at" {
  (first, sign) = (each("K10", "K1", "K10.x"), each(" - ", " – ", "\t-\u{a0}"))
  doubt = "error at {first} to K10.2: It isn’t clear whether this is a range or a subtraction. "
    + "For a range, write “{first} to K10.2”."

  expect problems("{first}{sign}K10.2")
    == ["{doubt} To take K10.2 out, write “{first} except K10.2” on a line of its own."]
  expect problems("K1 except {first}{sign}K10.2")
    == ["{doubt} To keep K10.2, except just {first}, and put K10.2 on a line of its own below."]
}

test "a range that can't be a subtraction is read as a range" {
  text = each("K10-K10.8", "K10–K10.8", "K10 to K10.8", "K10 .. K10.8", "K10.1 - K10.8")
  expect helpers.listed_codes(dotted_tree, text) == "K10.1 K10.2 K10.8"
  expect source.has_errors(read(outline.read(dotted_tree).edition, "K10 - K10.8").problems)
}

test "a range is refused just when it could be a subtraction, wherever it's written" (
  shape: TreeDraw,
  one: u8,
  sign: Sign,
  is_excepted: Bool,
) {
  drawn = model.grow("A", shape)
  edition = outline.read(drawn.text).edition
  from = Int(one) % drawn.entries.size
  first = drawn.entries[from].code
  for last in drawn.entries[from..] {
    range = model.range_text(first, last.code, sign)
    could_subtract = sign is :spaced_hyphen | :spaced_dash and last.is_under(first)
    reading = read(edition, if is_excepted { "A* except {range}" } else { range })
    expect source.has_errors(reading.problems) == could_subtract
  }
}

test "codes that are indented below exceptions don't go back on the list" {
  message = "It isn’t clear whether this indented line carries on the exceptions above. "
    + "If it does, begin it with “except”. If it adds codes, remove its indent."

  edition = outline.read(dotted_tree).edition
  expect read(edition, "K10 except K10.1\n  K10.2").problems.map(helpers.with_line)
    == ["2: {message}"]
  expect helpers.listed_codes(dotted_tree, "K10 except K10.1\n  except K10.2") == "K10.8 K10.9"
  expect helpers.listed_codes(dotted_tree, "K10 except K10.1\nK11") == "K10.2 K10.8 K10.9 K11"
}

type Form = codes | codes_and_exceptions | exceptions | comment | blank
type Page = List<(u8, Form)> where it.size <= 5

test "a line is refused just when its indent makes it look like more exceptions" (page: Page) {
  var lines = List<Text>(), expected = List<Size?>(), exceptions_at: Int? = none
  for index, (number, form) in page {
    (margin, columns) = model.pick(helpers.margins, number)
    lines.push(
      margin + match form {
        :codes => "K9"
        :codes_and_exceptions => "K10 except K10.1"
        :exceptions => "EXCEPT K10.2"
        :comment => "# except"
        :blank => ""
      }
    )

    if form is :comment | :blank { continue }
    if form != :exceptions and exceptions_at is some(above) and columns > above {
      expected.push(index + 1)
    }

    exceptions_at = if form == :codes { none } else { columns }
  }

  errors = read(outline.read(tree).edition, lines.join("\n")).problems
    .filter(problem => problem.severity == :error)
  expect errors.map(problem => problem.word?.line) == expected
  if expected.is_empty() {
    expect expansion(lines.join("\n"))
      == expansion(lines.map(line => "{source.with_plain_spaces(line).trim()}").join("\n"))
  }
}
