import ./example
import ./helpers { branch_table, dotless_table, dry_and_wet, titled_table, two_branches }
import ./outline
import ./translation { Crosswalk }

const plain = Format { old_column: 1, new_column: 2 }
const dotless = Format { ..plain, separator: :spaces, ignores_dots: true }
const titled = Format { has_heading: true, old_column: 4, new_column: 2 }

fn outcome(
  text: Str,
  format: Format = plain,
  own_rows: Str = "",
  old_tree: Str = dry_and_wet,
  new_tree: Str = two_branches,
) -> List<Text> {
  (old_edition, new_edition) = (outline.read(old_tree).edition, outline.read(new_tree).edition)
  table = helpers.published_table(old_edition, new_edition, text, format, own_rows)
    else return ["no columns"]
  helpers.links_and_problems(old_edition, new_edition, table)
}

test "only the two chosen columns are read" {
  expect outcome(titled_table, titled) == ["A1.0>N1.0", "A2>N2.0", "A2>N2.1"]
}

test "a first cell can have several old codes, which a typed row's can't" {
  format = Format { ..plain, separator: :semicolons }
  found = outcome("A1, A2;A4", format, old_tree: helpers.last_year, new_tree: helpers.this_year)
  expect found[..3] == ["A1>A4", "A2>A4", "A3>A3"]
}

test "a table isn't read without two different columns" {
  (old_column, new_column): (Column?, Column?) = each((4, none), (none, 2), (none, none), (2, 2))
  expect outcome(titled_table, Format { ..titled, old_column, new_column }) == ["no columns"]
}

test "a chosen column has to be in the first line" {
  expect outcome("\nMapping of 2027\nA2,N1.0")
    == ["2: This line has 1 cell, so there’s no column 2."]
  expect outcome("\"A2,N1.0")
    == ["1: A cell has an open quotation mark. Keep each cell on one line."]
}

test "a row with more or fewer cells than the first line is an error" {
  expect outcome(titled_table.replace(`"Ague, dry #1"`, "Ague, dry #1"), titled)
    == ["2: This row has 5 cells, but the first line has 4."]
  expect outcome("A9,N1.0,x\nA2,N1.0\nA3,N9,x") == [
    "1: “A9” isn’t a code in the old edition.",
    "2: This row has 2 cells, but the first line has 3.",
    "3: “N9” isn’t a code in the new edition.",
  ]
}

test "the second line of a quoted note isn't taken for a row" {
  expect outcome("A2,N1.0,\"Once\nA3,N1.0,too\"")
    == ["1: A cell has an open quotation mark. Keep each cell on one line."]
}

test "a row isn't skipped as a heading, and a heading isn't guessed at" {
  expect outcome(titled_table.cut('\n').1 else "", titled)
    == ["1: This line should be a heading, but A1.0 is an old code."]
  expect outcome("A9 A1,N1.0\nA2,N1.0", Format { ..plain, has_heading: true })
    == ["1: This line should be a heading, but A1 is an old code."]
  expect outcome("old,N1.0\nA2,N1.0") == ["1: “old” isn’t a code in the old edition."]
}

test "each old code in a cell is linked to each new one" {
  text = each(`"A2,A3",N1.0;N1.1`, `A2 A3," N1.0 ; N1.1, "`)
  expect outcome(text) == ["A2>N1.0", "A2>N1.1", "A3>N1.0", "A3>N1.1"]
}

test "there are several ways to say that there's no code" {
  nothing = each("", `""`, "none", "NONE", "-", "NoDx", "nodx")
  expect outcome("A2,{nothing}\n{nothing},N1.0\nA3,N2.0") == ["A3>N2.0"]
}

test "NoDx means no code in a published table, but not in a typed one or in my own rows" {
  (old_tree, new_tree) = (helpers.last_year, helpers.this_year)
  (old_edition, new_edition) = (outline.read(old_tree).edition, outline.read(new_tree).edition)
  unknown: List<Text> = ["1: “NoDx” isn’t a code in the new edition."]
  expect helpers.typed_table(old_edition, new_edition, "A1,NoDx").problems.map(helpers.with_line)
    == unknown
  expect outcome("A1,NoDx", plain, "A1 -> NoDx", old_tree, new_tree) == unknown

  table = helpers.published_table(old_edition, new_edition, "A1,NoDx", plain, "")
    else panic("both columns were chosen")
  expect table.problems == []
  walk = Crosswalk { old_edition, new_edition, links: table.links }
  expect helpers.converted(walk, "A1")
      .old_codes_with(:no_successor)
      .map(at => "{old_edition.code(at)}")
    == ["A1"]
}

test "a range, a combined code, a comment or an arrow in a chosen cell is an error" {
  (cell, unknown) = each(
    ("N1.0-N2.1", "N1.0-N2.1"),
    ("N1.0 to N2.1", "to"),
    ("N1&X5", "N1&X5"),
    ("N1.0|N1.1", "N1.0|N1.1"),
    ("N1.0 # N1.1", "#"),
    ("N1.0 -> N1.1", "->"),
  )

  expect outcome("A2,{cell}") == ["1: “{unknown}” isn’t a code in the new edition."]
  expect outcome(each("A2,N1.0 - N2.1", "A1.0 - A3,N1.0"))
    == ["1: No code can come after “-”. To link a range, write out its codes."]
}

test "a line whose chosen cells are both empty doesn't make a table" {
  same = dry_and_wet
  expect outcome(",,\n,,A note", new_tree: same) == []
  expect outcome(",none,A note", new_tree: same).size == 4
}

test "an error is marked at its own code" {
  edition = outline.read(dry_and_wet).edition
  written = read(edition, edition, `é,A2,"A3, A9"`, Format { old_column: 2, new_column: 3 })
  expect written?.problems.map(problem => problem.word)
    == some([some(Word { text: "A9", line: 1, start: 11, end: 13 })])
}

test "the example in README.md links what it says" {
  table = """
    title,new,old,flags
    "Lantern fever, with rash","4F1.C, 4F1.D",FV10.2,10000
    Marsh ague,4F2.A,FV11,10000
    Healthy carrier,NoDx,FV11.3,11000
    """

  expect outcome(table, Format { ..titled, old_column: 3 }, "", example.old_tree, example.new_tree)
    == ["FV10.2>4F1.C", "FV10.2>4F1.D", "FV11.0>4F2.A", "FV11.1>4F2.A", "FV11.2>4F2.A"]
}

test "any text can be read" (text: Text, format: Format) { _ = outcome(text, format) }

test "a new branch stands for its leaves, and a leaf with no row takes those of its branch" {
  expect outcome(branch_table) == ["A1.0>N1.0", "A1.1>N1.0", "A1.1>N1.1", "A2>N2.0", "A2>N2.1"]
  expect outcome("{branch_table}\nA1.1,N1.1") == ["A1.0>N1.0", "A1.1>N1.1", "A2>N2.0", "A2>N2.1"]
}

test "a leaf takes all the rows of the nearest branch that has any, even if they link nothing" {
  old_tree = "T\n U\n  V\n   V1\n  U1\n W\n  W1\n T1\n T2\nS1"
  table = "U,N1.1\nT,N2\nW,NoDx\nT2,\nU,N1.0"
  expect outcome(table, old_tree: old_tree)
    == ["V1>N1.0", "V1>N1.1", "U1>N1.0", "U1>N1.1", "T1>N2.0", "T1>N2.1"]
}

test "a branch's rows count as its leaves' own, so those neither carry on nor need a row" {
  new_tree = dry_and_wet.replace("Wet", "Damp")
  found = outcome("\nA1,A2", new_tree: new_tree)
  expect found[..4] == ["A1.0>A2", "A1.1>A2", "A2>A2", "A3>A3"]
  expect found.size == 5 and found[4].starts_with("2: The new edition still has A1.0,")
}

test "the warnings for one row's codes are in the tree's order" {
  found = outcome("A3 A1,A2", new_tree: dry_and_wet).filter(line => line.starts_with("1: "))
  expect found.map(line => "{line.cut(',').0}")
    == ["A1.0", "A1.1", "A3"].map(code => "1: The new edition still has {code}")
}

test "my own row doesn't stop a leaf from taking its branch's rows" {
  expected: List<Text> = ["A1.0>N1.0", "A1.1>N1.0", "A1.1>N1.1", "A1.1>N2.0", "A2>N2.0", "A2>N2.1"]
  expect outcome(branch_table, own_rows: each("A1.1 -> N2.0", "A1.1 -> N2.0\nA2 -> none"))
    == expected
  expect outcome(branch_table, own_rows: "A1.1 -> none") == outcome(branch_table)
}

test "my own rows are typed ones, so they can't name a branch" {
  expect outcome(branch_table, own_rows: "A3 -> N2")
    == ["1: N2 is a branch. Link the codes under it."]
}

test "dots can be ignored, in the table and in the editions" {
  expect outcome(dotless_table, dotless) == ["A1.0>N1.0", "A1.1>N1.1", "A2>N1.1", "A2>N2.0"]
  expect outcome("A.2 N.10.", dotless) == ["A2>N1.0"]
  expect outcome(dotless_table, Format { ..dotless, ignores_dots: false })[0]
    == "1: “A10” isn’t a code in the old edition. Did you mean A1.0?"
}

test "a code that matches several without its dots is an error, even if one is spelled the same" {
  expect outcome(dotless_table, dotless, old_tree: "{dry_and_wet}\nA10")
    == ["1: Without dots, “A10” could be A1.0 or A10 in the old edition."]
  expect outcome("A2 N1.0", dotless, new_tree: "{two_branches}\nN10\n  N10.1")
    == ["1: Without dots, “N1.0” could be N1.0 or N10 in the new edition."]
  expect outcome("A2 N10", dotless, old_tree: "{dry_and_wet}\nA10") == ["A2>N1.0"]
}

test "ignoring dots doesn't loosen capitals, headings, ranges or my own rows" {
  expect outcome("a10 N10", dotless)
    == ["1: “a10” isn’t a code in the old edition. Did you mean A1.0?"]
  expect outcome(dotless_table, Format { ..dotless, has_heading: true })
    == ["1: This line should be a heading, but A10 is an old code."]
  expect outcome("1..3 N10", dotless, old_tree: "1\n  1.3\n2\n3")
    == ["1: “1..3” looks like a range. To link one, write out its codes."]
  expect outcome(dotless_table, dotless, own_rows: "A3 -> N21")
    == ["1: “N21” isn’t a code in the new edition. Did you mean N2.1?"]
}
