// Draws published tables and the author's own rows, and compares what comes of them with a model
// that works on the codes' text and is written from the rules in README.md.
import random
import ./cells { Separator }
import ./helpers
import ./model { Entry, Tree, TreeDraw }
import ./outline
import ./published { Format }
import ./source
import ./translation { Crosswalk }

// The codes are in the editions' spelling.
data Row { old_codes: List<Text>, new_codes: List<Text> }
data World { old_tree: Tree, new_tree: Tree, rows: List<Row>, own_rows: List<Row> }

fn rows_naming(rows: [Row], code: Text) -> List<Row> { rows.filter(row => row.old_codes.has(code)) }

fn World.rows_of(self, leaf: Entry) -> List<Row> {
  nearest = leaf.path.last_where(code => not rows_naming(@rows, code).is_empty()) else leaf.code
  rows_naming(@rows, nearest) + rows_naming(@own_rows, leaf.code)
}

fn World.is_linked(self, from: Entry, to: Entry) -> Bool {
  rows = @rows_of(from)
  if rows.is_empty() { return from.code == to.code }
  rows.any(row => row.new_codes.any(code => to.path.has(code)))
}

fn has_twin(tree: Tree, code: Text) -> Bool {
  tree.entries.count(entry => entry.code.replace(".", "") == code.replace(".", "")) > 1
}

fn World.has_error(self, ignores_dots: Bool) -> Bool {
  is_ambiguous = @rows.any(row => {
    row.old_codes.any(code => has_twin(@old_tree, code))
      or row.new_codes.any(code => has_twin(@new_tree, code))
  })

  (ignores_dots and is_ambiguous) or @old_tree.leaves().any(leaf => {
    @rows_of(leaf).is_empty() and @new_tree.entries.any(entry => entry.is_under(leaf.code))
  })
}

fn one_of(choices: [Text], edit rng: random.Rng) -> Text { choices[rng.below(choices.size)] }

fn some_codes(entries: [Entry], least: Int, edit rng: random.Rng) -> List<Text> {
  var codes = List<Text>()
  for _ in 0..least + rng.below(3 - least) { codes.push(entries[rng.below(entries.size)].code) }
  codes
}

// What the other columns hold, all of which would mean something in a typed table.
const other_cells: List<Text> = [
  "",
  "A1",
  "B2 A3",
  "# A2",
  "A4 -> B4",
  "none",
  `6" nail`,
  `"A1", a;b`,
  "a\tb",
]

fn write_codes(codes: [Text], format: Format, edit rng: random.Rng) -> Text {
  if codes.is_empty() { return one_of(["", "None", "-", "NODX"], edit rng) }
  text = codes.join(one_of([" ", ",", "; "], edit rng))
  if format.ignores_dots and rng.below(2) == 0 { text.replace(".", "") } else { text }
}

fn write_line(old_cell: Text, new_cell: Text, format: Format, edit rng: random.Rng) -> Text {
  var written = List<Text>()
  for column in 1..=4 {
    other = one_of(other_cells, edit rng)
    cell = if column == format.old_column {
      old_cell
    } else if column == format.new_column {
      new_cell
    } else {
      other
    }

    needs_quotes = cell.has(format.separator.byte)
      or cell.starts_with("\"")
      or (cell == "" and format.separator == :spaces)
    written.push(
      if needs_quotes or rng.below(4) == 0 { "\"{cell.replace("\"", "\"\"")}\"" } else { cell }
    )
  }

  written.join(
    "{Char(format.separator.byte)}".repeat(
      if format.separator == :spaces { 1 + rng.below(3) } else { 1 }
    )
  )
}

fn write_table(rows: [Row], format: Format, edit rng: random.Rng) -> Text {
  var lines = List<Text>()
  if format.has_heading {
    lines.push(write_line("Old code", "New code", format, edit rng))
  }

  for row in rows {
    (old_cell, new_cell) =
      (write_codes(row.old_codes, format, edit rng), write_codes(row.new_codes, format, edit rng))
    lines.push(write_line(old_cell, new_cell, format, edit rng))
  }

  lines.join(one_of(["\n", "\r\n", "\n \n"], edit rng))
}

fn draw_world(old_tree: Tree, new_tree: Tree, edit rng: random.Rng) -> World {
  var world = World { old_tree, new_tree, rows: [], own_rows: [] }
  for index in 0..1 + rng.below(5) {
    old_codes = some_codes(old_tree.entries, if index == 0 { 1 } else { 0 }, edit rng)
    world.rows.push(Row { old_codes, new_codes: some_codes(new_tree.entries, 0, edit rng) })
  }

  for _ in 0..rng.below(3) {
    old_codes = some_codes(old_tree.leaves(), 1, edit rng)
    world.own_rows.push(Row { old_codes, new_codes: some_codes(new_tree.leaves(), 0, edit rng) })
  }

  world
}

test "a published table and my own rows give the links, blends and orphans that a plain model does" (
  old_shape: TreeDraw,
  new_shape: TreeDraw,
  keeps_codes: Bool,
  separator: Separator,
  has_heading: Bool,
  ignores_dots: Bool,
  seed: u64,
) {
  var rng = random.new(seed), columns: List<Int> = [1, 2, 3, 4]
  rng.shuffle(edit columns)
  format = Format {
    separator,
    has_heading,
    old_column: columns[0],
    new_column: columns[1],
    ignores_dots,
  }

  world = draw_world(
    model.grow("A", old_shape),
    model.grow(if keeps_codes { "A" } else { "B" }, new_shape),
    edit rng,
  )
  own_text =
    world.own_rows.map(row => "{row.old_codes.join(" ")} -> {row.new_codes.join(" ")}").join("\n")

  old_edition = outline.read(world.old_tree.text).edition
  new_edition = outline.read(world.new_tree.text).edition
  text = write_table(world.rows, format, edit rng)
  table = helpers.published_table(old_edition, new_edition, text, format, own_text)
    else panic("both columns were chosen")
  expect source.has_errors(table.problems) == world.has_error(ignores_dots)
  expect not source.has_errors(table.own_problems)
  if world.has_error(ignores_dots) { return }

  (old_leaves, new_leaves) = (world.old_tree.leaves(), world.new_tree.leaves())
  expect helpers.link_names(old_edition, new_edition, table) == old_leaves.flat_map(
    from => new_leaves.filter(to => world.is_linked(from, to)).map(to => "{from.code}>{to.code}")
  )

  listed = some_codes(old_leaves, 1, edit rng)
  outcome =
    helpers.converted(Crosswalk { old_edition, new_edition, links: table.links }, listed.join(", "))
  for to in new_leaves {
    is_listed =
      old_leaves.filter(from => world.is_linked(from, to)).map(from => listed.has(from.code))
    verdict = outcome.verdicts[new_edition.find(to.code) else panic("it's in the tree")]
    expect (verdict == :waiting) == (is_listed.has(true) and is_listed.has(false))
  }

  orphans = outcome.old_codes_with(:no_successor) + outcome.old_codes_with(:retired)
  expect orphans.sorted().map(at => "{old_edition.code(at)}")
    == old_leaves
      .filter(from => not new_leaves.any(to => world.is_linked(from, to)))
      .map(from => from.code)
}
