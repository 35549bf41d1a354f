import csv
import ./helpers { open_end }
import ./model
import ./outline

// B2 is in both editions, so it carries on unless it has a row.
const old_tree = "A\n  A1\n  A2\nB2"
const new_tree = "N\n  N1\n  N2\nB2"

const b2_left_behind =
  "The new edition still has B2, with the same label, but B2 isn’t linked to it. "
    + "If it carries on, add “B2 -> B2” to “My own rows”."

fn outcome(text: Str, old_text: Str = old_tree, new_text: Str = new_tree) -> List<Text> {
  (old_edition, new_edition) = (outline.read(old_text).edition, outline.read(new_text).edition)
  table = helpers.typed_table(old_edition, new_edition, text)
  helpers.links_and_problems(old_edition, new_edition, table)
}

test "rows are read however they're separated, ordered or repeated" {
  text = each(
    "A1 -> N1, N2\nA2->N1",
    "A2 → N1 # kept -> as it was\n\nA1 => N2 N1\nA1 N1",
    "old,new\n\"A1\",\"N1\"\nA1,N2\nA2,N1",
    "Old code\tNew code\nA1\tN1\nA1\tN2\nA2\tN1",
    "A1,N1,\"N2\"\n\"A2 N1\"\nA2 N1\t",
  )

  expect outcome(text) == ["A1>N1", "A1>N2", "A2>N1", "B2>B2"]
}

test "every code before an arrow is an old one" {
  expect outcome("A1, B2 -> N1") == ["A1>N1", "B2>N1", "1: {b2_left_behind}"]
}

test "a row may say that there's no link" {
  expect outcome("A1 -> none\nA2,\nB2,-\nnone -> N1") == ["3: {b2_left_behind}"]
  expect outcome("A1,N1,-,-\nA2 --> N2") == ["A1>N1", "A2>N2", "B2>B2"]
}

test "a code that can't be linked is an error, on the first row too" {
  expect outcome("A7,N7\nA,N1\nA1,n2\n,B2,N1") == [
    "1: “A7” isn’t a code in the old edition.",
    "1: “N7” isn’t a code in the new edition.",
    "2: A is a branch. Link the codes under it.",
    "3: “n2” isn’t a code in the new edition. Did you mean N2?",
    "4: This row has no old code. If it has none, write “none”.",
  ]
}

test "a link to a branch is an error too, and the row's other links don't hide it" {
  expect outcome("A1 -> N1, N") == ["1: N is a branch. Link the codes under it."]
}

test "only the first row can be a heading" {
  expect outcome("A1,N1\nold,N2") == ["2: “old” isn’t a code in the old edition."]
}

test "any text can be read" (text: Text) { _ = outcome(text) }

test "a range isn't read as just its two ends" {
  expect outcome(each("A1 - B2 -> N1", "A1 -> N1 - B2"))
    == ["1: No code can come after “-”. To link a range, write out its codes."]
}

test "an old code in the first cell isn't taken for a successor" {
  doubt = "1: It isn’t clear whether B2 is an old code or a successor."
  expect outcome(each("A1, B2\tN1", "\"A1, B2\",N1"))
    == ["{doubt} Write either “A1 B2 -> N1” or “A1 -> B2, N1”."]
  expect outcome(each("A1, N2\tN1", "\"A1, N2\",N1"))
    == ["1: The first cell has several codes. If they’re all old ones, put an arrow after them."]
}

test "where codes are plain words, a mistyped first row isn't skipped as a heading" {
  expect outcome("ague,fever\nFLU,FEVER", "AGUE\nFLU", "FEVER")
    == ["1: This row could be a heading or a mistyped link. If it’s a heading, put # before it."]
}

// Both editions have all of these, so no code's spelling tells which side it's on.
const kept_codes: List<Text> = ["AA", "AB", "AC", "AD"]

type Codes = List<u8> where 1 <= it.size <= 3
type Layout = arrow | tabs | quoted_cells
type Slip = as_range | in_lower_case

data RowDraw { old_codes: Codes, new_codes: Codes, layout: Layout, slip: Slip? }
type Rows = List<RowDraw> where it.size <= 2

fn codes_of(drawn: Codes) -> List<Text> { drawn.map(number => model.pick(kept_codes, number)) }

fn write_row(row: RowDraw) -> Text {
  between = if row.slip == :as_range { " - " } else { ", " }
  (from, to) = (codes_of(row.old_codes).join(between), codes_of(row.new_codes).join(between))
  text = match row.layout {
    :arrow => "{from} -> {to}"
    :tabs => "{from}\t{to}"
    :quoted_cells => "\"{from}\",\"{to}\""
  }

  if row.slip == :in_lower_case { text.lower_ascii() } else { text }
}

fn is_sound(row: RowDraw) -> Bool {
  has_range = row.slip == :as_range and max(row.old_codes.size, row.new_codes.size) > 1
  (row.layout == :arrow or row.old_codes.size == 1) and not has_range and row.slip != :in_lower_case
}

test "a sound table gives just the links that were meant, and any other is refused" (rows: Rows) {
  edition = outline.read(kept_codes.join("\n")).edition
  table = helpers.typed_table(edition, edition, rows.map(write_row).join("\n"))
  expect source.has_errors(table.problems) != rows.all(is_sound)
  if not rows.all(is_sound) { return }

  var meant = Set<(Text, Text)>()
  for row in rows {
    for from in codes_of(row.old_codes) {
      for to in codes_of(row.new_codes) { meant.add((from, to)) }
    }
  }

  for code in kept_codes {
    has_row = rows.any(row => codes_of(row.old_codes).has(code))
    if not rows.is_empty() and not has_row { meant.add((code, code)) }
  }

  expect table.links.map(link => (kept_codes[link.from], kept_codes[link.to]))
    == meant.into_list().sorted()
}

fn yearly(text: Str) -> List<Text> { outcome(text, helpers.last_year, helpers.this_year) }

test "an old code after a space isn't taken for a successor, if the row has other separators" {
  doubt = "1: It isn’t clear whether A2 is an old code or a successor."
  expect yearly(each("A1 A2, A4", "A1  A2\tA4", "A1\u{a0}A2;A4", "A1 A2 | A4", "\"A1 A2\",A4"))
    == ["{doubt} Write either “A1 A2 -> A4” or “A1 -> A2, A4”."]
  expect yearly("A1 A2 A3, A4") == ["{doubt} Write either “A1 A2 A3 -> A4” or “A1 -> A2, A3, A4”."]
  expect yearly("A1 A2,") == ["{doubt} Write either “A1 A2 -> none” or “A1 -> A2”."]
}

test "two old codes in the first cell aren't taken for a code and its successor" {
  doubt = "1: It isn’t clear whether A2 is an old code or a successor."
  expect yearly(each(`"A1, A2",`, "A1, A2\t", "A1, A2;", `"A1 A2"`, `"A1;A2`))
    == ["{doubt} Write either “A1 A2 -> none” or “A1 -> A2”."]
  expect yearly(each("A1, A2;A4", "A1; A2,A4", "A1, A2|A4"))
    == ["{doubt} Write either “A1 A2 -> A4” or “A1 -> A2, A4”."]
  expect yearly(each(`"A1 A2, A3",A4`, "A1|A2|A3,A4"))
    == ["{doubt} Write either “A1 A2 A3 -> A4” or “A1 -> A2, A3, A4”."]
}

test "a new code in the first cell is refused only if a tab or quotes part it from later codes" {
  expect yearly(each(`"A1, A4",`, "A1, A4\t")) == ["A1>A4", "A2>A2", "A3>A3"]
  expect yearly("A1, A4;A2") == ["A1>A2", "A1>A4", "A2>A2", "A3>A3"]
  expect yearly("A1, A4\tA2")
    == ["1: The first cell has several codes. If they’re all old ones, put an arrow after them."]
}

test "an old code is a successor if nothing puts it in the first cell" {
  text = each(
    "A1, A2, A4",
    "A1;A2;A4",
    "A1,A2,A4,,",
    "A1 A2 A4",
    `A1,"A2; A4"`,
    "A1;A4, A2",
    "A1\tA2, A4",
    `A1,A2,"A2; A4"`,
    `"A1","A2";A4`,
    "A1,A2,A4 # a; b",
  )

  expect yearly(text) == ["A1>A2", "A1>A4", "A2>A2", "A3>A3"]
}

test "a row that has only one meaning is read, though it names other old codes" {
  text =
    each("A1 -> A2, A4", "A1, A2, A4", "A1 A2 A4", "A1 A4, A2", "A1 \"A2, A4\"", "A1 A2 A4 # a, b")
  expect yearly(text) == ["A1>A2", "A1>A4", "A2>A2", "A3>A3"]
  expect yearly("A1 A2 -> A4")[..3] == ["A1>A4", "A2>A4", "A3>A3"]
  expect yearly("A2 A2, A4") == ["A2>A2", "A2>A4", "A3>A3"]
}

test "however a spreadsheet saves a first cell of several old codes, both meanings are shown" {
  (separator, gap) = (each(",;|\t".bytes), each(" ", ",", ", ", "; ", " | "))
  for old_codes in ["A1 A2", "A2 A1", "A1 A2 A3"] {
    for new_codes in ["", "none", "A4", "A3 A4"] {
      var out = csv.Writer.for_programs(separator)
      out.write_row([old_codes.replace(" ", gap), new_codes.replace(" ", gap)])
      meant = if new_codes.is_empty() { "none" } else { new_codes.replace(" ", ", ") }
      expect yearly(out.take_text())[0].contains("Write either “{old_codes} -> {meant}” or")
    }
  }
}

// Each gap, with what it has besides spaces.
const gaps: List<(Text, Text)> = [
  (" ", ""),
  ("  ", ""),
  ("\u{a0}", ""),
  (",", ","),
  (", ", ","),
  (" ;", ";"),
  ("\t", "\t"),
  (" | ", "|"),
  (",,", ",,"),
  (",\t", ",\t"),
]

// Each successor comes with the gap before it.
type Successors = List<(u8, u8)> where 1 <= it.size <= 3

test "a row with no arrow is refused just when its gaps or quotes suggest several old codes" (
  drawn: Successors,
  last_gap: u8?,
  quoted_ends: (u8, u8)?,
) {
  // AA and AB are in both editions, and the rest only in the new one.
  (old_text, new_text) = ("AA\nAB", kept_codes.join("\n"))
  successors = drawn.map(((_, code)) => model.pick(["AB", "AB", "AA", "AC", "AD"], code))
  codes = ["AA"] + successors
  var between = drawn.map(((gap, _)) => model.pick(gaps, gap))
  between.push(if last_gap is some(gap) { model.pick(gaps, gap) } else { ("", "") })

  // The codes from `open` to `close` are in quotation marks, and so are the gaps between them.
  ends = if quoted_ends is some((one, other)) {
    [Int(one) % codes.size, Int(other) % codes.size].sorted()
  } else {
    [-1, -1]
  }

  (open, close) = (ends[0], ends[1])
  var row = "", unquoted = ""
  for at, code in codes {
    row.add(if at == open { "\"{code}" } else { code })
    row.add(if at == close { "\"{between[at].0}" } else { between[at].0 })
    if not (open <= at < close) { unquoted.add(between[at].1) }
  }

  first_gap = between[0].1
  is_mixed = if open == 0 or open == 1 {
    open == 0 and close > 0
  } else if first_gap == "" {
    between.any(gap => gap.1 != "")
  } else {
    first_gap is "," | ";" | "|" and unquoted.replace(first_gap, "") != ""
  }

  first_cell_end = if open == 0 { close } else { between.find_where(gap => gap.1.has('\t')) else 0 }
  found = outcome(row, old_text, new_text)
  if is_mixed and successors[0] == "AB" {
    expect found.size == 1 and found[0].contains("“AA -> {successors.join(", ")}”")
  } else if 0 < first_cell_end < successors.size {
    expect found.size == 1 and found[0].starts_with("1: The first cell has several codes.")
  } else {
    expect found == outcome("AA -> {successors.join(" ")}", old_text, new_text)
  }
}

const doubtful_indent = "It isn’t clear whether this indented line carries on the row above. "
  + "Keep each row on one line. If this is a row of its own, remove its indent."

test "a row that wraps doesn't lose a link" {
  expect yearly("A1 -> A4,\n      A2\nA2 -> A2") == ["1: {open_end}", "2: {doubtful_indent}"]
  expect yearly("A1 -> A4,\nA2\nA2 -> A2") == ["1: {open_end}"]
  expect yearly("A1 -> A4\n      A2\nA2 -> A2") == ["2: {doubtful_indent}"]
  expect yearly("A1 ->\n      A2\nA2 -> A2") == ["2: {doubtful_indent}"]
}

test "a row with no arrow can end in empty cells, and one with an arrow can be indented" {
  table = each("A1,A4,,\nA2,,,", "A1 -> A4\nA2", "A1 -> A4\nA2 ->")
  expect yearly(table)[..2] == ["A1>A4", "A3>A3"]
  expect yearly("A1 -> A4\n  A1 -> A2") == ["A1>A2", "A1>A4", "A2>A2", "A3>A3"]
}

test "a tab is an indent below a row with an arrow, and otherwise an empty first cell" {
  expect yearly("A1 -> A4\n\tA2") == ["2: {doubtful_indent}"]
  expect yearly(each("A1 -> A4\n,A2", "A1,A4\n\tA2"))
    == ["2: This row has no old code. If it has none, write “none”."]
}

test "a heading isn't a row, so it can't wrap" {
  expect yearly("old -> new,\n  A1 A4") == ["A1>A4", "A2>A2", "A3>A3"]
}

test "wherever a row with an arrow wraps, a mark before the break or an indent after it is refused" {
  (arrow, line_break) = (each("->", "=>", "→"), each("\n", "\r\n", " # and\n\n# also\n"))
  for (before, after) in [("", "A2 A3"), (" A4", "A2 A3"), (" A4 A2", "A3")] {
    for wrap in [",{line_break}", ";{line_break}", " | {line_break}", "{line_break}\u{a0}"] {
      expect yearly("A1 {arrow}{before}{wrap}{after}")[0].contains("Keep each row on one line.")
    }
  }
}

// A tab before a row with no arrow is an empty cell, and not an indent.
const margins_without_tabs = helpers.margins.filter(((margin, _)) => not margin.has('\t'))

// Each ending, with whether it leaves a row open.
const endings: List<(Text, Bool)> = [
  ("", false),
  ("\t", false),
  (" # and,", false),
  (",", true),
  (" ;\t", true),
  ("|\u{a0}", true),
  (",, # and", true),
]

const padding = ascii_set(" \t,;|")

type Form = with_arrow | without_arrow | comment | blank
type Page = List<(u8, Form, u8)> where it.size <= 5

test "a line is refused just when its ending or its indent makes it look like part of a row" (
  page: Page,
) {
  var lines = List<Text>(), expected = List<Text>(), arrow_at: Int? = none
  for index, (margin_number, form, ending_number) in page {
    margins = if form == :without_arrow { margins_without_tabs } else { helpers.margins }
    (margin, columns) = model.pick(margins, margin_number)
    (ending, is_open) = model.pick(endings, ending_number)
    lines.push(match form {
      :with_arrow => "{margin}A1 -> A4{ending}"
      :without_arrow => "{margin}A1{ending}"
      :comment => "{margin}# A1 -> A4{ending}"
      :blank => margin
    })

    if form == :with_arrow {
      if is_open { expected.push("{index + 1}: {open_end}") }
      arrow_at = columns
    } else if form == :without_arrow {
      if arrow_at is some(above) and columns > above {
        expected.push("{index + 1}: {doubtful_indent}")
      }

      arrow_at = none
    }
  }

  unwrapped = lines.map(line => "{line.cut('#').0.replace("\u{a0}", "").trim_chars(padding)}")
  expect yearly(lines.join("\n"))
    == if expected.is_empty() { yearly(unwrapped.join("\n")) } else { expected }
}

test with_self_links {
  "", ["A1", "B2"]             => "A1 -> A1\nB2 -> B2\n"
  "A2 -> N1\n", ["B2"]         => "A2 -> N1\nB2 -> B2\n"
  "A2 -> N1 # Checked", ["B2"] => "A2 -> N1 # Checked\nB2 -> B2\n"
}
