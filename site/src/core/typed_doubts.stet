// Finds the typed rows that could be read in two ways. A link that's misread can hide a blend, so
// such a row is refused.
import ./edition { Edition }
import ./source { Problem, Word }
import ./typed_rows { Row, means_none }

// What a spreadsheet or a CSV puts between two cells.
const cell_ends = ascii_set("\t,;|")

// Returns the first doubt about one of a table's rows.
pub fn find(rows: [Row], at: Int, old_edition: Edition) -> Problem? {
  row = rows[at]
  if about_wrap(rows, at) is some(problem) { return problem }
  if row.old_codes.is_empty() {
    return row.first_word().error("This row has no old code. If it has none, write “none”.")
  }

  if not row.has_arrow and about_first_cell(row, old_edition) is some(problem) { return problem }
  source.code_after_none(row.old_codes, means_none)
    else source.code_after_none(row.new_codes, means_none)
}

// The rest of a wrapped row would be read as a row of its own. One with no arrow may come from a
// CSV, and end in empty cells.
fn about_wrap(rows: [Row], at: Int) -> Problem? {
  row = rows[at]
  if row.has_arrow {
    last = row.content.bytes.last_where(byte => byte is not ' ' | '\t')
    if last is some(byte) and cell_ends.has(byte) { return row.last_word().error(open_end) }
  } else if rows.get(at - 1) is some(above) and above.has_arrow and row.indent > above.indent {
    return row.first_word().error(doubtful_indent)
  }

  none
}

const open_end =
  "This row ends as if it had more codes, but can’t run on. Keep each row on one line."

const doubtful_indent = "It isn’t clear whether this indented line carries on the row above. "
  + "Keep each row on one line. If this is a row of its own, remove its indent."

// With no arrow, only the first code is read as an old one, though its cell may hold more. There
// are two ideas of where that cell ends, since the codes decide how much evidence it takes. If the
// second is an old code too, a hint is enough, as in "A1, A2;A4". If not, the row most likely means
// what it says, so only quotation marks or a tab count against it, and only if more codes follow.
fn about_first_cell(row: Row, old_edition: Edition) -> Problem? {
  (first, second) = (row.old_codes[0], try row.new_codes.first())
  are_both_old =
    second.text != first.text and old_edition.has(second.text) and old_edition.has(first.text)
  if are_both_old and hinted_cell_end(row.content, first, second) is some(end) {
    return second.error(both_meanings(row, row.new_codes.count(word => word.start < end)))
  }

  if second.start < evident_cell_end(row.content, first) <= row.last_word().start {
    advice = "If they’re all old ones, put an arrow after them."
    return first.error("The first cell has several codes. {advice}")
  }

  none
}

// Returns none unless the first two words seem to share a cell. They do if they're quoted together,
// or if what's between them isn't what parts the rest of the row.
fn hinted_cell_end(content: Str, first: Word, second: Word) -> Int? {
  quoted_end = find_unquoted(content, first.start, _ => true) else content.size
  if second.start < quoted_end { return quoted_end }

  match content.bytes[first.end..second.start].filter(byte => byte != ' ') {
    [] => second.start + try content[second.start..].find_in(cell_ends)
    [gap] if gap != '\t' and cell_ends.has(gap) => {
      find_unquoted(content, second.end, byte => byte != gap and cell_ends.has(byte))
    }
    else => none
  }
}

// Returns where the first word's quotation marks close, or else where a tab or the line ends it.
fn evident_cell_end(content: Str, first: Word) -> Int {
  (cell, _) = content[first.start..].cut(if content[..first.start].has('"') { '"' } else { '\t' })
  first.start + cell.size
}

// Finds a byte that's outside quotation marks, at `start` or later.
fn find_unquoted(content: Str, start: Int, is_wanted: fn(u8) -> Bool) -> Int? {
  var is_quoted = false
  for at, byte in content.bytes {
    if byte == '"' {
      is_quoted = not is_quoted
    } else if at >= start and not is_quoted and is_wanted(byte) {
      return at
    }
  }

  none
}

// `doubtful_count` is how many of the row's new codes could be old ones instead.
fn both_meanings(row: Row, doubtful_count: Int) -> Text {
  as_old =
    with_arrow(row.old_codes + row.new_codes[..doubtful_count], row.new_codes[doubtful_count..])
  "It isn’t clear whether {row.new_codes[0].text} is an old code or a successor. "
    + "Write either “{as_old}” or “{with_arrow(row.old_codes, row.new_codes)}”."
}

fn with_arrow(old_codes: [Word], new_codes: [Word]) -> Text {
  successors: Text = if new_codes.is_empty() {
    "none"
  } else {
    new_codes.map(word => word.text).join(", ")
  }

  "{old_codes.map(word => word.text).join(" ")} -> {successors}"
}
