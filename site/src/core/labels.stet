// Reads the label that follows a code in a tree, as it's typed or as a spreadsheet quotes it.

const gaps = ascii_set(" \t,;")
const cell_ends = ascii_set("\t,;")

// `margin` is what comes before the code on its line, and `rest` is what comes after.
pub fn read(margin: Str, rest: Str) -> Text {
  text = rest.trim_chars(gaps)

  // The code's own cell may be quoted, and may hold the label too.
  cell: Text = if margin.count("\"") % 2 == 0 {
    text
  } else if text.strip_prefix("\"") is some(after) {
    after.trim_chars(gaps)
  } else {
    "\"{text}"
  }

  (unquote(cell) else cell).trim_chars(gaps)
}

// Returns none unless the text is one quoted cell, with only empty ones after it.
fn unquote(cell: Str) -> Text? {
  var text = "", rest = try cell.strip_prefix("\"")
  loop {
    (part, some(after)) = rest.cut('"') else return none
    text.add(part)
    if not after.starts_with("\"") {
      return if after.bytes.all(byte => byte == '"' or gaps.has(byte)) { text } else { none }
    }

    text.add("\"")
    rest = after[1..]
  }
}

// Whether a quoted cell runs on past the end of the line. A mark in the middle of a label, as in
// 6" nail, doesn't open one.
pub fn runs_on(line: Str) -> Bool {
  (before, _) = line.cut('"')
  line.count("\"") % 2 == 1 and (before.is_blank() or cell_ends.has(before[before.size - 1]))
}
