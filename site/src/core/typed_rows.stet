// Splits a typed table into rows. A row is an old code and then its successors, as a spreadsheet
// would copy them, or any number of old codes, an arrow and their successors.
import ./source { Word }

const separators = ascii_set(" \t,;|\"")
const arrows: List<Text> = ["->", "=>", "→"]

// A row has at least one word. `content` is its line up to any comment.
pub data Row {
  old_codes: List<Word>,
  new_codes: List<Word>,
  content: Text,
  indent: Int,
  has_arrow: Bool,
}

pub fn Row.first_word(self) -> Word { @old_codes.first() else @new_codes[0] }
pub fn Row.last_word(self) -> Word { @new_codes.last() else @old_codes[@old_codes.size - 1] }

pub fn means_none(word: Word) -> Bool { word.text.lower_ascii() is "none" | "-" }

pub fn read(text: Str) -> List<Row> {
  var rows = List<Row>()
  for index, line in source.pasted_lines(text) {
    if read_row(line, index + 1) is some(row) { rows.push(row) }
  }

  rows
}

fn read_row(pasted: Str, line_number: Size) -> Row? {
  line = source.with_plain_spaces(pasted)
  (content, _) = line.cut('#')
  arrow = arrows.first_where(arrow => content.contains(arrow)) else "->"
  words =
    source.words(content.replace_first(arrow, " ".repeat(arrow.size)), line_number, separators)
  if words.is_empty() { return none }

  arrow_start = content.find_bytes(arrow)
  old_count = if arrow_start is some(start) {
    words.count(word => word.start < start)
  } else if has_empty_first_cell(content[..words[0].start]) {
    0
  } else {
    1
  }

  Row {
    old_codes: words[..old_count],
    new_codes: words[old_count..],
    content,
    indent: source.indent(pasted),
    has_arrow: arrow_start is not none,
  }
}

fn has_empty_first_cell(margin: Str) -> Bool { not margin.bytes.all(byte => byte is ' ' | '"') }
