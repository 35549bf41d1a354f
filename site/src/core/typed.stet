// Reads links as an author types them. A row is an old code and then its successors, as a
// spreadsheet would copy them, or any number of old codes, an arrow and their successors.
import ./edition { Edition, Node }
import ./links { Link, Written, link_each }
import ./source { Problem, Word }

const separators = ascii_set(" \t,;|\"")
const stronger_separators = ascii_set("\t,;|")
const marks = ascii_set(",;|")
const spaces = ascii_set(" ")
const blanks = ascii_set(" \t")
const arrows: List<Text> = ["->", "=>", "→"]

// `first_cell_codes` are the new codes that seem to share the old one's cell, in a row that has no
// arrow.
data Row {
  old_codes: List<Word>,
  new_codes: List<Word>,
  first_cell_codes: List<Word>,
  has_crowded_cell: Bool,
  has_arrow: Bool,
  ends_in_mark: Bool,
  indent: Int,
  is_indented_under_arrow: Bool = false,
}

pub fn read(old_edition: Edition, new_edition: Edition, text: Str) -> Written {
  claim every link in result.links { link.joins_leaves(old_edition, new_edition) }

  var rows = List<Row>(), problems = List<Problem>()
  for index, line in source.pasted_lines(text) {
    if read_row(line, index + 1) is some(row) { rows.push(row) }
  }

  if not rows.is_empty() and rows[0].is_heading(old_edition, new_edition) {
    heading = rows.remove(0)
    if has_plain_leaf(old_edition) { problems.push(heading.first_word().error(doubtful_heading)) }
  }

  for at in 1..rows.size {
    above = rows[at - 1]
    rows[at].is_indented_under_arrow = above.has_arrow and rows[at].indent > above.indent
  }

  link_up(old_edition, new_edition, rows, problems)
}

spec fn names(words: [Word], code: Str) -> Bool {
  words.any(word => word.text == code and not means_none(word))
}

spec fn has_row(rows: [Row], code: Str) -> Bool { rows.any(row => names(row.old_codes, code)) }

spec fn is_written(rows: [Row], from: Node, to: Node) -> Bool {
  rows.any(row => names(row.old_codes, from.code) and names(row.new_codes, to.code))
}

fn link_up(
  old_edition: Edition,
  new_edition: Edition,
  rows: [Row],
  take problems: List<Problem>,
) -> Written {
  claim result.row_count == rows.size
  claim every at, node in old_edition.nodes { result.named.has(at) == has_row(rows, node.code) }
  claim every link in result.links {
    link.joins_leaves(old_edition, new_edition)
      and is_written(rows, old_edition.nodes[link.from], new_edition.nodes[link.to])
  }

  // A link that's missing could hide a blend, so none is, unless there's an error.
  claim every from, old_node in old_edition.nodes {
    every to, new_node in new_edition.nodes {
      if is_written(rows, old_node, new_node) {
        result.links.has(Link { from, to }) or source.has_errors(result.problems)
      }
    }
  }

  links = written_links(old_edition, new_edition, rows, edit problems)
  Written {
    row_count: rows.size,
    named: codes_with_rows(old_edition, rows),
    first_words: first_words(old_edition, rows),
    links,
    problems,
  }
}

fn written_links(
  old_edition: Edition,
  new_edition: Edition,
  rows: [Row],
  edit problems: List<Problem>,
) -> Set<Link> {
  var links = Set<Link>()
  for done, row in rows {
    invariant every link in links {
      link.joins_leaves(old_edition, new_edition)
        and is_written(rows, old_edition.nodes[link.from], new_edition.nodes[link.to])
    }

    invariant source.has_errors(problems)
      or every earlier in rows[..done] { is_followed(earlier, old_edition, new_edition, links) }

    if row.doubt(old_edition) is some(problem) {
      problems.push(problem)
      continue
    }

    old_leaves = find_leaves(old_edition, "old", row.old_codes, edit problems)
    link_each(edit links, old_leaves, find_leaves(new_edition, "new", row.new_codes, edit problems))
  }

  links
}

spec fn is_followed(
  row: Row,
  old_edition: Edition,
  new_edition: Edition,
  links: Set<Link>,
) -> Bool {
  every from, old_node in old_edition.nodes {
    every to, new_node in new_edition.nodes {
      if names(row.old_codes, old_node.code) and names(row.new_codes, new_node.code) {
        links.has(Link { from, to })
      }
    }
  }
}

// A row counts even if it's refused.
fn codes_with_rows(old_edition: Edition, rows: [Row]) -> Set<Int> {
  claim every at, node in old_edition.nodes { result.has(at) == has_row(rows, node.code) }

  var named = Set<Int>()
  for done, row in rows {
    invariant every at, node in old_edition.nodes {
      named.has(at) == has_row(rows[..done], node.code)
    }

    for seen, word in row.old_codes {
      invariant every at, node in old_edition.nodes {
        named.has(at)
          == (has_row(rows[..done], node.code) or names(row.old_codes[..seen], node.code))
      }

      if not means_none(word) and old_edition.find(word.text) is some(at) { named.add(at) }
    }
  }

  named
}

fn first_words(old_edition: Edition, rows: [Row]) -> Map<Int, Word> {
  var found = Map<Int, Word>()
  for row in rows {
    if row.doubt(old_edition) is not none { continue }
    for word in row.old_codes {
      if old_edition.find(word.text) is some(at) and not found.has(at) { found[at] = word }
    }
  }

  found
}

fn read_row(pasted: Str, line_number: Size) -> Row? {
  line = source.with_plain_spaces(pasted)
  (content, _) = line.cut('#')
  arrow = arrows.first_where(arrow => content.contains(arrow)) else "->"
  words =
    source.words(content.replace_first(arrow, " ".repeat(arrow.size)), line_number, separators)
  if words.is_empty() { return none }

  old_count = if content.find_bytes(arrow) is some(arrow_at) {
    words.count(word => word.start < arrow_at)
  } else if has_empty_first_cell(content[..words[0].start]) {
    0
  } else {
    1
  }

  has_arrow = content.contains(arrow)
  Row {
    old_codes: words[..old_count],
    new_codes: words[old_count..],
    first_cell_codes: if has_arrow { [] } else { first_cell_codes(content, words) },
    has_crowded_cell: not has_arrow and has_crowded_first_cell(content, words),
    has_arrow,
    ends_in_mark: content.trim_end_chars(blanks).bytes is [.., last] and marks.has(last),
    indent: source.width(pasted[..line.skip(0, blanks)]),
  }
}

fn first_cell_codes(content: Str, words: [Word]) -> List<Word> {
  [first, second, ..] = words else return []
  end = first_cell_end(content, first, second) else return []
  words[1..].filter(word => word.start < end)
}

// Returns none unless the first two words seem to share a cell. They do if they're quoted together,
// or if what's between them isn't what parts the rest of the row.
fn first_cell_end(content: Str, first: Word, second: Word) -> Int? {
  quoted_end = find_unquoted(content, first.start, _ => true) else content.size
  if second.start < quoted_end { return quoted_end }

  match content[first.end..second.start].trim_chars(spaces).bytes {
    [] => second.start + try content[second.start..].find_in(stronger_separators)
    [mark] if marks.has(mark) => {
      find_unquoted(content, second.end, byte => byte != mark and stronger_separators.has(byte))
    }
    else => none
  }
}

// Finds a byte that's outside quotation marks, at `start` or later.
fn find_unquoted(content: Str, start: Int, is_wanted: fn(u8) -> Bool) -> Int? {
  var is_quoted = false
  for at, byte in content.bytes {
    if byte == '"' {
      is_quoted = not is_quoted
    } else if at >= start and not is_quoted and is_wanted(byte) {
      return at
    }
  }

  none
}

// Whether quotation marks or a tab set several words apart from the rest of the row.
fn has_crowded_first_cell(content: Str, words: [Word]) -> Bool {
  start = words[0].start
  (cell, _) = content[start..].cut(if content[..start].has('"') { '"' } else { '\t' })
  1 < words.count(word => word.start < start + cell.size) < words.size
}

fn Row.first_word(self) -> Word { @old_codes.first() else @new_codes[0] }
fn Row.last_word(self) -> Word { @new_codes.last() else @old_codes[@old_codes.size - 1] }

// A link that's misread can hide a blend, so any doubt about what a row links is refused.
fn Row.doubt(self, old_edition: Edition) -> Problem? {
  if @doubt_about_wrap() is some(problem) { return problem }
  if @old_codes.is_empty() {
    return @first_word().error("This row has no old code. If it has none, write “none”.")
  }

  first = @old_codes[0]
  if @first_cell_codes.first() is some(second)
      and second.text != first.text
      and old_edition.has(first.text)
      and old_edition.has(second.text) {
    as_old = with_arrow(@old_codes + @first_cell_codes, @new_codes[@first_cell_codes.size..])
    advice = "Write either “{as_old}” or “{with_arrow(@old_codes, @new_codes)}”."
    return second.error(
      "It isn’t clear whether {second.text} is an old code or a successor. {advice}"
    )
  }

  if @has_crowded_cell {
    advice = "If they’re all old ones, put an arrow after them."
    return @first_word().error("The first cell has several codes. {advice}")
  }

  source.code_after_none(@old_codes, means_none) else source.code_after_none(@new_codes, means_none)
}

// The rest of a wrapped row would be read as a row of its own. One with no arrow may come from a
// CSV, and end in empty cells.
fn Row.doubt_about_wrap(self) -> Problem? {
  if @has_arrow and @ends_in_mark {
    @last_word()
      .error("This row ends as if it had more codes, but can’t run on. Keep each row on one line.")
  } else if not @has_arrow and @is_indented_under_arrow {
    advice = "Keep each row on one line. If this is a row of its own, remove its indent."
    @first_word()
      .error("It isn’t clear whether this indented line carries on the row above. {advice}")
  } else {
    none
  }
}

fn with_arrow(old_codes: [Word], new_codes: [Word]) -> Text {
  successors: Text = if new_codes.is_empty() {
    "none"
  } else {
    new_codes.map(word => word.text).join(", ")
  }

  "{old_codes.map(word => word.text).join(" ")} -> {successors}"
}

fn means_none(word: Word) -> Bool { word.text.lower_ascii() is "none" | "-" }

fn has_empty_first_cell(margin: Str) -> Bool { not margin.bytes.all(byte => byte is ' ' | '"') }

// A heading has only plain words. Anything else may be a mistyped link, which mustn't be skipped.
fn Row.is_heading(self, old_edition: Edition, new_edition: Edition) -> Bool {
  (@old_codes + @new_codes).all(word => {
    is_plain(word.text) and not old_edition.has(word.text) and not new_edition.has(word.text)
  })
}

fn is_plain(word: Str) -> Bool { word.bytes.all(byte => byte is 'a'..='z' | 'A'..='Z' | '_') }

// Where a code can be a plain word, a mistyped link can look just like a heading.
fn has_plain_leaf(edition: Edition) -> Bool {
  edition.leaves().any(at => is_plain(edition.code(at)))
}

const doubtful_heading =
  "This row could be a heading or a mistyped link. If it’s a heading, put # before it."

fn find_leaves(
  edition: Edition,
  name: Str,
  words: [Word],
  edit problems: List<Problem>,
) -> List<Int> {
  claim every at in result { edition.has_leaf_at(at) and names(words, edition.code(at)) }
  claim source.has_errors(problems) or every at, node in edition.nodes {
    if names(words, node.code) { result.has(at) }
  }

  claim if source.has_errors(old problems) { source.has_errors(problems) }

  var leaves = List<Int>()
  for word in words {
    if means_none(word) { continue }
    match edition.find(word.text) {
      some(at) if edition.is_leaf(at) => leaves.push(at)
      some(_) => problems.push(word.error("{word.text} is a branch. Link the codes under it."))
      none => problems.push(word.error(edition.explain_unknown(word.text, name)))
    }
  }

  leaves
}

// Returns the rows with one more for each code, which links it to itself.
pub fn with_self_links(rows: Str, codes: [Text]) -> Text {
  var text: Text = rows
  if not text.is_empty() and not text.ends_with("\n") { text.add("\n") }
  for code in codes { text.add("{code} -> {code}\n") }
  text
}
