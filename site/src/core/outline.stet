// Reads a pasted code tree. Each line has a code and then its label. Indentation says what's under
// what, and if nothing is indented, a code goes under the longest other code that begins it.
//
// A title is a top line such as "Code,Label", which is skipped. A heading is a branch that's named
// by a range, such as D10-D14.
import ./edition { Edition, Row }
import ./labels
import ./source { Problem, Word }

const separators = ascii_set(" \t,;\"")

const code_characters =
  ascii_set_where(c => c is 'a'..='z' | 'A'..='Z' | '0'..='9' | '.' | '_' | '-')

// A list or a table of links gives these words a meaning, so they can't be codes.
const reserved_words: List<Text> = ["except", "to", "none"]

pub data Outline { edition: Edition, problems: List<Problem> }

data Entry { word: Word, label: Text, indent: Int }

spec fn is_named_as_range(edition: Edition, code: Str) -> Bool {
  any first in edition.nodes {
    any last in edition.nodes { code == "{first.code}-{last.code}" }
  }
}

pub fn read(text: Str) -> Outline {
  // However a tree is laid out, a range of its codes never passes for one patient's code.
  claim source.has_errors(result.problems) or every at in 0..result.edition.size() {
    not (result.edition.is_leaf(at) and is_named_as_range(result.edition, result.edition.code(at)))
  }

  var problems = List<Problem>()
  var lines = read_entries(text, edit problems)
  title = remove_title(edit lines)
  entries = usable_entries(lines, edit problems)
  is_flat = is_level(entries, title)
  rows = if is_flat { nest_by_prefix(entries) } else { nest_by_indent(entries, edit problems) }
  edition = Edition(rows)
  problems.append(stray_headings(edition, entries, is_flat))
  if not is_flat { problems.append(stray_codes(edition, entries)) }

  problems.sort_by(problem => problem.word?.line else 0)
  Outline { edition, problems }
}

fn read_entries(text: Str, edit problems: List<Problem>) -> List<Entry> {
  var entries = List<Entry>()
  for index, line in source.pasted_lines(text) {
    entry = read_entry(line, index + 1) else continue

    // The rest of such a label would be read as a code.
    if labels.runs_on(line) {
      advice = "Keep each label on one line."
      problems.push(
        entry.word.error("{entry.word.text}’s label has an open quotation mark. {advice}")
      )
    }

    entries.push(entry)
  }

  entries
}

fn read_entry(pasted: Str, line_number: Size) -> Entry? {
  line = source.with_plain_spaces(pasted)
  word = try source.words(line, line_number, separators).first()
  Entry {
    word,
    label: labels.read(line[..word.start], line[word.end..]),
    indent: source.width(pasted[..word.start]),
  }
}

// Removes every title above the first code, and returns the first of them. Further down, "Code" is
// a code like any other.
fn remove_title(edit entries: List<Entry>) -> Entry? {
  first_code = entries.find_where(entry => is_code(entry.word.text) and not is_title(entry))
  top = entries[..first_code else entries.size]
  title = copy try top.first_where(is_title)
  last_top_line = top[top.size - 1].word.line
  entries.retain(entry => entry.word.line > last_top_line or not is_title(entry))
  title
}

fn is_title(entry: Entry) -> Bool { entry.word.text.lower_ascii() == "code" }

// Whether the codes all line up, and aren't indented under the title.
fn is_level(entries: [Entry], title: Entry?) -> Bool {
  first = entries.first() else return true
  if title is some(top) and first.indent > top.indent { return false }
  entries.all(entry => entry.indent == first.indent)
}

fn usable_entries(take entries: List<Entry>, edit problems: List<Problem>) -> List<Entry> {
  claim result.all_distinct(entry => entry.word.text)

  var usable = List<Entry>(), first_lines = Map<Text, Int>()
  for entry in take entries {
    invariant every kept in usable { first_lines.has(kept.word.text) }

    word = entry.word
    if not is_code(word.text) {
      problems.push(word.error("“{word.text}” can’t be a code. {code_advice}"))
    } else if first_lines.get(word.text) is some(first) {
      problems.push(word.error("{word.text} is already on line {first}."))
    } else {
      first_lines[word.text] = word.line
      usable.push(entry)
    }
  }

  usable
}

const code_advice = "Use letters, digits, dots and hyphens, and not the words except, to or none."

fn is_code(text: Str) -> Bool {
  text.skip(0, code_characters) == text.size
    and text[0] is not '.' | '-'
    and not text.ends_with("-")
    and not reserved_words.has(text.lower_ascii())
}

fn nest_by_indent(entries: [Entry], edit problems: List<Problem>) -> List<Row> {
  claim result.map(row => row.code) == entries.map(entry => entry.word.text)

  var rows = List<Row>(), open_indents = List<Int>()
  for entry in entries {
    is_outdented = open_indents.any(indent => indent > entry.indent)
    if is_outdented and not open_indents.has(entry.indent) {
      problems.push(entry.word.error("{entry.word.text} doesn’t line up with any code above it."))
    }

    open_indents.retain(indent => indent < entry.indent)
    rows.push(Row { code: entry.word.text, label: entry.label, depth: open_indents.size })
    open_indents.push(entry.indent)
  }

  rows
}

// Sorting puts each code just before those that it begins.
fn nest_by_prefix(entries: [Entry]) -> List<Row> {
  claim if entries.all_distinct(entry => entry.word.text) { result.all_distinct(row => row.code) }
  claim every row in result { entries.any(entry => entry.word.text == row.code) }

  var rows = List<Row>(), open_codes = List<Text>()
  sorted = entries.sorted_by(entry => entry.word.text[..])
  for at, entry in sorted {
    invariant rows.size == at and every i, row in rows { row.code == sorted[i].word.text }

    code = entry.word.text
    open_codes.retain(prefix => code.starts_with(prefix))
    rows.push(Row { code, label: entry.label, depth: open_codes.size })
    open_codes.push(code)
  }

  rows
}

// Only indentation says what's under a heading such as K10-K14. With nothing indented under it, it
// would pass for a patient's code, and hide the range of the same name.
fn stray_headings(edition: Edition, entries: [Entry], is_flat: Bool) -> List<Problem> {
  claim source.has_errors(result) or every entry in entries {
    not (is_leaf(edition, entry.word.text) and is_named_as_range(edition, entry.word.text))
  }

  remedy = if is_flat { "indent the tree" } else { "indent its codes under it" }
  advice = "Either {remedy} or remove the line."
  var problems = List<Problem>()
  for entry in entries {
    code = entry.word.text
    if joins_two_codes(edition, code) and (is_flat or is_leaf(edition, code)) {
      problems.push(entry.word.error("{code} looks like a heading. {advice}"))
    }
  }

  problems
}

fn is_leaf(edition: Edition, code: Str) -> Bool {
  edition.find(code) is some(at) and edition.is_leaf(at)
}

fn joins_two_codes(edition: Edition, code: Str) -> Bool {
  claim result == is_named_as_range(edition, code)

  for at, byte in code.bytes {
    if byte == '-' and edition.has(code[..at]) and edition.has(code[at + 1..]) { return true }
  }

  false
}

// One indent in a flat tree turns off nesting by spelling, and would leave K1.1 outside K1.
// The entries are in the edition's order.
fn stray_codes(edition: Edition, entries: [Entry]) -> List<Problem> {
  advice = "Indent it there, or else indent nothing in this tree."
  var problems = List<Problem>()
  for at, entry in entries {
    stem = missed_stem(edition, at) else continue
    problems.push(entry.word.error("{entry.word.text} isn’t under {edition.code(stem)}. {advice}"))
  }

  problems
}

// Returns a code that this one goes beyond by a dot and more, but isn't under.
fn missed_stem(edition: Edition, at: Int) -> Int? {
  code = edition.code(at)
  for dot in 0..code.size - 1 {
    if code[dot] != '.' { continue }
    stem = edition.find(code[..dot]) else continue
    if not (stem < at < edition.end(stem)) { return stem }
  }

  none
}
