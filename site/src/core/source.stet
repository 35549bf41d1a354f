// What the readers share: pasted text as lines and words, and the problems found in it.

const tab_width = 4

// An error stops the conversion. A warning is about something that was read, but looks like a slip.
pub type Severity = error | warning

// Lines count from 1, and `start` and `end` are offsets in the line's bytes.
pub data Word { text: Text, line: Size, start: Size, end: Size }

// A problem has no word if it's about something that's missing from the text.
pub data Problem { severity: Severity, word: Word?, message: Text }

pub fn Word.error(self, message: Str) -> Problem {
  Problem { severity: :error, word: self, message }
}

pub fn Word.warning(self, message: Str) -> Problem {
  Problem { severity: :warning, word: self, message }
}

// An error about something that the text lacks.
pub fn omission(message: Str) -> Problem { Problem { severity: :error, word: none, message } }

pub fn has_errors(problems: [Problem]) -> Bool {
  problems.any(problem => problem.severity == :error)
}

pub fn lines(text: Str) -> List<Text> { pasted_lines(text).map(with_plain_spaces) }

pub fn pasted_lines(text: Str) -> List<Text> {
  text.replace("\r\n", "\n").replace("\r", "\n").lines().map(line => "{line}")
}

// Word processors put no-break spaces in what they copy. One of those takes two bytes, so two
// spaces in its place keep the offsets of the words after it, though not their columns.
pub fn with_plain_spaces(line: Str) -> Text { line.replace("\u{a0}", "  ") }

// How many columns a margin takes up. An empty cell of a CSV counts as one, and the quotation mark
// that opens a cell as none.
pub fn width(margin: Str) -> Int {
  var columns = 0
  for character in margin.chars {
    if character == '\t' {
      columns += tab_width - columns % tab_width
    } else if character != '"' {
      columns += 1
    }
  }

  columns
}

// How many columns of blanks a line begins with. It has to be as it was pasted, since a no-break
// space takes up one column, and `with_plain_spaces` makes it two.
pub fn indent(pasted: Str) -> Int {
  var margin = ""
  for character in pasted.chars {
    if character is not ' ' | '\t' | '\u{a0}' { break }
    margin.push_char(character)
  }

  width(margin)
}

// Returns the words of a line up to its comment, if it has one.
pub fn words(line: Str, line_number: Size, separators: AsciiSet) -> List<Word> {
  all_words(line.cut('#').0, line_number, separators)
}

// `offset` is where the content starts in its line.
pub fn all_words(
  content: Str,
  line_number: Size,
  separators: AsciiSet,
  offset: Size = 0,
) -> List<Word> {
  var found = List<Word>(), start = content.skip(0, separators)
  while start < content.size {
    (text, _) = content[start..].cut_in(separators)
    end = start + text.size
    found.push(Word { text, line: line_number, start: offset + start, end: offset + end })
    start = content.skip(end, separators)
  }

  found
}

// A spreadsheet may fill out the end of a row with dashes, but one between codes is a range.
pub fn code_after_none(words: [Word], means_none: fn(Word) -> Bool) -> Problem? {
  at = try words.find_where(means_none)
  if words[at..].all(means_none) { return none }
  words[at].error(
    "No code can come after “{words[at].text}”. To link a range, write out its codes."
  )
}
