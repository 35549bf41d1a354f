// Splits the lines of a published table into cells. Stet's csv doesn't do this, since it has no
// runs of spaces, lets a cell run over lines, and doesn't say where in a line a cell is.
import json { Json }
import ./source { Word }

pub table Separator | title: Str       | byte: Ascii {
  tabs              | "Tabs"           | '\t'
  commas            | "Commas"         | ','
  semicolons        | "Semicolons"     | ';'
  spaces            | "Runs of spaces" | ' '
}

pub Separator is Json

const padding = ascii_set(" ")

// `inside` is as it's written, between any quotation marks, and `start` is its offset in the line.
pub data Cell { inside: Text, start: Size, is_quoted: Bool = false }

pub fn Cell.text(self) -> Text {
  if @is_quoted { @inside.replace("\"\"", "\"") } else { @inside }
}

// A line has a flaw if its quotation marks leave a doubt about where its cells end.
pub data Line { whole: Word, cells: List<Cell>, flaw: Flaw? }

// Returns the lines that aren't blank, or the first so many of them.
pub fn read(text: Str, separator: Separator, most_lines: Int? = none) -> List<Line> {
  var lines = List<Line>()
  for index, line in source.lines(text) {
    if lines.size == most_lines { break }
    if not line.is_blank() {
      lines.push(split(line.trim_end_chars(padding), index + 1, separator))
    }
  }

  lines
}

fn split(line: Str, line_number: Size, separator: Separator) -> Line {
  whole = Word { text: line, line: line_number, start: 0, end: line.size }
  var cells = List<Cell>(), start = 0
  loop {
    start = line.skip(start, padding)
    (cell, rest) = first_cell(line[start..], start, separator) catch e {
      cells.push(Cell { inside: line[start..], start })
      return Line { whole, cells, flaw: e }
    }

    cells.push(cell)
    start = line.size - (rest else return Line { whole, cells, flaw: none }).size
  }
}

pub table Flaw | message: Str {
  unclosed     | "A cell has an open quotation mark. Keep each cell on one line."
  overrun      | "A cell goes on after its closing quotation mark, so it isn’t clear where it ends."
}

// Returns the cell that the text begins with, and what follows its separator, if it has one.
fn first_cell(text: Str, start: Size, separator: Separator) -> (Cell, Str?) {
  if text.starts_with("\"") {
    end = closing_mark(text) else fail Flaw.unclosed
    (after, rest) = text[end + 1..].cut(separator.byte)
    if after.is_blank() {
      return (Cell { inside: text[1..end], start: start + 1, is_quoted: true }, rest)
    }

    // A title may just begin with a quoted word. That's safe if it ends in one place either way.
    if text[..end].has(separator.byte) { fail Flaw.overrun }
  }

  (inside, rest) = text.cut(separator.byte)
  (Cell { inside: inside.trim_end(), start }, rest)
}

// The text begins with a quotation mark, and a doubled one doesn't close it.
fn closing_mark(text: Str) -> Int? {
  var at = 1
  loop {
    at += try text[at..].find('"')
    if not text[at + 1..].starts_with("\"") { return at }
    at += 2
  }
}
