// Reads a link table as it was published, from two of its columns.
import json { Json }
import ./cells { Cell, Line, Separator }
import ./edition { Edition }
import ./links { Link, Written }
import ./source { Problem, Word }
import ./spellings { Spellings }

const code_separators = ascii_set(" ,;")

// Columns count from 1, as the page shows them.
pub type Column = Int where it >= 1

// How the author says to read the table. The other choices are kept while it's read as typed.
pub data Format {
  is_published: Bool = false,
  separator: Separator = :commas,
  has_heading: Bool = false,
  old_column: Column? = none,
  new_column: Column? = none,
  ignores_dots: Bool = false,
}

pub Format is Json

// The words in a line's two chosen cells. Nothing else in the line is ever looked up.
data Row { old_words: List<Word>, new_words: List<Word> }

// Returns none until two different columns have been chosen.
pub fn read(old_edition: Edition, new_edition: Edition, text: Str, format: Format) -> Written? {
  (old_column, new_column) = (try format.old_column, try format.new_column)
  if old_column == new_column { return none }

  lines = cells.read(text, format.separator)
  if lines.first() is some(first) and first.cells.size < max(old_column, new_column) {
    lack = "This line has {cell_count(first.cells.size)}, so there’s no column {max(old_column, new_column)}."
    return Written { problems: [first.flaw else first.whole.error(lack)] }
  }

  old_codes = Spellings(old_edition, "old", format.ignores_dots)
  new_codes = Spellings(new_edition, "new", format.ignores_dots)
  var problems = List<Problem>(), rows = List<Row>()
  for index, line in lines {
    if misfit(line, lines[0].cells.size) is some(problem) {
      problems.push(problem)
      continue
    }

    row = Row { old_words: words_in(line, old_column), new_words: words_in(line, new_column) }
    if index == 0 and format.has_heading {
      if row.old_words.first_where(word => old_codes.has(word.text)) is some(word) {
        problems.push(word.error("This line should be a heading, but {word.text} is an old code."))
      }
    } else if not row.old_words.is_empty() or not row.new_words.is_empty() {
      rows.push(row)
    }
  }

  var written = link_up(old_codes, new_codes, rows, problems)
  written.problems.sort_by(problem => problem.word?.line else 0)
  written
}

// A cell too many or too few would shift the columns, and link the wrong codes.
fn misfit(line: Line, width: Size) -> Problem? {
  if line.flaw is not none or line.cells.size == width { return line.flaw }
  line.whole.error("This row has {cell_count(line.cells.size)}, but the first line has {width}.")
}

fn cell_count(count: Size) -> Text { count.with_noun("cell", "cells") }

fn words_in(line: Line, column: Column) -> List<Word> {
  cell = line.cells[column - 1]
  source.all_words(cell.inside, line.whole.line, code_separators, offset: cell.start)
}

fn link_up(
  old_codes: Spellings,
  new_codes: Spellings,
  rows: [Row],
  take problems: List<Problem>,
) -> Written {
  old_edition = old_codes.edition
  new_edition = new_codes.edition
  (words, successors) = gather(old_codes, new_codes, rows, edit problems)
  var named = Set<Int>(), first_words = Map<Int, Word>(), links = Set<Link>()
  for from, nearest in nearest_with_rows(old_edition, words) {
    if not old_edition.is_leaf(from) { continue }
    giver = nearest else continue
    named.add(from)
    first_words[from] = words[giver]
    for successor in successors[giver] {
      for to in successor..new_edition.end(successor) {
        if new_edition.is_leaf(to) { links.add(Link { from, to }) }
      }
    }
  }

  Written { row_count: rows.size, named, first_words, links, problems }
}

// Returns where each old code, leaf or branch, is first named, and the new codes in all its rows.
fn gather(
  old_codes: Spellings,
  new_codes: Spellings,
  rows: [Row],
  edit problems: List<Problem>,
) -> (Map<Int, Word>, List<Set<Int>>) {
  var words = Map<Int, Word>(), successors = List.filled(old_codes.edition.size(), Set<Int>())
  for row in rows {
    old_found = find_codes(old_codes, row.old_words, edit problems)
    new_found = find_codes(new_codes, row.new_words, edit problems)
    for (from, word) in old_found {
      if not words.has(from) { words[from] = word }
      for (to, _) in new_found { successors[from].add(to) }
    }
  }

  (words, successors)
}

// For each old code, returns the nearest that has rows, out of itself and the branches above it.
fn nearest_with_rows(old_edition: Edition, words: Map<Int, Word>) -> List<Int?> {
  var nearest = List<Int?>.filled(old_edition.size(), none)

  // A nearer code comes later in the edition, so it overwrites a farther one.
  for above in 0..old_edition.size() {
    if not words.has(above) { continue }
    for at in above..old_edition.end(above) { nearest[at] = above }
  }

  nearest
}

fn means_none(word: Word) -> Bool { word.text.lower_ascii() is "none" | "-" | "nodx" }

// Returns the position of each code in a cell, with the word that names it.
fn find_codes(codes: Spellings, words: [Word], edit problems: List<Problem>) -> List<(Int, Word)> {
  if source.code_after_none(words, means_none) is some(problem) { problems.push(problem) }

  var found = List<(Int, Word)>()
  for word in words {
    if not means_none(word) and codes.find(word, edit problems) is some(at) {
      found.push((at, word))
    }
  }

  found
}
