// Reads a link table as it was published, from two of its columns.
import json { Json }
import ./cells { Cell, Line, Separator }
import ./edition { Edition }
import ./links { Link, Written, link_each }
import ./source { Problem, Word }
import ./spellings { Spellings }

const code_separators = ascii_set(" ,;")

// Columns count from 1, as the page shows them.
pub type Column = Int where it >= 1

// How the author says to read the table. The other choices are kept while it's read as typed.
pub data Format {
  is_published: Bool = false,
  separator: Separator = :commas,
  has_heading: Bool = false,
  old_column: Column? = none,
  new_column: Column? = none,
  ignores_dots: Bool = false,
}

pub Format is Json

// The words in a line's two chosen cells. Nothing else in the line is ever looked up.
data Row { old_words: List<Word>, new_words: List<Word> }

// Returns none until two different columns have been chosen.
pub fn read(old_edition: Edition, new_edition: Edition, text: Str, format: Format) -> Written? {
  claim if result is some(written) {
    every link in written.links { link.joins_leaves(old_edition, new_edition) }
  }

  (old_column, new_column) = (try format.old_column, try format.new_column)
  if old_column == new_column { return none }

  lines = cells.read(text, format.separator)
  if lines.first() is some(first) and first.cells.size < max(old_column, new_column) {
    lack = "This line has {cell_count(first.cells.size)}, so there’s no column {max(old_column, new_column)}."
    return Written { problems: [first.whole.error(first.flaw?.message else lack)] }
  }

  old_codes = Spellings(old_edition, "old", format.ignores_dots)
  new_codes = Spellings(new_edition, "new", format.ignores_dots)
  var problems = List<Problem>()
  rows = pick_rows(lines, format.has_heading, old_column, new_column, old_codes, edit problems)
  var written = link_through_branches(old_codes, new_codes, rows, problems)
  written.problems.sort_by(problem => problem.word?.line else 0)
  written
}

fn pick_rows(
  lines: [Line],
  has_heading: Bool,
  old_column: Column,
  new_column: Column,
  old_codes: Spellings,
  edit problems: List<Problem>,
) -> List<Row> {
  require lines.is_empty() or lines[0].cells.size >= max(old_column, new_column)
  spec skipped = if has_heading { min(1, lines.size) } else { 0 }

  // Unless there's an error, every line but the heading is a row, made of just its two chosen
  // cells.
  claim source.has_errors(problems)
    or (result.size == lines.size - skipped and every index, row in result {
      line = lines[skipped + index]
      line.flaw is none
        and line.cells.size == lines[0].cells.size
        and row.old_words == words_in(line.cells[old_column - 1], line.whole.line)
        and row.new_words == words_in(line.cells[new_column - 1], line.whole.line)
    })

  var rows = List<Row>()
  for index, line in lines {
    if misfit(line, lines[0].cells.size) is some(message) {
      problems.push(line.whole.error(message))
      continue
    }

    old_words = words_in(line.cells[old_column - 1], line.whole.line)
    if index > 0 or not has_heading {
      rows.push(Row { old_words, new_words: words_in(line.cells[new_column - 1], line.whole.line) })
    } else if old_words.first_where(word => old_codes.has(word.text)) is some(word) {
      problems.push(word.error("This line should be a heading, but {word.text} is an old code."))
    }
  }

  rows
}

// A cell too many or too few would shift the columns, and link the wrong codes.
fn misfit(line: Line, width: Size) -> Text? {
  if line.flaw is some(flaw) { return "{flaw.message}" }
  if line.cells.size == width { return none }
  "This row has {cell_count(line.cells.size)}, but the first line has {width}."
}

fn cell_count(count: Size) -> Text { count.with_noun("cell", "cells") }

fn words_in(cell: Cell, line_number: Size) -> List<Word> {
  source.all_words(cell.inside, line_number, code_separators, offset: cell.start)
}

spec fn names(words: [Word], codes: Spellings, at: Int) -> Bool {
  words.any(word => not means_none(word) and codes.matches(word.text, at))
}

spec fn has_row(rows: [Row], old_codes: Spellings, at: Int) -> Bool {
  rows.any(row => names(row.old_words, old_codes, at))
}

spec fn is_paired(
  rows: [Row],
  old_codes: Spellings,
  new_codes: Spellings,
  from: Int,
  to: Int,
) -> Bool {
  rows.any(row => names(row.old_words, old_codes, from) and names(row.new_words, new_codes, to))
}

// Whether a code is this one, or a branch above it.
spec fn covers(edition: Edition, above: Int, at: Int) -> Bool {
  0 <= above <= at < edition.size() and at < edition.end(above)
}

// An old leaf goes by its own rows, or else by those of the nearest branch above it that has any.
spec fn goes_by(rows: [Row], old_codes: Spellings, leaf: Int, above: Int) -> Bool {
  covers(old_codes.edition, above, leaf)
    and has_row(rows, old_codes, above)
    and every nearer in above + 1..leaf + 1 {
      not (covers(old_codes.edition, nearer, leaf) and has_row(rows, old_codes, nearer))
    }
}

spec fn calls_for(rows: [Row], old_codes: Spellings, new_codes: Spellings, link: Link) -> Bool {
  link.joins_leaves(old_codes.edition, new_codes.edition)
    and any from in 0..old_codes.edition.size() {
      goes_by(rows, old_codes, link.from, from) and any to in 0..new_codes.edition.size() {
        covers(new_codes.edition, to, link.to) and is_paired(rows, old_codes, new_codes, from, to)
      }
    }
}

fn link_through_branches(
  old_codes: Spellings,
  new_codes: Spellings,
  rows: [Row],
  take problems: List<Problem>,
) -> Written {
  claim every link in result.links { link.joins_leaves(old_codes.edition, new_codes.edition) }
  claim if source.has_errors(old problems) { source.has_errors(result.problems) }

  // Unless there's an error, the links are just those that the rows call for.
  claim source.has_errors(result.problems) or every link: Link {
    result.links.has(link) == calls_for(rows, old_codes, new_codes, link)
  }

  // A branch's rows count as those of its leaves, which then don't carry on by themselves.
  claim source.has_errors(result.problems) or every leaf in 0..old_codes.edition.size() {
    if old_codes.edition.is_leaf(leaf) {
      result.named.has(leaf) == any above in 0..leaf + 1 {
        covers(old_codes.edition, above, leaf) and has_row(rows, old_codes, above)
      }
    }
  }

  gathered = gather(old_codes, new_codes, rows, edit problems)
  nearest = nearest_with_rows(old_codes.edition, gathered.first_words)
  var named = Set<Int>(), first_words = Map<Int, Word>()
  for leaf, found in nearest {
    invariant every at in 0..nearest.size {
      named.has(at) == (at < leaf and old_codes.edition.is_leaf(at) and nearest[at] is not none)
    }

    if old_codes.edition.is_leaf(leaf) and found is some(giver) {
      named.add(leaf)
      first_words[leaf] = gathered.first_words[giver]
    }
  }

  prove source.has_errors(problems) or every leaf, found in nearest {
    every above in 0..nearest.size { goes_by(rows, old_codes, leaf, above) == (found == above) }
  }

  links = link_leaves(old_codes.edition, new_codes.edition, nearest, gathered.successors)
  row_count = rows.count(row => not row.old_words.is_empty() or not row.new_words.is_empty())
  Written { row_count, named, first_words, links, problems }
}

spec fn is_reached(new_edition: Edition, successors: Set<Int>, to: Int) -> Bool {
  new_edition.has_leaf_at(to) and any successor in successors { covers(new_edition, successor, to) }
}

fn link_leaves(
  old_edition: Edition,
  new_edition: Edition,
  nearest: [Int?],
  successors: [Set<Int>],
) -> Set<Link> {
  require nearest.size == old_edition.size()
  claim every link: Link {
    result.has(link)
      == (old_edition.has_leaf_at(link.from)
        and nearest[link.from] is some(giver)
        and is_reached(new_edition, successors[giver], link.to))
  }

  var links = Set<Link>()
  for from, found in nearest {
    invariant every link: Link {
      links.has(link)
        == (link.from < from
          and old_edition.has_leaf_at(link.from)
          and nearest[link.from] is some(giver)
          and is_reached(new_edition, successors[giver], link.to))
    }

    if old_edition.is_leaf(from) and found is some(giver) {
      link_each(edit links, [from], leaves_under(new_edition, successors[giver]))
    }
  }

  links
}

fn leaves_under(new_edition: Edition, successors: Set<Int>) -> List<Int> {
  claim every to: Int { result.has(to) == is_reached(new_edition, successors, to) }

  var leaves = List<Int>()
  for successor in successors {
    // So far, these are the leaves under the successors that are done.
    invariant every to: Int {
      leaves.has(to)
        == (new_edition.has_leaf_at(to)
          and any done in successors { not _rest.has(done) and covers(new_edition, done, to) })
    }

    leaves.append(new_edition.leaves_under(successor))
  }

  leaves
}

// Where each old code, leaf or branch, is first named, and the new codes in all its rows.
data Gathered { first_words: Map<Int, Word>, successors: List<Set<Int>> }

fn gather(
  old_codes: Spellings,
  new_codes: Spellings,
  rows: [Row],
  edit problems: List<Problem>,
) -> Gathered {
  claim if source.has_errors(old problems) { source.has_errors(problems) }
  claim result.successors.size == old_codes.edition.size()
  claim source.has_errors(problems) or every from in 0..old_codes.edition.size() {
    result.first_words.has(from) == has_row(rows, old_codes, from) and every to: Int {
      result.successors[from].has(to) == is_paired(rows, old_codes, new_codes, from, to)
    }
  }

  var first_words = Map<Int, Word>(), successors = List.filled(old_codes.edition.size(), Set<Int>())
  for done, row in rows {
    invariant source.has_errors(problems) or every from in 0..successors.size {
      first_words.has(from) == has_row(rows[..done], old_codes, from) and every to: Int {
        successors[from].has(to) == is_paired(rows[..done], old_codes, new_codes, from, to)
      }
    }

    old_found = find_codes(old_codes, row.old_words, edit problems)
    new_found = find_codes(new_codes, row.new_words, edit problems)
    add_row(edit first_words, edit successors, old_found, new_found)
  }

  Gathered { first_words, successors }
}

fn add_row(
  edit first_words: Map<Int, Word>,
  edit successors: List<Set<Int>>,
  old_found: Map<Int, Word>,
  new_found: Map<Int, Word>,
) {
  claim successors.size == old successors.size
  claim every from: Int {
    first_words.has(from) == ((old first_words).has(from) or old_found.has(from))
  }

  claim every from in 0..successors.size {
    every to: Int {
      successors[from].has(to)
        == ((old successors)[from].has(to) or (old_found.has(from) and new_found.has(to)))
    }
  }

  for from, word in old_found {
    invariant successors.size == old successors.size and every at in 0..successors.size {
      every to: Int {
        successors[at].has(to)
          == ((old successors)[at].has(to)
            or (old_found.has(at) and not _rest.has(at) and new_found.has(to)))
      }
    }

    if not first_words.has(from) { first_words[from] = word }
    add_keys(edit successors[from], new_found)
  }
}

fn add_keys(edit codes: Set<Int>, found: Map<Int, Word>) {
  claim every at: Int { codes.has(at) == ((old codes).has(at) or found.has(at)) }

  for at, _ in found { codes.add(at) }
}

// For each old code, returns the nearest that has rows, out of itself and the branches above it.
fn nearest_with_rows(old_edition: Edition, first_words: Map<Int, Word>) -> List<Int?> {
  claim result.size == old_edition.size()
  claim every at, found in result {
    (found is none
        or (found is some(above) and covers(old_edition, above, at) and first_words.has(above)))
      and every other in 0..at + 1 {
        if covers(old_edition, other, at) and first_words.has(other) {
          found is some(above) and other <= above
        }
      }
  }

  var nearest = List<Int?>.filled(old_edition.size(), none)

  // A nearer code comes later in the edition, so it overwrites a farther one.
  for above in 0..old_edition.size() {
    if not first_words.has(above) { continue }
    for at in above..old_edition.end(above) { nearest[at] = above }
  }

  nearest
}

fn means_none(word: Word) -> Bool { word.text.lower_ascii() is "none" | "-" | "nodx" }

// Returns the position of each code in a cell, with a word that names it.
fn find_codes(codes: Spellings, words: [Word], edit problems: List<Problem>) -> Map<Int, Word> {
  claim if source.has_errors(old problems) { source.has_errors(problems) }
  claim source.has_errors(problems) or every at: Int { result.has(at) == names(words, codes, at) }

  if source.code_after_none(words, means_none) is some(problem) { problems.push(problem) }

  var found = Map<Int, Word>()
  for word in words {
    if not means_none(word) and codes.find(word, edit problems) is some(at) { found[at] = word }
  }

  found
}
