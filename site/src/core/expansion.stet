// Spells a list out for its author: what each line takes in, and how much of each branch is taken.
import ./clauses
import ./edition { Edition }
import ./shorthand { Line, Term, spans_of }

pub data SpelledLine { key number: Size, text: Text, taken: List<Int>, taken_out: List<Int> }

pub fn spell_out(edition: Edition, lines: [Line]) -> List<SpelledLine> {
  List.filled_by(lines.size, index => {
    line = lines[index]
    excepted = spans_of(line.excepted)
    included = clauses.leaves_in(edition, spans_of(line.included))
    SpelledLine {
      number: line.number,
      text: line_text(line),
      taken: included.filter(at => not excepted.any(span => span.has(at))),
      taken_out: shorthand.removed_by(edition, lines, index, excepted),
    }
  })
}

fn line_text(line: Line) -> Text {
  if line.excepted.is_empty() { return terms_text(line.included) }
  "{terms_text(line.included)} except {terms_text(line.excepted)}".trim()
}

fn terms_text(terms: [Term]) -> Text { terms.map(term => term.word.text).join(", ") }

// The leaves under one node, and how many of them are taken.
pub data Tally { taken: Int = 0, total: Int = 0 }

pub fn tally(edition: Edition, is_taken: [Bool]) -> List<Tally> {
  var tallies = List.filled(edition.size(), Tally {})
  for at, node in reverse edition.nodes {
    if edition.is_leaf(at) {
      tallies[at] = Tally { taken: if is_taken[at] { 1 } else { 0 }, total: 1 }
    }

    parent = node.parent else continue
    tallies[parent].taken += tallies[at].taken
    tallies[parent].total += tallies[at].total
  }

  tallies
}
