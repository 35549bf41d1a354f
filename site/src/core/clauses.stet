// What a list means, once its shorthand has been looked up in an edition. The author's list and the
// compact one are both made of clauses, and both are expanded here.
import ./edition { Edition }

// A run of positions in an edition, without `end`.
pub data Span { start: Int, end: Int }

pub fn Span.has(self, at: Int) -> Bool { @start <= at < @end }

pub fn branch_span(edition: Edition, at: Int) -> Span { Span { start: at, end: edition.end(at) } }

// One line of a list. Its exceptions have no say over other lines.
pub data Clause { included: List<Span>, excepted: List<Span> }

pub fn Clause.has(self, at: Int) -> Bool {
  @included.any(span => span.has(at)) and not @excepted.any(span => span.has(at))
}

// Returns, for each position in the edition, whether it's a leaf that the clauses take in.
pub fn expand(edition: Edition, clauses: [Clause]) -> List<Bool> {
  claim result.size == edition.size()
  claim every at in 0..result.size {
    result[at] == (edition.is_leaf(at) and clauses.any(clause => clause.has(at)))
  }

  var is_listed = List.filled(edition.size(), false)
  for clause in clauses { add_clause(edit is_listed, edition, clause) }
  is_listed
}

fn add_clause(edit is_listed: List<Bool>, edition: Edition, clause: Clause) {
  for span in clause.included {
    for at in span.start..span.end {
      if edition.is_leaf(at) and not clause.excepted.any(other => other.has(at)) {
        is_listed[at] = true
      }
    }
  }
}

// Returns the leaves in any of the spans, each once and in the edition's order.
pub fn leaves_in(edition: Edition, spans: [Span]) -> List<Int> {
  var leaves = Set<Int>()
  for span in spans {
    for at in span.start..span.end {
      if edition.is_leaf(at) { leaves.add(at) }
    }
  }

  leaves.into_list().sorted()
}

// Returns a span for each run of taken leaves, whatever branches come between them. A span for each
// leaf would mean the same, but every leaf of a line is compared with every span that it excepts.
pub fn leaf_runs(edition: Edition, taken: [Int]) -> List<Span> {
  proved require every at in taken { 0 <= at < edition.size() }
  claim every at in 0..edition.size() {
    if edition.is_leaf(at) { result.any(span => span.has(at)) == taken.has(at) }
  }

  claim result.is_empty() == not taken.any(at => edition.is_leaf(at))

  var runs = List<Span>()
  for at in taken {
    if not edition.is_leaf(at) { continue }
    if runs.last() is some(run) and next_leaf(edition, run.end) == at {
      runs[runs.size - 1].end = at + 1
    } else {
      runs.push(Span { start: at, end: at + 1 })
    }
  }

  runs
}

fn next_leaf(edition: Edition, start: Int) -> Int? {
  for at in start..edition.size() {
    if edition.is_leaf(at) { return at }
  }

  none
}
