// Reads a starred list as a rule engine with no tree would: a plain term has to equal a patient's
// code, and a final star stands for any ending.
import ./source

// For each term that begins a line, this has the exceptions of each line that it begins.
pub type Engine { lines: Map<Text, List<Set<Text>>> }

// It knows only the form that's written here, with one term before any "except".
pub fn Engine.new(list: Str) -> Engine {
  var lines = Map<Text, List<Set<Text>>>()
  for line in source.lines(list) {
    (term, exceptions) = line.cut('#').0.trim().cut_text(" except ")
    if term.is_empty() { continue }
    excepted = (exceptions else "").split_text(", ").map(each => "{each}")
    lines.get_or_insert(term, []).push(Set.of(excepted))
  }

  Engine { lines }
}

pub fn Engine.catches(self, code: Str) -> Bool {
  var terms = List.filled_by(code.size + 1, size => "{code[..size]}*")
  terms.push(code)
  terms.any(term => {
    @lines.get(term) is some(lines)
      and lines.any(excepted => not terms.any(each => excepted.has(each)))
  })
}
