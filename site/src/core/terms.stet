// Looks up one term of a list: a code, a range or a wildcard.
import glob
import ./clauses { Span, branch_span }
import ./edition { Edition }

pub data BadTerm { message: Text }

pub const range_signs: List<Text> = ["-", "–", "..", " to "]

// A code comes first, since some classifications have codes with a hyphen or a final x in them.
pub fn look_up(edition: Edition, term: Str) -> List<Span> fails BadTerm {
  if edition.find(term) is some(at) { return [branch_span(edition, at)] }

  readings = range_readings(term)
  known =
    readings.filter_map(((from, to)) => (try find_end(edition, from), try find_end(edition, to)))
  if known.size > 1 {
    fail BadTerm { message: "“{term}” could be more than one range." }
  }

  if known.first() is some((first, last)) { return [range(edition, first, last)] }

  if wildcard_pattern(term) is some(pattern) { return matches(edition, term, pattern) }
  (from, to) = readings.first() else (term, term)
  fail unknown(edition, if find_end(edition, from) is none { from } else { to })
}

fn unknown(edition: Edition, code: Str) -> BadTerm {
  if code.is_empty() {
    return BadTerm {
      message: "A range needs a code at each end. To leave a code out, write “except”.",
    }
  }

  BadTerm { message: edition.explain_unknown(code, "old") }
}

// Returns each way to read the term as two ends with a range's sign between them.
fn range_readings(term: Str) -> List<(Text, Text)> {
  var readings = List<(Text, Text)>()
  for sign in range_signs {
    parts = term.split_text(sign)
    for count in 1..parts.size {
      readings.push((parts[..count].join(sign), parts[count..].join(sign)))
    }
  }

  readings
}

// Published lists often write a range of branches as K10.x-K12.x.
fn find_end(edition: Edition, end: Str) -> Int? {
  if edition.find(end) is some(at) { return at }
  edition.find(end.trim_suffix(".x").trim_suffix(".*"))
}

// Whether a range's last end lies under its first.
pub fn ends_under_start(edition: Edition, from: Str, to: Str) -> Bool {
  (some(first), some(last)) = (find_end(edition, from), find_end(edition, to)) else return false
  first < last < edition.end(first)
}

// A range runs in the order of the tree, to the end of what's under its last code.
fn range(edition: Edition, first: Int, last: Int) -> Span fails BadTerm {
  if last < first {
    order = "{edition.code(last)} comes before {edition.code(first)}"
    fail BadTerm { message: "This range runs backward: {order} in the tree." }
  }

  Span { start: first, end: edition.end(last) }
}

// Authors write K10.x for K10.*, and those who think in SQL write K10%.
fn wildcard_pattern(term: Str) -> Text? {
  pattern = term.replace("%", "*")
  if pattern.strip_suffix(".x") is some(stem) { return "{stem}.*" }
  if pattern.has('*') or pattern.has('?') { pattern } else { none }
}

// This is `matches_wildcard`, which glob proves equal to its spec if there's no question mark. The
// spec can be used of codes that the page never tries.
spec fn fits(pattern: Str, code: Str) -> Bool {
  if pattern.has('?') {
    glob.matches_wildcard(pattern, code)
  } else {
    glob.matches_bytewise(pattern, code)
  }
}

// Whether the pattern matches the node at `above`, which is the leaf or a branch above it, and
// whose code begins the leaf's.
spec fn spells_by(edition: Edition, pattern: Str, leaf: Int, above: Int) -> Bool {
  above <= leaf < edition.end(above)
    and fits(pattern, edition.code(above))
    and edition.code(leaf).starts_with(edition.code(above))
}

spec fn spells(edition: Edition, pattern: Str, leaf: Int) -> Bool {
  any above in 0..edition.size() { spells_by(edition, pattern, leaf, above) }
}

fn matches(edition: Edition, term: Str, pattern: Str) -> List<Span> fails BadTerm {
  // A wildcard takes in just the leaves that it spells, and is an error if there are none.
  claim every at in 0..edition.size() {
    if succeeds and edition.is_leaf(at) {
      result.any(span => span.has(at)) == spells(edition, pattern, at)
    }
  }

  claim succeeds
    == any at in 0..edition.size() { edition.is_leaf(at) and spells(edition, pattern, at) }

  // However the headings are named, it matches a beginning of each code that it takes in.
  claim every at, node in edition.nodes {
    if succeeds and edition.is_leaf(at) and result.any(span => span.has(at)) {
      any beginning: Text {
        node.code.starts_with(beginning) and fits(pattern, beginning)
      }
    }
  }

  // A starred list can have thousands of wildcards, too many to try each on every code.
  spelled = if plain_stem(pattern) is some(stem) {
    edition.beginning_with(stem)
  } else {
    spelled_codes(edition, pattern)
  }

  spans = clauses.leaf_runs(edition, spelled)
  if spans.is_empty() {
    fail BadTerm { message: explain_no_leaves(edition, term, spelled) }
  }

  spans
}

// Returns what comes before the pattern's final star, if that stands for just itself. No code has a
// backslash, but glob reads one as an escape, so D\10* takes in what D10* does.
fn plain_stem(pattern: Str) -> Str? {
  claim if result is some(stem) {
    every code: Text { fits(pattern, code) == code.starts_with(stem) }
  }

  stem = try pattern.strip_suffix("*")
  if stem.bytes.any(byte => byte is '*' | '?' | '\\') { return none }
  prove every code: Text {
    glob.matches_bytewise(pattern, code) == code.starts_with(stem)
  } by {
    star_matches_any_ending(pattern, code)
  }

  stem
}

proof fn star_matches_any_ending(pattern: [u8], code: [u8]) {
  decreases code.size
  require pattern.last() == '*'
  require every at in 0..pattern.size - 1 { pattern[at] is not '*' | '?' | '\\' }
  claim glob.matches_bytewise(pattern, code) == code.starts_with(pattern[..pattern.size - 1])

  if code.size > 0 {
    star_matches_any_ending(if pattern.size == 1 { pattern } else { pattern[1..] }, code[1..])
  }
}

// Returns the branches and leaves that the pattern spells, in the edition's order.
fn spelled_codes(edition: Edition, pattern: Str) -> List<Int> {
  claim every at: Int {
    result.has(at) == (0 <= at < edition.size() and spells(edition, pattern, at))
  }

  var is_taken = List.filled(edition.size(), false), spelled = List<Int>()
  for at, node in edition.nodes {
    invariant every leaf in 0..edition.size() {
      is_taken[leaf] == any above in 0..at { spells_by(edition, pattern, leaf, above) }
    }

    // A heading such as K10-K14 or IX needn't begin the codes under it.
    if glob.matches_wildcard(pattern, node.code) {
      for under in at..node.end {
        if edition.code(under).starts_with(node.code) { is_taken[under] = true }
      }
    }

    if is_taken[at] { spelled.push(at) }
  }

  spelled
}

// None of the spelled codes is a leaf, and the first is one that the wildcard matches itself.
fn explain_no_leaves(edition: Edition, term: Str, spelled: [Int]) -> Text {
  heading = edition.code(spelled.first() else return "No code in the old edition matches “{term}”.")
  "“{term}” matches only headings, such as {heading}. "
    + "For all that’s under it, write {heading} plainly."
}
