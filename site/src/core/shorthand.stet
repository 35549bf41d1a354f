// Reads an author's list. A line has terms, and may go on with "except" and more terms, which come
// out of that line. A line that begins with "except" takes its terms out of every line above it.
import ./clauses { Clause, Span }
import ./edition { Edition }
import ./source { Problem, Word }
import ./terms

const separators = ascii_set(" \t,;")

pub data Term { word: Word, spans: List<Span> }
pub data Line { number: Size, included: List<Term>, excepted: List<Term> }

// `is_listed` has an entry for each position in the edition.
pub data Reading { lines: List<Line>, is_listed: List<Bool>, problems: List<Problem> }

spec fn names(terms: [Term], at: Int) -> Bool {
  terms.any(term => term.spans.any(span => span.has(at)))
}

// Whether one of the first `count` lines names the code, and neither that line nor a line of
// exceptions below it takes the code out.
spec fn takes_in(lines: [Line], count: Int, at: Int) -> Bool {
  any index in 0..count {
    names(lines[index].included, at)
      and not names(lines[index].excepted, at)
      and every below in index + 1..count {
        not (lines[below].included.is_empty() and names(lines[below].excepted, at))
      }
  }
}

pub fn read(edition: Edition, text: Str) -> Reading {
  claim result.is_listed.size == edition.size()
  claim every at, is_taken in result.is_listed {
    is_taken == (edition.is_leaf(at) and takes_in(result.lines, result.lines.size, at))
  }

  var lines = List<Line>(), problems = List<Problem>(), indent_above = 0
  for index, pasted in source.pasted_lines(text) {
    line_text = source.with_plain_spaces(pasted)
    words = join_ranges(source.words(line_text, index + 1, separators), line_text)
    first = words.first() else continue
    indent = source.indent(pasted)
    if lines.last() is some(above) and not above.excepted.is_empty() and not is_except(first) {
      if line_text[..first.start].has(',') {
        problems.push(first.error(doubtful_comma))
      } else if indent > indent_above {
        problems.push(first.error(doubtful_indent))
      }
    }

    indent_above = indent
    lines.push(read_line(edition, line_text, words, edit problems))
  }

  is_listed = clauses.expand(edition, to_clauses(lines))
  if not source.has_errors(problems) { problems.append(idle_exceptions(edition, lines, is_listed)) }
  Reading { lines, is_listed, problems }
}

const doubtful_comma = "It isn’t clear whether this comma carries on the exceptions above. "
  + "Remove it, or begin this line with “except” too."

const doubtful_indent =
  "It isn’t clear whether this indented line carries on the exceptions above. "
    + "If it does, begin it with “except”. If it adds codes, remove its indent."

pub fn spans_of(terms: [Term]) -> List<Span> {
  claim every at: Int { result.any(span => span.has(at)) == names(terms, at) }

  terms.flat_map(term => term.spans)
}

fn to_clauses(lines: [Line]) -> List<Clause> {
  claim every at: Int {
    result.any(clause => clause.has(at)) == takes_in(lines, lines.size, at)
  }

  var found = List<Clause>()
  for line in lines {
    excepted = spans_of(line.excepted)
    if line.included.is_empty() {
      for edit clause in found { clause.excepted.extend(excepted) }
    } else {
      found.push(Clause { included: spans_of(line.included), excepted })
    }
  }

  found
}

// Makes one word of a range that's written with spaces, such as "K1 - K3" or "K1 to K3".
fn join_ranges(words: [Word], line: Str) -> List<Word> {
  var joined = List<Word>(), at = 0
  while at < words.size {
    word = words[at]
    if words[at..] is [_, sign, last, ..] and is_range(line, word, sign, last) {
      joined.push(Word { ..word, text: "{word.text} to {last.text}", end: last.end })
      at += 3
    } else {
      joined.push(word)
      at += 1
    }
  }

  joined
}

fn is_range(line: Str, first: Word, sign: Word, last: Word) -> Bool {
  terms.range_signs.any(known => known.trim() == sign.text.lower_ascii())
    and line[first.end..last.start].trim() == sign.text
    and not is_except(first)
}

fn is_except(word: Word) -> Bool { word.text.lower_ascii() == "except" }

fn read_line(edition: Edition, text: Str, words: [Word], edit problems: List<Problem>) -> Line {
  number = words[0].line
  split = words.find_where(is_except) else words.size
  included = look_up_all(edition, text, words[..split], edit problems)
  if split == words.size { return Line { number, included, excepted: [] } }

  exceptions = words[split + 1..]
  if doubt_about_exceptions(text, words[split], exceptions) is some(message) {
    problems.push(words[split].error(message))
    return Line { number, included, excepted: [] }
  }

  excepted = look_up_all(edition, text, exceptions, edit problems, is_excepted: true)
  Line { number, included, excepted }
}

// Where the exceptions stop decides what's on the list, so any doubt about that is refused.
fn doubt_about_exceptions(line: Str, keyword: Word, exceptions: [Word]) -> Str? {
  last =
    exceptions.last() else return "Put the codes to leave out after “except”, on the same line."

  (content, _) = line.cut('#')
  if exceptions.any(is_except) {
    "A line can have only one “except”."
  } else if content[last.end..].has(',') {
    "These exceptions end in a comma, but can’t run on. Begin the next line with “except” too."
  } else if content[keyword.end..].trim().trim_suffix(";").has(';') {
    "It isn’t clear whether the semicolon ends these exceptions. Use a comma or a new line."
  } else {
    none
  }
}

// `written` is a term as it stands in its line. "K10 - K10.8" looks like a subtraction.
fn doubt_about_range(edition: Edition, written: Str, is_excepted: Bool) -> Text? {
  [first, "-" | "–", last] = written.words().list() else return none
  if not terms.ends_under_start(edition, first, last) { return none }

  subtraction = if is_excepted {
    "To keep {last}, except just {first}, and put {last} on a line of its own below."
  } else {
    "To take {last} out, write “{first} except {last}” on a line of its own."
  }

  "It isn’t clear whether this is a range or a subtraction. "
    + "For a range, write “{first} to {last}”. {subtraction}"
}

fn look_up_all(
  edition: Edition,
  line: Str,
  words: [Word],
  edit problems: List<Problem>,
  is_excepted: Bool = false,
) -> List<Term> {
  var found = List<Term>()
  for word in words {
    if doubt_about_range(edition, line[word.start..word.end], is_excepted) is some(message) {
      problems.push(word.error(message))
      continue
    }

    spans = terms.look_up(edition, word.text) catch bad {
      problems.push(word.error(bad.message))
      continue
    }

    found.push(Term { word, spans })
  }

  found
}

// An exception that takes nothing off the list is usually on the wrong line.
fn idle_exceptions(edition: Edition, lines: [Line], is_listed: [Bool]) -> List<Problem> {
  var warnings = List<Problem>()
  for index, line in lines {
    for term in line.excepted {
      removed = removed_by(edition, lines, index, term.spans)
      if removed.is_empty() {
        warnings.push(term.word.warning("There’s nothing here for “{term.word.text}” to take out."))
      } else if removed.all(at => is_listed[at]) {
        warnings.push(term.word.warning("Another line puts “{term.word.text}” back on the list."))
      }
    }
  }

  warnings
}

// Returns the leaves that these exceptions, on the line at `index`, take out of the terms that
// they apply to.
pub fn removed_by(edition: Edition, lines: [Line], index: Int, exceptions: [Span]) -> List<Int> {
  scope = if lines[index].included.is_empty() { lines[..index] } else { lines[index..index + 1] }
  included = scope.flat_map(line => spans_of(line.included))
  clauses.leaves_in(edition, exceptions).filter(at => included.any(span => span.has(at)))
}
