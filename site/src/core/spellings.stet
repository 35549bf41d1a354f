// Finds the code of an edition that a published table means, which may have left out its dots.
import ./edition { Edition }
import ./source { Problem, Word }

pub type Spellings {
  pub readonly edition: read Edition,
  edition_name: Text,
  pub readonly ignores_dots: Bool,
  positions: Map<Text, List<Int>>,
}

pub fn Spellings.new(edition: Edition, edition_name: Str, ignores_dots: Bool) -> Spellings {
  var positions = Map<Text, List<Int>>()
  for at, node in edition.nodes {
    positions.get_or_insert(compared(node.code, ignores_dots), []).push(at)
  }

  Spellings { edition, edition_name, ignores_dots, positions }
}

fn compared(code: Str, ignores_dots: Bool) -> Text {
  if ignores_dots { code.replace(".", "") } else { code }
}

pub fn Spellings.has(self, code: Str) -> Bool { @positions.has(compared(code, @ignores_dots)) }

// Returns the position of the one code that the word matches, or else adds an error.
pub fn Spellings.find(self, word: Word, edit problems: List<Problem>) -> Int? {
  matches = @positions.get(compared(word.text, @ignores_dots)) else {
    problems.push(word.error(@edition.explain_unknown(word.text, @edition_name)))
    return none
  }

  if matches.size > 1 {
    codes = matches.map(at => "{@edition.code(at)}").join(" or ")
    problems.push(
      word.error("Without dots, “{word.text}” could be {codes} in the {@edition_name} edition.")
    )
    return none
  }

  // Without its dots, the range 1..3 would pass for the code 1.3.
  if @ignores_dots
      and word.text.cut_text("..") is (first, some(last))
      and @has(first)
      and @has(last) {
    problems.push(word.error("“{word.text}” looks like a range. To link one, write out its codes."))
    return none
  }

  matches[0]
}
