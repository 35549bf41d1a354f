// Finds the code of an edition that a published table means, which may have left out its dots.
import ./edition { Edition }
import ./source { Problem, Word }

pub type Spellings {
  pub readonly edition: read Edition,
  edition_name: Text,
  pub readonly ignores_dots: Bool,
  positions: Map<Text, List<Int>>,
}
  claim every at, node in @edition.nodes {
    @positions.get(compared(node.code, @ignores_dots)) is some(found) and found.has(at)
  }
  claim every spelling, found in @positions {
    not found.is_empty() and every at in found {
      0 <= at < @edition.size() and compared(@edition.code(at), @ignores_dots) == spelling
    }
  }

pub spec fn Spellings.matches(self, text: Str, at: Int) -> Bool {
  0 <= at < @edition.size()
    and if @ignores_dots {
      text.replace(".", "") == @edition.code(at).replace(".", "")
    } else {
      text == @edition.code(at)
    }
}

pub fn Spellings.new(edition: Edition, edition_name: Str, ignores_dots: Bool) -> Spellings {
  claim identical(result.edition, edition) and result.ignores_dots == ignores_dots

  var positions = Map<Text, List<Int>>()
  for at, node in edition.nodes {
    positions.get_or_insert(compared(node.code, ignores_dots), []).push(at)
  }

  Spellings { edition, edition_name, ignores_dots, positions }
}

fn compared(code: Str, ignores_dots: Bool) -> Text {
  if ignores_dots { code.replace(".", "") } else { code }
}

pub fn Spellings.has(self, code: Str) -> Bool { @positions.has(compared(code, @ignores_dots)) }

// Returns the position of the one code that the word matches, or else adds an error.
pub fn Spellings.find(self, word: Word, edit problems: List<Problem>) -> Int? {
  claim if result is some(only) {
    every at: Int { @matches(word.text, at) == (at == only) }
  }

  claim source.has_errors(problems) == (source.has_errors(old problems) or result is none)

  found = @positions.get(compared(word.text, @ignores_dots)) else {
    problems.push(word.error(@edition.explain_unknown(word.text, @edition_name)))
    return none
  }

  if found.size > 1 {
    codes = found.map(at => "{@edition.code(at)}").join(" or ")
    problems.push(
      word.error("Without dots, “{word.text}” could be {codes} in the {@edition_name} edition.")
    )
    return none
  }

  // Without its dots, the range 1..3 would pass for the code 1.3.
  if @ignores_dots
      and word.text.cut_text("..") is (first, some(last))
      and @has(first)
      and @has(last) {
    problems.push(word.error("“{word.text}” looks like a range. To link one, write out its codes."))
    return none
  }

  found[0]
}
