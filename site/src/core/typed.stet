// Reads links as an author types them. typed_rows.stet splits the text, typed_doubts.stet says
// which rows to refuse, and this links the codes of the rest.
import ./edition { Edition, Node }
import ./links { Link, Written, link_each }
import ./source { Problem, Word }
import ./typed_doubts
import ./typed_rows { Row, means_none }

pub fn read(old_edition: Edition, new_edition: Edition, text: Str) -> Written {
  claim every link in result.links { link.joins_leaves(old_edition, new_edition) }

  var rows = typed_rows.read(text), problems = List<Problem>()
  if not rows.is_empty() and is_heading(rows[0], old_edition, new_edition) {
    heading = rows.remove(0)
    if has_plain_leaf(old_edition) { problems.push(heading.first_word().error(doubtful_heading)) }
  }

  link_rows(old_edition, new_edition, rows, problems)
}

// A heading has only plain words. Anything else may be a mistyped link, which mustn't be skipped.
fn is_heading(row: Row, old_edition: Edition, new_edition: Edition) -> Bool {
  (row.old_codes + row.new_codes).all(word => {
    is_plain(word.text) and not old_edition.has(word.text) and not new_edition.has(word.text)
  })
}

fn is_plain(word: Str) -> Bool { word.bytes.all(byte => byte is 'a'..='z' | 'A'..='Z' | '_') }

// Where a code can be a plain word, a mistyped link can look just like a heading.
fn has_plain_leaf(edition: Edition) -> Bool {
  edition.leaves().any(at => is_plain(edition.code(at)))
}

const doubtful_heading =
  "This row could be a heading or a mistyped link. If it’s a heading, put # before it."

spec fn names(words: [Word], code: Str) -> Bool {
  words.any(word => word.text == code and not means_none(word))
}

spec fn has_row(rows: [Row], code: Str) -> Bool { rows.any(row => names(row.old_codes, code)) }

spec fn is_written(rows: [Row], from: Node, to: Node) -> Bool {
  rows.any(row => names(row.old_codes, from.code) and names(row.new_codes, to.code))
}

fn link_rows(
  old_edition: Edition,
  new_edition: Edition,
  rows: [Row],
  take problems: List<Problem>,
) -> Written {
  claim result.row_count == rows.size
  claim every at, node in old_edition.nodes { result.named.has(at) == has_row(rows, node.code) }
  claim every link in result.links {
    link.joins_leaves(old_edition, new_edition)
      and is_written(rows, old_edition.nodes[link.from], new_edition.nodes[link.to])
  }

  // A link that's missing could hide a blend, so none is, unless there's an error.
  claim every from, old_node in old_edition.nodes {
    every to, new_node in new_edition.nodes {
      if is_written(rows, old_node, new_node) {
        result.links.has(Link { from, to }) or source.has_errors(result.problems)
      }
    }
  }

  var links = Set<Link>(), first_words = Map<Int, Word>()
  for done, row in rows {
    invariant every link in links {
      link.joins_leaves(old_edition, new_edition)
        and is_written(rows, old_edition.nodes[link.from], new_edition.nodes[link.to])
    }

    invariant source.has_errors(problems)
      or every earlier in rows[..done] { is_followed(earlier, old_edition, new_edition, links) }

    if typed_doubts.find(rows, done, old_edition) is some(problem) {
      problems.push(problem)
      continue
    }

    note_first_words(edit first_words, old_edition, row.old_codes)
    old_leaves = find_leaves(old_edition, "old", row.old_codes, edit problems)
    link_each(edit links, old_leaves, find_leaves(new_edition, "new", row.new_codes, edit problems))
  }

  named = codes_with_rows(old_edition, rows)
  Written { row_count: rows.size, named, first_words, links, problems }
}

spec fn is_followed(
  row: Row,
  old_edition: Edition,
  new_edition: Edition,
  links: Set<Link>,
) -> Bool {
  every from, old_node in old_edition.nodes {
    every to, new_node in new_edition.nodes {
      if names(row.old_codes, old_node.code) and names(row.new_codes, new_node.code) {
        links.has(Link { from, to })
      }
    }
  }
}

// A row counts even if it's refused.
fn codes_with_rows(old_edition: Edition, rows: [Row]) -> Set<Int> {
  claim every at, node in old_edition.nodes { result.has(at) == has_row(rows, node.code) }

  var named = Set<Int>()
  for done, row in rows {
    invariant every at, node in old_edition.nodes {
      named.has(at) == has_row(rows[..done], node.code)
    }

    for seen, word in row.old_codes {
      invariant every at, node in old_edition.nodes {
        named.has(at)
          == (has_row(rows[..done], node.code) or names(row.old_codes[..seen], node.code))
      }

      if not means_none(word) and old_edition.find(word.text) is some(at) { named.add(at) }
    }
  }

  named
}

fn note_first_words(edit first_words: Map<Int, Word>, old_edition: Edition, words: [Word]) {
  for word in words {
    if old_edition.find(word.text) is some(at) and not first_words.has(at) {
      first_words[at] = word
    }
  }
}

fn find_leaves(
  edition: Edition,
  name: Str,
  words: [Word],
  edit problems: List<Problem>,
) -> List<Int> {
  claim every at in result { edition.has_leaf_at(at) and names(words, edition.code(at)) }
  claim source.has_errors(problems) or every at, node in edition.nodes {
    if names(words, node.code) { result.has(at) }
  }

  claim if source.has_errors(old problems) { source.has_errors(problems) }

  var leaves = List<Int>()
  for word in words {
    if means_none(word) { continue }
    match edition.find(word.text) {
      some(at) if edition.is_leaf(at) => leaves.push(at)
      some(_) => problems.push(word.error("{word.text} is a branch. Link the codes under it."))
      none => problems.push(word.error(edition.explain_unknown(word.text, name)))
    }
  }

  leaves
}

// Returns the rows with one more for each code, which links it to itself.
pub fn with_self_links(rows: Str, codes: [Text]) -> Text {
  var text: Text = rows
  if not text.is_empty() and not text.ends_with("\n") { text.add("\n") }
  for code in codes { text.add("{code} -> {code}\n") }
  text
}
