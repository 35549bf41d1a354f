// The samples and steps that several files' tests share.
import ./clauses { Clause, Span }
import ./conversion { Conversion }
import ./decisions { Choice, Decision }
import ./edition { Edition }
import ./links { Table }
import ./outline
import ./published { Format }
import ./shorthand
import ./source { Problem }
import ./translation { Crosswalk }
import ./typed

// A small pair of editions, with one of each kind of change.
pub const old_tree = """
  K Fevers
    K1 Plain fever
    K2 Split fever
    K3 Day fever
    K4 Night fever
    K5 True fever
    K6 Forgotten fever
  L Chills
    L1 False fever
    L2 Plain chill
    L3 Forgotten chill
  """

pub const new_tree = """
  N Fevers
    N1 Plain fever
    N2 Left fever
    N3 Right fever
    N4 Daily fever
    N5 Any fever
    N6 Novel fever
  P Chills
    P1 Plain chill
    P2 Novel chill
  """

pub const link_table = "K1 N1\nK2 N2 N3\nK3 N4\nK4 N4\nK5 N5\nL1 N5\nL2 P1"

pub fn typed_table(
  old_edition: Edition,
  new_edition: Edition,
  text: Str,
  own_rows: Str = "",
) -> Table {
  own = typed.read(old_edition, new_edition, own_rows)
  links.settle(old_edition, new_edition, typed.read(old_edition, new_edition, text), own)
}

// Returns none unless the format has two different columns.
pub fn published_table(
  old_edition: Edition,
  new_edition: Edition,
  text: Str,
  format: Format,
  own_rows: Str,
) -> Table? {
  written = try published.read(old_edition, new_edition, text, format)
  links.settle(old_edition, new_edition, written, typed.read(old_edition, new_edition, own_rows))
}

// Writes each link as its two codes, as in A1>N1.
pub fn link_names(old_edition: Edition, new_edition: Edition, table: Table) -> List<Text> {
  table.links.map(link => "{old_edition.code(link.from)}>{new_edition.code(link.to)}")
}

// Returns the links, unless there's an error, and then the problems of both boxes.
pub fn links_and_problems(old_edition: Edition, new_edition: Edition, table: Table) -> List<Text> {
  problems = table.problems + table.own_problems
  if source.has_errors(problems) { return problems.map(with_line) }
  link_names(old_edition, new_edition, table) + problems.map(with_line)
}

pub fn crosswalk(
  old_text: Str = old_tree,
  new_text: Str = new_tree,
  table: Str = link_table,
) -> Crosswalk {
  old_edition = outline.read(old_text).edition
  new_edition = outline.read(new_text).edition
  Crosswalk { old_edition, new_edition, links: typed_table(old_edition, new_edition, table).links }
}

pub fn converted(walk: Crosswalk, list: Str, made: [Decision] = []) -> Conversion {
  conversion.convert(walk, shorthand.read(walk.old_edition, list).is_listed, made)
}

pub fn waiting_codes(walk: Crosswalk, list: Str) -> List<Text> {
  verdicts = converted(walk, list).verdicts
  waiting = walk.new_edition.leaves().filter(at => verdicts[at] == :waiting)
  waiting.map(at => "{walk.new_edition.code(at)}")
}

// Returns the decision that an author would make about a new code while looking at this list.
pub fn decision(walk: Crosswalk, list: Str, code: Str, choice: Choice) -> Decision {
  at = walk.new_edition.find(code) else panic("a test names a code that isn't there")
  Decision { question: decisions.question(walk, at, converted(walk, list).sources[at]), choice }
}

pub fn with_line(problem: Problem) -> Text {
  if problem.word is some(word) { "{word.line}: {problem.message}" } else { problem.message }
}

// Returns the old codes that a list with no errors takes in.
pub fn listed_codes(tree: Str, list: Str) -> Text {
  edition = outline.read(tree).edition
  reading = shorthand.read(edition, list)
  expect not source.has_errors(reading.problems)
  edition.leaves().filter(at => reading.is_listed[at]).map(at => "{edition.code(at)}").join(" ")
}

// Has some leaves written as a list, and returns each line as its code, a slash and its exceptions.
pub fn named_clauses(
  tree: Str,
  approved: Str,
  write: fn(Edition, [Bool]) -> List<Clause>,
) -> List<Text> {
  reading = outline.read(tree)
  expect reading.problems.is_empty()
  edition = reading.edition
  is_approved = edition.nodes.map(node => approved.words().list().has(node.code))
  write(edition, is_approved).map(clause => {
    "{names(edition, clause.included)}/{names(edition, clause.excepted)}"
  })
}

fn names(edition: Edition, spans: [Span]) -> Text {
  spans.map(span => "{edition.code(span.start)}").join(" ")
}

// Each margin that a line can have, with the columns that it takes up.
pub const margins: List<(Text, Int)> = [
  ("", 0),
  (" ", 1),
  ("\u{a0}", 1),
  ("  ", 2),
  ("\t", 4),
  (" \t", 4),
  ("    ", 4),
  ("\t ", 5),
  ("     ", 5),
]

// One branch of dotted codes, and a leaf beside it.
pub const dotted_tree = "K10\n  K10.1\n  K10.2\n  K10.8\n  K10.9\nK11"

// Another pair, whose old edition names its headings by ranges, as published ones do.
pub const old_blood_tree = """
  D00-D49 Blood
    D10-D14 Honey blood
      D10 Young
        D10.0 Young, with sleep
        D10.9 Young, plain
      D11 Old
        D11.0 Old, with sleep
        D11.9 Old, plain
      D14 Unspecified
    D20-D21 Vinegar blood
      D20 Sharp
      D21 Dull
  """

pub const new_blood_tree = "5A\n  5A0\n  5A1\n  5A2\n  5A3\n  5A4\n  5A5"
pub const blood_links = "D10.0 5A0\nD10.9 5A1\nD11.0 5A0\nD11.9 5A2\nD14 5A3\nD20 5A4\nD21 5A5"

// A yearly revision, in which most codes stay as they were.
pub const last_year = "A\n  A1 Ague\n  A2 Fever\n  A3 Rash"
pub const this_year = "A\n  A2 Fever\n  A3 Rash\n  A4 Chill"

// The error for a typed row that ends in a comma.
pub const open_end =
  "This row ends as if it had more codes, but can’t run on. Keep each row on one line."

// A pair for published tables, with branches on both sides.
pub const dry_and_wet = "A1\n  A1.0 Dry\n  A1.1 Wet\nA2 Fever\nA3 Rash"
pub const two_branches = "N1\n  N1.0\n  N1.1\nN2\n  N2.0\n  N2.1"

pub const titled_table = """
  title,ed11,note,ed10
  "Ague, dry #1",N1.0,A2 -> N1.1,A1.0
  Fever,"N2.0, N2.1",,A2
  Brand new,N1.1,,
  """

pub const branch_table = "A1,N1\nA1.0,N1.0\nA2,N2"

pub const dotless_table = """
  A10  N10  00000
  A11  N11  10000
  A2  N11  10000
  A2  N20  10000
  A3  NoDx  11000
  """

// Only the dotted codes are indented, so nothing is under the heading.
pub const bare_heading_tree = """
  D10-D11 Honey blood
  D10 Young
    D10.0 Mild
  D11 Old
    D11.0 Mild
  D20 Sharp
  """
