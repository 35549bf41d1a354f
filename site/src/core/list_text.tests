import ./decisions { Choice, Decision, Question }
import ./edition { Concept }
import ./helpers

test "the list is written with its labels, and warns of what it can't cover" {
  walk = helpers.crosswalk()
  list = "K, L2"
  expect write("Fevers", walk, helpers.converted(walk, list)) is none

  made = [helpers.decision(walk, list, "N5", :leave_out)]
  expect write("Fevers", walk, helpers.converted(walk, list, made)) == """
    # Fevers
    N except N5, N6  # Fevers
    P1               # Plain chill
    # No successor, so not covered: K6 Forgotten fever
    """
}

test "a rule's name can't add a code to its list" {
  walk = helpers.crosswalk()
  expect write("A\nP\rN5", walk, helpers.converted(walk, "K1")) == "# A P N5\nN1  # Plain fever"
}

test "a text with a code too many, a code too few or an error doesn't read back" {
  walk = helpers.crosswalk()
  outcome = helpers.converted(walk, "K1, K2")
  expect reads_back(walk.new_edition, "N except N4, N5, N6", outcome)
  text = each("N except N4, N5", "N1\nN2", "N1\nN2\nN4", "N1\nN2\nN3\nN7", "")
  expect not reads_back(walk.new_edition, text, outcome)
}

type Leaf = Int where 0 <= it < 8

// Eight leaves in three levels, with codes such as A3.
fn tree(letter: Str) -> Text {
  rows = ["", " -a", "  0", "  1", "  2", "  3", " -b", "  -c", "   4", "   5", "  6", "7"]
  rows.map(row => "{" ".repeat(row.count(" "))}{letter}{row.trim()}").join("\n")
}

// The model works on the pasted text's numbers, and shares no code with the conversion.
test "from pasted text to pasted text, the list agrees with a plain model" (
  pairs: List<(Leaf, Leaf)>,
  listed: List<Leaf>,
  includes: [Bool; 8],
) {
  table = pairs.map(((from, to)) => "A{from},B{to}").join("\n")
  walk = helpers.crosswalk(old_text: tree("A"), new_text: tree("B"), table: table)
  list = listed.map(leaf => "A{leaf}").join(", ")

  var made = List<Decision>(), expected = List<Text>()
  for leaf in 0..8 {
    if not pairs.any(((from, to)) => to == leaf and listed.has(from)) { continue }
    is_blend = pairs.any(((from, to)) => to == leaf and not listed.has(from))
    if is_blend {
      expect write("", walk, helpers.converted(walk, list, made)) is none
      choice: Choice = if includes[leaf] { :include } else { :leave_out }
      made.push(helpers.decision(walk, list, "B{leaf}", choice))
    }

    if not is_blend or includes[leaf] { expected.push("B{leaf}") }
  }

  text = write("", walk, helpers.converted(walk, list, made)) else panic("all are decided")
  is_listed = shorthand.read(walk.new_edition, text).is_listed
  found = walk.new_edition.leaves().filter(at => is_listed[at])
  expect found.map(at => "{walk.new_edition.code(at)}") == expected

  for leaf in 0..8 {
    is_orphan = listed.has(leaf) and not pairs.any(((from, _)) => from == leaf)
    expect text.contains("not covered: A{leaf}") == is_orphan
  }
}

test "a lapsed decision from a file of saved work can't add a code to the list" {
  walk = helpers.crosswalk()
  about = Concept { code: "Z1\nP1", label: "Gone\rP2" }
  made = Decision { question: Question { about, listed: [], unlisted: [] }, choice: :include }
  expect write("Fevers", walk, helpers.converted(walk, "K1", [made])) == """
    # Fevers
    N1  # Plain fever
    # The decision to include Z1 P1 no longer counts. It was about “Gone P2”.
    """
}
