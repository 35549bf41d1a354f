import random
import ./decisions { Choice, Decision, Question }
import ./edition { Concept }
import ./helpers
import ./model { TreeDraw }

test "the list is written with its labels, and warns of what it can't cover" {
  walk = helpers.crosswalk()
  list = "K, L2"
  expect write("Fevers", walk, helpers.converted(walk, list)) is none

  made = [helpers.decision(walk, list, "N5", :leave_out)]
  expect write("Fevers", walk, helpers.converted(walk, list, made)) == """
    # Fevers
    N except N5, N6  # Fevers
    P1               # Plain chill
    # No successor, so not covered: K6 Forgotten fever
    """
}

test "the labels line up, apart from that of a line that's too long" {
  has_stars = each(false, true)
  leaves = List.filled_by(12, at => "  N{100 + at}\n").join("")
  fevers = "N Fevers\n{leaves}P1 Chill\nQ100 Cut"
  walk = helpers.crosswalk(fevers, fevers, "P1 -> P1")
  (branch, gap) = if has_stars { ("N*", " ") } else { ("N", "") }

  list = "N except N100, N101, N102, N103\nP1\nQ100"
  expect write("Fevers", walk, helpers.converted(walk, list), has_stars) == """
    # Fevers
    {branch} except N100, N101, N102, N103  # Fevers
    P1{gap}                               # Chill
    Q100{gap}                             # Cut
    """

  longer = list.replace("N103", "N103, N104")
  expect write("Fevers", walk, helpers.converted(walk, longer), has_stars) == """
    # Fevers
    {branch} except N100, N101, N102, N103, N104  # Fevers
    P1    # Chill
    Q100  # Cut
    """
}

test "a rule's name can't add a code to its list" {
  walk = helpers.crosswalk()
  expect write("A\nP\rN5", walk, helpers.converted(walk, "K1")) == "# A P N5\nN1  # Plain fever"
}

test "a text with a code too many, a code too few or an error doesn't read back" {
  walk = helpers.crosswalk()
  outcome = helpers.converted(walk, "K1, K2")
  expect reads_back(walk.new_edition, "N except N4, N5, N6", outcome)
  text = each("N except N4, N5", "N1\nN2", "N1\nN2\nN4", "N1\nN2\nN3\nN7", "")
  expect not reads_back(walk.new_edition, text, outcome)
}

type Leaf = Int where 0 <= it < 8

// Eight leaves in three levels, with codes such as A3.
fn tree(letter: Str) -> Text {
  rows = ["", " -a", "  0", "  1", "  2", "  3", " -b", "  -c", "   4", "   5", "  6", "7"]
  rows.map(row => "{" ".repeat(row.count(" "))}{letter}{row.trim()}").join("\n")
}

// The model works on the pasted text's numbers, and shares no code with the conversion.
test "from pasted text to pasted text, the list agrees with a plain model" (
  pairs: List<(Leaf, Leaf)>,
  listed: List<Leaf>,
  includes: [Bool; 8],
) {
  table = pairs.map(((from, to)) => "A{from},B{to}").join("\n")
  walk = helpers.crosswalk(old_text: tree("A"), new_text: tree("B"), table: table)
  list = listed.map(leaf => "A{leaf}").join(", ")

  var made = List<Decision>(), expected = List<Text>()
  for leaf in 0..8 {
    if not pairs.any(((from, to)) => to == leaf and listed.has(from)) { continue }
    is_blend = pairs.any(((from, to)) => to == leaf and not listed.has(from))
    if is_blend {
      expect write("", walk, helpers.converted(walk, list, made)) is none
      choice: Choice = if includes[leaf] { :include } else { :leave_out }
      made.push(helpers.decision(walk, list, "B{leaf}", choice))
    }

    if not is_blend or includes[leaf] { expected.push("B{leaf}") }
  }

  text = write("", walk, helpers.converted(walk, list, made)) else panic("all are decided")
  is_listed = shorthand.read(walk.new_edition, text).is_listed
  found = walk.new_edition.leaves().filter(at => is_listed[at])
  expect found.map(at => "{walk.new_edition.code(at)}") == expected

  for leaf in 0..8 {
    is_orphan = listed.has(leaf) and not pairs.any(((from, _)) => from == leaf)
    expect text.contains("not covered: A{leaf}") == is_orphan
  }
}

test "a lapsed decision from a file of saved work can't add a code to the list" {
  walk = helpers.crosswalk()
  about = Concept { code: "Z1\nP1", label: "Gone\rP2" }
  made = Decision { question: Question { about, listed: [], unlisted: [] }, choice: :include }
  expect write("Fevers", walk, helpers.converted(walk, "K1", [made])) == """
    # Fevers
    N1  # Plain fever
    # The decision to include Z1 P1 no longer counts. It was about “Gone P2”.
    """
}

test "with stars, a branch gets one and a leaf doesn't, and the comments stay" {
  walk = helpers.crosswalk()
  list = "K, L2"
  expect write("Fevers", walk, helpers.converted(walk, list), has_stars: true) is none

  made = [helpers.decision(walk, list, "N5", :leave_out)]
  expect write("Fevers", walk, helpers.converted(walk, list, made), has_stars: true) == """
    # Fevers
    N* except N5, N6  # Fevers
    P1                # Plain chill
    # No successor, so not covered: K6 Forgotten fever
    """
}

test "a starred text doesn't read back if it needs the tree, or catches other codes" {
  walk = helpers.crosswalk()
  outcome = helpers.converted(walk, "K1, K2")
  expect reads_back(walk.new_edition, "N* except N4, N5, N6", outcome, has_stars: true)
  text = each("N except N4, N5, N6", "N* except N4, N5", "N* except N*", "N1\nN2", "")
  expect not reads_back(walk.new_edition, text, outcome, has_stars: true)
}

// Converts between two copies of a tree, so that the list's own codes are the approved ones.
fn starred(tree_text: Str, list: Str) -> List<Text> {
  walk = helpers.crosswalk("{tree_text}\nZ", "{tree_text}\nZ", "Z -> Z")
  text = write("", walk, helpers.converted(walk, list), has_stars: true) else panic("no blends")
  text.lines()[1..].map(line => "{line}")
}

test "README.md's examples of stars" {
  tens = "K\n K1\n  K1.0\n  K1.1\n K2\n K3\n K4\n K10"
  expect starred("N\n N1\n N2\n N3\n N4\n  N4.0\n  N4.1", "N except N4") == ["N* except N4*"]
  expect starred(tens, "K1") == ["K1.0", "K1.1"]
  expect starred(tens, "K except K1") == ["K* except K1.0, K1.1"]
  expect starred(tens, "K1, K10") == ["K1*", "K10"]
  expect starred(helpers.old_blood_tree, "D10-D14")
    == ["D10*  # Young", "D11*  # Old", "D14   # Unspecified"]
}

test "a starred branch that the page would take for a range is still read as the engine reads it" {
  expect starred("5\n8\n5-8.\n 5-8.1\n 5-8.2", "5-8.") == ["5-8.*"]
}

// A drawn tree has codes such as B1, B10 and B2-1, under one another in any order. Most of its
// leaves are approved, since only then are there branches and exceptions to write.
test "with stars, any leaves of any tree are caught exactly, by the engine and by this page" (
  shape: TreeDraw,
  seed: u64,
) {
  drawn = model.grow("B", shape)
  leaves = drawn.leaves().map(leaf => leaf.code)
  walk = helpers.crosswalk(drawn.text, drawn.text, "{leaves[0]} -> {leaves[0]}")
  var rng = random.new(seed)
  for _ in 0..10 {
    approved = leaves.filter(_ => rng.below(4) > 0)
    outcome = helpers.converted(walk, approved.join(", "))
    text = write("", walk, outcome, has_stars: true) else panic("no blends")
    expect drawn.caught_by_list(text) == approved
    expect helpers.listed_codes(drawn.text, text) == approved.join(" ")

    lines = model.terms_by_line(text)
    for terms in lines {
      expect terms.all(term => leaves.has(term.trim_suffix("*")) != term.ends_with("*"))
      expect not terms[1..].flat_map(term => drawn.caught_by(term)).any(code => approved.has(code))
    }

    // Where each star would catch just its own branch, the stars are all that changes.
    by_hand = model.terms_by_line(write("", walk, outcome) else panic("no blends"))
      .map(terms => terms.map(code => if leaves.has(code) { code } else { "{code}*" }))
    is_sound = by_hand.all(terms => {
      terms.all(term => drawn.caught_by(term) == drawn.leaves_under(term.trim_suffix("*")))
    })

    if is_sound { expect lines == by_hand }
  }
}
