import ./edition { Row }
import ./helpers

const tree = "N\n A\n  A1\n  A2\n  A3\n  A4\n B\n  B1\n  B2\n  B3\n C\n  C1\n D\n E\nZ"

fn compacted(approved: Str) -> List<Text> { helpers.named_clauses(tree, approved, compact) }

test "a whole branch is written as one code" {
  expect compacted("A1 A2 A3 A4 Z") == ["A/", "Z/"]
  expect compacted("") == []
}

test "exceptions are used only where they make the list shorter" {
  expect compacted("A1 A2 A4") == ["A/A3"]
  expect compacted("B1 B2 C1") == ["B1/", "B2/", "C1/"]
  expect compacted("A1 A2 A4 C1 D E") == ["N/A3 B"]
}

type Depth = Int where 0 <= it <= 3

// Tries every list of branches and exceptions, by giving each node one of three parts: unnamed, a
// branch or an exception. An exception can't be put back.
fn shortest_by_search(edition: Edition, is_approved: [Bool]) -> Int {
  size = edition.size()
  var shortest = size
  for choice in 0..3.pow(size) {
    parts = List.filled_by(size, at => choice / 3.pow(at) % 3)
    is_exact = edition.leaves().all(leaf => {
      var above = List<Int>(), next: Int? = leaf
      while next is some(at) {
        above.push(parts[at])
        next = edition.nodes[at].parent
      }

      (above.has(1) and not above.has(2)) == is_approved[leaf]
    })

    if is_exact { shortest = min(shortest, parts.count(part => part != 0)) }
  }

  shortest
}

test "no list of branches and exceptions is shorter" (nodes: [(Depth, Bool); 6]) {
  edition = Edition(List.filled_by(6, at => Row { code: "N{at}", label: "", depth: nodes[at].0 }))
  is_approved = nodes.map(node => node.1)
  written = compact(edition, is_approved).sum(clause => clause.included.size + clause.excepted.size)
  expect written == shortest_by_search(edition, is_approved)
}
