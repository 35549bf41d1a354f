// One edition of a classification: a tree of codes, held as a list in which each branch is followed
// by everything under it. The rest of the program knows a code by its position in that list.
//
// Only a leaf can be given to a patient. A branch stands for the leaves under it.
import json { Json }

// A code with its meaning, apart from any tree.
pub data Concept { code: Text, label: Text }
pub Concept is Json

pub fn Concept.title(self) -> Text {
  if @label.is_empty() { @code } else { "{@code} {@label}" }
}

pub data Row { code: Text, label: Text, depth: Int }

// The node and everything under it take up the positions before `end`.
pub data Node { code: Text, label: Text, parent: Int?, end: Int }

pub type Edition {
  pub readonly nodes: List<Node>,
  positions: Map<Text, Int>,
  spellings: Map<Text, Text>,
  // Every position, sorted by its code, so that the codes that begin alike are together.
  by_code: List<Int>,
}
  claim every at, node in @nodes { at < node.end <= @nodes.size }
  // Looking a code up finds its own node, and never another.
  claim every at, node in @nodes { @positions.get(node.code) == at }
  claim every code, at in @positions { 0 <= at < @nodes.size and @nodes[at].code == code }
  claim every at: Int { @by_code.has(at) == (0 <= at < @nodes.size) }
  claim every later in 0..@by_code.size {
    every earlier in 0..later {
      @nodes[@by_code[earlier]].code <= @nodes[@by_code[later]].code
    }
  }

spec fn ends_at(rows: [Row], at: Int, end: Int) -> Bool {
  0 <= at < end <= rows.size
    and (end == rows.size or rows[end].depth <= rows[at].depth)
    and every under in at + 1..end { rows[under].depth > rows[at].depth }
}

// The rows are in outline order.
pub fn Edition.new(rows: [Row]) -> Edition {
  proved require rows.all_distinct(row => row.code)

  // The other claims speak of leaves and branches, so this says what those are: the codes under a
  // row are those that follow it and are deeper, up to the first that isn't.
  claim result.size() == rows.size
  claim every at, node in result.nodes {
    node.code == rows[at].code and node.label == rows[at].label and ends_at(rows, at, node.end)
  }

  var nodes = List<Node>(), positions = Map<Text, Int>()
  for at, row in rows {
    invariant nodes.size == at and every i, node in nodes { i < node.end <= rows.size }

    parent = find_parent(nodes, at)
    nodes.push(Node { code: row.code, label: row.label, parent, end: find_end(rows, at) })
    positions[row.code] = at
  }

  spellings = Map.of(rows, row => (loose_spelling(row.code), row.code))
  by_code = List.filled_by(nodes.size, at => at).sorted_by(at => nodes[at].code[..])
  Edition { nodes, positions, spellings, by_code }
}

fn find_end(rows: [Row], at: Int) -> Int {
  require 0 <= at < rows.size
  claim ends_at(rows, at, result)

  var end = at + 1
  while end < rows.size and rows[end].depth > rows[at].depth { end += 1 }
  end
}

// The parent is the row before, or else the nearest of that row's ancestors that reaches this far.
fn find_parent(earlier: [Node], at: Int) -> Int? {
  if at == 0 { return none }
  var parent = at - 1
  while earlier[parent].end <= at { parent = try earlier[parent].parent }
  parent
}

pub fn Edition.size(self) -> Size { @nodes.size }
pub fn Edition.code(self, at: Int) -> Str { @nodes[at].code }
pub fn Edition.end(self, at: Int) -> Int { @nodes[at].end }
pub fn Edition.is_leaf(self, at: Int) -> Bool { @nodes[at].end == at + 1 }
pub fn Edition.has_leaf_at(self, at: Int) -> Bool { 0 <= at < @size() and @is_leaf(at) }
pub fn Edition.find(self, code: Str) -> Int? { @positions.get(code) }
pub fn Edition.has(self, code: Str) -> Bool { @positions.has(code) }

pub fn Edition.concept(self, at: Int) -> Concept {
  Concept { code: @nodes[at].code, label: @nodes[at].label }
}

pub fn Edition.leaves(self) -> List<Int> {
  claim every at: Int { result.has(at) == @has_leaf_at(at) }

  var leaves = List<Int>()
  for at in 0..@size() {
    if @is_leaf(at) { leaves.push(at) }
  }

  leaves
}

// A leaf counts as being under itself.
pub fn Edition.leaves_under(self, top: Int) -> List<Int> {
  require 0 <= top < @size()
  claim every at: Int { result.has(at) == (top <= at < @end(top) and @is_leaf(at)) }

  var leaves = List<Int>()
  for at in top..@end(top) {
    if @is_leaf(at) { leaves.push(at) }
  }

  leaves
}

// Returns the branches and leaves whose codes begin with the stem, in the edition's order.
pub fn Edition.beginning_with(self, stem: Str) -> List<Int> {
  claim every at: Int {
    result.has(at) == (0 <= at < @size() and @code(at).starts_with(stem))
  }

  rest = @by_code[@by_code.partition_point(at => @code(at) < stem)..]
  var found: List<Int> = rest[..rest.partition_point(at => @code(at).starts_with(stem))]
  prove every at in found { @code(at).starts_with(stem) }

  // Most trees are in the order of their codes, and sorting is slow even then.
  if not found.is_sorted() { found.sort() }
  found
}

// Says that a code is unknown, and offers one that differs only in its capitals or its dots.
pub fn Edition.explain_unknown(self, code: Str, edition_name: Str) -> Text {
  message = "“{code}” isn’t a code in the {edition_name} edition."
  near = @spellings.get(loose_spelling(code)) else return message
  "{message} Did you mean {near}?"
}

fn loose_spelling(code: Str) -> Text { code.replace(".", "").lower_ascii() }
