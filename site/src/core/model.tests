// Draws trees and lists as an author would paste them, and says what they mean. It works on the
// codes' text, and imports nothing, so that it shares no mistake with the code that it checks.

// Some of these begin others, and one has a hyphen.
const endings: List<Text> = ["1", "1.0", "1.1", "10", "2", "2-1", "2.5", "3", "3.0", "4"]
const labels: List<Text> = ["", "Fever, early", `The "grey" chill`, "=Ague #2"]

// Each code has a rank, which says where it's pasted, and a number of levels to step back by.
pub data TreeDraw { is_flat: Bool, places: [(u8, u8); 10] }

// `path` runs from the top of the tree to this code itself.
pub data Entry { code: Text, label: Text, path: List<Text> }

// The entries are in the tree's order, which for a flat tree isn't that of its text.
pub data Tree { text: Text, entries: List<Entry> }

pub fn grow(prefix: Str, draw: TreeDraw) -> Tree {
  var pasted = List<Entry>(), path = List<Text>()
  for at in List.filled_by(endings.size, at => at).sorted_by(at => draw.places[at].0) {
    depth = if draw.is_flat { 0 } else { max(0, path.size - Int(draw.places[at].1 % 4)) }
    path.truncate(depth)
    path.push("{prefix}{endings[at]}")
    pasted.push(Entry { code: path[depth], label: labels[at % labels.size], path })
  }

  is_indented = pasted.any(entry => entry.path.size > 1)
  if is_indented { pasted = without_stray_dots(pasted) }
  text = pasted.map(entry => "{"  ".repeat(entry.path.size - 1)}{entry.title()}").join("\n")
  if is_indented { return Tree { text, entries: pasted } }

  codes = pasted.map(entry => entry.code).sorted()
  entries =
    pasted.map(entry => Entry { ..entry, path: codes.filter(code => entry.code.starts_with(code)) })
  Tree { text, entries: entries.sorted_by(entry => entry.code[..]) }
}

// An indented tree is refused if A1.0 isn't under A1, so there it's spelled A1_0 instead.
fn without_stray_dots(entries: [Entry]) -> List<Entry> {
  spellings = Map.of(entries, entry => {
    is_under_stem = entry.path.has(entry.code.cut('.').0)
    (entry.code, if is_under_stem { entry.code } else { entry.code.replace(".", "_") })
  })

  entries.map(entry => Entry {
    ..entry,
    code: spellings[entry.code],
    path: entry.path.map(code => spellings[code]),
  })
}

pub fn Entry.title(self) -> Text { "{@code} {@label}".trim() }

pub fn Entry.is_under(self, code: Text) -> Bool { @code != code and @path.has(code) }

pub fn Tree.leaves(self) -> List<Entry> {
  @entries.filter(entry => @entries.count(other => other.path.has(entry.code)) == 1)
}

pub fn Tree.leaves_under(self, code: Str) -> List<Text> {
  @leaves().filter(leaf => leaf.path.any(above => above == code)).map(leaf => leaf.code)
}

pub type Sign = hyphen | spaced_hyphen | dash | spaced_dash | dots | word | whole_branches
pub type TermDraw = code(u8) | range(u8, u8, Sign) | wildcard(u8)
pub type Terms = List<TermDraw> where it.size <= 2
pub data LineDraw { included: Terms, excepted: Terms }
pub type ListDraw = List<LineDraw> where it.size <= 3

// Some shorthand, with the leaves that it takes in.
pub data Written { text: Text, codes: List<Text> }

pub fn pick<T: Copy>(items: [T], number: u8) -> T { items[Int(number) % items.size] }

fn write_term(tree: Tree, term: TermDraw) -> Written {
  match term {
    :code(number) => {
      code = pick(tree.entries, number).code
      Written { text: code, codes: tree.leaves_under(code) }
    }
    :range(one, other, sign) => {
      ends = [Int(one) % tree.entries.size, Int(other) % tree.entries.size].sorted()
      run = tree.entries[ends[0]..ends[1] + 1].map(entry => entry.code)
      last = run[run.size - 1]
      taken = tree.leaves().filter(leaf => run.has(leaf.code) or leaf.path.has(last))

      // This one would be refused, so the author does as they're told.
      is_doubtful = sign is :spaced_hyphen | :spaced_dash and tree.entries[ends[1]].is_under(run[0])
      Written {
        text: range_text(run[0], last, if is_doubtful { :word } else { sign }),
        codes: taken.map(leaf => leaf.code),
      }
    }
    :wildcard(number) => {
      stem = pick(tree.leaves(), number).code.first_bytes(2)
      taken = tree.leaves().filter(leaf => leaf.code.starts_with(stem))
      Written { text: "{stem}*", codes: taken.map(leaf => leaf.code) }
    }
  }
}

pub fn range_text(first: Str, last: Str, sign: Sign) -> Text {
  match sign {
    :hyphen => "{first}-{last}"
    :spaced_hyphen => "{first} - {last}"
    :dash => "{first}–{last}"
    :spaced_dash => "{first} – {last}"
    :dots => "{first}..{last}"
    :word => "{first} to {last}"
    :whole_branches => "{first}.x-{last}.x"
  }
}

fn write_terms(tree: Tree, terms: [TermDraw]) -> Written {
  written = terms.map(term => write_term(tree, term))
  Written {
    text: written.map(term => term.text).join(", "),
    codes: written.flat_map(term => term.codes),
  }
}

// The codes come back in the tree's order.
pub fn write_list(tree: Tree, lines: [LineDraw]) -> Written {
  var text = "", listed = List<Text>()
  for line in lines {
    (included, excepted) = (write_terms(tree, line.included), write_terms(tree, line.excepted))
    text.add(included.text)
    if not line.excepted.is_empty() { text.add(" except {excepted.text}") }
    text.add("\n")

    if line.included.is_empty() { listed.retain(code => not excepted.codes.has(code)) }
    listed.append(included.codes.filter(code => not excepted.codes.has(code)))
  }

  Written { text, codes: tree.leaves().map(leaf => leaf.code).filter(code => listed.has(code)) }
}

// The leaves that one term catches in a rule engine that has no tree.
pub fn Tree.caught_by(self, term: Str) -> List<Text> {
  codes = @leaves().map(leaf => leaf.code)
  stem = term.strip_suffix("*") else return codes.filter(code => code == term)
  codes.filter(code => code.starts_with(stem))
}

// Returns the terms on each line of a compact list. All but a line's first are its exceptions.
pub fn terms_by_line(list: Str) -> List<List<Text>> {
  list.lines()
    .map(line => line.cut('#').0.replace(" except ", " ").replace(",", ""))
    .map(line => line.words().list().map(word => "{word}"))
    .filter(terms => not terms.is_empty())
}

// The leaves that such an engine catches with a whole list.
pub fn Tree.caught_by_list(self, list: Str) -> List<Text> {
  @leaves().map(leaf => leaf.code).filter(code => terms_by_line(list).any(terms => {
    @caught_by(terms[0]).has(code) and not terms[1..].any(term => @caught_by(term).has(code))
  }))
}
