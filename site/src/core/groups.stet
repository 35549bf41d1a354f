// Gathers the listed codes into groups that cross to the new edition together.
import ./conversion { Conversion }
import ./links { Link }

// These are in the order that they're shown, with the ones that change a rule's meaning first.
pub table Kind | title: Str         | plural: Str {
  blend        | "Blend"            | "Blends"
  no_successor | "No successor"     | "No successor"
  regrouped    | "Split and merged" | "Split and merged"
  split        | "Split"            | "Splits"
  merger       | "Merger"           | "Mergers"
  one_to_one   | "One to one"       | "One to one"
}

// An unlisted code is in each group that it blends into. Any other code is in just one.
pub data Group { kind: Kind, old_codes: List<Int>, new_codes: List<Int>, links: List<Link> }

pub fn find(outcome: Conversion) -> List<Group> {
  var groups = List<Group>(), reached = Set<Int>()
  for from, is_listed in outcome.is_listed {
    if is_listed and reached.add(from) { groups.push(gather(outcome, from, edit reached)) }
  }

  groups.sorted_by(group => Int(group.kind))
}

// One blend by itself, without the other successors of its old codes.
pub fn around_blend(outcome: Conversion, to: Int) -> Group {
  old_codes = (outcome.sources[to].listed + outcome.sources[to].unlisted).sorted()
  Group {
    kind: :blend,
    old_codes,
    new_codes: [to],
    links: old_codes.map(from => Link { from, to }),
  }
}

// Follows the links back and forth from one listed code. It doesn't go on from an unlisted one,
// whose other successors have nothing to do with the list.
fn gather(outcome: Conversion, first: Int, edit reached: Set<Int>) -> Group {
  var old_codes = Set.of([first]), new_codes = Set<Int>(), links = List<Link>()
  var pending: List<Int> = [first]
  while pending.pop() is some(from) {
    for to in outcome.successors[from] {
      if not new_codes.add(to) { continue }
      for source in outcome.sources[to].listed + outcome.sources[to].unlisted {
        old_codes.add(source)
        links.push(Link { from: source, to })
        if outcome.is_listed[source] and reached.add(source) { pending.push(source) }
      }
    }
  }

  has_unlisted = old_codes.any(from => not outcome.is_listed[from])
  Group {
    kind: kind_of(has_unlisted, old_codes.size, new_codes.size),
    old_codes: old_codes.into_list().sorted(),
    new_codes: new_codes.into_list().sorted(),
    links,
  }
}

table kind_of(has_unlisted: Bool, old_count: Int, new_count: Int) -> Kind {
  true | _ | _ => :blend
  _    | _ | 0 => :no_successor
  _    | 1 | 1 => :one_to_one
  _    | 1 | _ => :split
  _    | _ | 1 => :merger
  _    | _ | _ => :regrouped
}
