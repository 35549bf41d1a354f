// Lays out the whole conversion as one picture: old codes in a row, new ones in a row below, and
// the links between them.
import ./conversion { Conversion }
import ./edition { Edition }
import ./links { Link }
import ./translation { Crosswalk }

pub const width = 800.0

// A row with more codes than this has no room for their names.
pub const most_named = 40
const most_drawn = 300

// The gap between two branches, where the step from one code to the next is 1.
const branch_gap = 0.6

// `places` has the middle of each code that's drawn, by its position in the edition.
pub data Strip { places: Map<Int, F64>, step: F64 }
pub data Overview { old_strip: Strip, new_strip: Strip, links: List<Link> }

// Small editions are drawn whole. Of larger ones, only the codes that the list touches are drawn,
// and if even those are too many, there's no picture.
pub fn lay_out(crosswalk: Crosswalk, outcome: Conversion) -> Overview? {
  var old_codes = crosswalk.old_edition.leaves(), new_codes = crosswalk.new_edition.leaves()
  if max(old_codes.size, new_codes.size) > most_named {
    new_codes.retain(to => outcome.is_reached(to) or outcome.verdicts[to] == :approved)
    old_codes.retain(from => {
      outcome.is_listed[from] or outcome.successors[from].any(to => outcome.is_reached(to))
    })
  }

  if max(old_codes.size, new_codes.size) > most_drawn { return none }
  old_strip = strip(crosswalk.old_edition, old_codes)
  new_strip = strip(crosswalk.new_edition, new_codes)
  links = crosswalk.links.filter(link => new_strip.places.has(link.to))
  Overview { old_strip, new_strip, links }
}

fn strip(edition: Edition, codes: [Int]) -> Strip {
  var offsets = List<F64>(), length = 0.0
  for index, at in codes {
    if index > 0 and edition.nodes[at].parent != edition.nodes[codes[index - 1]].parent {
      length += branch_gap
    }

    offsets.push(length + 0.5)
    length += 1.0
  }

  step = width / max(length, 1.0)
  var places = Map<Int, F64>()
  for index, at in codes { places[at] = offsets[index] * step }
  Strip { places, step }
}
