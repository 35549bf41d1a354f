// What an author is asked about. Blends have to be decided, and the others are only worth a look.
import ./conversion { Conversion }
import ./edition { Edition }
import ./expansion { Tally }

// `split_parts` and `newcomers` have every such code that's been decided on, even if it's no longer
// worth a look, so that each decision in force can be seen and taken back.
pub data Agenda { blends: List<Int> = [], split_parts: List<Int> = [], newcomers: List<Int> = [] }

pub fn find(new_edition: Edition, outcome: Conversion) -> Agenda {
  // Every blend is put to the author, and every decision can be found again.
  claim every at, sources in outcome.sources {
    if new_edition.has_leaf_at(at) { result.blends.has(at) == (sources.origin() == :blend) }
  }

  claim every at, sources in outcome.sources {
    if new_edition.has_leaf_at(at) and outcome.decisions.has(at) and sources.origin() != :outside {
      result.blends.has(at) or result.split_parts.has(at) or result.newcomers.has(at)
    }
  }

  linked =
    expansion.tally(new_edition, outcome.sources.map(sources => sources.origin() != :newcomer))
  reached =
    expansion.tally(new_edition, outcome.sources.map(sources => not sources.listed.is_empty()))

  var agenda = Agenda {}
  leaves = new_edition.leaves()
  for done, at in leaves {
    invariant every leaf in leaves[..done] {
      match outcome.sources[leaf].origin() {
        :blend => agenda.blends.has(leaf)
        :clean => if outcome.decisions.has(leaf) { agenda.split_parts.has(leaf) }
        :newcomer => if outcome.decisions.has(leaf) { agenda.newcomers.has(leaf) }
        :outside => true
      }
    }

    is_decided = outcome.decisions.has(at)
    match outcome.sources[at].origin() {
      :blend => agenda.blends.push(at)
      :clean if is_decided or is_split_part(outcome, at) => agenda.split_parts.push(at)
      :newcomer if is_decided or is_near_list(new_edition, at, linked, reached) =>
        agenda.newcomers.push(at)
      else => continue
    }
  }

  agenda
}

fn is_split_part(outcome: Conversion, at: Int) -> Bool {
  outcome.sources[at].listed.any(from => outcome.is_split(from))
}

// Whether the list reaches the closest branch above a newcomer that has any linked code in it.
fn is_near_list(edition: Edition, newcomer: Int, linked: [Tally], reached: [Tally]) -> Bool {
  var at = newcomer
  while linked[at].taken == 0 { at = edition.nodes[at].parent else return false }
  reached[at].taken > 0
}
