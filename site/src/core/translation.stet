// Follows the links from a list's old codes, and finds out what each new code is made of.
import ./edition { Edition }
import ./links { Link }

pub data Crosswalk { old_edition: Edition, new_edition: Edition, links: List<Link> }
  where links.all(link => link.joins_leaves(old_edition, new_edition))

// The old codes that lead to one new code, split by whether they're on the list.
pub data Sources { listed: List<Int> = [], unlisted: List<Int> = [] }

// - A `clean` code comes only from listed codes, and an `outside` one only from unlisted codes.
// - A `blend` comes from both, so neither taking it nor leaving it keeps the list's meaning.
// - A `newcomer` comes from no old code at all.
pub type Origin = clean | blend | outside | newcomer

pub fn Sources.origin(self) -> Origin {
  match (@listed.is_empty(), @unlisted.is_empty()) {
    (false, true) => :clean
    (false, false) => :blend
    (true, false) => :outside
    (true, true) => :newcomer
  }
}

pub spec fn has_listed_source(links: [Link], is_listed: [Bool], to: Int) -> Bool {
  links.any(link => link.to == to and is_listed[link.from])
}

pub spec fn has_unlisted_source(links: [Link], is_listed: [Bool], to: Int) -> Bool {
  links.any(link => link.to == to and not is_listed[link.from])
}

// Returns the sources of each position in the new edition.
pub fn find_sources(links: [Link], is_listed: [Bool], new_size: Size) -> List<Sources> {
  claim result.size == new_size
  claim every to, sources in result {
    sources.listed
        == links.filter(link => link.to == to and is_listed[link.from]).map(link => link.from)
      and sources.unlisted
        == links.filter(link => link.to == to and not is_listed[link.from]).map(link => link.from)
  }

  claim every to, sources in result {
    sources.listed.is_empty() != has_listed_source(links, is_listed, to)
      and sources.unlisted.is_empty() != has_unlisted_source(links, is_listed, to)
  }

  var found = List.filled(new_size, Sources {})
  for link in links {
    if is_listed[link.from] {
      found[link.to].listed.push(link.from)
    } else {
      found[link.to].unlisted.push(link.from)
    }
  }

  found
}

// Returns the successors of each position in the old edition.
pub fn find_successors(links: [Link], old_size: Size) -> List<List<Int>> {
  claim result.size == old_size
  claim every from, successors in result {
    successors.is_empty() != links.any(link => link.from == from)
  }

  claim every link in links { result[link.from].has(link.to) }
  claim every from, successors in result {
    every to in successors { links.has(Link { from, to }) }
  }

  var found = List.filled(old_size, List<Int>())
  for link in links { found[link.from].push(link.to) }
  found
}
