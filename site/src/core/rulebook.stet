// An author's rules, which share one pair of editions. There's always at least one.
import json { Json }
import ./rule { Rule }

pub data Rulebook { rules: List<Rule> }
  where not rules.is_empty() and Set.of(rules.map(rule => rule.id)).size == rules.size

pub Rulebook is Json

pub fn blank() -> Rulebook { Rulebook { rules: [Rule { id: 1 }] } }

// A rule may have been deleted in another tab, and then the first one stands in for it.
pub fn Rulebook.find_or_first(self, id: Int) -> read Rule {
  @rules[@rules.find_where(rule => rule.id == id) else 0]
}

// Returns the new rule's id.
pub fn Rulebook.add(edit self) -> Int {
  var id = 1
  while @rules.any(rule => rule.id == id) { id += 1 }
  self = Rulebook { rules: @rules + [Rule { id }] }
  id
}

// It takes the whole rule, since another tab may have changed it or given its id to a new one.
pub fn Rulebook.remove(edit self, seen: Rule) -> Bool {
  claim result == old @rules.has(seen)
  claim every rule in old @rules { rule == seen or @rules.has(rule) }

  if not @rules.has(seen) { return false }
  rules = @rules.filter(rule => rule != seen)
  self = if rules.is_empty() { blank() } else { Rulebook { rules } }
  true
}

pub fn Rulebook.change(edit self, id: Int, make_change: fn(edit Rule)) {
  for edit rule in @rules {
    if rule.id == id { make_change(edit rule) }
  }
}
