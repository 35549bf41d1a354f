// An author's rules, which share one pair of editions. There's always at least one.
import json { Json }
import ./rule { Rule }

pub data Rulebook { rules: List<Rule> }
  where not rules.is_empty() and Set.of(rules.map(rule => rule.id)).size == rules.size

pub Rulebook is Json

pub fn blank() -> Rulebook { Rulebook { rules: [Rule { id: 1 }] } }

// A rule may have been deleted in another tab, and then the first one stands in for it.
pub fn Rulebook.find_or_first(self, id: Int) -> read Rule {
  @rules[@rules.find_where(rule => rule.id == id) else 0]
}

// Returns the new rule's id.
pub fn Rulebook.add(edit self) -> Int {
  var id = 1
  while @rules.any(rule => rule.id == id) { id += 1 }
  self = Rulebook { rules: @rules + [Rule { id }] }
  id
}

pub fn Rulebook.remove(edit self, id: Int) {
  rules = @rules.filter(rule => rule.id != id)
  self = if rules.is_empty() { blank() } else { Rulebook { rules } }
}

pub fn Rulebook.change(edit self, id: Int, make_change: fn(edit Rule)) {
  for edit rule in @rules {
    if rule.id == id { make_change(edit rule) }
  }
}
