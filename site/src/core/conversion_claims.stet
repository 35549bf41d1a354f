// What's proved of `convert`, besides SPEC.md's three rules. Like those, these hold of every call
// that returns.
part of conversion

pub proof fn keeps_the_meaning(crosswalk: Crosswalk, is_listed: [Bool], made: [Decision]) {
  require convert(crosswalk, is_listed, made) returns _

  spec outcome = convert(crosswalk, is_listed, made)
  spec links = crosswalk.links

  // The rule never catches what the author didn't list, unless they chose that.
  claim every link in links {
    if not is_listed[link.from] and outcome.verdicts[link.to] == :approved {
      outcome.choice(link.to) == some(:include) and has_listed_source(links, is_listed, link.to)
    }
  }

  claim every at, verdict in outcome.verdicts {
    if verdict == :approved and not has_listed_source(links, is_listed, at) {
      outcome.choice(at) == some(:include)
    }
  }

  // The rule never loses a successor of what they did list, unless they chose that.
  claim every link in links {
    if is_listed[link.from] {
      (outcome.verdicts[link.to] == :left_out) == (outcome.choice(link.to) == some(:leave_out))
    }
  }
}

pub proof fn follows_the_decisions(crosswalk: Crosswalk, is_listed: [Bool], made: [Decision]) {
  require convert(crosswalk, is_listed, made) returns _

  spec outcome = convert(crosswalk, is_listed, made)
  spec new_edition = crosswalk.new_edition
  spec links = crosswalk.links

  // Each decision that counts is the author's, and answered the question as it stands now.
  claim every at, decision in outcome.decisions {
    made.has(decision) and decisions.is_current(decision.question, crosswalk, is_listed, at)
  }

  // The author's last word on the question as it stands does count. Only a code that comes wholly
  // from excluded ones has no question.
  claim every index, decision in made {
    every at in 0..new_edition.size() {
      if new_edition.is_leaf(at)
          and (has_listed_source(links, is_listed, at)
            or not has_unlisted_source(links, is_listed, at))
          and decisions.is_current(decision.question, crosswalk, is_listed, at)
          and decisions.is_last_word(made, index) {
        outcome.decisions.get(at) == decision
      }
    }
  }

  // Each decision that counts is carried out, so the report names none that wasn't.
  claim every at, decision in outcome.decisions {
    new_edition.has_leaf_at(at)
      and outcome.verdicts[at] == if decision.choice == :include { :approved } else { :left_out }
  }

  // The list never goes against anything that the author decided without their being told.
  claim every decision: Decision {
    outcome.overturned.has(decision)
      == (made.has(decision)
        and not is_respected(decision, new_edition, outcome.verdicts, outcome.decisions))
  }
}

spec fn leads_to(links: [Link], verdicts: [Verdict], from: Int, wanted: Verdict) -> Bool {
  links.any(link => link.from == from and verdicts[link.to] == wanted)
}

pub proof fn reports_what_changes(crosswalk: Crosswalk, is_listed: [Bool], made: [Decision]) {
  require convert(crosswalk, is_listed, made) returns _

  spec outcome = convert(crosswalk, is_listed, made)
  spec new_edition = crosswalk.new_edition
  spec links = crosswalk.links

  // The changes name each old code at most once, and give it just the effect that's true of it.
  claim every index in 1..outcome.changes.size {
    outcome.changes[index - 1].from < outcome.changes[index].from
  }

  claim every change in outcome.changes { crosswalk.old_edition.has_leaf_at(change.from) }
  claim every from in 0..is_listed.size {
    every effect: Effect {
      if crosswalk.old_edition.is_leaf(from) {
        outcome.changes.has(Change { from, effect }) == changes.is_true_of(
          effect,
          is_listed[from],
          leads_to(links, outcome.verdicts, from, :approved),
          leads_to(links, outcome.verdicts, from, :left_out),
          leads_to(links, outcome.verdicts, from, :waiting),
        )
      }
    }
  }

  // Wherever the finished list treats a patient differently from the old one, the changes say so.
  claim if outcome.plain_list is some(list) {
    every link in links {
      is_caught = list.any(clause => clause.has(link.to))
      if is_caught != is_listed[link.from] {
        outcome.changes.any(change => {
          change.from == link.from
            and if is_caught {
              change.effect is :gained | :partly_gained
            } else {
              change.effect is :lost | :partly_lost
            }
        })
      }
    }
  }

  // No patient of a code that's called kept is missed by the list that the author takes away.
  claim if outcome.plain_list is some(list) {
    every link in links {
      if outcome.changes.has(Change { from: link.from, effect: :kept }) {
        new_edition.is_leaf(link.to) and list.any(clause => clause.has(link.to))
      }
    }
  }
}

pub proof fn fits_the_editions(crosswalk: Crosswalk, is_listed: [Bool], made: [Decision]) {
  require convert(crosswalk, is_listed, made) returns _

  spec outcome = convert(crosswalk, is_listed, made)
  spec new_edition = crosswalk.new_edition
  spec links = crosswalk.links

  claim outcome.is_listed == is_listed and outcome.verdicts.size == new_edition.size()

  // The Decide stage and the report read these in place of the links.
  claim outcome.sources.size == new_edition.size() and outcome.successors.size == is_listed.size
  claim every to, sources in outcome.sources {
    sources.listed
        == links.filter(link => link.to == to and is_listed[link.from]).map(link => link.from)
      and sources.unlisted
        == links.filter(link => link.to == to and not is_listed[link.from]).map(link => link.from)
  }

  claim every from, successors in outcome.successors {
    every to: Int { successors.has(to) == links.has(Link { from, to }) }
  }

  // Only a leaf is ever approved or waited for, so the page counts nothing that the list can't
  // hold.
  claim every at, verdict in outcome.verdicts {
    if verdict != :left_out { new_edition.is_leaf(at) }
  }

  // The list is made of whole branches, so each part of it can be written as one code.
  claim if outcome.plain_list is some(list) {
    every clause in list {
      compact.are_branches(new_edition, clause.included)
        and compact.are_branches(new_edition, clause.excepted)
    }
  }
}
