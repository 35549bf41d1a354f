// What the color of a code or a link means, in every drawing on the page.
import ./changes { Effect }
import ./conversion { Conversion, Verdict }
import ./links { Link }

pub table Tone | meaning: Str {
  carried      | "On the list"
  waiting      | "Needs a decision"
  gained       | "Widens the rule"
  lost         | "Lost to the rule"
  outside      | "Excluded"
}

pub fn of_link(outcome: Conversion, link: Link) -> Tone {
  link_tone(outcome.is_listed[link.from], outcome.verdicts[link.to])
}

table link_tone(is_listed: Bool, verdict: Verdict) -> Tone {
  _     | :waiting  => :waiting
  true  | :approved => :carried
  true  | :left_out => :lost
  false | :approved => :gained
  false | :left_out => :outside
}

pub fn of_old_code(outcome: Conversion, at: Int) -> Tone {
  if not outcome.is_listed[at] { return :outside }
  if outcome.successors[at].all(to => outcome.verdicts[to] == :left_out) { :lost } else { :carried }
}

pub fn of_new_code(outcome: Conversion, at: Int) -> Tone {
  match outcome.verdicts[at] {
    :waiting => :waiting
    :left_out => :outside
    :approved => if outcome.sources[at].origin() == :clean { :carried } else { :gained }
  }
}

pub table of_effect(effect: Effect) -> Tone {
  :kept                                  => :carried
  :waiting                               => :waiting
  :gained or :partly_gained or :added    => :gained
  :no_successor or :lost or :partly_lost => :lost
  :retired                               => :outside
}
