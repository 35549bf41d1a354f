// One hospital rule: its list of old codes, and what its author has decided while converting it.
// Each rule has its own decisions, since a blend that suits one rule may not suit another.
import json { Json }
import ./decisions { Choice, Decision, Question }

const not_in_file_names = ascii_set_where(c => c is not 'a'..='z' | '0'..='9')

pub data Rule { key id: Int, name: Text = "", list: Text = "", decisions: List<Decision> = [] }
pub Rule is Json

pub fn Rule.title(self) -> Str {
  if @name.is_blank() { "Untitled rule" } else { @name.trim() }
}

// The start of the names of this rule's downloads.
pub fn Rule.file_stem(self) -> Text {
  words = @title().lower_ascii().split_in(not_in_file_names).filter(word => not word.is_empty())
  if words.is_empty() { "rule" } else { words.join("-") }
}

// This counts decisions that have lapsed too.
pub fn Rule.has_decided_on(self, code: Str) -> Bool {
  @decisions.any(made => made.question.about.code == code)
}

// The decisions on every other code.
spec fn apart_from(decisions: [Decision], question: Question) -> [Decision] {
  decisions.filter(made => made.question.about.code != question.about.code)
}

// A change of mind clears the reason, which was given for the other choice.
pub fn Rule.decide(edit self, question: Question, choice: Choice) {
  claim @decisions.any(made => made.question == question)
  claim every made in @decisions {
    if made.question == question { made.choice == choice }
  }

  claim apart_from(@decisions, question) == apart_from(old @decisions, question)

  // A file of saved work can hold both answers to one question.
  is_answered = @decisions.any(made => made.question == question)
  is_contradicted = @decisions.any(made => made.question == question and made.choice != choice)
  if is_answered and not is_contradicted { return }

  @withdraw(question)
  @decisions.push(Decision { question, choice })
}

// A lapsed decision on the same code goes too, since the author has thought again since.
pub fn Rule.withdraw(edit self, question: Question) {
  claim @decisions == apart_from(old @decisions, question)

  @decisions.retain(made => made.question.about.code != question.about.code)
}

pub fn Rule.give_reason(edit self, question: Question, reason: Str) {
  claim @decisions.size == old @decisions.size
  claim every index, before in old @decisions {
    @decisions[index]
      == if before.question == question { Decision { ..before, reason } } else { before }
  }

  for edit made in @decisions {
    if made.question == question { made.reason = reason }
  }
}
