// One hospital rule: its list of old codes, and what its author has decided while converting it.
// Each rule has its own decisions, since a blend that suits one rule may not suit another.
import json { Json }
import ./decisions { Choice, Decision, Question }

pub data Rule { key id: Int, name: Text = "", list: Text = "", decisions: List<Decision> = [] }
pub Rule is Json

pub fn Rule.title(self) -> Str {
  if @name.is_blank() { "Untitled rule" } else { @name.trim() }
}

// A change of mind clears the reason, which was given for the other choice.
pub fn Rule.decide(edit self, question: Question, choice: Choice) {
  if @decisions.any(made => made.question == question and made.choice == choice) { return }
  @withdraw(question)
  @decisions.push(Decision { question, choice })
}

pub fn Rule.withdraw(edit self, question: Question) {
  @decisions.retain(made => made.question != question)
}

pub fn Rule.give_reason(edit self, question: Question, reason: Str) {
  for edit made in @decisions {
    if made.question == question { made.reason = reason }
  }
}
