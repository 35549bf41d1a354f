// One blend, with what each choice would do to the rule.
import ../core/conversion { Conversion }
import ../core/decisions { Choice }
import ../core/groups
import ../workspace
import ./crossing { Crossing }

pub view BlendCard(at: Int, outcome: Conversion) {
  live code = "{workspace.new_edition.code(at)}"
  live is_waiting = outcome.verdicts[at] == :waiting

  <li class="panel blend" class.waiting={@is_waiting} aria-label={@code}>
    <Crossing group={groups.around_blend(outcome, at)} outcome={outcome}/>
    <LapsedNote at={at} outcome={outcome}/>
    <fieldset class="options" aria-label="What to do with {@code}">
      <Option at={at} outcome={outcome} choice={:include} title="Include {@code}">
        "The rule widens, and also catches {names(outcome, outcome.sources[at].unlisted)}."
      </Option>
      <Option at={at} outcome={outcome} choice={:leave_out} title="Leave out {@code}">
        "The rule narrows, and misses {names(outcome, outcome.sources[at].listed)}."
      </Option>
    </fieldset>
    if not @is_waiting {
      <div class="after">
        <Reason at={at} outcome={outcome}/>
        <button
          class="ghost"
          aria-label="Take back the decision on {@code}"
          on.click={workspace.withdraw(at)}
        >
          "Take back"
        </button>
      </div>
    }
  </li>
}

// An old code that was split has only some of its cases in any one new code.
fn names(outcome: Conversion, old_codes: [Int]) -> Text {
  old_codes
    .map(from => {
      concept = workspace.old_edition.concept(from)
      name = if concept.label.is_empty() { concept.code } else { "“{concept.label}”" }
      if outcome.is_split(from) { "some cases of {name}" } else { name }
    })
    .join(" and ")
}

view Option(at: Int, outcome: Conversion, choice: Choice, title: Str, children: view()) {
  <label class="option option-{choice.name}">
    <input
      type="radio"
      name="blend-{at}"
      aria-label={title}
      aria-describedby="effect-{at}-{choice.name}"
      checked={outcome.choice(at) == some(choice)}
      on.change={workspace.decide(at, choice)}
    />
    <span><b>{title}</b><small id="effect-{at}-{choice.name}">children()</small></span>
  </label>
}

pub view LapsedNote(at: Int, outcome: Conversion) {
  live code = "{workspace.new_edition.code(at)}"

  if not outcome.decisions.has(at) and workspace.rule.has_decided_on(@code) {
    <p class="alert warning">
      "You decided on {@code} before, but what it stands for has changed since."
    </p>
  }
}

pub view Reason(at: Int, outcome: Conversion) {
  <input
    class="reason"
    aria-label="Reason for {workspace.new_edition.code(at)}"
    placeholder="Reason, for the report (optional)"
    value={outcome.decisions.get(at)?.reason else ""}
    on.input={workspace.give_reason(at, value)}
  />
}
