// The warning about decisions that have lapsed, where the list has changed without asking again.
import ../core/conversion { Conversion }
import ../workspace

pub view Overturned(outcome: Conversion) {
  if not outcome.overturned.is_empty() {
    <section class="panel overturned tone-waiting">
      <h3>"Decisions that no longer count"</h3>
      <p class="hint">
        "What these codes stand for has changed since you decided, so the new list is made without "
        "these decisions."
      </p>
      <ul>
        for index, decision in outcome.overturned key index {
          <li>
            <span>{decision.title()}</span>
            <button
              class="small"
              aria-label="Forget the decision on {decision.question.about.code}"
              on.click={workspace.forget(decision.question)}
            >
              "Forget"
            </button>
          </li>
        }
      </ul>
    </section>
  }
}
