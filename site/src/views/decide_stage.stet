// The fourth stage, where the author settles each blend and looks over what else has changed.
import ../core/agenda
import ../core/conversion { Conversion }
import ../stages
import ../workspace
import ./blend_card { BlendCard, LapsedNote, Reason }
import ./overturned { Overturned }
import ./stage_bar { StageHeader }

pub view DecideStage(outcome: Conversion) {
  live items = agenda.find(workspace.new_edition, outcome)

  <StageHeader title="Decide what the rule should mean" next={:result}>
    "Each blend has to be included or left out whole, so the rule either widens or narrows. "
    "There’s no default."
  </StageHeader>
  <Overturned outcome={outcome}/>
  <div class="decide">
    if @items.blends.is_empty() {
      <div class="panel no-blends">
        <h3>"Nothing to decide"</h3>
        <p>"No new code blends this list’s codes with excluded ones."</p>
      </div>
    } else {
      <Blends blends={@items.blends} outcome={outcome}/>
    }
    <aside>
      <NoSuccessor outcome={outcome}/>
      <Optional title="New codes nearby" codes={@items.newcomers} outcome={outcome}>
        "No old code leads to these, so they stay out unless you tick them."
      </Optional>
      <Optional title="Parts of splits" codes={@items.split_parts} outcome={outcome}>
        "These come only from listed codes, so they stay in unless you untick them."
      </Optional>
    </aside>
  </div>
}

view Blends(blends: [Int], outcome: Conversion) {
  live waiting = blends.filter(at => outcome.verdicts[at] == :waiting)

  <div>
    <ul id="blends" class="blends">
      for at in blends row_height 260 { <BlendCard at={at} outcome={outcome}/> }
    </ul>
    <footer class="progress">
      <progress
        aria-label="Blends decided"
        max={blends.size}
        value={blends.size - @waiting.size}
      ></progress>
      <span role="status">
        "{(blends.size - @waiting.size).with_commas()} of {blends.size.with_commas()} decided"
      </span>
      if @waiting.first() is some(at) {
        <button class="small" on.click={Window.scroll_to_row("blends", "{at}", -16.0)}>
          "Go to the first undecided"
        </button>
      } else {
        <button class="small" on.click={stages.go_to(:result)}>"See the result"</button>
      }
    </footer>
  </div>
}

view NoSuccessor(outcome: Conversion) {
  live codes = outcome.old_codes_with(:no_successor)

  if not @codes.is_empty() {
    <section class="panel orphans tone-lost">
      <h3>"No successor"</h3>
      <p class="hint">
        "The new edition has no code for these, so the rule can’t catch them. "
        "They’re named in the new list and in the report."
      </p>
      <ul class="short-list">
        for at in @codes row_height 28 {
          concept = workspace.old_edition.concept(at)
          <li><b class="code">{concept.code}</b>" {concept.label}"</li>
        }
      </ul>
    </section>
  }
}

view Optional(title: Str, codes: [Int], outcome: Conversion, children: view()) {
  if not codes.is_empty() {
    <section class="panel optional">
      <h3>{title}</h3>
      <p class="hint">children()</p>
      <ul class="short-list">
        for at in codes row_height 28 { <OptionalCode at={at} outcome={outcome}/> }
      </ul>
    </section>
  }
}

view OptionalCode(at: Int, outcome: Conversion) {
  live concept = workspace.new_edition.concept(at)

  // Going back to what would have happened anyway isn't a decision to report.
  fn set_included(is_included: Bool) {
    if is_included == (outcome.sources[at].origin() == :clean) {
      workspace.withdraw(at)
    } else {
      workspace.decide(at, if is_included { :include } else { :leave_out })
    }
  }

  <li>
    <label>
      <input
        type="checkbox"
        checked={outcome.verdicts[at] == :approved}
        on.change={set_included(checked)}
      />
      <span><b class="code">{@concept.code}</b>" {@concept.label}"</span>
    </label>
    if outcome.decisions.has(at) { <Reason at={at} outcome={outcome}/> }
    <LapsedNote at={at} outcome={outcome}/>
  </li>
}
