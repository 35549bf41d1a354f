// The last stage, with the compact list and what it does to the rule's meaning.
import icons { Icon }
import extra/code_view
import ../core/changes { Effect }
import ../core/conversion { Conversion }
import ../core/list_text
import ../core/tones { Tone }
import ../exporting
import ../stages
import ../workspace
import ./code_tree { CodeTree }
import ./overturned { Overturned }
import ./report_table { ReportTable }
import ./stage_bar { StageHeader }

pub view ResultStage(outcome: Conversion) {
  live list = list_text.write(
    workspace.rule.title(),
    workspace.crosswalk,
    outcome,
    has_stars: workspace.has_stars,
  )

  if @list is some(text) {
    <StageHeader title="{workspace.rule.title()}, in the new edition">
      "{workspace.listed_count.with_noun("old code", "old codes")} became "
      "{outcome.count(:approved).with_noun("approved code", "approved codes")}."
    </StageHeader>
    <Overturned outcome={outcome}/>
    <div class="pair">
      <div class="stack">
        <CompactList text={text} approved={outcome.count(:approved)}/>
        <Figures outcome={outcome}/>
      </div>
      <section class="panel">
        <h3>"In the new edition"</h3>
        <CodeTree
          edition={workspace.new_edition}
          is_taken={outcome.verdicts.map(verdict => verdict == :approved)}
          label="The new edition’s tree"
        />
      </section>
    </div>
  } else {
    <HeldBack waiting={outcome.count(:waiting)}/>
  }
  <ReportTable outcome={outcome} new_list={@list}/>
}

view HeldBack(waiting: Int) {
  <div class="panel empty">
    <Icon name={icons.lock}/>
    <h2>"The new list is held back"</h2>
    <p>"{waiting.with_noun("blend still needs", "blends still need")} a decision."</p>
    <button class="primary" on.click={stages.go_to(:decide)}>"Back to Decide"</button>
  </div>
}

view CompactList(text: Str, approved: Int) {
  <section class="panel compact-list">
    <header>
      <h3>"Compact list"</h3>
      <div class="row end">
        <button on.click={exporting.download("{text}\n", "-list.txt")}>
          <Icon name={icons.download}/>"Download list"
        </button>
        <button class="primary" on.click={exporting.copy_list(text)}>
          <Icon name={icons.clipboard}/>"Copy list"
        </button>
      </div>
    </header>
    <label>
      <input
        type="checkbox"
        checked={workspace.has_stars}
        on.change={workspace.set_stars(checked)}
      />
      "Stars for branches"
    </label>
    if workspace.has_stars {
      <p class="hint">"A branch whose star would catch the wrong codes is written as its parts."</p>
    }
    <div class="list-text"><code_view.Lines text={text} language="sh" wrap={true}/></div>
    if approved == 0 {
      <p class="alert warning">"No code is approved, so this rule would catch nobody."</p>
    } else {
      <p class="checked">
        <Icon name={icons.badge_check}/>
        "Read back, this text expands to exactly the {approved.with_noun("approved code", "approved codes")}."
      </p>
    }
  </section>
}

view Figures(outcome: Conversion) {
  fn count(effects: [Effect]) -> Int { outcome.changes.count(change => effects.has(change.effect)) }

  <dl class="figures">
    <Figure tone={:carried} count={count([:kept])}>"Listed codes carried over whole"</Figure>
    <Figure tone={:gained} count={count([:gained, :partly_gained])}>
      "Excluded codes now caught, even in part"
    </Figure>
    <Figure tone={:lost} count={count([:lost, :partly_lost])}>
      "Listed codes left out, even in part"
    </Figure>
    <Figure tone={:lost} count={count([:no_successor])}>"Listed codes with no successor"</Figure>
  </dl>
}

view Figure(tone: Tone, count: Int, children: view()) {
  <div class="panel figure tone-{tone.name}" class.zero={count == 0}>
    <dt>children()</dt>
    <dd>{count.with_commas()}</dd>
  </div>
}
