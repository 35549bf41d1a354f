// The ways to move between stages.
import icons { Icon }
import widgets/tabs
import ../stages { Stage }
import ../workspace

pub view StageBar() {
  <nav id="stage-bar">
    <tabs.Tabs
      id="stages"
      aria-label="Stages"
      items={Stage.all}
      selected={stages.current}
      on.select={stages.select(value)}
    >
      view label(stage) { <StageLabel stage={stage}/> }
    </tabs.Tabs>
  </nav>
}

view StageLabel(stage: Stage) {
  live status = stages.status(stage)

  <span class="stage-label stage-{stage.name}" class.needs-author={@status.needs_author}>
    <span class="step" aria-hidden="true">{Int(stage) + 1}</span>
    <b>{stage.title}</b>
    <small>{@status.text}</small>
  </span>
}

// A stage's heading, with its explanation and the way on.
pub view StageHeader(title: Str, next: Stage? = none, children: view()) {
  <header class="stage-header">
    <hgroup><h2>{title}</h2><p>children()</p></hgroup>
    if next is some(stage) {
      <button class="primary" on.click={stages.go_to(stage)}>
        "Next: {stage.title}"<Icon name={icons.arrow_right}/>
      </button>
    }
  </header>
}

pub view NotReady() {
  <div class="panel empty">
    <h2>"There’s nothing to convert yet"</h2>
    <p>
      "Still empty or in error: {workspace.unready_inputs.map(input => input.title.lower_ascii()).join(", ")}."
    </p>
    <button class="primary" on.click={stages.go_to(:paste)}>"Back to Paste"</button>
  </div>
}
