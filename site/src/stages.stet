// The five stages, and which of them is showing.
import ./core/conversion { Conversion }
import ./workspace

pub table Stage | title: Str {
  paste         | "Paste"
  expand        | "Expand"
  translate     | "Translate"
  decide        | "Decide"
  result        | "Result"
}

pub var current = Stage.paste

pub fn select(stage: Stage) { @current = stage }

// The button that was pressed goes with the old stage, so the focus moves to the new one.
pub fn go_to(stage: Stage) {
  @current = stage
  Window.focus("stage")
  Window.scroll_into_view("stage-bar")
}

// A stage's progress, in a few words. `needs_author` says that the conversion is stopped there.
pub data Status { text: Text, needs_author: Bool = false }

pub fn status(stage: Stage) -> Status {
  outcome = workspace.outcome else {
    unready = workspace.unready_inputs.size
    if stage != :paste { return Status { text: "Not ready" } }
    return Status { text: "{unready.with_noun("input", "inputs")} not ready", needs_author: true }
  }

  match stage {
    :paste => Status { text: "4 inputs read" }
    :expand => Status { text: workspace.listed_count.with_noun("old code", "old codes") }
    :translate => Status { text: outcome.reached_count().with_noun("new code", "new codes") }
    :decide => decide_status(outcome.count(:waiting))
    :result => result_status(outcome)
  }
}

fn decide_status(waiting: Int) -> Status {
  if waiting == 0 { return Status { text: "None waiting" } }
  Status { text: "{waiting.with_noun("blend", "blends")} waiting", needs_author: true }
}

fn result_status(outcome: Conversion) -> Status {
  if outcome.plain_list is none { return Status { text: "Held back" } }
  Status { text: "{outcome.count(:approved).with_noun("code", "codes")} approved" }
}
