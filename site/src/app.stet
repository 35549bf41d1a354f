import icons { Icon }
import widgets/dialog
import widgets/tabs
import widgets/toasts
import ./stages
import ./views/decide_stage { DecideStage }
import ./views/expand_stage { ExpandStage }
import ./views/paste_stage { PasteStage }
import ./views/result_stage { ResultStage }
import ./views/rule_picker { RulePicker }
import ./views/stage_bar { NotReady, StageBar }
import ./views/translate_stage { TranslateStage }
import ./views/work_buttons { WorkButtons }
import ./workspace

view Page() {
  <div class="app">
    <header class="masthead">
      <hgroup>
        <h1><Icon name={icons.split}/>"Code Lists to New Edition"</h1>
        <p>
          "Carry a rule’s codes into a revised classification, and see where its meaning would change."
        </p>
      </hgroup>
      if not workspace.is_loading { <div class="row"><RulePicker/><WorkButtons/></div> }
    </header>
    if not workspace.is_loading {
      <StorageTrouble/>
      <StageBar/>
      <main id="stage" tabindex="-1">
        <tabs.Panel id="stages"><CurrentStage key={workspace.rule.id}/></tabs.Panel>
      </main>
    }
    <dialog.ConfirmDialog/>
    <toasts.ToastList/>
  </div>
}

view StorageTrouble() {
  if workspace.has_save_failed {
    <p class="alert danger" role="alert">
      "This browser couldn’t keep your latest change. Use “Save work” before you leave."
    </p>
  } else if workspace.has_load_failed {
    <p class="alert warning" role="alert">
      "Some of your earlier work couldn’t be read, so the example is in its place."
    </p>
  }
}

view CurrentStage() {
  match (stages.current, workspace.outcome) {
    (:paste, _) => <PasteStage/>
    (_, none) => <NotReady/>
    (:expand, _) => <ExpandStage/>
    (:translate, some(outcome)) => <TranslateStage outcome={outcome}/>
    (:decide, some(outcome)) => <DecideStage outcome={outcome}/>
    (:result, some(outcome)) => <ResultStage outcome={outcome}/>
  }
}
