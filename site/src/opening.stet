// The ways that files, the example or a blank page take the place of what's there.
import json
import widgets/dialog
import widgets/toasts
import ./core/work { Work }
import ./stages
import ./workspace { Input }

pub action open_input(input: Input, file: File) {
  overlap if running

  (name, rule_id) = (Files.name(file), workspace.rule.id)
  text = await Files.read_text(file)
    else return toasts.show("{name} isn’t plain UTF-8 text, so it wasn’t opened.", kind: :error)

  before = workspace.text_for(rule_id, input)
    else return toasts.show("That rule has been deleted, so {name} wasn’t opened.", kind: :error)

  workspace.set_text_for(rule_id, input, text)
  if not await toasts.show_with_button("Opened {name}.", "Undo") { return }

  // By now the author may have typed over the file.
  if workspace.text_for(rule_id, input) == text {
    workspace.set_text_for(rule_id, input, before)
  } else {
    toasts.show("That text has changed since, so it was left as it is.", kind: :warning)
  }
}

pub action open_work(file: File) {
  skip if running

  text = await Files.read_text(file) else ""
  opened = json.try_decode<Work>(text)
    else return toasts.show("{Files.name(file)} isn’t a file that this page saved.", kind: :error)

  replace_work(opened)
}

pub action replace_work(next: Work) {
  skip if running

  if not workspace.all_work().is_untouched() {
    is_sure = await dialog.confirm(
      "Replace your work?",
      detail: "Both editions, the links, and every rule and decision will go, unless you’ve saved them to a file.",
      accept: "Replace",
      is_destructive: true,
    )

    if not is_sure { return }
  }

  workspace.replace_all(next)
  stages.select(:paste)
}
