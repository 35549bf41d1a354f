// The ways that a result leaves the page.
import browser
import json
import widgets/toasts
import ./workspace

pub fn download(text: Str, name_ending: Str) {
  Files.download(File([text], "{workspace.rule.file_stem()}{name_ending}"))
}

pub action copy_list(text: Text) {
  skip if running

  if await Clipboard.write(text) {
    toasts.show("The list is copied.", kind: :success)
  } else {
    toasts.show("This browser wouldn’t copy the list. Download it instead.", kind: :error)
  }
}

pub fn save_work() {
  Files.download(File([json.encode(workspace.all_work())], "code-lists.json"))
}
