// The menu of an author's rules.
import icons { Icon }
import widgets/dialog
import widgets/menus
import widgets/toasts
import ../stages
import ../workspace

pub view RulePicker() {
  <menus.Menu aria-label="Rule: {workspace.rule.title()}">
    view label() {
      <small>"Rule"</small>
      <span class="rule-title">{workspace.rule.title()}</span>
      <Icon name={icons.chevron_down}/>
    }
    for rule in workspace.rules {
      <menus.RadioItem
        checked={rule.id == workspace.rule.id}
        on.click={workspace.switch_to(rule.id)}
      >
        {rule.title()}
      </menus.RadioItem>
    }
    <hr/>
    <menus.MenuItem on.click={add_rule()}><Icon name={icons.plus}/>"New rule"</menus.MenuItem>
    <menus.MenuItem on.click={ask_to_delete()}>
      <Icon name={icons.trash}/>"Delete this rule"
    </menus.MenuItem>
  </menus.Menu>
}

fn add_rule() {
  workspace.add_rule()
  stages.select(:paste)
  Window.focus("rule-name")
}

action ask_to_delete() {
  skip if running

  seen = copy workspace.rule
  is_sure = await dialog.confirm(
    "Delete “{seen.title()}”?",
    detail: "Its list and its decisions go with it. The editions and the links stay.",
    accept: "Delete",
    is_destructive: true,
  )

  if is_sure and not workspace.delete_rule(seen) {
    toasts.show("That rule has changed in another tab, so nothing was deleted.", kind: :warning)
  }
}
