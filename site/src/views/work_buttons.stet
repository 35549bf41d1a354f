// Saving, opening and starting over, for all of the work at once.
import icons { Icon }
import uploads
import widgets/menus
import ../core/work
import ../exporting
import ../opening

pub view WorkButtons() {
  <button class="ghost" aria-label="Save work" on.click={exporting.save_work()}>
    <Icon name={icons.save}/><span class="wide-only">"Save work"</span>
  </button>
  <uploads.FileButton
    class="ghost"
    aria-label="Open work"
    accept=".json"
    multiple={false}
    on.files={for file in value { opening.open_work(file) }}
  >
    <Icon name={icons.folder_open}/><span class="wide-only">"Open work"</span>
  </uploads.FileButton>
  <menus.Menu class="ghost" aria-label="Start over">
    view label() {
      <Icon name={icons.rotate_ccw}/><span class="wide-only">"Start over"</span>
    }
    <menus.MenuItem on.click={opening.replace_work(work.blank())}>
      "With a blank page"
    </menus.MenuItem>
    <menus.MenuItem on.click={opening.replace_work(work.from_example())}>
      "With the example"
    </menus.MenuItem>
  </menus.Menu>
}
