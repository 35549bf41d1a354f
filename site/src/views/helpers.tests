// Steps that the page's tests share.
import test_tabs { BrowserTab, css }

pub fn open_stage(tab: BrowserTab, name: Str) { tab.click(css(".stage-{name}")) }
pub fn statuses(tab: BrowserTab) -> List<Text> { tab.texts(css(".stage-label small")) }

// Settles the example's three blends, and goes on to the result.
pub fn finish_example(tab: BrowserTab) {
  open_stage(tab, "decide")
  tab.click("Include 4F1.A")
  tab.type("Reason for 4F1.A", "Safer to isolate")
  tab.click("Leave out 5T3")
  tab.click("Leave out 6L1.A")
  tab.click("Next: Result")
}

// A test types a key at a time, which is slow for a whole tree.
pub fn paste_over(tab: BrowserTab, field: Str, text: Str) {
  tab.type(field, "")
  tab.paste(field, text)
}
