// Steps that the page's tests share.
import test_tabs { BrowserTab, css }

pub fn open_stage(tab: BrowserTab, name: Str) { tab.click(css(".stage-{name}")) }
pub fn statuses(tab: BrowserTab) -> List<Text> { tab.texts(css(".stage-label small")) }
