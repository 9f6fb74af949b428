// What the page tests share. Their clock starts on Monday, March 1, 2027, at nine.
import json
import test_tabs { BrowserTab, css, open_blank_tab }
import ../rules/fixtures { monday, pin, span, with_essay }
import ../rules/planner { Planner }
import ../state/store { Saved }

pub fn open_with(planner: Planner) -> BrowserTab {
  tab = open_blank_tab()
  tab.store(:local, "planner", json.encode(Saved { planner }))
  tab.visit("/")
  tab
}

// She has a lecture from ten to twelve today, and an essay of 3h 20m that's due tomorrow at noon.
pub fn open_with_essay() -> BrowserTab { open_with(with_essay().0) }

// The same, with a session today from one to half past two.
pub fn open_with_session() -> BrowserTab {
  var (planner, essay) = with_essay()
  pin(edit planner, essay, span(monday, 1300, 1430))
  open_with(planner)
}

pub fn sessions(tab: BrowserTab) -> List<Text> { tab.texts(css(".session")) }
pub fn shares(tab: BrowserTab) -> List<Text> { tab.texts(css(".shares")) }
pub fn measures(tab: BrowserTab) -> List<Text> { tab.texts(css(".measure")) }
pub fn warnings(tab: BrowserTab) -> List<Text> { tab.texts(css(".warnings p")) }
pub fn headings(tab: BrowserTab) -> List<Text> { tab.texts(css(".heading small")) }

// The notices that are showing, newest first, without their close buttons.
pub fn notices(tab: BrowserTab) -> List<Text> {
  tab.texts(css(".toast")).map(it => it.replace(" ×", ""))
}
