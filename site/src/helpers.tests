// Reads the page as a player would, for the page tests.
import test_tabs { BrowserTab, css, open_tab }

pub fn start(piece: Str) -> BrowserTab {
  tab = open_tab("/")
  tab.set_frame_rate(10)
  tab.click("Play {piece}")
  tab
}

pub fn note_at(tab: BrowserTab, selector: Str) -> Int {
  tab.attribute(css(selector), "data-note")?.to_int() else panic("{selector} has no note")
}
