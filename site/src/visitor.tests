// What a visitor does and sees, for the page tests to share.
import test_tabs { BrowserTab, css, open_tab, wait }

pub fn open_heap(frame: Str) -> BrowserTab {
  tab = open_tab("/")
  tab.resize(1136, 800)
  tab.set_frame_rate(10)
  tab.click(frame)
  wait(6s)
  tab
}

pub fn open_standing(frame: Str) -> BrowserTab {
  tab = open_heap(frame)
  tab.click("Wind it up")
  wait(12s)
  tab
}

pub fn reading(tab: BrowserTab, id: Str) -> Text { tab.texts(css("#{id}")).join(" | ") }

// The number that a reading starts with.
pub fn figure(tab: BrowserTab, id: Str) -> F64 {
  reading(tab, id).cut(' ').0.to_float() else panic("that reading isn't a number")
}
