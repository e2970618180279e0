// Steps that the page tests share.
import test_tabs { BrowserTab, css, open_tab }
import ./rules/clock

pub fn scrub(tab: BrowserTab, hour: Int, minute: Int) {
  tab.type("Time of night", "{clock.at(hour, minute)}")
}

pub fn open_at(hour: Int, minute: Int) -> BrowserTab {
  tab = open_tab("/")
  scrub(tab, hour, minute)
  tab
}

pub fn clock_text(tab: BrowserTab) -> Text { tab.texts(css(".clock time")).join("") }
