// Steps that the page tests share.
import test_tabs { BrowserTab, css, open_tab }
import ./rules/clock
import ./rules/estate { Block }

pub fn scrub_to(tab: BrowserTab, now: Int) { tab.type("Time of night", "{now}") }

pub fn scrub(tab: BrowserTab, hour: Int, minute: Int) { scrub_to(tab, clock.at(hour, minute)) }

pub fn open_at(hour: Int, minute: Int) -> BrowserTab {
  tab = open_tab("/")
  scrub(tab, hour, minute)
  tab
}

pub fn clock_text(tab: BrowserTab) -> Text { tab.texts(css(".clock time")).join("") }

// The figures in a block's row, from its stage onward.
pub fn row_text(tab: BrowserTab, block: Block) -> Text {
  tab.texts(css("tr[data-block={block.name}] > :not(:first-child):not(.night)")).join(" | ")
}

pub fn select(tab: BrowserTab, block: Block) { tab.click(css("tr[data-block={block.name}] .name")) }
