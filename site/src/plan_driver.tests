// Steps that the plan's page tests share.
import test_tabs { BrowserTab, css }

pub fn lines(tab: BrowserTab) -> List<Text> {
  List.filled_by(tab.count(css(".plan-line")), index => {
    tab.texts(css(".plan li:nth-child({index + 1}) :is(b, .gets, .facts > *)")).join(" | ")
  })
}

pub fn budget(tab: BrowserTab) -> Text { tab.texts(css(".budget :is(dt, dd)")).join(" ") }

pub fn nothing_needed(tab: BrowserTab) -> Text { tab.texts(css(".nothing-needed p")).join("") }

pub const forecast = "Forecast against last night"
pub const water = "Water at dusk, m³"
pub const fans = "Portable fans"

pub fn enter_water(tab: BrowserTab, typed: Str) {
  tab.type(water, typed)
  tab.press("enter")
}
