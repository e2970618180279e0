// Steps that the tests of the map's switch share.
import test_tabs { BrowserTab, css }
import ./rules/estate { Block }

pub fn plot(block: Block) -> Text { css("[data-plot={block.name}]") }

// A block's temperature, its color, whether it's striped for a silence, and what a screen
// reader gets after its name and condition.
pub fn on_map(tab: BrowserTab, block: Block) -> Text {
  selector = "[data-plot={block.name}]"
  var parts = tab.texts(css("{selector} .degrees"))
  for name in ["is-danger", "is-near", "is-unknown", "is-safe", "was-silent"] {
    if tab.count(css("{selector}.{name}")) > 0 { parts.push(name.replace("is-", "")) }
  }

  if tab.name_of(plot(block)).cut_text(". ").1 is some(detail) { parts.push(detail) }
  parts.join(" | ")
}
