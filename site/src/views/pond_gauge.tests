import test_tabs { css }
import ../driver { laptop, open_at, open_in, row_text, scrub, select }

with test_tabs

test "the drawdown is the sum of each block's flow times its minutes" {
  // By 03:00, Millrace had 1.1 m³ for 165 minutes, Heron Flat 1.2 for 160, and Willow 1.3 for 155.
  tab = open_at(3, 0)
  expect tab.texts(css(".ledger dt")) == ["Millrace", "Heron Flat", "Willow", "Drawn, m³"]
  expect tab.texts(css(".ledger dd")) == ["181.5", "192.0", "201.5", "575.0"]
  expect tab.texts(css(".pond .level")) == ["375.0 m³"]
  expect (tab.attribute(css(".tank .water"), "style") else "").contains("height: 39.47")
  expect tab.is_visible("At 2.5 m³/min, it's dry by 05:30")
}

test "the pond stays full until the first valve opens" {
  tab = open_at(23, 49)
  expect tab.is_visible("The pump is off") and tab.texts(css(".pond .level")) == ["950.0 m³"]
  scrub(tab, 23, 52)
  expect tab.is_visible("At 1.1 m³/min, it lasts the night")
  expect tab.attribute(css(".tank path"), "d") == "M0 0H0V-9500H171V-9489H172V-9478H173V0Z"
}

test "the level is marked as low once the pond is under a fifth full" {
  tab = open_in(laptop, 4, 16)
  expect tab.texts(css(".pond:not(.low) .level")) == ["191.7 m³"]
  scrub(tab, 4, 17)
  expect tab.texts(css(".pond.low .level")) == ["189.4 m³"]
}

test "once the pond is dry, the sprinklers get no more" {
  tab = open_at(7, 0)
  expect tab.is_visible("Ran dry at 05:40") and tab.texts(css(".pond .level")) == ["0.0 m³"]
  expect tab.texts(css(".ledger dd")) == ["346.2", "382.8", "221.0", "950.0"]
  expect row_text(tab, :heron_flat).contains("No water")
}

test "sprinklers that get none of the pond's last water aren't shown or credited as running" {
  // At 05:39 there's 0.8 m³ left, and Millrace takes it all.
  tab = open_at(5, 39)
  expect row_text(tab, :millrace).contains("Water on")
  expect row_text(tab, :heron_flat).contains("No water")

  // At 1.2 m³ a minute, 382.8 m³ is 5 h 19 of water.
  scrub(tab, 7, 0)
  select(tab, :heron_flat)
  expect tab.texts(css(".achievement"))
    == ["Sprinklers ran 5 h 19 on 382.8 m³, and saved the buds 3 h 19 of danger."]
}
