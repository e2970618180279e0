import test_tabs { BrowserTab, css }
import ../driver { open_at, select }

with test_tabs

fn line(tab: BrowserTab, name: Str) -> Text {
  tab.attribute(css(".chart path.{name}"), "d") else ""
}

test "each line of the chart ends on the figure that the row shows" {
  // At 04:45, minute 465, Quarry's buds are at −1.6°, and it has 1.0° of inversion.
  tab = open_at(4, 45)
  select(tab, :quarry)
  expect line(tab, "buds").ends_with("L465 16")
  expect line(tab, "open").ends_with("L465 19") and line(tab, "aloft").ends_with("L465 9")
  expect line(tab, "limit") == "M0 11H600"
  expect tab.attribute(css(".band"), "x") == "420" and tab.attribute(css(".band"), "width") == "45"
}

test "the chart leaves a gap where the sensor was silent" {
  tab = open_at(23, 0)
  select(tab, :orchard)
  pieces = line(tab, "buds").split('M').list().map(piece => Text(piece))
  expect pieces.size == 3 and pieces[1].contains("L89 ") and pieces[2].starts_with("110 ")
}

test "the chart shows when the equipment ran, and when it was down" {
  tab = open_at(6, 0)
  select(tab, :millrace)
  expect line(tab, "running") == "M0 0H170V-1H335V0H370V-1H520V0H540V0Z"
  expect line(tab, "down") == "M0 0H335V-1H370V0H520V-1H540V0Z"
}

test "it says what the equipment achieved" {
  tab = open_at(4, 0)
  expect tab.is_visible("Fan not run so far.")
  select(tab, :heron_flat)
  expect tab.is_visible("Sprinklers ran 3 h 40 on 264.0 m³, and saved the buds 1 h 40 of danger.")
  select(tab, :willow)
  expect tab.is_visible("Sprinklers ran 2 h 50 on 221.0 m³, with no danger averted so far.")
  select(tab, :ridge)
  expect tab.is_visible("This block has no fan or sprinklers.")
}
