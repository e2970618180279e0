import test_tabs { BrowserTab, css }
import ../driver { laptop, open_at, open_in, row_text, scrub, scrub_to, select, selected }
import ../whole_night/mishaps

with test_tabs

test "a row measures its block against its own limit" {
  tab = open_at(4, 45)
  expect row_text(tab, :quarry)
    == "Shoots −1.1° | −1.6° | −0.5° | +1.0° | Fan on | 45 min | – | 15 min"
  expect row_text(tab, :school)
    == "First leaf −1.7° | −3.5° | −1.8° | +5.7° | Fault | 20 min | – | 1 h 40"
  expect row_text(tab, :sink) == "Dormant −9.4° | −4.7° | +4.7° | +5.6° | None | – | – | –"
  expect tab.texts(css("tr.is-danger .name b")) == ["A4", "B4"]

  // Ridge and Sun Trap have even less inversion, but no fan to let down.
  expect tab.texts(css(".inversion.weak")) == ["+1.0°"]
}

test "a silent sensor's row shows no old figures" {
  tab = open_at(3, 9)
  expect tab.count(css("tr.is-unknown")) == 0
  scrub(tab, 3, 11)
  expect tab.texts(css("tr.is-unknown .name b")) == ["B3"]
  expect row_text(tab, :fox_gully) == "Bud burst −2.2° | ? | Silent | ? | None | – | 1 min | –"
}

test "sorting by margin and by temperature put different blocks after the silent one" {
  tab = open_at(4, 45)
  tab.click("Margin")
  expect tab.texts(css(".name b"))[..3] == ["B3", "B4", "A4"]
  tab.click("Buds")
  expect tab.texts(css(".name b"))[..3] == ["B3", "C4", "C3"]
}

test "a silent block isn't sorted as if it had the most margin" {
  tab = open_at(4, 45)
  tab.click("Margin")
  expect tab.texts(css(".name b")).last() == "C3"
}

fn tenths_in(cell: Str) -> Int? {
  cell.replace("−", "-").replace(".", "").replace("°", "").to_int()
}

test "in either direction, the rows run from the silent through the coldest to the warmest" {
  set_time_limit(120s)
  tab = open_at(21, 0)
  for silence in mishaps.all.filter(mishap => mishap.is_silence()) {
    for now in silence.from..silence.until by 53 {
      scrub_to(tab, now)
      for (header, cells) in [("Buds", ".blocks td strong"), ("Margin", ".margin")] {
        tab.click(header)
        rising = tab.texts(css(cells)).map(cell => tenths_in(cell))
        known = rising.filter_map(figure => figure)
        expect rising[0] is none and known.size == 13 and known == known.sorted()
        tab.click(header)
        expect tab.texts(css(cells)).map(cell => tenths_in(cell)) == rising.reversed()
      }
    }
  }
}

fn row_order(tab: BrowserTab) -> List<Block> {
  tab.texts(css(".name b")).filter_map(code => Block.all.first_where(block => block.code == code))
}

test "a second click on Danger or Saved puts the longest time first" {
  tab = open_in(laptop, 7, 0)
  tab.click("Danger")
  tab.click("Danger")
  expect row_order(tab) == [
    :quarry, :walnut, :sun_trap, :millrace, :chapel, :heron_flat, :school, :cottage, :ridge,
    :long_acre, :fox_gully, :orchard, :willow, :sink,
  ]

  tab.click("Saved")
  tab.click("Saved")
  expect row_order(tab)[..7]
    == [:long_acre, :heron_flat, :school, :millrace, :cottage, :walnut, :quarry]
  expect tab.texts(css("tr[data-block] > :last-child"))[..7]
    == ["3 h 20", "3 h 19", "3 h 05", "3 h 00", "2 h 55", "2 h 25", "15 min"]
}

test "a small phone shows the whole of a row's equipment" {
  tab = open_at(6, 0)
  tab.resize(360, 740)
  machine = tab.bounding_box(css("tr[data-block=millrace] .machine"))
  panel = tab.bounding_box(css(".blocks"))
  expect machine.x + machine.width <= panel.x + panel.width
}

test "a spell is drawn at its time, and a click on it or on its row selects it" {
  // Quarry's spell starts 7 hours into the 10, and has lasted 45 of the night's 600 minutes.
  tab = open_at(4, 45)
  style = tab.attribute(css("tr[data-block=quarry] .spell.is-danger"), "style") else ""
  expect style.contains("left: 70%") and style.contains("width: 7.5%")
  tab.click("Quarry cold spell from 04:00")
  expect selected(tab) == :quarry
  select(tab, :walnut)
  expect tab.name_of(css(".strip [aria-pressed=true]")) == "Walnut cold spell from 02:25"
}
