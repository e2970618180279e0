import test_tabs { css }
import ../driver { laptop, notebook_tab, open_at, open_in, scrub, selected }

with test_tabs

test "the log has the newest event first, and none from after the clock" {
  tab = open_at(23, 50)
  expect tab.texts(css(".notebook .events button"))
    == ["23:50", "23:48", "22:50", "22:50", "22:30", "22:15", "21:00"]
  expect tab.texts(css(".notebook .events p"))[0] == "Millrace sprinklers started at 1.1 m³/min."
}

test "the log marks the faults and the pond running dry" {
  tab = open_at(7, 0)
  expect tab.texts(css(".notebook .kind-fault button")) == ["04:20", "02:35", "01:35"]
  expect tab.texts(css(".notebook .kind-dry_pond p")) == ["Pond ran dry."]
}

test "lessons appear as things go wrong, and lead to their blocks" {
  tab = open_at(22, 0)
  tab.click("For tonight (0)")
  expect tab.is_visible("Nothing has gone wrong yet.")

  scrub(tab, 2, 30)
  expect tab.texts(css(".lesson small"))
    == ["162.5 m³ of water wasted", "Silent sensor, 20 min", "Late start, 5 min"]
  expect tab.is_visible("Test the fan by day, and start when the buds reach −0.1°.")
  tab.click(css(".lesson b", text: "Willow"))
  expect selected(tab) == :willow
}

test "wasted water is the first lesson, and the rest follow the route" {
  tab = open_in(laptop, 7, 0)
  tab.click(notebook_tab("For tonight"))
  (blocks, advice) = (tab.texts(css(".lesson b")), tab.texts(css(".lesson span")))
  expect List.filled_by(8, index => "{blocks[index]}: {advice[index]}") == [
    "Willow: Tag this valve and keep it shut. These buds bear −9.4°.",
    "Millrace: Flush the line and its filter before dusk.",
    "Millrace: Refill the pond, and budget it to last past sunrise.",
    "Heron Flat: Refill the pond, and budget it to last past sunrise.",
    "Fox Gully: Check the sensor, and send someone if it goes quiet.",
    "Quarry: Use frost candles here. The fan has no warm air to pull down.",
    "School: Fuel and service the fan before dusk.",
    "Cottage: Run the fan until the open air is above −1.2°.",
  ]
}

test "a fan is advised only where there was warm air for it" {
  tab = open_at(7, 0)
  tab.click("For tonight (12)")
  expect tab.texts(css(".lesson b"))[9..11] == ["Sun Trap", "Chapel"]
  expect tab.texts(css(".lesson span"))[9..11] == [
    "Set out frost candles. A fan would find no warm air here.",
    "Bring in a portable fan. There was warmer air overhead.",
  ]
}
