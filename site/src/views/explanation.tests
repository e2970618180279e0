import test_tabs { css }
import ../driver { clock_text, laptop, open_at, open_in, scrub, select, selected }

with test_tabs

test "each of the night's spells is put down to its own mishap" {
  tab = open_at(7, 0)
  for (spell, expected) in [
    ("Sun Trap cold spell from 04:50", "No protection · 1 h 40"),
    ("Quarry cold spell from 04:00", "No warm air aloft · 2 h 35"),
    ("Walnut cold spell from 02:25", "Late start · 1 h 45, Catching up · 5 min"),
    ("Fox Gully silent spell from 03:10", "Silent sensor · 3 h 35"),
    ("School cold spell from 04:25", "Breakdown · 40 min, Catching up · 10 min"),
    ("Cottage cold spell from 05:50", "Stopped early · 45 min"),
    ("Millrace cold spell from 02:40", "Breakdown · 30 min, Catching up · 5 min"),
    ("Millrace cold spell from 05:45", "Pond ran dry · 1 h 00"),
  ] {
    tab.click(spell)
    expect tab.texts(css(".findings b")).join(", ") == expected
  }
}

test "an explanation knows only what has happened by the clock" {
  tab = open_at(7, 0)
  tab.click("Walnut cold spell from 02:25")
  expect tab.is_visible("The fan started at 04:10, 1 h 45 too late.")
  expect tab.texts(css(".picker button")) == ["02:25–04:15 cold spell"]

  scrub(tab, 2, 40)
  expect tab.texts(css(".findings p")) == ["The buds are still waiting for the fan."]
  expect tab.texts(css(".picker button")) == ["02:25–now cold spell"]
  expect tab.texts(css(".explanation .events p"))
    == ["Walnut fan failed: flat battery.", "Tom “Walnut fan just clicks. Who has the jump leads?”"]

  scrub(tab, 2, 24)
  expect tab.count(css(".explanation")) == 0 and tab.count(css(".inspector .nothing-yet")) == 1
}

test "a spell that was picked stays picked when a later one begins" {
  tab = open_at(4, 0)
  tab.click("Millrace cold spell from 02:40")
  scrub(tab, 6, 0)
  expect tab.texts(css(".picker [aria-pressed=true]")) == ["02:40–03:15 cold spell"]
  tab.click("05:45–now cold spell")
  expect tab.texts(css(".findings b")) == ["Pond ran dry · 15 min"]
}

test "a starved fan and a silent sensor are explained with their readings" {
  tab = open_at(4, 45)
  select(tab, :quarry)
  expect tab.texts(css(".explanation h3")) == ["45 min in danger, down to −1.6° at 04:45"]
  expect tab.is_visible("The fan ran, but the air that it pulled down was 1.0° warmer at best.")
  select(tab, :fox_gully)
  expect tab.is_visible("1 h 35 unknown, and not counted as safe")
  expect tab.is_visible("It last read −1.8° at 03:05, a margin of +0.4°.")
}

test "a dry-pond spell says where the water went" {
  tab = open_at(6, 15)
  for spell in ["Heron Flat cold spell from 05:40", "Millrace cold spell from 05:45"] {
    tab.click(spell)
    expect tab.is_visible("Where the water went")
    expect tab.texts(css(".draws dt")) == ["Heron Flat", "Millrace", "Willow"]
    expect tab.texts(css(".draws dd")) == ["382.8 m³", "346.2 m³", "221.0 m³ wasted"]
  }
}

test "a dry-pond spell lists every block's valves" {
  tab = open_at(6, 15)
  for (spell, called_at, call) in [
    ("Heron Flat cold spell from 05:40", "05:40", "Pump's sucking air. The ice is going milky."),
    (
      "Millrace cold spell from 05:45",
      "05:42",
      "Millrace has stopped too. Wet buds, and no water.",
    ),
  ] {
    tab.click(spell)
    expect tab.texts(css(".explanation .events button"))
      == ["23:50", "00:20", "00:25", "02:35", "03:10", "03:15", "05:40", called_at]
    expect tab.texts(css(".explanation .events p")) == [
      "Millrace sprinklers started at 1.1 m³/min.",
      "Heron Flat sprinklers started at 1.2 m³/min.",
      "Willow sprinklers started at 1.3 m³/min: wrong valve.",
      "Millrace sprinklers failed: clogged filter.",
      "Millrace sprinklers started at 1.1 m³/min: filter cleared.",
      "Willow sprinklers stopped: mistake noticed.",
      "Pond ran dry.",
      "Marek “{call}”",
    ]
  }
}

test "a watered block's other spell has no amounts, and only its own events" {
  tab = open_at(6, 15)
  tab.click("Millrace cold spell from 02:40")
  expect not tab.is_visible("Where the water went") and tab.count(css(".draws")) == 0
  expect tab.texts(css(".explanation .events button")) == ["02:35", "02:38", "03:10"]
  expect tab.texts(css(".explanation .events b")) == ["Millrace", "Marek", "Millrace"]
}

test "an event's time takes the clock there" {
  tab = open_at(5, 0)
  tab.click(css(".explanation button", text: "02:45"))
  expect clock_text(tab) == "02:45"
}

test "going to an event from before a spell closes its explanation, and keeps its block" {
  tab = open_in(laptop, 7, 0)
  select(tab, :heron_flat)
  tab.click(css(".explanation button", text: "00:25"))
  expect clock_text(tab) == "00:25" and selected(tab) == :heron_flat
  expect tab.has_text(css(".inspector .nothing-yet"), "No cold or silent spell here as of 00:25.")
  scrub(tab, 7, 0)
  expect tab.texts(css(".explanation h3")) == ["1 h 05 in danger, down to −5.4° at 06:10"]
}
