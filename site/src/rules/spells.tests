import ./clock { Minute }
import ./logbook { Logbook }
import ./nights { reports }
import ./replay { replay }

fn walnut_at(now: Minute) -> Track {
  replay(Logbook(readings: reports(:walnut, [9, -12, -15, none, -13, 9])), now).track(:walnut)
}

test "silence splits a cold spell, and isn't part of either half" {
  expect troubles(walnut_at(27)).map(spell => (spell.condition, spell.from, spell.until))
    == [(Condition.danger, 5, 15), (Condition.unknown, 15, 20), (Condition.danger, 20, 25)]
}

test "a spell that's going on is measured up to the clock" {
  for (now, minutes, is_ongoing) in [
    (5, 0, true), (14, 9, true), (15, 10, false), (19, 10, false),
  ] {
    spell = troubles(walnut_at(now))[0]
    expect (spell.minutes(now), spell.is_ongoing(now)) == (minutes, is_ongoing)
  }
}

expect troubles(walnut_at(4)).is_empty()
