import ../story/night
import ./clock { Minute, at, time_text }
import ./logbook { Logbook, Note, Switch }
import ./nights { reports }
import ./replay { replay }

const invented_night = night.invent()

fn behind_latest(block: Block, now: Minute, log: Logbook = invented_night) -> List<Text> {
  snapshot = replay(log, now)
  spell = spells.troubles(snapshot.track(block)).last() else panic("the block has had no spell")
  behind(snapshot, spell).map(event => "{time_text(event.at)} {event.source}")
}

test "a late start goes back to the fault, and has only what has happened so far" {
  expect behind_latest(:walnut, at(2, 30)) == ["01:35 Walnut", "01:37 Tom"]
  expect behind_latest(:walnut, at(7, 0))
    == ["01:35 Walnut", "01:37 Tom", "02:45 Inés", "04:10 Walnut", "04:11 Tom"]
}

test "the dry pond is behind a spell under sprinklers, but not one under a fan" {
  expect behind_latest(:millrace, at(6, 0)) == [
    "23:50 Millrace", "00:20 Heron Flat", "00:25 Willow", "02:35 Millrace", "03:10 Millrace",
    "03:15 Willow", "05:40 Pond", "05:42 Marek",
  ]
  expect behind_latest(:cottage, at(6, 0)) == ["05:44 Tom", "05:45 Cottage"]
}

test "a sensor isn't said to be back until it is" {
  expect behind_latest(:orchard, at(22, 49)) == ["22:30 Orchard"]
  expect behind_latest(:orchard, at(22, 50)) == ["22:30 Orchard", "22:50 Orchard", "22:50 Priya"]
}

test "a spell's events go back 30 minutes" {
  log = Logbook(readings: reports(:chapel, List.filled(60, some(50)) + [some(-30)]), notes: [
    Note { at: at(1, 29), block: :chapel, speaker: "Tom", words: "Chapel is cooling." },
    Note { at: at(1, 30), block: :chapel, speaker: "Priya", words: "There's frost on the grass." },
  ])
  expect spells.troubles(replay(log, at(2, 0)).track(:chapel)).map(spell => spell.from)
    == [Int(at(2, 0))]
  expect behind_latest(:chapel, at(2, 0), log: log) == ["01:30 Priya"]
}

test "a dry-pond spell adds only sprinkler switches, through the minute that the pond ran dry" {
  log = Logbook(
    readings: reports(:heron_flat, List.filled(30, some(-30))),
    switches: [
      Switch { at: at(21, 0), block: :millrace, change: :start(100) },
      Switch { at: at(21, 0), block: :heron_flat, change: :start(10) },
      Switch { at: at(21, 10), block: :walnut, change: :start(0) },
      Switch { at: at(21, 20), block: :walnut, change: :fault },
      Switch { at: at(22, 26), block: :willow, change: :fault },
      Switch { at: at(22, 27), block: :willow, change: :stop },
      Switch { at: at(22, 28), block: :millrace, change: :stop },
      Switch { at: at(22, 29), block: :heron_flat, change: :stop },
    ],
    notes: [Note { at: at(22, 0), block: :millrace, speaker: "Marek", words: "It's wide open." }],
  )
  expect behind_latest(:heron_flat, at(22, 25), log: log) == ["21:00 Heron Flat"]

  // Millrace takes all of the last water, so Heron Flat is dry before the log says that the pond
  // is.
  before: List<Text> = ["21:00 Millrace", "21:00 Heron Flat", "22:26 Willow"]
  expect behind_latest(:heron_flat, at(22, 26), log: log) == before
  expect behind_latest(:heron_flat, at(23, 0), log: log)
    == before + ["22:27 Willow", "22:27 Pond", "22:29 Heron Flat"]

  // Millrace's spell is a silent one, so the pond isn't among its causes.
  expect behind_latest(:millrace, at(23, 0), log: log)
    == ["21:00 Millrace", "21:00 Millrace", "22:00 Marek", "22:27 Pond", "22:28 Millrace"]
}
