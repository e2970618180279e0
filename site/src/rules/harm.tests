import ../story/night
import ./clock { Minute, at }
import ./logbook { Logbook }
import ./nights { reports }
import ./replay { replay }

// Each cause, with its weight and its minutes.
fn shares(track: Track) -> Text {
  so_far(track).map(harm => "{harm.cause.name} {harm.weight} in {harm.minutes}").join(", ")
}

// Chapel has no equipment, and its limit is −2.2°.
fn chapel(buds: [Int?], now: Minute) -> Track {
  replay(Logbook(readings: reports(:chapel, buds)), now).track(:chapel)
}

test "the dry pond overtakes Millrace's breakdown at 06:01, in half as many minutes" {
  log = night.invent()
  before = replay(log, at(6, 0)).track(:millrace)
  expect shares(before) == "breakdown 385 in 30, dry_pond 365 in 15, catching_up 95 in 5"
  expect main_cause(before) == :breakdown

  after = replay(log, at(6, 1)).track(:millrace)
  expect shares(after) == "breakdown 385 in 30, dry_pond 399 in 16, catching_up 95 in 5"
  expect main_cause(after) == :dry_pond
}

test "a tie goes to the cause with more minutes, and a later spell adds to its cause" {
  buds: List<Int?> = [-32, 50, none, none, 50, -23, 50]
  expect shares(chapel(buds, 20)) == "unprotected 50 in 5, silence 50 in 10"
  expect main_cause(chapel(buds, 20)) == :silence
  expect shares(chapel(buds, 30)) == "unprotected 55 in 10, silence 50 in 10"
  expect main_cause(chapel(buds, 30)) == :unprotected
}

test "a tie in both weight and minutes goes to the cause that came first" {
  expect main_cause(chapel([-27, none, 50], 10)) == :unprotected
  expect main_cause(chapel([none, -27, 50], 10)) == :silence

  // The present minute hasn't passed, so it doesn't break the tie.
  expect main_cause(chapel([none, -27, -27], 10)) == :silence
}

test "a cause that has only just begun takes part, with no weight and no minutes" {
  expect main_cause(chapel([50, -40], 4)) is none
  expect shares(chapel([50, -40], 5)) == "unprotected 0 in 0"
  expect main_cause(chapel([50, -40], 5)) == :unprotected
}

test "minutes exactly at the limit weigh less than one silent minute" {
  expect shares(chapel([-22, -22], 10)) == "unprotected 0 in 10, silence 0 in 0"
  expect main_cause(chapel([-22, -22], 10)) == :unprotected
  expect main_cause(chapel([-22, -22], 11)) == :silence
}
