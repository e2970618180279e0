// The invented night, as the logbook that the page replays.
import ../rules/clock { night_minutes }
import ../rules/logbook { Logbook }
import ../rules/replay { replay }
import ./script
import ./weather

pub fn invent() -> Logbook {
  // The weather has to know when equipment really ran, which depends on how long the pond lasts.
  rehearsal = replay(Logbook(switches: script.switches), night_minutes)
  readings = rehearsal.tracks.flat_map(track => weather.readings(track, script.outages))
  Logbook(readings: readings, switches: script.switches, notes: script.notes)
}
