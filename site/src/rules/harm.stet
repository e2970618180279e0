// How much of a block's place on the route is due to each cause, and which cause its stop names.
import ./causes { Cause }
import ./route { silent_minute_weight }
import ./track { Track }

// What one cause has done over all of a block's spells. `weight` is in tenths of a degree-minute.
pub data Harm { cause: Cause, weight: Int, minutes: Int, began_at: Int }

fn minute_weight(track: Track, minute: Int) -> Int {
  reading = track.samples[minute].reading else return silent_minute_weight
  max(0, -track.block.stage.margin(reading.buds))
}

// The present minute adds nothing, so a cause that has only just begun has no weight or minutes.
fn done_by(cause: Cause, track: Track, blamed: [Cause?]) -> Harm? {
  var harm = Harm { cause, weight: 0, minutes: 0, began_at: try blamed.find(some(cause)) }
  for minute in 0..track.now() {
    if blamed[minute] != cause { continue }
    harm.weight += minute_weight(track, minute)
    harm.minutes += 1
  }

  harm
}

pub fn so_far(track: Track) -> List<Harm> {
  blamed = causes.by_minute(track)
  Cause.all.filter_map(cause => done_by(cause, track, blamed))
}

// It's none only for a block that isn't on the route.
pub fn main_cause(track: Track) -> Cause? {
  so_far(track).max_by(harm => (harm.weight, harm.minutes, -harm.began_at))?.cause
}
