// Which blocks to scout, and in what order.
import ./estate { Block }
import ./track { Track }

// `dose` is the cold that was measured below the limit, in tenths of a degree-minute.
pub data Stop { key block: Block, dose: Int, silent_minutes: Int }

// A silent block may have been freezing. So for the ranking, and for nothing else, each silent
// minute weighs as much as one spent half a degree below the limit.
const silent_minute_weight = 5

pub fn Stop.urgency(self) -> Int { @dose + silent_minute_weight * @silent_minutes }

fn stop_for(track: Track) -> Stop {
  Stop { block: track.block, dose: track.dose(), silent_minutes: track.minutes(:unknown) }
}

spec fn was_ever_in_doubt(track: Track) -> Bool {
  any sample in track.samples { sample.condition is not :safe | :near }
}

pub fn plan(tracks: [Track]) -> List<Stop> {
  // A block is left off only if it was known to be above its limit in every minute.
  claim every track in tracks {
    if was_ever_in_doubt(track) { result.has(stop_for(track)) }
  }

  claim result.size == tracks.count(was_ever_in_doubt)
  claim every i in 1..result.size { result[i - 1].urgency() >= result[i].urgency() }

  // No block waits behind one that had both less cold and no more silence.
  claim every later in 0..result.size {
    every earlier in 0..later {
      result[earlier].dose >= result[later].dose
        or result[earlier].silent_minutes > result[later].silent_minutes
    }
  }

  in_doubt = tracks.filter(track => track.has_been(:danger) or track.has_been(:unknown))
  in_doubt.map(stop_for).sorted_by(stop => -stop.urgency())
}
