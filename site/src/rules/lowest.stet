// The coldest that a block's buds are known to have been, from dusk through the present minute.
import ./buds { Condition }
import ./logbook { Reading }
import ./track { Track, coldest }

// There's no reading until the sensor has first reported.
pub data Lowest { reading: Reading?, condition: Condition, was_silent: Bool }

pub fn so_far(track: Track) -> Lowest {
  reading = coldest(track.samples)
  was_silent = track.has_been(:unknown)
  judged = track.block.stage.judge(reading?.buds)

  // The buds may have been colder during a silence, so no reading can show that they stayed safe.
  Lowest {
    reading,
    condition: if was_silent and judged == :safe { :unknown } else { judged },
    was_silent,
  }
}
