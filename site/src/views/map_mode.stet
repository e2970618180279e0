// The map's switch between Now and Lowest, and all that it decides about a block.
import ../rules/buds { Condition }
import ../rules/clock { duration_text, time_text }
import ../rules/logbook { Reading }
import ../rules/lowest { Lowest }
import ../rules/track { Track }
import ../rules/units { degrees_text }

pub table Mode | label: Str {
  now          | "Now"
  lowest       | "Lowest"
}

pub data Look {
  reading: Reading?,
  condition: Condition,
  was_silent: Bool = false,  // This stripes a block whatever its color. An unknown one always is.
  detail: Text? = none,      // It's the block's tooltip, and ends what a screen reader says of it.
}

pub fn Mode.look(self, track: Track) -> Look {
  match self {
    :now => Look { reading: track.current().reading, condition: track.current().condition }
    :lowest => {
      low = lowest.so_far(track)
      Look {
        reading: low.reading,
        condition: low.condition,
        was_silent: low.was_silent,
        detail: lowest_text(low, track),
      }
    }
  }
}

fn lowest_text(low: Lowest, track: Track) -> Text {
  reading = low.reading else return "No reading yet"
  figure = "Lowest {degrees_text(reading.buds)} at {time_text(reading.at)}"
  if not low.was_silent { return figure }
  "{figure}, but silent for {duration_text(track.minutes(:unknown))}"
}
