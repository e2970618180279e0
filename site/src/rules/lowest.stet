// The coldest that a block's buds are known to have been, from dusk through the present minute.
import ./buds { Condition }
import ./clock { Minute }
import ./estate { Block }
import ./logbook { Logbook, Reading }
import ./replay { replay }
import ./sensors { covers }
import ./track { Track, coldest }

// There's no reading until the sensor has first reported.
pub data Lowest { reading: Reading?, condition: Condition, was_silent: Bool }

pub fn so_far(track: Track) -> Lowest {
  reading = coldest(track.samples)
  was_silent = track.has_been(:unknown)
  judged = track.block.stage.judge(reading?.buds)

  // The buds may have been colder during a silence, so no reading can show that they stayed safe.
  Lowest {
    reading,
    condition: if was_silent and judged == :safe { :unknown } else { judged },
    was_silent,
  }
}

// The block's reading that stands at a minute. Of two from the same minute, that's the last filed.
spec fn heard(log: Logbook, block: Block, minute: Int) -> Reading? {
  log.readings.last_where(reading => covers(reading, block, minute))
}

spec fn has_what_was_heard(track: Track, log: Logbook) -> Bool {
  every minute, sample in track.samples { sample.reading == heard(log, track.block, minute) }
}

// Cutting the logbook off at `now` changes no reading that stood by then.
proof fn replay_has_what_was_heard(log: Logbook, now: Minute, block: Block) {
  claim has_what_was_heard(replay(log, now).track(block), log)

  prove every minute in 0..=now {
    heard(log.until(now), block, minute) == heard(log, block, minute)
  }
}

// It's a reading that has stood by `now`. None that has is colder, or as cold and earlier.
pub proof fn is_first_of_coldest(log: Logbook, now: Minute, block: Block) {
  spec shown = so_far(replay(log, now).track(block)).reading
  claim if shown is some(low) {
    low.at <= now and any minute in 0..=now { heard(log, block, minute) == low }
  }

  claim every minute in 0..=now {
    if heard(log, block, minute) is some(other) {
      shown is some(low)
        and (low.buds < other.buds or (low.buds == other.buds and low.at <= other.at))
    }
  }

  replay_has_what_was_heard(log, now, block)
}

// It's judged against the block's own limit, and is safe only if every minute was heard.
pub proof fn is_judged_by_limit(log: Logbook, now: Minute, block: Block) {
  spec shown = so_far(replay(log, now).track(block))
  spec limit = block.stage.limit
  claim shown.was_silent == any minute in 0..=now { heard(log, block, minute) is none }
  claim (shown.condition == :danger) == (shown.reading is some(low) and low.buds <= limit)
  claim (shown.condition == :near)
    == (shown.reading is some(low) and limit < low.buds <= limit + 10)
  claim (shown.condition == :safe)
    == (not shown.was_silent and shown.reading is some(low) and low.buds > limit + 10)

  replay_has_what_was_heard(log, now, block)
}

// The scouts are never told that a block came through if its row has shown anything but safe, and
// they're told that it was frosted just if its row has shown danger.
pub proof fn agrees_with_row(log: Logbook, now: Minute, block: Block) {
  spec track = replay(log, now).track(block)
  claim (so_far(track).condition == :safe) == track.samples.all(sample => sample.condition == :safe)
  claim (so_far(track).condition == :danger)
    == track.samples.any(sample => sample.condition == :danger)
}

// As the clock runs forward, a block's lowest never rises, and its danger stays.
pub proof fn never_rises(log: Logbook, earlier: Minute, later: Minute, block: Block) {
  require earlier <= later

  spec before = so_far(replay(log, earlier).track(block))
  spec after = so_far(replay(log, later).track(block))
  claim if before.reading is some(was) { after.reading is some(low) and low.buds <= was.buds }
  claim if before.condition == :danger { after.condition == :danger }

  is_first_of_coldest(log, earlier, block)
  is_first_of_coldest(log, later, block)
}
