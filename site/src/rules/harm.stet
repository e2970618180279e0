// How much of a block's place on the route is due to each cause, and which cause its stop names.
import ./causes { Cause }
import ./clock { Minute }
import ./estate { Block }
import ./logbook { Logbook }
import ./replay { is_judged_by_latest_reading, replay }
import ./route { silent_minute_weight }
import ./track { Track }

// What one cause has done over all of a block's spells. `weight` is in tenths of a degree-minute.
pub data Harm { cause: Cause, weight: Int, minutes: Int, began_at: Int }

fn minute_weight(track: Track, minute: Int) -> Int {
  reading = track.samples[minute].reading else return silent_minute_weight
  max(0, -track.block.stage.margin(reading.buds))
}

// The present minute adds nothing, so a cause that has only just begun has no weight or minutes.
fn done_by(cause: Cause, track: Track, blamed: [Cause?]) -> Harm? {
  proved require blamed.size == track.samples.size
  claim (result is none) == not blamed.has(some(cause))
  claim if result is some(harm) { harm.cause == cause and is_true_of(harm, track, blamed) }
  claim (result?.weight else 0) == weight_of(cause, track, blamed)

  var harm = Harm { cause, weight: 0, minutes: 0, began_at: try blamed.find(some(cause)) }
  for minute in 0..track.now() {
    if blamed[minute] != cause { continue }
    harm.weight += minute_weight(track, minute)
    harm.minutes += 1
  }

  harm
}

// The claims weigh a cause with these, which share no arithmetic with the code above.
spec fn weight_at(minute: Int, cause: Cause, track: Track, blamed: [Cause?]) -> Int {
  if blamed.get(minute) != some(some(cause)) { return 0 }
  reading = track.samples.get(minute)?.reading else return 5
  max(0, track.block.stage.limit - reading.buds)
}

spec fn weight_of(cause: Cause, track: Track, blamed: [Cause?]) -> Int {
  range_list(0, track.now()).sum(minute => weight_at(minute, cause, track, blamed))
}

spec fn minutes_of(cause: Cause, track: Track, blamed: [Cause?]) -> Int {
  range_list(0, track.now()).count(minute => blamed.get(minute) == some(some(cause)))
}

spec fn is_true_of(harm: Harm, track: Track, blamed: [Cause?]) -> Bool {
  harm.weight == weight_of(harm.cause, track, blamed)
    and harm.minutes == minutes_of(harm.cause, track, blamed)
    and blamed.find(some(harm.cause)) == harm.began_at
}

spec fn outranks(cause: Cause, other: Cause, track: Track, blamed: [Cause?]) -> Bool {
  more_weight = weight_of(cause, track, blamed) - weight_of(other, track, blamed)
  more_minutes = minutes_of(cause, track, blamed) - minutes_of(other, track, blamed)
  if more_weight != 0 { return more_weight > 0 }
  if more_minutes != 0 { return more_minutes > 0 }
  blamed.find(some(cause)) is some(first) and not blamed[..first].has(some(other))
}

pub fn so_far(track: Track) -> List<Harm> {
  claim every harm in result { is_true_of(harm, track, causes.by_minute(track)) }
  claim every cause: Cause {
    result.any(harm => harm.cause == cause) == causes.by_minute(track).has(some(cause))
  }

  claim result.sum(harm => harm.weight)
    == Cause.all.sum(cause => weight_of(cause, track, causes.by_minute(track)))

  blamed = causes.by_minute(track)
  var found = List<Harm>()
  for index, cause in Cause.all {
    invariant found.sum(harm => harm.weight)
      == Cause.all[..index].sum(done => weight_of(done, track, blamed))
    invariant every done in Cause.all[..index] {
      if blamed.has(some(done)) { found.any(harm => harm.cause == done) }
    }

    if done_by(cause, track, blamed) is some(harm) { found.push(harm) }
  }

  found
}

// It's none only for a block that isn't on the route.
pub fn main_cause(track: Track) -> Cause? {
  spec blamed = causes.by_minute(track)
  claim if result is some(named) { blamed.has(some(named)) }
  claim every other: Cause {
    if blamed.has(some(other)) {
      result is some(named) and (named == other or outranks(named, other, track, blamed))
    }
  }

  so_far(track).max_by(harm => (harm.weight, harm.minutes, -harm.began_at))?.cause
}

// Every stop names a cause, and its causes' weights add up to just the weight that ranks it.
pub proof fn accounts_for_route(log: Logbook, now: Minute, block: Block) {
  require route.so_far(replay(log, now).tracks) returns _
  require main_cause(replay(log, now).track(block)) returns _

  spec track = replay(log, now).track(block)
  claim every stop in route.so_far(replay(log, now).tracks) {
    if stop.block == block {
      main_cause(track) is not none and so_far(track).sum(harm => harm.weight) == stop.urgency()
    }
  }

  weights_add_up(track, replay(log, now).past)
}

proof fn weights_add_up(track: Track, past: Logbook) {
  require is_judged_by_latest_reading(track, past)
  require so_far(track) returns _
  claim so_far(track).sum(harm => harm.weight) == track.cold() + 5 * track.minutes(:unknown)

  // Adding up cause by cause comes to the same as adding up minute by minute.
  spec blamed = causes.by_minute(track)
  sum_by_rows_or_columns(
    Cause.all,
    range_list(0, track.now()),
    (cause, minute) => weight_at(minute, cause, track, blamed),
    cause => weight_of(cause, track, blamed),
    minute => minute_weight(track, minute),
  )

  spec minutes = range_list(0, track.now())
  spec silent = minutes.count(minute => track.samples[minute].reading is none)
  spec cold = minutes.sum(minute => {
    if track.samples[minute].reading is none { 0 } else { minute_weight(track, minute) }
  })

  prove track.cold() == cold
  prove track.minutes(:unknown) == silent
  prove minutes.sum(minute => minute_weight(track, minute)) == cold + 5 * silent
}
