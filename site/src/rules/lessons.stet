// What to do differently tonight, going by what has gone wrong so far.
import ./buds { near_margin }
import ./causes { Finding }
import ./clock { duration_text }
import ./estate { Block }
import ./replay { Snapshot }
import ./route
import ./track { Track }
import ./units { degrees_text, water_text }

pub data Lesson { block: Block, advice: Text, cost: Text }

// Wasted water comes first, since every watered block pays for it. The rest follow the route.
pub fn so_far(snapshot: Snapshot) -> List<Lesson> {
  waste = Block.all.filter_map(block => from_waste(snapshot, block))
  waste + route.so_far(snapshot.tracks).flat_map(stop => from_spells(snapshot.track(stop.block)))
}

// It goes by the open air, so keeping the buds warm never makes water a waste.
spec fn is_waste(track: Track, water: Int) -> Bool {
  water != 0 and every sample in track.samples {
    sample.reading is some(known) and known.open >= track.block.stage.limit + 40
  }
}

// Sprinklers rightly start early, so it's waste only with this much margin throughout.
const ample_margin = 40

pub fn is_water_wasted(snapshot: Snapshot, block: Block) -> Bool {
  claim result == is_waste(snapshot.track(block), snapshot.water.pond.sprinkled_on(block))

  track = snapshot.track(block)
  snapshot.water.pond.sprinkled_on(block) != 0 and track.samples.all(sample => {
    sample.reading is some(reading) and track.block.stage.margin(reading.open) >= ample_margin
  })
}

fn from_waste(snapshot: Snapshot, block: Block) -> Lesson? {
  claim (result is not none)
    == is_waste(snapshot.track(block), snapshot.water.pond.sprinkled_on(block))

  if not is_water_wasted(snapshot, block) { return none }
  Lesson {
    block,
    advice: "Tag this valve and keep it shut. These buds bear {degrees_text(block.stage.limit)}.",
    cost: "{water_text(snapshot.water.pond.sprinkled_on(block))} of water wasted",
  }
}

fn from_spells(track: Track) -> List<Lesson> {
  var lessons = List<Lesson>()
  for cause, findings in causes.so_far(track).group_by(finding => finding.cause) {
    advice = advice_for(track, findings[0]) else continue
    minutes = findings.sum(finding => finding.minutes(track.now()))
    lessons.push(Lesson {
      block: track.block,
      advice,
      cost: "{cause.label}, {duration_text(minutes)}",
    })
  }

  lessons
}

fn advice_for(track: Track, finding: Finding) -> Text? {
  block = track.block
  machine = block.equipment.name
  trigger = degrees_text(block.stage.limit + near_margin)
  has_warm_air =
    track.samples[finding.from].reading is some(first) and not first.has_weak_inversion()
  match finding.cause {
    :unprotected if has_warm_air => "Bring in a portable fan. There was warmer air overhead."
    :unprotected => "Set out frost candles. A fan would find no warm air here."
    :late_start => "Test the {machine} by day, and start when the buds reach {trigger}."
    :breakdown if block.equipment == :fan => "Fuel and service the fan before dusk."
    :breakdown => "Flush the line and its filter before dusk."
    :stopped_early => "Run the {machine} until the open air is above {trigger}."
    :dry_pond => "Refill the pond, and budget it to last past sunrise."
    :weak_inversion => "Use frost candles here. The fan has no warm air to pull down."
    :outmatched => "Back up the {machine} with frost candles."
    :silence => "Check the sensor, and send someone if it goes quiet."
    :catching_up => none
  }
}
