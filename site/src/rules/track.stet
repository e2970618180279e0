// One block's night so far, minute by minute, and the totals that follow from it.
import ./buds { Condition }
import ./equipment { Activity }
import ./estate { Block }
import ./logbook { Reading }

pub data Sample { reading: Reading?, condition: Condition, activity: Activity }

// There's a sample for every minute since the night began, and the last is the present one.
pub data Track { key block: Block, samples: List<Sample> } where samples.size > 0

pub fn Track.now(self) -> Int { @samples.size - 1 }

pub fn Track.current(self) -> Sample {
  claim @samples.last() == result

  @samples[@now()]
}

// The present minute has only just begun, so it adds no time to any total.
pub fn Track.elapsed(self) -> [Sample] { @samples[..@now()] }

pub fn Track.minutes(self, condition: Condition) -> Int {
  @elapsed().count(sample => sample.condition == condition)
}

// Each minute is counted once, so unknown time can't also be counted as safe.
pub proof fn minutes_add_up(track: Track) {
  claim track.now()
    == track.minutes(:danger)
      + track.minutes(:near)
      + track.minutes(:unknown)
      + track.minutes(:safe)
}

pub fn Track.has_been(self, condition: Condition) -> Bool {
  @samples.any(sample => sample.condition == condition)
}

// The first of the coldest readings among the buds.
pub fn coldest(samples: [Sample]) -> Reading? {
  claim if result is some(low) { samples.any(sample => sample.reading == low) }
  claim every sample in samples {
    if sample.reading is some(other) { result is some(low) and low.buds <= other.buds }
  }

  claim if result is some(low) {
    samples.first_where(sample => sample.reading?.buds == low.buds)?.reading == low
  }

  samples.filter_map(sample => sample.reading).min_by(reading => reading.buds)
}

// How far the buds were below their limit, added up over time, in tenths of a degree-minute.
pub fn Track.cold(self) -> Int {
  @elapsed().sum(sample => {
    reading = sample.reading else return 0
    max(0, -@block.stage.margin(reading.buds))
  })
}

// Whether the equipment was keeping the buds above a limit that the open air had fallen to.
pub fn Track.is_saved(self, sample: Sample) -> Bool {
  reading = sample.reading else return false
  sample.activity == :running and reading.open <= @block.stage.limit < reading.buds
}

pub fn Track.saved_minutes(self) -> Int { @elapsed().count(sample => @is_saved(sample)) }

pub fn Track.running_minutes(self) -> Int {
  @elapsed().count(sample => sample.activity == :running)
}

pub fn Track.first_ran_at(self) -> Int? {
  @samples.find_where(sample => sample.activity == :running)
}
