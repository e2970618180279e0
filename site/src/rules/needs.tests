import ./clock { Minute, at }
import ./logbook { Logbook, Reading }
import ./nights { reports }
import ./replay { replay }

fn need_at(now: Minute, readings: [Reading], forecast: Forecast = 0) -> Need {
  of(replay(Logbook(readings: readings), now).track(readings[0].block), forecast)
}

fn spans(need: Need) -> List<(Int, Int)> { need.runs.map(run => (run.from, run.until)) }

// Millrace's limit is −1.7°, so −0.7° needs protection and −0.6° doesn't.
fn millrace_with_dips(dips: [Int]) -> Need {
  air: List<Int?> = List.filled_by(121, report => some(if dips.has(report * 5) { -7 } else { -6 }))
  need_at(600, reports(:millrace, air))
}

test "the gap in a run is watered too" {
  joined = millrace_with_dips([at(1, 0), at(2, 0)])
  expect spans(joined) == [(at(1, 0), at(2, 5))] and joined.water == 715

  apart = millrace_with_dips([at(1, 0), at(2, 5)])
  expect spans(apart) == [(at(1, 0), at(1, 5)), (at(2, 5), at(2, 10))] and apart.water == 110
}

test "each sprinkler block has its own flow, and no other block needs water" {
  for block in Block.all {
    expect (need_at(5, reports(block, [-100])).water > 0) == (block.equipment == :sprinklers)
  }

  watered: List<Block> = [:millrace, :heron_flat, :willow]
  expect watered.map(block => need_at(5, reports(block, [-100])).water) == [55, 60, 65]
}

// Walnut's limit is −1.1°.
test "it goes by the open air and the forecast, however warm the buds were kept" {
  readings = reports(:walnut, [50, 20, 10], lift: 30)
  expect spans(need_at(15, readings)) == [(5, 15)] and need_at(15, readings).stake == 5 * 9
  expect need_at(15, readings, forecast: -5).stake == 5 * 4 + 5 * 14
  expect spans(need_at(15, readings, forecast: 10)) == [(10, 15)]
  expect spans(need_at(15, readings, forecast: 20)).is_empty()
}

test "a silent minute needs protection and weighs half a degree, whatever the forecast" {
  need = need_at(15, reports(:walnut, [90, none, 90]), forecast: 40)
  expect spans(need) == [(5, 10)] and (need.stake, need.silent_minutes) == (25, 5)
  expect not need.does_fan_help and not need.is_fan_enough
}

test "the minute on the clock hasn't passed, so it needs nothing yet" {
  readings = reports(:walnut, [90, -50])
  expect spans(need_at(0, readings)).is_empty() and spans(need_at(5, readings)).is_empty()
  expect spans(need_at(6, readings)) == [(5, 6)] and need_at(6, readings).stake == 39
}

test "a fan helps if there's warm air in a run's gap, and not if it's only outside the run" {
  for (warm_at, helps) in [(0, false), (10, true), (20, false)] {
    readings = reports(:walnut, [90, -20, 90, -20, 90], inversion: 14)
      .map(reading => if reading.at == warm_at {
        Reading { ..reading, aloft: 150 }
      } else {
        reading
      })

    expect need_at(25, readings).does_fan_help == helps
  }
}

test "a fan is enough only if it's enough in every run" {
  mild: List<Int?> = List.filled(12, some(90))
  for (second_dip, is_enough) in [(-30, true), (-31, false)] {
    need = need_at(70, reports(:walnut, [some(-20)] + mild + [some(second_dip)], inversion: 41))
    expect need.runs.size == 2 and need.is_fan_enough == is_enough
  }
}
