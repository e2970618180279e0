// Estimates the air between the sensors. Cold air sinks, so its temperature goes mostly by height.
import ../rules/replay { Snapshot }
import ../story/land

// A straight line from height to degrees.
pub data Profile { at_pond: F64, per_meter: F64 }

pub fn Profile.degrees(self, height: F64) -> F64 { @at_pond + @per_meter * height }

data Probe { height: F64, degrees: F64 }

// This goes by the open air at the sensors that are reporting. A silent one has no say.
pub fn estimate(snapshot: Snapshot) -> Profile? {
  readings = snapshot.tracks.filter_map(track => track.current().reading)
  fit(readings.map(reading => Probe {
    height: land.height(land.center(reading.block)),
    degrees: F64(reading.open) / 10.0,
  }))
}

// The least-squares line, which needs probes at two heights or more.
fn fit(probes: [Probe]) -> Profile? {
  if probes.all(probe => probe.height == probes[0].height) { return none }
  mean_height = probes.sum(probe => probe.height) / F64(probes.size)
  mean_degrees = probes.sum(probe => probe.degrees) / F64(probes.size)
  spread = probes.sum(probe => (probe.height - mean_height).powi(2))
  per_meter = probes.sum(probe => (probe.height - mean_height) * probe.degrees) / spread
  Profile { at_pond: mean_degrees - per_meter * mean_height, per_meter }
}

test "the line passes between probes that disagree" {
  probes = [
    Probe { height: 0.0, degrees: -5.0 },
    Probe { height: 0.0, degrees: -3.0 },
    Probe { height: 24.0, degrees: 2.0 },
  ]
  expect fit(probes) == Profile { at_pond: -4.0, per_meter: 0.25 }
  expect fit(probes[..2]) is none and fit([]) is none
}
