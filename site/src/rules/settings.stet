// What the manager expects of tonight, and what she has to meet it with.
import ./estate { pond_cubic_meters }

// Tenths of a degree warmer than last night.
pub type Forecast = Int where -40 <= it <= 40 and it % 5 == 0

// Whole cubic meters.
pub type DuskWater = Int where 0 <= it <= pond_cubic_meters

pub type FanCount = Int where 0 <= it <= 5

pub data Settings {
  forecast: Forecast = 0,
  dusk_water: DuskWater = pond_cubic_meters,
  portable_fans: FanCount = 2,
}

// The page writes water as "774.0", so that's a whole number too.
pub fn read_dusk_water(typed: Str) -> DuskWater? {
  (whole, fraction) = typed.trim().cut('.')
  if fraction is some(digits) and not digits.bytes.all(digit => digit == '0') { return none }
  DuskWater.of(try whole.to_int())
}

expect ["0", "950", " 773 ", "774.0"].filter_map(read_dusk_water) == [0, 950, 773, 774]

test "water that's out of range, not whole or not a number is refused" {
  for typed in [
    "951", "-1", "−1", "77.5", "77,5", "950.01", "", " ", ".", "1e2", "99999999999999999999",
  ] {
    expect read_dusk_water(typed) is none
  }
}

expect [-45, -40, 3, 40, 45].filter_map(tenths => Forecast.of(tenths)) == [-40, 40]
expect [-1, 0, 5, 6].filter_map(count => FanCount.of(count)) == [0, 5]
