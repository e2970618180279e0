// What the manager expects of tonight, and what she has to meet it with.

// Tenths of a degree warmer than last night.
pub type Forecast = Int where -40 <= it <= 40 and it % 5 == 0

// Whole cubic meters.
pub type DuskWater = Int where 0 <= it <= 950

pub type FanCount = Int where 0 <= it <= 5

pub data Settings { forecast: Forecast = 0, dusk_water: DuskWater = 950, portable_fans: FanCount = 2 }
