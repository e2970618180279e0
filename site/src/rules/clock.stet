// The night runs from 21:00 to 07:00, and every time in it is a count of minutes since it began.

pub const night_minutes = 600
const first_hour = 21

pub type Minute = Int where 0 <= it <= night_minutes

pub const sunrise = at(6, 20)

// The minute of the night at which a wall clock shows this time.
pub fn at(hour: Int, minute: Int) -> Minute { (hour - first_hour).floor_mod(24) * 60 + minute }

pub fn time_text(minute: Int) -> Text {
  hour = (first_hour + minute / 60) % 24
  "{hour.zero_pad(2)}:{(minute % 60).zero_pad(2)}"
}

pub fn duration_text(minutes: Int) -> Text {
  if minutes < 60 { "{minutes} min" } else { "{minutes / 60} h {(minutes % 60).zero_pad(2)}" }
}

expect [at(21, 0), at(23, 59), at(0, 0), at(7, 0)] == [0, 179, 180, 600]
expect [0, 179, 180, 600].map(time_text) == ["21:00", "23:59", "00:00", "07:00"]
expect [0, 59, 60, 125].map(duration_text) == ["0 min", "59 min", "1 h 00", "2 h 05"]
