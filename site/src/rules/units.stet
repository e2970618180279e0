// Temperatures and water are whole numbers of tenths, which is also how they're shown. So the
// figures on the page add up exactly, with nothing lost to rounding.

// Tenths of a degree Celsius, over the range of a field sensor.
pub type Temperature = Int where -400 <= it <= 600

// Tenths of a cubic meter a minute, up to what the pump can deliver.
pub type Flow = Int where 0 <= it <= 100

pub fn tenths_text(tenths: Int) -> Text {
  sign = if tenths < 0 { "−" } else { "" }
  "{sign}{tenths.abs() / 10}.{tenths.abs() % 10}"
}

pub fn degrees_text(tenths: Int) -> Text { "{tenths_text(tenths)}°" }

// A difference between two temperatures, which shows its sign either way.
pub fn difference_text(tenths: Int) -> Text {
  if tenths > 0 { "+{degrees_text(tenths)}" } else { degrees_text(tenths) }
}

pub fn water_text(tenths: Int) -> Text { "{tenths_text(tenths)} m³" }

expect [-22, -4, 0, 105].map(degrees_text) == ["−2.2°", "−0.4°", "0.0°", "10.5°"]
expect [-1, 0, 1].map(difference_text) == ["−0.1°", "0.0°", "+0.1°"]
expect water_text(9005) == "900.5 m³"
