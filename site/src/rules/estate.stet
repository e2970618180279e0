// The blocks of Heron Hollow, an invented estate. A is the upper slope, and C the valley floor.
import ./buds { Stage }

pub table Equipment | label: Str {
  nothing           | "No equipment"
  fan               | "Fan"
  sprinklers        | "Sprinklers"
}

pub table Block | code: Str | title: Str   | variety: Str     | stage: Stage | equipment: Equipment {
  ridge         | "A1"      | "Ridge"      | "Cabernet Franc" | :swell       | :nothing
  chapel        | "A2"      | "Chapel"     | "Syrah"          | :burst       | :nothing
  sun_trap      | "A3"      | "Sun Trap"   | "Chardonnay"     | :shoots      | :nothing
  quarry        | "A4"      | "Quarry"     | "Muscat"         | :shoots      | :fan
  long_acre     | "B1"      | "Long Acre"  | "Pinot Noir"     | :first_leaf  | :fan
  walnut        | "B2"      | "Walnut"     | "Chardonnay"     | :shoots      | :fan
  fox_gully     | "B3"      | "Fox Gully"  | "Gamay"          | :burst       | :nothing
  school        | "B4"      | "School"     | "Pinot Gris"     | :first_leaf  | :fan
  orchard       | "B5"      | "Orchard"    | "Sauvignon"      | :swell       | :nothing
  cottage       | "B6"      | "Cottage"    | "Merlot"         | :burst       | :fan
  millrace      | "C1"      | "Millrace"   | "Chardonnay"     | :first_leaf  | :sprinklers
  heron_flat    | "C2"      | "Heron Flat" | "Pinot Noir"     | :burst       | :sprinklers
  willow        | "C3"      | "Willow"     | "Riesling"       | :dormant     | :sprinklers
  sink          | "C4"      | "The Sink"   | "Mourvèdre"      | :dormant     | :nothing
}

pub fn Block.label(self) -> Text { "{@code} {@title}" }

// What the pump can reach when the night begins, in tenths of a cubic meter.
pub const full_pond = 9500

expect Set.of(Block.all.map(block => block.code)).size == 14
