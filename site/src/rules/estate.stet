// The blocks of Heron Hollow, an invented estate. A is the upper slope, and C the valley floor.
import ./buds { Stage }
import ./units { Flow }

pub table Equipment | label: Str {
  nothing           | "No equipment"
  fan               | "Fan"
  sprinklers        | "Sprinklers"
}

// `flow` is what a block's sprinklers take, in tenths of a cubic meter a minute.
pub table Block | code: Str | title: Str | variety: Str | stage: Stage | equipment: Equipment
    | flow: Flow {
  ridge      | "A1" | "Ridge"      | "Cabernet Franc" | :swell      | :nothing    | 0
  chapel     | "A2" | "Chapel"     | "Syrah"          | :burst      | :nothing    | 0
  sun_trap   | "A3" | "Sun Trap"   | "Chardonnay"     | :shoots     | :nothing    | 0
  quarry     | "A4" | "Quarry"     | "Muscat"         | :shoots     | :fan        | 0
  long_acre  | "B1" | "Long Acre"  | "Pinot Noir"     | :first_leaf | :fan        | 0
  walnut     | "B2" | "Walnut"     | "Chardonnay"     | :shoots     | :fan        | 0
  fox_gully  | "B3" | "Fox Gully"  | "Gamay"          | :burst      | :nothing    | 0
  school     | "B4" | "School"     | "Pinot Gris"     | :first_leaf | :fan        | 0
  orchard    | "B5" | "Orchard"    | "Sauvignon"      | :swell      | :nothing    | 0
  cottage    | "B6" | "Cottage"    | "Merlot"         | :burst      | :fan        | 0
  millrace   | "C1" | "Millrace"   | "Chardonnay"     | :first_leaf | :sprinklers | 11
  heron_flat | "C2" | "Heron Flat" | "Pinot Noir"     | :burst      | :sprinklers | 12
  willow     | "C3" | "Willow"     | "Riesling"       | :dormant    | :sprinklers | 13
  sink       | "C4" | "The Sink"   | "Mourvèdre"      | :dormant    | :nothing    | 0
}

pub fn Block.label(self) -> Text { "{@code} {@title}" }

// What the pump can reach when the pond is full, as it was at dusk.
pub const pond_cubic_meters = 950

// The same in tenths of a cubic meter, which is how the rules count water.
pub const full_pond = pond_cubic_meters * 10

expect Set.of(Block.all.map(block => block.code)).size == 14
expect Block.all.all(block => (block.flow > 0) == (block.equipment == :sprinklers))
