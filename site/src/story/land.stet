// The shape of the estate. Positions are in meters, east and south from its northwest corner.
import ../rules/estate { Block }

pub const width = 600
pub const depth = 460

pub data Point { x: F64, y: F64 }

pub fn Point.new(x: F64, y: F64) -> Point { Point { x, y } }

pub fn Point.distance(self, other: Point) -> F64 { (@x - other.x).hypot(@y - other.y) }

pub const pond = Point(460.0, 392.0)

// Meters above the pond. The estate is a bowl, with a gully down one side and a hollow in its
// floor.
pub fn height(point: Point) -> F64 {
  (x, y) = (point.x, point.y)
  reach = ((x - pond.x) * 0.8).hypot((y - pond.y) * 1.3)
  bowl = 0.095 * (reach.hypot(60.0) - 60.0)
  gully_x = 110.0 + 0.7 * y + 22.0 * (y / 60.0).sin()
  gully = 0.26 * bowl * bump(x - gully_x, 48.0)
  hollow = 3.0 * bump(point.distance(Point(340.0, 400.0)), 55.0)
  ripples = 0.05 * bowl * ((x / 47.0 + y / 90.0).sin() + (y / 53.0 - x / 120.0).cos())
  bowl - gully - hollow + ripples
}

fn bump(distance: F64, spread: F64) -> F64 { (-(distance / spread).powi(2)).exp() }

table corners(block: Block) -> List<(Int, Int)> {
  :ridge      => [(26, 38), (146, 24), (158, 100), (36, 116)]
  :chapel     => [(34, 164), (148, 146), (158, 232), (44, 256)]
  :sun_trap   => [(222, 34), (338, 28), (344, 110), (230, 120)]
  :quarry     => [(400, 32), (520, 38), (526, 118), (404, 110)]
  :long_acre  => [(436, 148), (580, 164), (576, 238), (440, 228)]
  :walnut     => [(318, 158), (418, 146), (424, 230), (326, 244)]
  :fox_gully  => [(192, 160), (294, 150), (306, 230), (190, 238)]
  :school     => [(178, 256), (290, 248), (298, 326), (176, 332)]
  :orchard    => [(44, 296), (154, 288), (160, 374), (52, 378)]
  :cottage    => [(176, 350), (278, 344), (284, 430), (184, 436)]
  :millrace   => [(424, 250), (514, 250), (512, 330), (432, 332)]
  :heron_flat => [(310, 268), (410, 252), (418, 334), (318, 346)]
  :willow     => [(526, 262), (592, 268), (592, 384), (524, 360)]
  :sink       => [(298, 364), (394, 356), (398, 438), (304, 444)]
}

pub fn outline(block: Block) -> List<Point> {
  corners(block).map(((x, y)) => Point(F64(x), F64(y)))
}

// Where the block's sensor stands.
pub fn center(block: Block) -> Point {
  points = outline(block)
  count = F64(points.size)
  Point(points.sum(point => point.x) / count, points.sum(point => point.y) / count)
}

test "The Sink is the lowest block, and Ridge is the highest" {
  by_height = Block.all.sorted_by(block => (height(center(block)) * 10.0).to_int_clamped())
  expect by_height.first() == :sink and by_height.last() == :ridge
}
