// The parts of the map that never change, as SVG paths. They're worked out when the page is built.
import ../story/land { Point }
import ./contours { Grid }

pub data Contour { key height: Int, path: Text }

const grid_spacing = 10

// A contour every two meters, from the top down, so that each is painted over the one above it.
pub const contour_lines: List<Contour> = trace_contours()

// The ways that air drains off the hill.
pub const drains: List<Text> = [
  Point(70.0, 6.0), Point(186.0, 6.0), Point(290.0, 6.0), Point(372.0, 6.0), Point(470.0, 6.0),
  Point(570.0, 6.0), Point(6.0, 60.0), Point(6.0, 132.0), Point(6.0, 240.0), Point(6.0, 410.0),
].map(start => line(downhill_from(start)))

pub fn line(points: [Point]) -> Text {
  "M" + points.map(point => "{point.x.to_fixed(1)} {point.y.to_fixed(1)}").join(" ")
}

pub fn closed_line(points: [Point]) -> Text { line(points) + "Z" }

fn trace_contours() -> List<Contour> {
  heights = List.filled_by(land.depth / grid_spacing + 1, row => {
    List.filled_by(land.width / grid_spacing + 1, column => {
      land.height(Point(F64(column * grid_spacing), F64(row * grid_spacing)))
    })
  })

  grid = Grid { spacing: F64(grid_spacing), heights }

  var lines = List<Contour>()
  for height in 2..=60 by 2 {
    path = grid.loops(F64(height)).map(points => closed_line(points)).join("")
    lines.push(Contour { height, path })
  }

  lines.reversed()
}

// Follows the steepest way down, in strides of eight meters, as far as the valley floor.
fn downhill_from(start: Point) -> List<Point> {
  var here = start, points: List<Point> = [start]
  while land.height(here) > 2.0 and points.size < 100 {
    east = land.height(here) - land.height(Point(here.x + 1.0, here.y))
    south = land.height(here) - land.height(Point(here.x, here.y + 1.0))
    stride = 8.0 / east.hypot(south)
    here = Point(here.x + east * stride, here.y + south * stride)
    points.push(here)
  }

  points
}

expect closed_line([Point(0.0, 1.0), Point(2.5, 3.0)]) == "M0.0 1.0 2.5 3.0Z"

test "the top contour is above the highest corner, so that no ground is left unpainted" {
  expect F64(contour_lines[0].height) > land.height(Point(0.0, 0.0))
}
