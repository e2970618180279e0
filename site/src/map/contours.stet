// Traces contour lines through a grid of heights, by marching squares.
import ../story/land { Point }

// A column and a row.
type Node = (Int, Int)

// A side of a square that the contour crosses, given by its two ends.
data Crossing { low: Node, high: Node }

// `heights` is a list of rows, with `spacing` between neighbors.
pub data Grid { spacing: F64, heights: List<List<F64>> }

// The ground just outside the grid counts as a wall, so that every contour closes.
fn Grid.height(self, node: Node) -> F64 {
  row = @heights.get(node.1) else return 1.0e9
  row.get(node.0) else 1.0e9
}

fn Grid.position(self, crossing: Crossing, level: F64) -> Point {
  (low, high) = (crossing.low, crossing.high)
  share = (level - @height(low)) / (@height(high) - @height(low))
  Point(
    @spacing * (F64(low.0) + share * F64(high.0 - low.0)),
    @spacing * (F64(low.1) + share * F64(high.1 - low.1)),
  )
}

// Going clockwise round a square, the contour joins each climb above the level to the next descent.
fn Grid.link_square(self, column: Int, row: Int, level: F64, edit links: Map<Crossing, Crossing>) {
  corners = [(column, row), (column + 1, row), (column + 1, row + 1), (column, row + 1)]
  is_low = corners.map(corner => @height(corner) < level)
  for start in 0..4 {
    if not is_low[start] or is_low[(start + 1) % 4] { continue }
    var end = start + 2
    while not is_low[end % 4] { end += 1 }
    climb = Crossing { low: corners[start], high: corners[(start + 1) % 4] }
    links[climb] = Crossing { low: corners[end % 4], high: corners[(end - 1) % 4] }
  }
}

// The closed loops that surround all the ground below this level.
pub fn Grid.loops(self, level: F64) -> List<List<Point>> {
  var links = Map<Crossing, Crossing>()
  for row in -1..@heights.size {
    for column in -1..@heights[0].size { @link_square(column, row, level, edit links) }
  }

  var loops = List<List<Point>>()
  for start in links.keys() {
    var points = List<Point>(), crossing = start
    while links.swap_remove(crossing) is some(next) {
      points.push(@position(crossing, level))
      crossing = next
    }

    if not points.is_empty() { loops.push(points) }
  }

  loops
}

test "a pit is ringed where its sides reach the level" {
  pit = Grid { spacing: 10.0, heights: [[5.0, 5.0, 5.0], [5.0, 0.0, 2.0], [5.0, 5.0, 5.0]] }
  expect pit.loops(1.0)
    == [[Point(8.0, 10.0), Point(10.0, 8.0), Point(15.0, 10.0), Point(10.0, 12.0)]]
  expect pit.loops(-1.0).is_empty()
}

test "two pits have a loop each until the level tops the bank between them" {
  pits = Grid { spacing: 10.0, heights: [[0.0, 4.0, 0.0]] }
  expect (pits.loops(3.0).size, pits.loops(5.0).size) == (2, 1)
}
