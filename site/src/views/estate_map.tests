import test_tabs { BoundingBox, BrowserTab, css }
import ../driver { open_at, scrub, selected }
import ../story/land { Point }

with test_tabs

fn frost_height(tab: BrowserTab) -> Text? { tab.attribute(css(".frost-line"), "data-height") }

test "freezing air fills the valley from the bottom" {
  tab = open_at(23, 0)
  expect tab.count(css(".frost-line")) == 0

  // At 01:00 the floor is at −1.5° and the ridge, 48 m up, at 3.0°, so 0° is a third of the way up.
  scrub(tab, 1, 0)
  expect frost_height(tab) == "16"

  // At 03:00 they're at −3.6° and 1.2°, so it's three quarters of the way.
  scrub(tab, 3, 0)
  expect frost_height(tab) == "36"
}

test "the valley floor is painted colder than the ridge, and the pond shrinks as it drains" {
  tab = open_at(0, 0)
  expect tab.attribute(css(".contour:first-child"), "fill") == "rgb(22 33 36)"

  // The floor is at about −5.5° by 06:10, which is nearly the palest color.
  scrub(tab, 6, 10)
  expect (tab.attribute(css(".contour:nth-child(30)"), "fill") else "").starts_with("rgb(15")
  expect tab.attribute(css(".pond-water"), "transform") == "scale(0)"
}

test "the map agrees with the rows" {
  tab = open_at(4, 45)
  expect tab.texts(css(".plot .degrees")) == tab.texts(css(".blocks td strong"))
  expect tab.texts(css(".plot.is-danger .title")) == ["Quarry", "School"]
  expect tab.texts(css(".plot.is-unknown .title")) == ["Fox Gully"]
  expect tab.count(css(".plot .machine-running")) == 6
  expect tab.count(css("#plot-school .machine-failed")) == 1
}

test "a block is selected on the map by the pointer or the keyboard" {
  tab = open_at(4, 45)
  tab.click("School on the map: In danger")
  expect selected(tab) == :school
  tab.press_in("Willow on the map: Safe", "enter")
  expect selected(tab) == :willow
  tab.press_in("Ridge on the map: Safe", "space")
  expect selected(tab) == :ridge
}

// How far a point is outside a block, going by the side that it's furthest beyond. It's negative
// inside, since every outline is convex and runs clockwise.
fn distance_outside(block: Block, point: Point) -> F64 {
  corners = land.outline(block)
  beyond = List.filled_by(corners.size, side => {
    (from, to) = (corners[side], corners[(side + 1) % corners.size])
    ((point.x - from.x) * (to.y - from.y) - (point.y - from.y) * (to.x - from.x))
      / from.distance(to)
  })

  beyond.max() else panic("a block has sides")
}

// A bounding box leaves out strokes. These are the outer halves of a pin's and a chosen block's.
const pin_rim = 0.75
const block_rim = 2.0

fn expect_only_on(block: Block, center: Point, radius: F64) {
  touched =
    Block.all.filter(other => distance_outside(other, center) <= radius + pin_rim + block_rim)
  expect touched == [block] and distance_outside(block, center) < 0.0
}

test "every block has room for a number, even one that stays off the route tonight" {
  for block in Block.all { expect_only_on(block, pin_place(block), 12.0) }
}

// The matches' boxes in the map's meters, going by where Ridge's outline is on the screen.
fn boxes_on_map(tab: BrowserTab, selector: Str) -> List<BoundingBox> {
  ridge = tab.bounding_box(css("#plot-ridge .ground"))
  [west, north, east, _] = land.outline(:ridge) else panic("a block has four corners")
  scale = (east.x - west.x) / ridge.width
  tab.bounding_boxes(css(selector)).map(box => BoundingBox {
    x: west.x + (box.x - ridge.x) * scale,
    y: north.y + (box.y - ridge.y) * scale,
    width: box.width * scale,
    height: box.height * scale,
  })
}

fn distance_to(box: BoundingBox, point: Point) -> F64 {
  point.distance(
    Point(point.x.clamp(box.x, box.x + box.width), point.y.clamp(box.y, box.y + box.height))
  )
}

test "each route number is inside its own block, touches no other, and hides nothing" {
  set_time_limit(120s)
  tab = open_at(4, 45)
  for width in [1440, 390] {
    tab.resize(width, 900)

    // At 04:45 Millrace's sprinklers are running, and their spray takes up the most room.
    for (hour, minute, stops, mode) in [
      (4, 45, 6, "Now"), (6, 15, 10, "Now"), (7, 0, 10, "Now"), (7, 0, 10, "Lowest"),
    ] {
      scrub(tab, hour, minute)
      tab.click(mode)
      titles = tab.texts(css(".stop b"))
      shown = boxes_on_map(tab, ".plot :is(.title, .degrees, .machine)")
      expect tab.texts(css(".pin")) == List.filled_by(stops, index => "{index + 1}")
      expect shown.size == 14 + 14 + 8
      for index, pin in boxes_on_map(tab, ".pin") {
        block =
          Block.all.first_where(named => named.title == titles[index]) else panic("no such block")
        radius = pin.width / 2.0
        center = Point(pin.x + radius, pin.y + radius)
        expect_only_on(block, center, radius)
        hidden = shown.count(box => distance_to(box, center) <= radius + pin_rim)
        expect (width, hour, block, hidden) == (width, hour, block, 0)
      }
    }
  }
}
