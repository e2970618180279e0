// The frame in which the map is zoomed. It moves to show a block that the keyboard reaches.
import page { Rect }
import extra/zoomable { Zoom, Zoomable }
import ../rules/estate { Block }
import ./layout { Landmark }

var zoom = Zoom.new()

pub view ZoomFrame(children: view()) {
  <Zoomable label="Contour map of the estate" fills={true} zoom={edit @zoom}>children()</Zoomable>
}

// The part of the window that the map shows through.
pub fn frame() -> Rect { Landmark.map.box(part: ".zoomable-frame") }

pub fn show(block: Block) {
  @zoom = centered_on(block, @zoom.scale)
  layout.bring_into_sight(:plot(block), :plot_words(block))
}

// The view that has a block's words as near to its middle as the map's edges allow.
fn centered_on(block: Block, scale: F64) -> Zoom {
  words = Landmark.plot_words(block).box()
  picture = Landmark.map.box(part: ".zoomable-picture")
  half_view = 0.5 / scale
  x = (words.x + words.width / 2.0 - picture.x) / picture.width
  y = (words.y + words.height / 2.0 - picture.y) / picture.height
  Zoom.new(scale, x.clamp(half_view, 1.0 - half_view), y.clamp(half_view, 1.0 - half_view))
}
