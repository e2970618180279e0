// The map's one tooltip: which block has it, and where it goes.
import widgets/floating
import ../player
import ../rules/estate { Block }
import ./layout { Landmark }
import ./map_mode { Mode }
import ./map_zoom

var under_pointer: Block? = none
var reached_by_keyboard: Block? = none

// Moving the map for the keyboard can slide other blocks under a pointer that's at rest. So the
// keyboard's block keeps the tooltip until the pointer itself moves.
live holder: Block? = if @reached_by_keyboard is some(block) { block } else { @under_pointer }

pub fn pointer_entered(block: Block) { @under_pointer = block }
pub fn pointer_left() { @under_pointer = none }
pub fn pointer_moved() { @reached_by_keyboard = none }
pub fn keyboard_reached(block: Block) { @reached_by_keyboard = block }
pub fn keyboard_left() { @reached_by_keyboard = none }

pub fn hide() {
  @under_pointer = none
  @reached_by_keyboard = none
}

pub view MapTip(mode: Mode) {
  block = @holder else return
  words = mode.look(player.snapshot.track(block)).detail else return

  <Tip key={block} block={block} words={words}/>
}

// A `data-tip` keeps the words that it opened with, which would go stale as the night plays.
view Tip(block: Block, words: Str) {
  var anchor: floating.Anchor = :element(Landmark.plot(block).selector())

  task place_and_hide_on_input {
    // By then the page has scrolled to a block that the keyboard reached, which isn't her input.
    _ = await Window.next_frame()
    @anchor = tip_anchor(:plot(block))
    _ = await Window.wait_for_input(true)
    hide()
  }

  <floating.Panel
    id="lowest-tip"
    anchor={@anchor}
    placement={floating.Placement { align: :center }}
  >
    <div role="tooltip">{words}</div>
  </floating.Panel>
}

const tip_height = 30.0

// A tip goes below its block, or above it at the foot of the window. If the block is cut off or
// leaves no room above, the tip goes at the bottom of the part that shows.
fn tip_anchor(plot: Landmark) -> floating.Anchor {
  (block, map) = (plot.box(), map_zoom.frame())
  (left, right) = (max(block.x, map.x), min(block.x + block.width, map.x + map.width))
  top = max(block.y, max(map.y, Landmark.timeline.bottom() + tip_height))
  bottom = min(block.y + block.height, min(map.y + map.height, layout.window_height() - 1.0))
  is_clear = right - left > block.width - 1.0 and bottom - top > block.height - 1.0
  if is_clear { :element(plot.selector()) } else { :point((left + right) / 2.0, bottom) }
}
