// The contour map, with the blocks, their equipment and the pond.
import page
import ../map/cold_air
import ../map/scenery
import ../player
import ../rules/clock { time_text }
import ../rules/equipment { Activity }
import ../rules/estate { Block }
import ../rules/track { Track }
import ../rules/units { degrees_text }
import ../selection
import ../story/land
import ./layout { Landmark }
import ./map_mode { Mode }
import ./map_tip { MapTip }
import ./map_zoom { ZoomFrame }
import ./terrain { Terrain }

const pond_shape = "M-46 2C-48-20-18-30 6-26S52-14 48 8 18 30-8 28-44 22-46 2Z"
const fan_blades = "M0 0C4-5 14-4 14 0S4 5 0 0-14-4-14 0-4 5 0 0Z"
const water_drop = "M0-8C3-3 6 0 6 3A6 6 0 0 1-6 3C-6 0-3-3 0-8Z"

// A route number goes below the temperature, on the left. A narrow block such as Millrace has no
// room for it beside a centered spray, so a numbered block's equipment moves to the right.
const pin_offset = land.Point(-27.0, 25.0)
const machine_shift = 14

fn pin_place(block: Block) -> land.Point {
  center = land.center(block)
  land.Point(center.x + pin_offset.x, center.y + pin_offset.y)
}

pub view EstateMap() {
  var mode = Mode.now
  live pins = player.stops.map(stop => pin_place(stop.block))

  <section id={Landmark.map.id()} class="panel map" class.moving={player.is_playing}>
    <ZoomFrame>
      <svg
        viewBox="0 0 {land.width} {land.depth}"
        role="group"
        aria-label="The blocks, and the cold air around them"
      >
        <Patterns/>
        <Terrain air={cold_air.estimate(player.snapshot)}/>
        <Pond/>
        if @pins.size > 1 { <path class="trail" d={scenery.line(@pins)}/> }
        for track in player.snapshot.tracks { <Plot track={track} mode={@mode}/> }
        for index, place in @pins key index { <Pin place={place} rank={index + 1}/> }
      </svg>
    </ZoomFrame>
    <footer>
      <div class="mode">
        <div class="segmented" role="group" aria-label="Temperatures on the map">
          for choice in Mode.all {
            <button aria-pressed={@mode == choice} on.click={@mode = choice}>{choice.label}</button>
          }
        </div>
        if @mode == :lowest { <small>"Lowest at the buds since {time_text(0)}"</small> }
      </div>
      <small>"Open air, estimated: 2°" <i class="ramp"></i> "−6°"</small>
      <small><i class="dashes"></i> "0° line"</small>
      <small><i class="trail-key"></i> "Route"</small>
    </footer>
    <MapTip mode={@mode}/>
  </section>
}

view Patterns() {
  <defs>
    <pattern
      id="vines"
      width="7"
      height="7"
      patternUnits="userSpaceOnUse"
      patternTransform="rotate(-5)"
    >
      <rect width="2" height="7" fill="#06101c" opacity="0.3"/>
    </pattern>
    <pattern
      id="silence"
      width="9"
      height="9"
      patternUnits="userSpaceOnUse"
      patternTransform="rotate(45)"
    >
      <rect width="5" height="9" fill="#241f45" opacity="0.85"/>
    </pattern>
  </defs>
}

// The water's area is in proportion to what's left.
view Pond() {
  live pond = player.snapshot.water.pond

  <g transform="translate({land.pond.x} {land.pond.y})">
    <path class="pond-bed" d={pond_shape}/>
    <path
      class="pond-water"
      d={pond_shape}
      transform="scale({(F64(@pond.level) / F64(@pond.full)).sqrt()})"
    />
    <text y="5">
      if @pond.level == 0 { "Dry" } else { "Pond" }
    </text>
  </g>
}

view Plot(track: Track, mode: Mode) {
  live block = track.block
  live outline = scenery.closed_line(land.outline(@block))
  live center = land.center(@block)
  live has_pin = player.stops.any(stop => stop.block == @block)
  live look = mode.look(track)
  live detail = @look.detail.map(words => ". {words}") else ""

  // A click gives the block the focus too, but mustn't move the map.
  fn follow_keyboard() {
    if not page.exists(".plot:focus-visible") { return }
    map_zoom.show(@block)
    map_tip.keyboard_reached(@block)
  }

  // Selecting may scroll the map out of sight, so the tip goes.
  fn select() {
    map_tip.hide()
    selection.select_block(@block)
  }

  <g
    id={Landmark.plot(@block).id()}
    class="plot is-{@look.condition.name}"
    class.was-silent={@look.was_silent}
    class.chosen={selection.block == @block}
    role="button"
    tabindex="0"
    aria-label="{@block.title} on the map: {@look.condition.label}{@detail}"
    on.pointerenter={map_tip.pointer_entered(@block)}
    on.pointerleave={map_tip.pointer_left()}
    on.pointermove={map_tip.pointer_moved()}
    on.focus={follow_keyboard()}
    on.blur={map_tip.keyboard_left()}
    on.click={select()}
    on.keydown.enter={select()}
    on.keydown.space.prevent={select()}
  >
    <path class="ground" d={@outline}/>
    <path class="rows" d={@outline}/>
    <g transform="translate({@center.x} {@center.y})">
      <g id={Landmark.plot_words(@block).id()}>
        <text class="title" y="-14">{@block.title}</text>
        <text class="degrees" y="6">
          {@look.reading.map(reading => degrees_text(reading.buds)) else "?"}
        </text>
      </g>
      <Machine
        block={@block}
        activity={track.current().activity}
        shift={if @has_pin { machine_shift } else { 0 }}
      />
    </g>
  </g>
}

view Machine(block: Block, activity: Activity, shift: Int) {
  if activity == :absent { return }
  <g class="machine machine-{activity.name}" transform="translate({shift} 23)">
    if activity == :running { <ellipse class="reach" rx="26" ry="11"/> }
    if block.equipment == :fan {
      <path class="blades" d={fan_blades}/>
    } else {
      <path d={water_drop}/>
    }
    if activity is :failed | :dry { <path class="strike" d="M-9 9 9-9"/> }
  </g>
}

view Pin(place: land.Point, rank: Int) {
  <g class="pin" transform="translate({place.x} {place.y})">
    <circle r="12"/><text y="5">{rank}</text>
  </g>
}
