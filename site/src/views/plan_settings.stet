// The fields for the plan's three settings.
import ../rules/estate { pond_cubic_meters }
import ../rules/settings { Settings }
import ../rules/units { difference_text }
import ./layout { Landmark }

pub view PlanSettings(edit chosen: Settings) {
  var was_water_refused = false

  // What she has typed and not yet entered. If each key counted, 951 would leave 95 behind.
  var draft: Text? = none
  live water_shown = @draft else "{@chosen.dusk_water}"

  fn enter_water() {
    water = settings.read_dusk_water(@water_shown)
    @draft = none
    @was_water_refused = water is none
    if water is some(accepted) { @chosen.dusk_water = accepted }
  }

  <div id={Landmark.plan_settings.id()} class="settings">
    <label>
      "Forecast against last night"
      <select value={edit @chosen.forecast}>
        for tenths in -40..=40 by 5 {
          <option value="{tenths}">{difference_text(tenths)}</option>
        }
      </select>
    </label>
    <label>
      "Water at dusk, m³"
      // An on.change wouldn't hear her enter the value that already stands.
      <input
        inputmode="numeric"
        value={@water_shown}
        on.input={@draft = value}
        on.keydown={if event.key == "Enter" and not event.repeat { enter_water() }}
        on.blur={if @draft is not none { enter_water() }}
      />
    </label>
    <label>
      "Portable fans"
      <select value={edit @chosen.portable_fans}>
        for count in 0..=5 { <option value="{count}">"{count}"</option> }
      </select>
    </label>
  </div>
  if @was_water_refused {
    <p class="refusal" role="alert">
      "Water at dusk is a whole number from 0 to {pond_cubic_meters}. "
      "It's still {@chosen.dusk_water} m³."
    </p>
  }
}
