// The fields for the plan's three settings.
import ../rules/settings { Settings }
import ../rules/units { difference_text }

pub view PlanSettings(edit chosen: Settings) {
  var was_water_refused = false

  fn enter_water(typed: Str) {
    water = settings.read_dusk_water(typed)
    @was_water_refused = water is none
    if water is some(accepted) { @chosen.dusk_water = accepted }
  }

  <div class="settings">
    <label>
      "Forecast against last night"
      <select value={edit @chosen.forecast}>
        for tenths in -40..=40 by 5 {
          <option value="{tenths}">{difference_text(tenths)}</option>
        }
      </select>
    </label>
    <label>
      "Water at dusk, m³"
      // This waits for the whole entry, or typing 951 would leave 95 as the last good value.
      <input inputmode="numeric" value="{@chosen.dusk_water}" on.change={enter_water(value)}/>
    </label>
    <label>
      "Portable fans"
      <select value={edit @chosen.portable_fans}>
        for count in 0..=5 { <option value="{count}">"{count}"</option> }
      </select>
    </label>
  </div>
  if @was_water_refused {
    <p class="refusal" role="alert">
      "Water at dusk is a whole number from 0 to 950. It's still {@chosen.dusk_water} m³."
    </p>
  }
}
