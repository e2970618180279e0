// Tonight's plan: its settings, the water budget, and a line for each block that needs protection.
import ../player
import ../rules/clock { duration_text, night_minutes, time_text }
import ../rules/plan { Budget, Line }
import ../rules/runs { Run }
import ../rules/settings { Settings }
import ../rules/units { tenths_text, water_text }
import ../selection
import ./layout { Landmark }
import ./plan_settings { PlanSettings }
import ./steady_plan
import ./typing

// They're kept outside the view so that they outlast it, and no other panel can read them.
var chosen = Settings {}

pub view PlanSheet() {
  live tonight = plan.make(player.snapshot, @chosen)

  <div id={Landmark.plan.id()} class="plan" style.min-height="{steady_plan.least_height}px">
    <PlanSettings chosen={edit @chosen}/>
    if player.now < night_minutes {
      <p class="so-far">"This covers only the night so far, to {time_text(player.now)}."</p>
    }
    <WaterBudget budget={@tonight.budget}/>
    <ol>
      for line in @tonight.lines key line.need.block {
        <li><LineButton line={line}/></li>
      }
    </ol>
    if not @tonight.nothing_needed.is_empty() {
      <div class="nothing-needed">
        <h3>"Nothing needed"</h3>
        <p>{@tonight.nothing_needed.map(block => block.title).join(", ")}</p>
      </div>
    }
  </div>
}

view WaterBudget(budget: Budget) {
  <dl class="budget">
    <Amount label="Needed" water={budget.needed} may_be_more={budget.may_need_more}/>
    <Amount label="Planned" water={budget.planned}/>
    <Amount label="Left" water={budget.left}/>
    if budget.short > 0 { <Amount class="short" label="Short" water={budget.short}/> }
  </dl>
}

view Amount(label: Str, water: Int, may_be_more: Bool = false, ...div) {
  <div ...>
    <dt>{label}</dt>
    <dd>
      if may_be_more { "at least " } <span>{water_text(water)}</span>
    </dd>
  </div>
}

fn run_text(run: Run, now: Int) -> Text {
  from = time_text(run.from)
  if run.is_onward(now) { "{from} onward" } else { "{from}–{time_text(run.until)}" }
}

view LineButton(line: Line) {
  need = line.need

  // Finishing an entry can move the lines, so that waits until the press has become a click.
  <button
    class="plain plan-line"
    aria-pressed={selection.block == need.block}
    on.mousedown={if typing.is_in_field() { event.prevent_default() }}
    on.click={
      typing.leave_field()
      selection.select_block(need.block)
    }
  >
    <b>{need.block.title}</b>
    <span class="gets gets-{line.gets.name}">
      {line.gets.label} if line.adds_candles() { " and candles" }
    </span>
    <span class="facts">
      <span>{need.runs.map(run => run_text(run, player.now)).join(", ")}</span>
      <small>"{tenths_text(need.stake)} °·min"</small>
      if need.silent_minutes > 0 {
        <span class="toned is-unknown">"{duration_text(need.silent_minutes)} silent"</span>
      }
      if need.block.equipment == :sprinklers {
        <span class="thirst">{water_text(need.water)}</span>
      }
      if line.keeps_valve_shut() { <strong>"Keep valve shut"</strong> }
    </span>
  </button>
}
