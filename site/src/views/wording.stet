// Short phrases that several views use.
import ../rules/clock { time_text }
import ../rules/equipment { Activity }
import ../rules/estate { Equipment }
import ../rules/spells { Spell }

pub table activity_text(kind: Equipment, activity: Activity) -> Str {
  _    | :absent  => "None"
  :fan | :running => "Fan on"
  _    | :running => "Water on"
  _    | :idle    => "Off"
  _    | :stopped => "Stopped"
  _    | :failed  => "Fault"
  _    | :dry     => "No water"
}

pub fn span_text(from: Int, until: Int, now: Int) -> Text {
  if until > now { "{time_text(from)}–now" } else { "{time_text(from)}–{time_text(until)}" }
}

pub fn spell_kind(spell: Spell) -> Str {
  if spell.condition == :unknown { "silent spell" } else { "cold spell" }
}
