// The night so far as one list to read: switches, radio calls, silences and the pond running dry.
import ./causes
import ./clock { Minute }
import ./estate { Block }
import ./logbook { Logbook, Switch }
import ./replay { Snapshot, dry_row_means_empty_pond, replay }
import ./spells { Spell }
import ./units { water_text }

// A start or a stop is `equipment`.
pub type Kind = radio | equipment | fault | dry_pond | sensor

// `source` is who spoke, or else the subject of the sentence that `words` finishes.
pub data Event { at: Int, kind: Kind, block: Block?, source: Text, words: Text }

pub fn so_far(snapshot: Snapshot) -> List<Event> {
  claim every event in result { event.at <= snapshot.now }
  claim result.is_sorted_by(event => event.at)

  // No switch or radio call is left out, and nor is the pond running dry.
  claim every switch in snapshot.past.switches {
    any event in result {
      event.at == switch.at and event.block == switch.block and event.kind is :equipment | :fault
    }
  }

  claim every note in snapshot.past.notes {
    any event in result {
      event.at == note.at and event.block == note.block and event.words == note.words
    }
  }

  claim if snapshot.water.ran_dry_at() is some(minute) {
    any event in result {
      event.at == minute and event.block is none and event.kind == :dry_pond
    }
  }

  // The pond's entry is no block's own.
  claim every event in result {
    if event.kind == :dry_pond { event.block is none }
  }

  var events = snapshot.past.switches.map(switch_event)
  if snapshot.water.ran_dry_at() is some(at) {
    events.push(Event { at, kind: :dry_pond, block: none, source: "Pond", words: "ran dry." })
  }

  for track in snapshot.tracks {
    for spell in spells.of(track) { events += sensor_events(spell, snapshot.now) }
  }

  for note in snapshot.past.notes {
    events.push(Event {
      at: note.at,
      kind: :radio,
      block: note.block,
      source: note.speaker,
      words: note.words,
    })
  }

  events.sorted_by(event => event.at)
}

fn switch_event(switch: Switch) -> Event {
  block = switch.block
  action = match switch.change {
    :start(0) => "started"
    :start(flow) => "started at {water_text(flow)}/min"
    :stop => "stopped"
    :fault => "failed"
  }

  reason = if switch.reason.is_empty() { "" } else { ": {switch.reason}" }
  kind: Kind = if switch.change == :fault { :fault } else { :equipment }
  words = "{block.equipment.name} {action}{reason}."
  Event { at: switch.at, kind, block, source: block.title, words }
}

fn sensor_events(spell: Spell, now: Int) -> List<Event> {
  if spell.condition != :unknown { return [] }
  block = spell.block
  lost = Event {
    at: spell.from,
    kind: :sensor,
    block,
    source: block.title,
    words: "sensor went silent.",
  }

  if spell.is_ongoing(now) { return [lost] }
  [lost, Event { ..lost, at: spell.until, words: "sensor came back." }]
}

const lead_up_minutes = 30

// The block's events during a spell and just before it. They go back as far as the switch that left
// its equipment as the spell found it. A dry-pond spell also has every block's sprinkler switches,
// until the pond ran dry.
pub fn behind(snapshot: Snapshot, spell: Spell) -> List<Event> {
  claim every event in result { event.at <= min(snapshot.now, spell.until) }

  // They go back at least 30 minutes.
  claim every event in so_far(snapshot) {
    if event.block == spell.block and spell.from - 30 <= event.at <= spell.until {
      result.has(event)
    }
  }

  // Every valve behind a dry pond is there, and nothing else of another block's ever is.
  claim every event in so_far(snapshot) {
    if is_valve_behind(event, snapshot, spell) and event.at <= spell.until { result.has(event) }
  }

  claim every event in result {
    event.block is none or event.block == spell.block or is_valve_behind(event, snapshot, spell)
  }

  // They're in the log's order, and none is repeated.
  claim result == so_far(snapshot).filter(event => result.has(event))

  block = spell.block
  in_force =
    snapshot.past.switches.last_where(switch => switch.block == block and switch.at <= spell.from)
  since = min(in_force?.at else spell.from, spell.from - lead_up_minutes)
  blames_pond = causes.blames_pond(snapshot.track(block), spell)

  // A block that gets none of the last water is dry a minute before the pond is.
  dry_at = snapshot.water.ran_dry_at() else snapshot.now
  so_far(snapshot).filter(event => {
    is_own = event.concerns(block) and since <= event.at
    is_behind_pond = blames_pond and event.switches_sprinklers() and event.at <= dry_at
    (is_own or is_behind_pond) and event.at <= spell.until
  })
}

spec fn is_valve_behind(event: Event, snapshot: Snapshot, spell: Spell) -> Bool {
  block = event.block else return false
  causes.blames_pond(snapshot.track(spell.block), spell)
    and block.equipment == :sprinklers
    and event.kind is :equipment | :fault
    and if snapshot.water.ran_dry_at() is some(minute) { event.at <= minute }
}

// A spell's events stop at its end. That leaves out no valve, since the pond has run dry by the end
// of any spell that's blamed on it.
pub proof fn pond_is_dry_by_end(log: Logbook, now: Minute, spell: Spell) {
  require 0 <= spell.from < spell.until <= now
  require causes.blames_pond(replay(log, now).track(spell.block), spell)
  claim replay(log, now).water.ran_dry_at() is some(minute) and minute <= spell.until

  spec snapshot = replay(log, now)
  prove every minute in 0..now {
    if snapshot.track(spell.block).samples[minute].activity == :dry {
      snapshot.water.levels[minute + 1] == 0
    }
  } by {
    dry_row_means_empty_pond(log, now, spell.block, minute)
  }
}

fn Event.switches_sprinklers(self) -> Bool {
  @kind is :equipment | :fault and @block?.equipment == :sprinklers
}

fn Event.concerns(self, block: Block) -> Bool {
  @block == block or (@kind == :dry_pond and block.equipment == :sprinklers)
}
