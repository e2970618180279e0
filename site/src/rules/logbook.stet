// Everything that was recorded during the night. All of the page's figures are worked out from
// this.
import ./clock { Minute }
import ./estate { Block }
import ./units { Flow, Temperature }

// A block's sensor has three probes: among the buds, up a mast, and in the open on the headland,
// where no fan or sprinkler reaches.
pub data Reading {
  at: Minute,
  block: Block,
  buds: Temperature,
  aloft: Temperature,
  open: Temperature,
}

// How much warmer the air is at a fan's height than near the ground.
pub fn Reading.inversion(self) -> Int { @aloft - @open }

// With less than a degree and a half of inversion, a fan has nothing worth pulling down.
pub fn Reading.has_weak_inversion(self) -> Bool { @inversion() < 15 }

// A fan starts with a flow of 0.
pub type Change = start(flow: Flow) | stop | fault

// Something that happened to a block's fan or sprinklers.
pub data Switch { at: Minute, block: Block, change: Change, reason: Text = "" }

// A call on the crew's radio. With no block, it's about the whole estate.
pub data Note { at: Minute, block: Block?, speaker: Text, words: Text }

// Each list is in order of time, so the last of its events that matches is the latest.
pub type Logbook {
  pub readonly readings: List<Reading>,
  pub readonly switches: List<Switch>,
  pub readonly notes: List<Note>,
}
  claim @readings.is_sorted_by(reading => reading.at)
  claim @switches.is_sorted_by(switch => switch.at)
  claim @notes.is_sorted_by(note => note.at)

pub fn Logbook.new(
  readings: [Reading] = [],
  switches: [Switch] = [],
  notes: [Note] = [],
) -> Logbook {
  // Filing the events loses none, and adds none.
  claim is_permutation(result.readings, readings)
  claim is_permutation(result.switches, switches)
  claim is_permutation(result.notes, notes)

  Logbook {
    readings: readings.sorted_by(reading => reading.at),
    switches: switches.sorted_by(switch => switch.at),
    notes: notes.sorted_by(note => note.at),
  }
}

// The logbook as it stood at `now`.
pub fn Logbook.until(self, now: Minute) -> Logbook {
  claim every reading in result.readings { reading.at <= now }
  claim every switch in result.switches { switch.at <= now }
  claim every note in result.notes { note.at <= now }
  claim every reading in @readings { reading.at > now or result.readings.has(reading) }
  claim every switch in @switches { switch.at > now or result.switches.has(switch) }
  claim every note in @notes { note.at > now or result.notes.has(note) }

  // Nothing is made up or repeated, and events in the same minute keep their order.
  claim result.readings == @readings.filter(reading => reading.at <= now)
  claim result.switches == @switches.filter(switch => switch.at <= now)
  claim result.notes == @notes.filter(note => note.at <= now)

  Logbook {
    readings: @readings.filter(reading => reading.at <= now),
    switches: @switches.filter(switch => switch.at <= now),
    notes: @notes.filter(note => note.at <= now),
  }
}
