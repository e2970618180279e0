// What a block's fan or sprinklers were doing at a given minute.
import ./estate { Block, Equipment }
import ./logbook { Change, Logbook, Switch }
import ./units { Flow }

pub type Activity = absent | idle | running | stopped | failed | dry

// The last thing that was done to a block's equipment, up to and including this minute.
pub spec fn in_force(switches: [Switch], block: Block, minute: Int) -> Switch? {
  switches.last_where(switch => switch.block == block and switch.at <= minute)
}

// A switch holds until the block's next one, and no longer.
pub proof fn newest_switch_holds(log: Logbook, block: Block, minute: Int) {
  claim every other in log.switches {
    if other.block == block and other.at <= minute {
      in_force(log.switches, block, minute) is some(newest)
        and newest.block == block
        and other.at <= newest.at <= minute
    }
  }
}

fn latest_change(switches: [Switch], block: Block, minute: Int) -> Change? {
  switches.last_where(switch => switch.block == block and switch.at <= minute)?.change
}

// The water that a block's sprinklers ask of the pond during this minute.
pub fn flow(switches: [Switch], block: Block, minute: Int) -> Flow {
  // Sprinklers ask for just the flow that they were started with, until a stop or a fault.
  claim match (block.equipment, in_force(switches, block, minute)?.change) {
    (:sprinklers, some(:start(asked))) => result == asked
    else => result == 0
  }

  // No water goes to a block unless the page shows its sprinklers running.
  claim if result > 0 {
    block.equipment == :sprinklers and activity(switches, block, minute, true) == :running
  }

  if block.equipment != :sprinklers { return 0 }
  if latest_change(switches, block, minute) is some(:start(asked)) { asked } else { 0 }
}

pub fn activity(switches: [Switch], block: Block, minute: Int, has_water: Bool) -> Activity {
  claim if block.equipment == :sprinklers and not has_water { result != :running }
  claim (result == :absent) == (block.equipment == :nothing)
  claim if block.equipment != :nothing {
    match in_force(switches, block, minute)?.change {
      none => result == :idle
      some(:stop) => result == :stopped
      some(:fault) => result == :failed
      some(:start(0)) if block.equipment == :sprinklers => result == :failed
      some(:start(_)) if has_water or block.equipment == :fan => result == :running
      some(:start(_)) => result == :dry
    }
  }

  activity_after(block.equipment, latest_change(switches, block, minute), has_water)
}

// Sprinklers that start with no flow water nothing, so they count as having failed.
table activity_after(equipment: Equipment, change: Change?, has_water: Bool) -> Activity {
  :nothing    | _               | _     => :absent
  _           | none            | _     => :idle
  _           | some(:stop)     | _     => :stopped
  _           | some(:fault)    | _     => :failed
  :sprinklers | some(:start(0)) | _     => :failed
  :sprinklers | some(:start(_)) | false => :dry
  _           | some(:start(_)) | _     => :running
}
