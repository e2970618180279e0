// What a block's fan or sprinklers were doing at a given minute.
import ./estate { Block, Equipment }
import ./logbook { Change, Switch }
import ./units { Flow }

pub type Activity = absent | idle | running | stopped | failed | dry

fn latest_change(switches: [Switch], block: Block, minute: Int) -> Change? {
  switches.last_where(switch => switch.block == block and switch.at <= minute)?.change
}

// The water that a block's sprinklers ask of the pond during this minute.
pub fn flow(switches: [Switch], block: Block, minute: Int) -> Flow {
  // No water goes to a block unless the page shows its sprinklers running.
  claim if result > 0 {
    block.equipment == :sprinklers and activity(switches, block, minute, true) == :running
  }

  if block.equipment != :sprinklers { return 0 }
  if latest_change(switches, block, minute) is some(:start(asked)) { asked } else { 0 }
}

pub fn activity(switches: [Switch], block: Block, minute: Int, has_water: Bool) -> Activity {
  claim if block.equipment == :sprinklers and not has_water { result != :running }

  activity_after(block.equipment, latest_change(switches, block, minute), has_water)
}

table activity_after(equipment: Equipment, change: Change?, has_water: Bool) -> Activity {
  :nothing    | _               | _     => :absent
  _           | none            | _     => :idle
  _           | some(:stop)     | _     => :stopped
  _           | some(:fault)    | _     => :failed
  :sprinklers | some(:start(_)) | false => :dry
  _           | some(:start(_)) | _     => :running
}
