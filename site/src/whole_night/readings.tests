// The invented night's readings, for the plain models that the page is compared with.
import ../rules/estate { Block }
import ../rules/logbook { Reading }
import ../story/night

const by_time =
  Map.of(night.invent().readings, reading => ((reading.block, Int(reading.at)), reading))

// The invented sensors report on the fives.
pub fn heard(block: Block, minute: Int) -> Reading? { by_time.get((block, minute - minute % 5)) }
