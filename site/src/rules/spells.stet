// Cuts a block's night into stretches in which its condition stayed the same.
import ./buds { Condition }
import ./estate { Block }
import ./track { Track }

// It includes the minute `from`, and stops short of `until`.
pub data Spell { block: Block, condition: Condition, from: Int, until: Int }

pub fn Spell.is_ongoing(self, now: Int) -> Bool { @until > now }

pub fn Spell.minutes(self, now: Int) -> Int {
  // A spell is measured to its end, or to the clock while it's going on.
  claim @from + result == if @is_ongoing(now) { now } else { @until }
  claim @from + result <= now

  min(@until, now) - @from
}

// Cold spells and silent ones are the spells that someone has to look into.
pub fn Spell.is_trouble(self) -> Bool { @condition is :danger | :unknown }

pub fn of(track: Track) -> List<Spell> {
  // The spells run from dusk to the present, with no gap or overlap, and each is as long as it can
  // be.
  claim result.first()?.from == 0 and result.last()?.until == track.samples.size
  claim are_joined(result)
  claim every minute in 0..track.samples.size {
    result.any(spell => spell.from <= minute < spell.until)
  }

  // Every minute of a spell really was in that condition.
  claim every spell in result { is_true_of(track, spell) }

  var found = List<Spell>()
  for minute, sample in track.samples {
    if edit found.last() is some(latest) and latest.condition == sample.condition {
      latest.until = minute + 1
    } else {
      found.push(Spell {
        block: track.block,
        condition: sample.condition,
        from: minute,
        until: minute + 1,
      })
    }
  }

  found
}

pub fn troubles(track: Track) -> List<Spell> {
  // Each minute of danger or silence is in a spell that can be picked, and no other minute is.
  claim every spell in result {
    is_true_of(track, spell) and spell.condition is not :safe | :near
  }

  claim every minute, sample in track.samples {
    sample.condition is :safe | :near or result.any(spell => spell.from <= minute < spell.until)
  }

  of(track).filter(spell => spell.is_trouble())
}

spec fn are_joined(spells: [Spell]) -> Bool {
  every i in 1..spells.size {
    spells[i - 1].until == spells[i].from and spells[i - 1].condition != spells[i].condition
  }
}

spec fn is_true_of(track: Track, spell: Spell) -> Bool {
  spell.block == track.block
    and 0 <= spell.from < spell.until <= track.samples.size
    and every minute in spell.from..spell.until {
      track.samples[minute].condition == spell.condition
    }
}
