// What buds can bear. No temperature is good or bad until it's set against a growth stage.
import ./units { Temperature }

// Damage begins at the limit.
pub table Stage | label: Str   | limit: Temperature {
  dormant       | "Dormant"    | -94
  swell         | "Bud swell"  | -35
  burst         | "Bud burst"  | -22
  first_leaf    | "First leaf" | -17
  shoots        | "Shoots"     | -11
}

pub table Condition | label: Str {
  danger            | "In danger"
  near              | "Near limit"
  unknown           | "Unknown"
  safe              | "Safe"
}

// Buds are near their limit when they have this much to spare, or less.
pub const near_margin = 10

// How much warmer the buds are than their limit.
pub fn Stage.margin(self, temperature: Temperature) -> Int { temperature - @limit }

pub fn Stage.judge(self, temperature: Temperature?) -> Condition {
  claim (result == :unknown) == (temperature is none)
  claim if temperature is some(known) { (result == :danger) == (known <= @limit) }
  claim if temperature is some(known) { (result == :safe) == (known > @limit + 10) }

  margin = @margin(temperature else return :unknown)
  if margin <= 0 { :danger } else if margin <= near_margin { :near } else { :safe }
}

// Neither colder air nor further growth ever takes a bud out of danger.
pub proof fn danger_only_deepens(early: Stage, late: Stage, mild: Temperature, cold: Temperature) {
  require Int(early) <= Int(late) and cold <= mild
  claim if early.judge(mild) == :danger { late.judge(cold) == :danger }
}

test "young shoots are in danger while a colder, dormant vine is safe" {
  expect Stage.shoots.judge(-15) == :danger
  expect Stage.dormant.judge(-55) == :safe
}

test "the limit itself is dangerous, and a degree above it is near" {
  expect Stage.burst.judge(-22) == :danger
  expect Stage.burst.judge(-21) == :near
  expect Stage.burst.judge(-12) == :near
  expect Stage.burst.judge(-11) == :safe
}

expect Stage.dormant.judge(none) == :unknown
