// Adds up the water that passes between readings, across any number of rollovers.

import ./disk { WheelCount }
import ./gears { full_turn }

// To keep a tally between runs, save its three fields and pass them to `new`.
pub type Tally {
  pub readonly wheels: WheelCount,
  pub readonly billed_to: Int,  // The value on the register up to which the water is in the total.
  pub readonly total: Int,      // In counts of the lowest wheel.
}
  claim 0 <= @billed_to < full_turn(@wheels)

pub type TallyError =
  | off_register(Int)  // The wheels can't show this value.
  | over_limit(Int)    // This much would have had to pass, unless the meter ran backward.

pub TallyError is Shown {
  fn text(self) -> Text {
    match self {
      :off_register(value) => "the register can't show {value}"
      :over_limit(counts) =>
        "the meter ran backward, or {counts} counts passed, which is over the limit"
    }
  }
}

pub fn Tally.new(wheels: WheelCount, billed_to: Int, total: Size = 0) -> Tally fails TallyError {
  claim succeeds == (0 <= billed_to < full_turn(wheels))
  claim if succeeds {
    result.wheels == wheels and result.billed_to == billed_to and result.total == total
  }

  if not (0 <= billed_to < full_turn(wheels)) { fail :off_register(billed_to) }
  Tally { wheels, billed_to, total }
}

// Adds the water that has passed up to a reading's value, and returns how much that was.
//
// The limit is the most that could have passed since the last value that was accepted, so raise it
// after a read that was missed or refused. It's all that tells a rollover from a meter that ran
// backward, and it's half a turn of the register unless you give it. No limit counts for more than
// three short of a whole turn, since one bad sensor can put a reading two counts behind the last.
pub fn Tally.record(edit self, value: Int, limit: Size? = none) -> Int fails TallyError {
  spec turn = full_turn(old @wheels)
  spec most = min(limit else turn / 2, turn - 3)

  // Whatever amount brought the register to this value, that's what is billed.
  claim every passed in 0..=most {
    if value == (old @billed_to + passed) % turn { succeeds and result == passed }
  }

  // More than that is reported, and never quietly dropped.
  claim every passed in most + 1..turn - 1 {
    if value == (old @billed_to + passed) % turn { fails :over_limit(passed) }
  }

  // A wheel on an edge can read one count back, and that costs nothing.
  claim if 0 <= value < turn and (value + 1) % turn == old @billed_to { succeeds and result == 0 }

  // Nor does any other step back, unless the limit reaches round the register to it.
  claim every back in 1..turn - most {
    if 0 <= value < turn and (value + back) % turn == old @billed_to { @total == old @total }
  }

  // The total and the register move together, and only forward, so no water is billed twice.
  claim if succeeds {
    0 <= result <= most
      and @total == old @total + result
      and @wheels == old @wheels
      and @billed_to == (old @billed_to + result) % turn
  }

  // Nothing is billed that the register doesn't show.
  claim if succeeds and result > 0 { @billed_to == value }
  claim if fails { identical(self, old self) }

  counts = full_turn(@wheels)
  if not (0 <= value < counts) { fail :off_register(value) }
  usage = if value >= @billed_to { value - @billed_to } else { value + counts - @billed_to }
  if usage == counts - 1 { return 0 }
  if usage > min(limit else counts / 2, counts - 3) { fail :over_limit(usage) }
  @billed_to = value
  @total += usage
  usage
}
