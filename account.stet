// Follows one meter from visit to visit, so that it goes on being billed when its lamps fail.
//
// Knowing how much water can have passed often shows which sensor is bad, and later reads leave
// that one out. It's never used to choose between readings.

pub module

part visit, entry, saving

import ./aside { Aside, Evidence }
import ./decoder { Reading, Refusal }
import ./disk { WheelCount }
import ./fits { Run }
import ./gears { full_turn }
import ./looks { Looks, leave_out }
import ./meterwheels { Optics, are_samples, burst }
import ./misfit { misfit }
import ./movement { two_sensors_flip }
import ./sensing { Thresholds }
import ./sensors { SensorSet }
import ./suspects { Suspects }
import ./tally { Tally, TallyError }

pub type Account {
  pub readonly tally: Tally,

  // The sum of the allowances since the last accepted value, and what that could hide if it was an
  // entry. It stops at half a turn, since no more than that can count.
  pub readonly allowed: Size = 0,

  internal readonly aside: Aside = Aside {},
}
  claim @tally.total >= 0
    and @allowed <= half_turn(@tally.wheels)
    and @aside.is_possible(@tally.wheels)

  // Any more at once could as well be a smaller step back, for which no water passed.
  claim every pub method {
    @tally.total - old @tally.total <= half_turn(old @tally.wheels)
  }

pub fn Account.new(wheels: WheelCount, billed_to: Int, total: Size = 0) -> Account
    fails TallyError {
  claim succeeds == (0 <= billed_to < full_turn(wheels))
  claim if succeeds {
    identical(result.tally, Tally(wheels, billed_to, total))
      and result.allowed == 0
      and result.set_aside().is_empty()
  }

  Account { tally: Tally(wheels, billed_to, total) }
}

// The sensors that visits leave out.
pub fn Account.set_aside(self) -> Suspects { Suspects(@aside.sensors()) }

// Has visits count every sensor again, as after a repair.
pub fn Account.take_all_back(edit self) {
  claim @set_aside().is_empty() and identical(@tally, old @tally) and @allowed == old @allowed

  @aside = Aside {}
}

// How far round the register a value is from the last one that was billed.
pub spec fn Account.counts_to(self, value: Int) -> Int {
  value - @tally.billed_to + if value < @tally.billed_to { full_turn(@tally.wheels) } else { 0 }
}

fn half_turn(wheels: WheelCount) -> Size { full_turn(wheels) / 2 }
