// Follows one meter from visit to visit, so that it goes on being billed when its lamps fail.
//
// Knowing how much water can have passed often shows which sensor is bad, and later reads leave
// that one out. It's never used to choose between readings.

pub module

import ./aside { Aside, Evidence, exposures_without, leave_out }
import ./decoder { Reading, Refusal }
import ./disk { WheelCount, max_wheels }
import ./fits { Run }
import ./gears { full_turn }
import ./meterwheels { Optics, are_samples, burst }
import ./misfit { misfit }
import ./movement { decode_burst, has_moved, two_sensors_flip }
import ./sensing { Exposure, Thresholds }
import ./sensors { SensorSet }
import ./suspects { Suspects }
import ./tally { Tally, TallyError }

// With one bad sensor, two readings can be this much further apart than the water between them.
const margin = 3

pub type Account {
  pub readonly tally: Tally,

  // The sum of the allowances since the last accepted value, and what that could hide if it was an
  // entry. It stops at half a turn, since no more than that can count.
  pub readonly allowed: Size = 0,

  internal readonly aside: Aside = Aside {},
}
  claim @tally.total >= 0
    and @allowed <= half_turn(@tally.wheels)
    and @aside.is_possible(@tally.wheels)

  // Any more at once could as well be a smaller step back, for which no water passed.
  claim every pub method {
    @tally.total - old @tally.total <= half_turn(old @tally.wheels)
  }

// A visit's reading, and the counts that it added to the total.
pub data Visit { reading: Reading, added: Int }

// An account as plain numbers. In the last two, bit 7 * w + s is wheel w's sensor s.
pub data SavedAccount {
  wheels: Int,
  billed_to: Int,
  total: Int,
  allowed: Int,
  missed_slot: u64,  // The sensors that were set aside for missing a slot.
  missed_disk: u64,  // Those that were set aside for missing solid disk.
}

// Which of a saved account's numbers is out of range.
pub type OutOfRange = wheels | billed_to | total | allowed | sensors

pub OutOfRange is Shown {
  fn text(self) -> Text { "a saved account can't have that value for {@name}" }
}

// Why a value that was read by eye is refused.
pub type EntryError =
  | negative         // One of the two numbers is.
  | no_wheels_left   // It leaves off every wheel, or more.
  | too_many_digits  // The remaining wheels can't show them.
  | half_a_turn      // It would add that much or more, as one that's behind the last bill would.

pub EntryError is Shown {
  fn text(self) -> Text {
    match self {
      :negative => "an entry can't have a negative number"
      :no_wheels_left => "an entry can't leave off every wheel"
      :too_many_digits => "the remaining wheels can't show those digits"
      :half_a_turn => "the entry is behind the last billed value, or half a turn or more ahead"
    }
  }
}

pub fn Account.new(wheels: WheelCount, billed_to: Int, total: Size = 0) -> Account
    fails TallyError {
  claim succeeds == (0 <= billed_to < full_turn(wheels))
  claim if succeeds {
    identical(result.tally, Tally(wheels, billed_to, total))
      and result.allowed == 0
      and result.set_aside().is_empty()
  }

  Account { tally: Tally(wheels, billed_to, total) }
}

pub fn Account.saved(self) -> SavedAccount {
  SavedAccount {
    wheels: @tally.wheels,
    billed_to: @tally.billed_to,
    total: @tally.total,
    allowed: @allowed,
    missed_slot: @aside.missed_slot.bits,
    missed_disk: @aside.missed_disk.bits,
  }
}

pub fn Account.from_saved(saved: SavedAccount) -> Account fails OutOfRange {
  claim if succeeds { result.saved() == saved }
  claim never panics

  wheels = WheelCount.of(saved.wheels) else fail :wheels
  total = Size.of(saved.total) else fail :total
  tally = Tally(wheels, saved.billed_to, total) catch _ { fail :billed_to }
  if not (0 <= saved.allowed <= half_turn(wheels)) { fail :allowed }
  aside = Aside {
    missed_slot: SensorSet.from_bits(saved.missed_slot),
    missed_disk: SensorSet.from_bits(saved.missed_disk),
  }

  if not aside.is_possible(wheels) { fail :sensors }
  Account { tally, allowed: saved.allowed, aside }
}

// The sensors that visits leave out.
pub fn Account.set_aside(self) -> Suspects { Suspects(@aside.sensors()) }

// Has visits count every sensor again, as after a repair.
pub fn Account.take_all_back(edit self) {
  claim @set_aside().is_empty() and identical(@tally, old @tally) and @allowed == old @allowed

  @aside = Aside {}
}

// Records a value that was read by eye, and returns the counts that it added. The lowest `left_off`
// wheels weren't written down, and count as 0.
//
// The allowances don't limit it, but it has to add less than half a turn.
pub fn Account.enter(edit self, digits: Int, left_off: Int = 0) -> Int fails EntryError
    uses nothing {
  spec before = old self
  spec wheels = before.tally.wheels
  spec counts = 10.pow(wheels)

  claim if digits < 0 or left_off < 0 {
    fails :negative
  } else if left_off >= wheels {
    fails :no_wheels_left
  } else if digits * 10.pow(left_off) >= counts {
    fails :too_many_digits
  } else {
    entered = digits * 10.pow(left_off)
    passed = before.counts_to(entered)
    most_passed = passed + 10.pow(left_off) - 1
    if most_passed >= counts - 1 {
      succeeds and result == 0 and @tally.billed_to == before.tally.billed_to
    } else if passed >= counts / 2 {
      fails :half_a_turn
    } else {
      succeeds and result == passed and @tally.billed_to == entered
    }
  }

  claim if succeeds { result < counts / 2 and @allowed == 10.pow(left_off) - 1 }
  claim if fails { identical(self, before) }
  claim if succeeds { @tally.total == before.tally.total + result }
  claim @tally.wheels == wheels and @aside == before.aside

  if digits < 0 or left_off < 0 { fail :negative }
  if left_off >= @tally.wheels { fail :no_wheels_left }
  if digits >= full_turn(@tally.wheels - left_off) { fail :too_many_digits }

  step = 10.pow(left_off)
  value = digits * step
  hidden = step - 1

  // Leaving wheels off can put the value behind the last billed one when the dial isn't. So the
  // tally's rule that one count back adds nothing applies to the most that the dial could have
  // shown.
  behind = (@tally.billed_to - value).floor_mod(full_turn(@tally.wheels))
  added = if behind <= hidden + 1 {
    0
  } else {
    @tally.record(value, limit: half_turn(@tally.wheels) - 1) catch _ { fail :half_a_turn }
  }

  @allowed = hidden
  added
}

// Reads the meter once, and records the reading unless a sensor contradicts it. The allowance is
// the most counts that can have passed since the visit before, whether or not that one failed.
//
// A visit that fails still changes the account, so save it after every one.
pub fn Account.visit(edit self, allowance: Size, thresholds: Thresholds = Thresholds {}) -> Visit
    fails Refusal | TallyError uses Optics {
  spec sum = min(old @allowed + allowance, full_turn(old @tally.wheels) / 2)

  // One burst is all that it does with the hardware.
  claim burst.calls.size == 1 and burst(old @tally.wheels) called
  claim never uses Optics except [burst]

  // If every sample is answered, it does what `settle` does with those levels and thresholds.
  claim before Account.settle(account, given, second_look, used) {
    identical(account, Account { ..old self, allowed: sum })
      and used == thresholds
      and are_samples(Optics.sample.calls, given + [second_look])
  }

  claim every Account.settle(left, _, _, _) returned _ { identical(self, left) }
  claim every Account.settle(left, _, _, _) failed _ { identical(self, left) }
  claim if succeeds { Account.settle returned result }
  claim if fails error { Account.settle failed error or Optics.sample returned none }
  claim if Account.settle never called {
    fails and Optics.sample returned none and identical(@aside, old @aside)
  }

  // A visit that fails bills nothing, and its allowance is kept for the next.
  claim if fails { identical(@tally, old @tally) and @allowed == sum }
  claim if succeeds {
    @tally.total == old @tally.total + result.added and @allowed == 0
  }

  wheels = @tally.wheels
  @allowed = min(@allowed + allowance, half_turn(wheels))
  looks = burst(wheels)
  @settle(looks[..wheels], looks[wheels], thresholds)
}

// The rest of a visit, once its allowance is counted and the power is off.
internal fn Account.settle(
  edit self,
  exposures: [Exposure],
  second_look: Exposure,
  thresholds: Thresholds,
) -> Visit fails Refusal | TallyError {
  require exposures.size == @tally.wheels

  spec before = old self
  spec turn = full_turn(before.tally.wheels)
  spec left_out = before.aside.sensors()
  spec first_look = Evidence { exposures, thresholds, reach: before.reach() }
  spec moved = two_sensors_flip(
    leave_out(left_out, 0, exposures[0]),
    leave_out(left_out, 0, second_look),
    thresholds,
  )
  spec learned = if moved { before.aside } else { before.aside.after(first_look) }

  claim if decode_without(left_out, exposures, second_look, thresholds) fails refusal {
    fails Refusal(given)
      and given == refusal
      and @aside == if refusal.reason == :ambiguous { learned } else { before.aside }
  }

  claim if decode_without(left_out, exposures, second_look, thresholds) returns reading {
    passed = before.counts_to(reading.value)
    @aside == learned
      and if misfit(first_look.views(left_out), reading.value) > 0 {
        fails Refusal(given)
          and given == Refusal { reason: :contradicted, suspects: reading.suspects }
      } else if before.is_within_reach(reading.value) {
        succeeds and result == Visit { reading, added: if passed == turn - 1 { 0 } else { passed } }
      } else {
        fails TallyError(:over_limit(counts)) and counts == passed
      }
  }

  claim if fails {
    identical(@tally, before.tally) and @allowed == before.allowed
  }

  claim if succeeds {
    @tally.wheels == before.tally.wheels
      and @tally.total == before.tally.total + result.added
      and @tally.billed_to == (before.tally.billed_to + result.added) % turn
      and @allowed == 0
  }

  evidence = Evidence { exposures, thresholds, reach: @reach() }
  reading = decode_without(@aside.sensors(), exposures, second_look, thresholds) catch refusal {
    if refusal.reason == :ambiguous { @learn(evidence, second_look) }
    fail refusal
  }

  // What's learned only counts from the next visit, but has to stay if this one fails.
  is_fit = evidence.is_fit(@aside.sensors(), reading.value)
  @learn(evidence, second_look)
  if not is_fit {
    fail Refusal { reason: :contradicted, suspects: reading.suspects }
  }

  added = @tally.record(reading.value, @limit())
  @allowed = 0
  Visit { reading, added }
}

// Even movement that a read lets off teaches nothing, since a wheel that went back through a carry,
// or most of the way round, can look as if it stayed clear of one.
fn Account.learn(edit self, evidence: Evidence, second_look: Exposure) {
  require evidence.exposures.size == @tally.wheels

  first = leave_out(@aside.sensors(), 0, evidence.exposures[0])
  second = leave_out(@aside.sensors(), 0, second_look)
  if has_moved(first, second, evidence.thresholds) { return }
  @aside = @aside.after(evidence)
}

// A burst's reading, as it would be if these sensors were saturated at both looks.
internal fn decode_without(
  left_out: SensorSet,
  exposures: [Exposure],
  second_look: Exposure,
  thresholds: Thresholds,
) -> Reading fails Refusal {
  require 1 <= exposures.size <= max_wheels

  spec first = exposures_without(left_out, exposures)
  spec second = leave_out(left_out, 0, second_look)
  claim if succeeds { 0 <= result.value < full_turn(exposures.size) }
  claim if succeeds { decode_burst(first, second, thresholds) returns result }
  claim if fails refusal { decode_burst(first, second, thresholds) fails refusal }

  var kept = [second_look; max_wheels]
  for wheel, exposure in exposures {
    invariant every lower in 0..wheel { kept[lower] == first[lower] }

    kept[wheel] = leave_out(left_out, wheel, exposure)
  }

  prove kept[..exposures.size] == first
  decode_burst(kept[..exposures.size], leave_out(left_out, 0, second_look), thresholds)
}

// How far round the register a value is from the last one that was billed.
pub spec fn Account.counts_to(self, value: Int) -> Int {
  value - @tally.billed_to + if value < @tally.billed_to { full_turn(@tally.wheels) } else { 0 }
}

pub spec fn Account.is_within_reach(self, value: Int) -> Bool {
  turn = full_turn(@tally.wheels)
  @counts_to(value) <= min(@allowed + 3, turn / 2) or @counts_to(value) == turn - 1
}

// The values that the tally would accept, which start one count back.
internal fn Account.reach(self) -> Run { Run { first: @tally.billed_to - 1, size: @limit() + 2 } }

internal fn Account.limit(self) -> Size { min(@allowed + margin, half_turn(@tally.wheels)) }

fn half_turn(wheels: WheelCount) -> Size { full_turn(wheels) / 2 }
