// Reads a water meter's number wheels through their slotted disks, in one burst of power.
//
// Provide the Optics port, and call `read` or an account's `visit`. The module simulator has a
// meter to try them on.

pub module

import ./account
import ./decoder
import ./disk
import ./movement
import ./sensing
import ./sensors { no_sensors }
import ./suspects
import ./tally

pub type WheelCount = disk.WheelCount
pub type Wheel = disk.Wheel
pub type Levels = sensing.Levels
pub type Exposure = sensing.Exposure
pub type Thresholds = sensing.Thresholds
pub type Reading = decoder.Reading
pub type Refusal = decoder.Refusal
pub type Reason = decoder.Reason
pub type Suspects = suspects.Suspects
pub type Tally = tally.Tally
pub type TallyError = tally.TallyError
pub type Account = account.Account
pub type Visit = account.Visit
pub type SavedAccount = account.SavedAccount
pub type OutOfRange = account.OutOfRange
pub type EntryError = account.EntryError

// The meter's lamps and sensors. Each operation returns once its change has settled.
pub port Optics {
  power_on()
  power_off()
  lamps_on(wheel: Wheel)
  lamps_off(wheel: Wheel)

  // Measures all of a wheel's sensors, or returns none if the converter didn't answer.
  sample(wheel: Wheel) -> Levels?
}

// Reads the meter. It never retries, so the energy that a read can take is known beforehand.
pub fn read(wheels: WheelCount, thresholds: Thresholds = Thresholds {}) -> Reading fails Refusal
    uses Optics {
  // One burst is all that it does with the hardware.
  claim burst.calls.size == 1 and burst(wheels) called
  claim never uses Optics except [burst]

  // If every sample is answered, it does what `decode_burst` does with those levels and thresholds.
  claim before movement.decode_burst(given, second_look, used) {
    used == thresholds
      and given.size == wheels
      and are_samples(Optics.sample.calls, given + [second_look])
  }

  claim if succeeds { movement.decode_burst returned result }
  claim if fails refusal {
    movement.decode_burst failed refusal or Optics.sample returned none
  }

  looks = burst(wheels)
  movement.decode_burst(looks[..wheels], looks[wheels], thresholds)
}

// Returns a look at each wheel from the lowest, and then a second look at the lowest.
internal fn burst(wheels: WheelCount) -> [Exposure; disk.max_wheels + 1] fails Refusal uses Optics {
  // There's one burst of power, and all the work on the hardware is inside it.
  claim Optics.power_on.calls.size == 1 and Optics.power_off.calls.size == 1
  claim before Optics.power_off() { Optics.power_on called }
  claim before Optics.sample(wheel) {
    wheel < wheels and Optics.power_on called and Optics.power_off never called
  }

  claim before Optics.lamps_on(wheel) {
    wheel < wheels and Optics.power_on called and Optics.power_off never called
  }

  // The burst is brief, and a reading is never made from part of one.
  claim Optics.sample.calls.size <= 3 * (wheels + 1) and Optics.lamps_on.calls.size <= wheels + 1
  claim if succeeds { Optics.sample.calls.size == 3 * (wheels + 1) }
  claim if succeeds { Optics.sample never returned none }

  // One wheel is lit at a time, and none is left lit.
  claim before Optics.lamps_on(_) { Optics.lamps_on.calls.size == Optics.lamps_off.calls.size }
  claim before Optics.lamps_off(wheel) { last Optics.lamps_on(wheel) returned _ }
  claim before Optics.power_off() { Optics.lamps_on.calls.size == Optics.lamps_off.calls.size }

  // Each wheel in turn is sampled dark, lit and dark, and then the lowest is again.
  claim before Optics.sample(wheel) {
    taken = Optics.sample.calls.size
    wheel == wheel_at(taken / 3, wheels)
      and Optics.lamps_on.calls.size - Optics.lamps_off.calls.size == Int(taken % 3 == 1)
  }

  claim before Optics.lamps_on(wheel) {
    taken = Optics.sample.calls.size
    taken % 3 == 1 and wheel == wheel_at(taken / 3, wheels)
  }

  // It returns those levels, unless a sample isn't answered.
  claim if succeeds { are_samples(Optics.sample.calls, result[..wheels + 1]) }
  claim if fails refusal {
    refusal.reason is :no_sample(_) and Optics.sample returned none
  }

  blank: Levels = [0; disk.sensors_per_wheel]
  var looks = [Exposure { dark_before: blank, lit: blank, dark_after: blank }; disk.max_wheels + 1]
  Optics.power_on()
  for look in 0..wheels + 1 {
    wheel = if look < wheels { look } else { 0 }
    looks[look] = expose(wheel) else {
      Optics.power_off()
      fail Refusal { reason: :no_sample(wheel), suspects: Suspects(no_sensors.with_wheel(wheel)) }
    }
  }

  Optics.power_off()
  looks
}

// The wheel that each of a burst's looks is at.
spec fn wheel_at(look: Int, wheels: Int) -> Int {
  if look == wheels { 0 } else { look }
}

// Whether each exposure holds its look's three samples, in the order that they were taken.
internal spec fn are_samples(calls: [CallOf<Optics.sample>], exposures: [Exposure]) -> Bool {
  calls.size == 3 * exposures.size and every look, exposure in exposures {
    calls[3 * look].result == some(some(exposure.dark_before))
      and calls[3 * look + 1].result == some(some(exposure.lit))
      and calls[3 * look + 2].result == some(some(exposure.dark_after))
  }
}

fn expose(wheel: Wheel) -> Exposure? {
  dark_before = try Optics.sample(wheel)
  Optics.lamps_on(wheel)
  lit = Optics.sample(wheel)
  Optics.lamps_off(wheel)  // This comes before `try lit`, which could leave the lamps on.
  Exposure { dark_before, lit: try lit, dark_after: try Optics.sample(wheel) }
}

// Reads a meter from levels that you sampled yourself. It takes an exposure for each wheel,
// starting with the lowest, so unlike `read` it can't see whether they moved.
pub fn decode(exposures: [Exposure], thresholds: Thresholds = Thresholds {}) -> Reading
    fails Refusal {
  require 1 <= exposures.size <= disk.max_wheels

  // The decoder's claims carry over. A `same as` would make importers prove the line above.
  claim if succeeds { decoder.decode(exposures, thresholds) returns result }
  claim if fails refusal { decoder.decode(exposures, thresholds) fails refusal }

  claim never panics
  claim never allocates
  claim terminates

  decoder.decode(exposures, thresholds)
}
