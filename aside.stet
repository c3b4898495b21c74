// The sensors that an account has set aside, and how a look at the wheels changes them.

import ./disk { Sensor, Wheel, WheelCount, max_wheels, sensors_per_wheel }
import ./fits { Fits, Run, fits_in }
import ./gears { full_turn }
import ./sensing { Exposure, Thresholds, View }
import ./suspects { Suspects, from_bits }

// The sensors that are set aside, by what they failed to see.
pub data Aside { missed_slot: Suspects = from_bits(0), missed_disk: Suspects = from_bits(0) }

pub fn Aside.sensors(self) -> Suspects { @missed_slot.union(@missed_disk) }

// Whether a meter has all of these sensors, and each missed just one thing.
pub fn Aside.is_possible(self, wheels: WheelCount) -> Bool {
  @sensors().bits >> (wheels * sensors_per_wheel) == 0
    and @missed_slot.bits & @missed_disk.bits == 0
}

// What's set aside after a look at each wheel, given the values that are within reach.
pub fn Aside.after(self, exposures: [Exposure], thresholds: Thresholds, reach: Run) -> Aside {
  require 1 <= exposures.size <= max_wheels

  register = Run { first: 0, size: full_turn(exposures.size) }
  if fits_without(@sensors(), exposures, thresholds, register) != :nothing {
    return @without_mended(exposures, thresholds, reach)
  }

  (wheel, sensor) = culprit(@sensors(), exposures, thresholds, reach) else return self
  if exposures[wheel].view(thresholds).is_open(sensor) {
    Aside { ..self, missed_disk: @missed_disk.with_sensor(wheel, sensor) }
  } else {
    Aside { ..self, missed_slot: @missed_slot.with_sensor(wheel, sensor) }
  }
}

// Takes back each sensor that sees what it missed, and lets a value within reach fit when it's
// counted again. Each is judged with all the others still left out, so their order doesn't matter.
fn Aside.without_mended(self, exposures: [Exposure], thresholds: Thresholds, reach: Run) -> Aside {
  require 1 <= exposures.size <= max_wheels

  var kept = self
  for wheel, exposure in exposures {
    view = exposure.view(thresholds)
    for sensor in 0..sensors_per_wheel {
      sees_it = (@missed_slot.has(wheel, sensor) and view.is_open(sensor))
        or (@missed_disk.has(wheel, sensor) and view.is_blocked(sensor))
      others = @sensors().without_sensor(wheel, sensor)
      if sees_it and fits_without(others, exposures, thresholds, reach) != :nothing {
        kept.missed_slot = kept.missed_slot.without_sensor(wheel, sensor)
        kept.missed_disk = kept.missed_disk.without_sensor(wheel, sensor)
      }
    }
  }

  kept
}

// The only sensor that would let a value within reach fit if it were left out too. Near a carry
// there's none, since running water can make a healthy sensor look wrong there.
fn culprit(
  left_out: Suspects,
  exposures: [Exposure],
  thresholds: Thresholds,
  reach: Run,
) -> (Wheel, Sensor)? {
  require 1 <= exposures.size <= max_wheels

  var found: (Wheel, Sensor)? = none
  for wheel in 0..exposures.size {
    for sensor in 0..sensors_per_wheel {
      fits = fits_without(left_out.with_sensor(wheel, sensor), exposures, thresholds, reach)
      if fits == :nothing { continue }
      if fits == :near_a_carry or found is not none { return none }
      found = (wheel, sensor)
    }
  }

  found
}

fn fits_without(
  left_out: Suspects,
  exposures: [Exposure],
  thresholds: Thresholds,
  run: Run,
) -> Fits {
  require 1 <= exposures.size <= max_wheels

  var views = [View {}; max_wheels]
  for wheel, exposure in exposures {
    views[wheel] = leave_out(left_out, wheel, exposure).view(thresholds)
  }

  fits_in(views[..exposures.size], run)
}

// A look at one wheel as it would be if these sensors were saturated, whatever the thresholds.
pub fn leave_out(left_out: Suspects, wheel: Wheel, take exposure: Exposure) -> Exposure {
  for sensor in 0..sensors_per_wheel {
    if left_out.has(wheel, sensor) { exposure.dark_before[sensor] = u16.max_value() }
  }

  exposure
}
