// The levels that a visit sampled, and how they'd be without some of the sensors.

import ./decoder { Reading, Refusal }
import ./disk { Sensor, Wheel, WheelCount, max_wheels, sensors_per_wheel }
import ./fits { Fits, Run, fits_in, has_fit, has_fit_near_a_carry }
import ./gears { full_turn }
import ./misfit { misfit }
import ./movement { decode_burst, has_moved }
import ./sensing { Exposure, Thresholds, View, views_of }
import ./sensors { SensorSet }

// Both of a burst's looks, and the thresholds that they're judged by.
pub data Looks {
  wheels: WheelCount,
  exposures: [Exposure; max_wheels + 1],  // As `burst` returns them.
  thresholds: Thresholds,
}

// The first look is at each wheel in turn, and the second is at the lowest again.
pub fn Looks.first(self) -> [Exposure] { @exposures[..@wheels] }
pub fn Looks.second(self) -> Exposure { @exposures[@wheels] }

// The same looks as they would be if these sensors were saturated at both.
pub fn Looks.without(self, left_out: SensorSet) -> Looks {
  spec expected = exposures_without(left_out, @first())
  claim result.wheels == @wheels and result.thresholds == @thresholds
  claim result.first() == expected and result.second() == leave_out(left_out, 0, @second())

  var kept = self
  for wheel in 0..@wheels {
    kept.exposures[wheel] = leave_out(left_out, wheel, @exposures[wheel])
  }

  kept.exposures[@wheels] = leave_out(left_out, 0, @second())
  kept
}

// The answer that `read` gives for these levels.
pub fn Looks.decode(self) -> Reading fails Refusal {
  claim if succeeds { 0 <= result.value < full_turn(@wheels) }
  claim if succeeds {
    decode_burst(@first(), @second(), @thresholds) returns result
  }

  claim if fails refusal { decode_burst(@first(), @second(), @thresholds) fails refusal }

  decode_burst(@first(), @second(), @thresholds)
}

pub fn Looks.lowest_wheel_moved(self) -> Bool { has_moved(@exposures[0], @second(), @thresholds) }

// Which values in a run fit the first look.
pub fn Looks.fits(self, run: Run) -> Fits {
  spec given = views_of(@first(), @thresholds)
  claim (result != :nothing) == has_fit(given, run)
  claim (result == :near_a_carry) == has_fit_near_a_carry(given, run)

  var views = [View {}; max_wheels]
  for wheel, exposure in @first() {
    invariant every lower in 0..wheel { views[lower] == given[lower] }

    views[wheel] = exposure.view(@thresholds)
  }

  fits_in(views[..@wheels], run)
}

// Whether the gears allow this value with no sensor contradicted in the first look.
pub fn Looks.is_fit(self, value: Int) -> Bool {
  claim result == (misfit(views_of(@first(), @thresholds), value) == 0)

  @fits(Run { first: value, size: 1 }) != :nothing
}

// Every value that the wheels can show.
pub fn Looks.register(self) -> Run { Run { first: 0, size: full_turn(@wheels) } }

// What the first look shows without these sensors. It's the claims' own account of that, so it
// doesn't call `without`.
pub spec fn Looks.views_without(self, left_out: SensorSet) -> [View] {
  views_of(exposures_without(left_out, @first()), @thresholds)
}

pub spec fn exposures_without(left_out: SensorSet, exposures: [Exposure]) -> [Exposure] {
  opaque

  require exposures.size <= max_wheels

  claim result.size == exposures.size
  claim every wheel in 0..exposures.size {
    result[wheel] == leave_out(left_out, wheel, exposures[wheel])
  }

  range_list(0, exposures.size).map(wheel => leave_out(left_out, wheel, exposures[wheel]))
}

// A look at one wheel as it would be if these sensors were saturated, whatever the thresholds.
pub fn leave_out(left_out: SensorSet, wheel: Wheel, take exposure: Exposure) -> Exposure {
  claim result.lit == (old exposure).lit and result.dark_after == (old exposure).dark_after
  claim every sensor: Sensor {
    result.dark_before[sensor]
      == if left_out.has(wheel, sensor) { 65_535 } else { (old exposure).dark_before[sensor] }
  }

  for sensor in 0..sensors_per_wheel {
    if left_out.has(wheel, sensor) { exposure.dark_before[sensor] = u16.max_value() }
  }

  exposure
}
