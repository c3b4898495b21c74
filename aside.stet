// The sensors that an account has set aside, and how a look at the wheels changes them.

part proofs/aside

import ./disk { Sensor, Wheel, WheelCount, max_wheels, sensors_per_wheel }
import ./fits { Fits, Run, fits_in, has_fit, has_fit_near_a_carry }
import ./gears { full_turn }
import ./misfit { misfit }
import ./sensing { Exposure, Thresholds, View, views_of }
import ./sensors { SensorSet, no_sensors }

// The sensors that are set aside, by what they failed to see.
pub data Aside { missed_slot: SensorSet = no_sensors, missed_disk: SensorSet = no_sensors }

// What a visit learns from: its first look at each wheel, and the values that are within reach.
pub data Evidence { exposures: [Exposure], thresholds: Thresholds, reach: Run }
  where 1 <= exposures.size <= max_wheels

pub fn Aside.sensors(self) -> SensorSet { @missed_slot.union(@missed_disk) }

// Whether a meter has all of these sensors, and each missed just one thing.
pub fn Aside.is_possible(self, wheels: WheelCount) -> Bool {
  @sensors().is_within(wheels) and @missed_slot.intersection(@missed_disk).is_empty()
}

pub fn Aside.after(self, evidence: Evidence) -> Aside {
  spec wheels = evidence.exposures.size

  claim if @is_possible(wheels) { result.is_possible(wheels) }
  claim every wheel in 0..wheels {
    every sensor: Sensor {
      stays = not @is_mended(wheel, sensor, evidence)
      is_added = not has_fit(evidence.views(@sensors()), evidence.register())
        and evidence.is_culprit(@sensors(), wheel, sensor)
      saw_slot = evidence.exposures[wheel].sees_slot(sensor, evidence.thresholds)
      result.missed_slot.has(wheel, sensor)
          == ((@missed_slot.has(wheel, sensor) and stays) or (is_added and not saw_slot))
        and result.missed_disk.has(wheel, sensor)
          == ((@missed_disk.has(wheel, sensor) and stays) or (is_added and saw_slot))
    }
  }

  kept = @without_mended(evidence)
  proof part_is_possible(kept, self, wheels)
  if evidence.fits(@sensors(), evidence.register()) != :nothing { return kept }
  (wheel, sensor) = evidence.culprit(@sensors()) else return kept
  proof one_more_is_possible(kept, self, wheels, wheel, sensor)
  if evidence.exposures[wheel].view(evidence.thresholds).is_open(sensor) {
    Aside { ..kept, missed_disk: kept.missed_disk.with_sensor(wheel, sensor) }
  } else {
    Aside { ..kept, missed_slot: kept.missed_slot.with_sensor(wheel, sensor) }
  }
}

// Every value that the wheels can show.
pub fn Evidence.register(self) -> Run { Run { first: 0, size: full_turn(@exposures.size) } }

// Whether the gears allow this value with none of the other sensors contradicted.
pub fn Evidence.is_fit(self, left_out: SensorSet, value: Int) -> Bool {
  claim result == (misfit(@views(left_out), value) == 0)

  @fits(left_out, Run { first: value, size: 1 }) != :nothing
}

// Whether a sensor sees what it missed, and a value within reach fits when it's counted again.
pub spec fn Aside.is_mended(self, wheel: Wheel, sensor: Sensor, evidence: Evidence) -> Bool {
  look = evidence.exposures.get(wheel) else return false
  ((@missed_slot.has(wheel, sensor) and look.sees_slot(sensor, evidence.thresholds))
      or (@missed_disk.has(wheel, sensor) and look.sees_disk(sensor, evidence.thresholds)))
    and has_fit(evidence.views(@sensors().without_sensor(wheel, sensor)), evidence.reach)
}

// Each sensor is judged with all the others still left out, so their order doesn't matter.
fn Aside.without_mended(self, evidence: Evidence) -> Aside {
  claim result.has_dropped_mended(self, evidence, evidence.exposures.size, 0)

  var kept = self
  for wheel, exposure in evidence.exposures {
    invariant kept.has_dropped_mended(self, evidence, wheel, 0)

    view = exposure.view(evidence.thresholds)
    for sensor in 0..sensors_per_wheel {
      invariant kept.has_dropped_mended(self, evidence, wheel, sensor)

      sees_it = (@missed_slot.has(wheel, sensor) and view.is_open(sensor))
        or (@missed_disk.has(wheel, sensor) and view.is_blocked(sensor))
      others = @sensors().without_sensor(wheel, sensor)
      if sees_it and evidence.fits(others, evidence.reach) != :nothing {
        kept.missed_slot = kept.missed_slot.without_sensor(wheel, sensor)
        kept.missed_disk = kept.missed_disk.without_sensor(wheel, sensor)
      }
    }
  }

  kept
}

// Whether a value within reach would fit if this sensor were left out too.
pub spec fn Evidence.blames(self, left_out: SensorSet, wheel: Wheel, sensor: Sensor) -> Bool {
  wheel < @exposures.size
    and not left_out.has(wheel, sensor)
    and has_fit(@views(left_out.with_sensor(wheel, sensor)), @reach)
}

// Whether that's true of this sensor alone, and each such value is clear of a carry.
pub spec fn Evidence.is_culprit(self, left_out: SensorSet, wheel: Wheel, sensor: Sensor) -> Bool {
  @blames(left_out, wheel, sensor)
    and not has_fit_near_a_carry(@views(left_out.with_sensor(wheel, sensor)), @reach)
    and every w: Wheel {
      every s: Sensor { @blames(left_out, w, s) == (w == wheel and s == sensor) }
    }
}

// Near a carry there's none, since running water can make a healthy sensor look wrong there.
fn Evidence.culprit(self, left_out: SensorSet) -> (Wheel, Sensor)? {
  claim every w: Wheel {
    every s: Sensor { (result == (w, s)) == @is_culprit(left_out, w, s) }
  }

  var found: (Wheel, Sensor)? = none
  for wheel in 0..@exposures.size {
    for sensor in 0..sensors_per_wheel {
      invariant @blames_only(found, left_out, wheel, sensor)

      if left_out.has(wheel, sensor) { continue }
      fits = @fits(left_out.with_sensor(wheel, sensor), @reach)
      if fits == :nothing { continue }
      if fits == :near_a_carry or found is not none { return none }
      found = (wheel, sensor)
    }
  }

  found
}

fn Evidence.fits(self, left_out: SensorSet, run: Run) -> Fits {
  spec given = @views(left_out)
  claim (result != :nothing) == has_fit(given, run)
  claim (result == :near_a_carry) == has_fit_near_a_carry(given, run)

  var views = [View {}; max_wheels]
  for wheel, exposure in @exposures {
    invariant every lower in 0..wheel { views[lower] == given[lower] }

    views[wheel] = leave_out(left_out, wheel, exposure).view(@thresholds)
  }

  fits_in(views[..@exposures.size], run)
}

pub spec fn Evidence.views(self, left_out: SensorSet) -> [View] {
  views_of(exposures_without(left_out, @exposures), @thresholds)
}

pub spec fn exposures_without(left_out: SensorSet, exposures: [Exposure]) -> [Exposure] {
  opaque

  require exposures.size <= max_wheels

  claim result.size == exposures.size
  claim every wheel in 0..exposures.size {
    result[wheel] == leave_out(left_out, wheel, exposures[wheel])
  }

  range_list(0, exposures.size).map(wheel => leave_out(left_out, wheel, exposures[wheel]))
}

// A look at one wheel as it would be if these sensors were saturated, whatever the thresholds.
pub fn leave_out(left_out: SensorSet, wheel: Wheel, take exposure: Exposure) -> Exposure {
  claim result.lit == (old exposure).lit and result.dark_after == (old exposure).dark_after
  claim every sensor: Sensor {
    result.dark_before[sensor]
      == if left_out.has(wheel, sensor) { 65_535 } else { (old exposure).dark_before[sensor] }
  }

  for sensor in 0..sensors_per_wheel {
    if left_out.has(wheel, sensor) { exposure.dark_before[sensor] = u16.max_value() }
  }

  exposure
}
