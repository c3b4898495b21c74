// The sensors that an account has set aside, and how a visit's looks change them.

part proofs/aside

import ./disk { Sensor, Wheel, WheelCount, sensors_per_wheel }
import ./fits { Run, has_fit, has_fit_near_a_carry }
import ./looks { Looks }
import ./sensors { SensorSet, no_sensors }

// The sensors that are set aside, by what they failed to see.
pub data Aside { missed_slot: SensorSet = no_sensors, missed_disk: SensorSet = no_sensors }

// What a visit learns from: its looks, with no sensor left out yet, and the values within reach.
pub data Evidence { looks: Looks, reach: Run }

pub fn Aside.sensors(self) -> SensorSet { @missed_slot.union(@missed_disk) }

// Whether a meter has all of these sensors, and each missed just one thing.
pub fn Aside.is_possible(self, wheels: WheelCount) -> Bool {
  @sensors().is_within(wheels) and @missed_slot.intersection(@missed_disk).is_empty()
}

// Takes back the sensors that are mended, and sets aside the one that's to blame if no value fits.
pub fn Aside.after(self, evidence: Evidence) -> Aside {
  spec wheels = evidence.looks.wheels

  claim if @is_possible(wheels) { result.is_possible(wheels) }
  claim every wheel in 0..wheels {
    every sensor: Sensor {
      stays = not @is_mended(wheel, sensor, evidence)
      is_added = not has_fit(evidence.looks.views_without(@sensors()), evidence.looks.register())
        and evidence.is_culprit(@sensors(), wheel, sensor)
      saw_slot = evidence.looks.first()[wheel].sees_slot(sensor, evidence.looks.thresholds)
      result.missed_slot.has(wheel, sensor)
          == ((@missed_slot.has(wheel, sensor) and stays) or (is_added and not saw_slot))
        and result.missed_disk.has(wheel, sensor)
          == ((@missed_disk.has(wheel, sensor) and stays) or (is_added and saw_slot))
    }
  }

  looks = evidence.looks
  kept = @without_mended(evidence)
  proof part_is_possible(kept, self, wheels)
  if looks.without(@sensors()).fits(looks.register()) != :nothing { return kept }
  (wheel, sensor) = evidence.culprit(@sensors()) else return kept
  proof one_more_is_possible(kept, self, wheels, wheel, sensor)
  if looks.first()[wheel].view(looks.thresholds).is_open(sensor) {
    Aside { ..kept, missed_disk: kept.missed_disk.with_sensor(wheel, sensor) }
  } else {
    Aside { ..kept, missed_slot: kept.missed_slot.with_sensor(wheel, sensor) }
  }
}

// Whether a sensor sees what it missed, and a value within reach fits when it's counted again.
pub spec fn Aside.is_mended(self, wheel: Wheel, sensor: Sensor, evidence: Evidence) -> Bool {
  look = evidence.looks.first().get(wheel) else return false
  ((@missed_slot.has(wheel, sensor) and look.sees_slot(sensor, evidence.looks.thresholds))
      or (@missed_disk.has(wheel, sensor) and look.sees_disk(sensor, evidence.looks.thresholds)))
    and has_fit(
      evidence.looks.views_without(@sensors().without_sensor(wheel, sensor)),
      evidence.reach,
    )
}

// Each sensor is judged with all the others still left out, so their order doesn't matter.
fn Aside.without_mended(self, evidence: Evidence) -> Aside {
  claim result.has_dropped_mended(self, evidence, evidence.looks.wheels, 0)

  var kept = self
  for wheel, exposure in evidence.looks.first() {
    invariant kept.has_dropped_mended(self, evidence, wheel, 0)

    view = exposure.view(evidence.looks.thresholds)
    for sensor in 0..sensors_per_wheel {
      invariant kept.has_dropped_mended(self, evidence, wheel, sensor)

      sees_it = (@missed_slot.has(wheel, sensor) and view.is_open(sensor))
        or (@missed_disk.has(wheel, sensor) and view.is_blocked(sensor))
      others = @sensors().without_sensor(wheel, sensor)
      if sees_it and evidence.looks.without(others).fits(evidence.reach) != :nothing {
        kept.missed_slot = kept.missed_slot.without_sensor(wheel, sensor)
        kept.missed_disk = kept.missed_disk.without_sensor(wheel, sensor)
      }
    }
  }

  kept
}

// Whether a value within reach would fit if this sensor were left out too.
pub spec fn Evidence.blames(self, left_out: SensorSet, wheel: Wheel, sensor: Sensor) -> Bool {
  wheel < @looks.wheels
    and not left_out.has(wheel, sensor)
    and has_fit(@looks.views_without(left_out.with_sensor(wheel, sensor)), @reach)
}

// Whether that's true of this sensor alone, and each such value is clear of a carry.
pub spec fn Evidence.is_culprit(self, left_out: SensorSet, wheel: Wheel, sensor: Sensor) -> Bool {
  @blames(left_out, wheel, sensor)
    and not has_fit_near_a_carry(@looks.views_without(left_out.with_sensor(wheel, sensor)), @reach)
    and every w: Wheel {
      every s: Sensor { @blames(left_out, w, s) == (w == wheel and s == sensor) }
    }
}

// The sensor to blame. Near a carry there's none, since running water can make a healthy sensor
// look wrong there.
fn Evidence.culprit(self, left_out: SensorSet) -> (Wheel, Sensor)? {
  claim every w: Wheel {
    every s: Sensor { (result == (w, s)) == @is_culprit(left_out, w, s) }
  }

  var found: (Wheel, Sensor)? = none
  for wheel in 0..@looks.wheels {
    for sensor in 0..sensors_per_wheel {
      invariant @blames_only(found, left_out, wheel, sensor)

      if left_out.has(wheel, sensor) { continue }
      fits = @looks.without(left_out.with_sensor(wheel, sensor)).fits(@reach)
      if fits == :nothing { continue }
      if fits == :near_a_carry or found is not none { return none }
      found = (wheel, sensor)
    }
  }

  found
}
