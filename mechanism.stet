// What the proofs of the rules assume of a real meter, and none of it is compiled. Angles are in
// hundredths of a digit and never wrap around, so the lowest wheel's is the water that has passed.

import ./disk { Sensor, Tracks, has_track, max_wheels, sectors_per_turn, sensors_per_wheel, slots }
import ./sensing { Exposure, Thresholds }
import ./sensors { SensorSet }

// How far a wheel has turned the next through a perfect gear: a digit for each trip from 9 to 0.
pub spec fn turned(angle: Int) -> Int {
  angle.floor_div(1000) * 100 + max(angle.floor_mod(1000) - 900, 0)
}

// Each wheel is carried by the one below, up to a fifth of a digit ahead of it or behind it.
pub spec fn are_geared(angles: [Int]) -> Bool {
  every wheel in 1..angles.size {
    turned(angles[wheel - 1] - 20) <= angles[wheel] <= turned(angles[wheel - 1] + 20)
  }
}

// Where a wheel stands once this much water has passed, if each gear's play holds still.
pub spec fn angle_of(wheel: Int, water: Int, play: [Int]) -> Int {
  require 0 <= wheel < play.size

  if wheel == 0 { water } else { turned(angle_of(wheel - 1, water, play) + play[wheel]) }
}

// Where each wheel stands at its own look, given the water that has passed by each look of a burst.
pub spec fn angles_seen(waters: [Int], play: [Int]) -> [Int] {
  require play.size <= waters.size

  claim result.size == play.size
  claim every wheel in 0..play.size { result[wheel] == angle_of(wheel, waters[wheel], play) }

  range_list(0, play.size).map(wheel => angle_of(wheel, waters[wheel], play))
}

// Whether each gear has no more than a fifth of a digit of play, and the water runs forward with
// no more than an even share, rounded up, passing from one look to the next. The last is the second
// look at the lowest wheel.
pub spec fn is_steady(waters: [Int], play: [Int]) -> Bool {
  wheels = play.size
  waters.size == wheels + 1 and every look in 0..wheels {
    -20 <= play[look] <= 20
      and waters[0] <= waters[look] <= waters[look + 1] <= waters[wheels]
      and waters[look + 1] - waters[look] <= (waters[wheels] - waters[0]).ceil_div(wheels)
  }
}

// The sectors under the two sides of a beam that's five hundredths wide. They differ on an edge.
pub spec fn first_sector(angle: Int) -> Int { (angle + 12 - 2).floor_div(25) }
pub spec fn last_sector(angle: Int) -> Int { (angle + 12 + 2).floor_div(25) }

pub spec fn slots_of(sector: Int) -> Tracks { slots[sector.floor_mod(sectors_per_turn)] }

// A healthy sensor clearly sees a slot or solid disk that fills its beam. On an edge it may give
// any levels at all.
pub spec fn is_healthy(
  exposure: Exposure,
  sensor: Sensor,
  angle: Int,
  thresholds: Thresholds,
) -> Bool {
  match (
    has_track(slots_of(first_sector(angle)), sensor),
    has_track(slots_of(last_sector(angle)), sensor),
  ) {
    (true, true) => exposure.sees_slot(sensor, thresholds)
    (false, false) => exposure.sees_disk(sensor, thresholds)
    else => true
  }
}

// Every sensor of one wheel is healthy, at one look.
pub spec fn is_healthy_look(exposure: Exposure, angle: Int, thresholds: Thresholds) -> Bool {
  every sensor: Sensor { is_healthy(exposure, sensor, angle, thresholds) }
}

// Every sensor of every wheel is healthy.
pub spec fn are_healthy(exposures: [Exposure], angles: [Int], thresholds: Thresholds) -> Bool {
  angles.size == exposures.size and every wheel in 0..exposures.size {
    is_healthy_look(exposures[wheel], angles[wheel], thresholds)
  }
}

// Every sensor but one is healthy, and that one may give any levels at all.
pub spec fn are_healthy_but(
  bad_wheel: Int,
  bad_sensor: Int,
  exposures: [Exposure],
  angles: [Int],
  thresholds: Thresholds,
) -> Bool {
  angles.size == exposures.size and every wheel in 0..exposures.size {
    every sensor in 0..sensors_per_wheel {
      (wheel == bad_wheel and sensor == bad_sensor)
        or is_healthy(exposures[wheel], sensor, angles[wheel], thresholds)
    }
  }
}

// The same for any number of bad sensors.
pub spec fn are_healthy_besides(
  bad: SensorSet,
  exposures: [Exposure],
  angles: [Int],
  thresholds: Thresholds,
) -> Bool {
  angles.size == exposures.size <= max_wheels and every wheel in 0..exposures.size {
    every sensor: Sensor {
      bad.has(wheel, sensor) or is_healthy(exposures[wheel], sensor, angles[wheel], thresholds)
    }
  }
}

pub spec fn is_unclear(exposure: Exposure, sensor: Sensor, thresholds: Thresholds) -> Bool {
  not exposure.sees_slot(sensor, thresholds) and not exposure.sees_disk(sensor, thresholds)
}
