// Refuses a read that running water could have spoiled.
//
// The wheels are sampled in turn, so an upper wheel can be seen after a carry that the lowest was
// seen before. A second look at the lowest wheel, at the end of the burst, shows whether it moved.

import ./creep
import ./decoder { Reading, Refusal, decode }
import ./disk { Sensor, max_wheels }
import ./misfit { misfit }
import ./sensing { Exposure, Thresholds, views_of }
import ./suspects { no_suspects }

// Gives `decode`'s answer for the exposures, unless the lowest wheel moved in or near a carry, or
// slower water could have made that answer wrong.
pub fn decode_burst(exposures: [Exposure], second_look: Exposure, thresholds: Thresholds) -> Reading
    fails Refusal {
  require 1 <= exposures.size <= max_wheels

  spec is_moving = two_sensors_flip(exposures[0], second_look, thresholds)
    and not is_clear_of_a_carry(exposures[0], second_look, thresholds)

  claim if is_moving { fails Refusal { reason: :moving, suspects: no_suspects } }

  // Otherwise `decode`'s answer stands, unless it needs a bad sensor to explain it.
  claim if succeeds { decode(exposures, thresholds) returns result }
  claim if not is_moving and decode(exposures, thresholds) fails refusal { fails refusal }
  claim if not is_moving and decode(exposures, thresholds) returns reading {
    succeeds
      or (misfit(views_of(exposures, thresholds), reading.value) > 0
        and fails Refusal { reason: :ambiguous, suspects: reading.suspects })
  }

  // Nor is a value given that would be wrong if the meter were healthy and creeping.
  claim if succeeds {
    not creep.misreading_exists(
      views_of(exposures, thresholds),
      second_look.view(thresholds),
      result.value,
    )
  }

  if has_moved(exposures[0], second_look, thresholds)
      and not is_clear_of_a_carry(exposures[0], second_look, thresholds) {
    fail Refusal { reason: :moving, suspects: no_suspects }
  }

  reading = decode(exposures, thresholds)
  if creep.check_finds_misreading(exposures, second_look, thresholds, reading.value) {
    fail Refusal { reason: :ambiguous, suspects: reading.suspects }
  }

  reading
}

// Whether a sensor clearly sees a slot at one look, and solid disk at the other.
pub spec fn flips(
  first: Exposure,
  second: Exposure,
  sensor: Sensor,
  thresholds: Thresholds,
) -> Bool {
  (first.sees_slot(sensor, thresholds) and second.sees_disk(sensor, thresholds))
    or (first.sees_disk(sensor, thresholds) and second.sees_slot(sensor, thresholds))
}

pub spec fn two_sensors_flip(first: Exposure, second: Exposure, thresholds: Thresholds) -> Bool {
  any a: Sensor {
    any b: Sensor {
      a != b and flips(first, second, a, thresholds) and flips(first, second, b, thresholds)
    }
  }
}

// One sensor isn't enough, since it can change on the edge of a slot while the wheel stands still.
pub fn has_moved(first_look: Exposure, second_look: Exposure, thresholds: Thresholds) -> Bool {
  claim result == two_sensors_flip(first_look, second_look, thresholds)

  first = first_look.view(thresholds)
  second = second_look.view(thresholds)
  ((first.open & second.blocked) | (first.blocked & second.open)).count_ones() >= 2
}

// While the lowest wheel goes forward from 1 to 7, the others are locked whatever their play.
pub fn is_clear_of_a_carry(
  first_look: Exposure,
  second_look: Exposure,
  thresholds: Thresholds,
) -> Bool {
  claim result
    == (decode([first_look], thresholds) returns earlier
      and decode([second_look], thresholds) returns later
      and earlier.value is 1..=7
      and later.value is 1..=7
      and later.value >= earlier.value)

  first = decode([first_look], thresholds) catch _ { return false }
  second = decode([second_look], thresholds) catch _ { return false }
  1 <= first.value <= second.value <= 7
}
