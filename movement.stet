// Refuses a read that running water could have spoiled.
//
// The wheels are sampled in turn, so an upper wheel can be seen after a carry that the lowest was
// seen before. A second look at the lowest wheel, at the end of the burst, shows whether it moved.

import ./creep
import ./decoder { Reading, Refusal, decode }
import ./disk { max_wheels }
import ./sensing { Exposure, Thresholds }
import ./suspects { from_bits }

// Gives `decode`'s answer for the exposures, unless the lowest wheel moved in or near a carry, or
// slower water could have made that answer wrong.
pub fn decode_burst(exposures: [Exposure], second_look: Exposure, thresholds: Thresholds) -> Reading
    fails Refusal {
  require 1 <= exposures.size <= max_wheels

  if has_moved(exposures[0], second_look, thresholds)
      and not is_clear_of_a_carry(exposures[0], second_look, thresholds) {
    fail Refusal { reason: :moving, suspects: from_bits(0) }
  }

  reading = decode(exposures, thresholds)
  if creep.could_have_misled(exposures, second_look, thresholds, reading.value) {
    fail Refusal { reason: :ambiguous, suspects: reading.suspects }
  }

  reading
}

// One sensor isn't enough, since it can change on the edge of a slot while the wheel stands still.
fn has_moved(first_look: Exposure, second_look: Exposure, thresholds: Thresholds) -> Bool {
  first = first_look.view(thresholds)
  second = second_look.view(thresholds)
  ((first.open & second.blocked) | (first.blocked & second.open)).count_ones() >= 2
}

// While the lowest wheel goes forward from 1 to 7, the others are locked whatever their play.
fn is_clear_of_a_carry(
  first_look: Exposure,
  second_look: Exposure,
  thresholds: Thresholds,
) -> Bool {
  first = decode([first_look], thresholds) catch _ { return false }
  second = decode([second_look], thresholds) catch _ { return false }
  1 <= first.value <= second.value <= 7
}
