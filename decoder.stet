// Turns the wheels' light levels into a reading, or into a refusal to give one.

import ./disk { Wheel, max_wheels, sensors_per_wheel }
import ./misfit { is_ambiguous, is_the_reading }
import ./search { Fit, best_fit }
import ./sensing { Exposure, Thresholds, View, views_of }
import ./suspects { Suspects, from_bits }

// The value is in counts of the lowest wheel.
pub data Reading { value: Int, suspects: Suspects }

// A refusal has no value in it, so there's nothing to bill by mistake.
pub data Refusal { reason: Reason, suspects: Suspects }

// Only an account's visit is refused as `contradicted`.
pub type Reason = ambiguous | unreadable(Wheel) | no_sample(Wheel) | moving | contradicted

pub Refusal is Shown {
  fn text(self) -> Text {
    why = match @reason {
      :ambiguous => "distant readings fit equally well"
      :unreadable(wheel) => "wheel {wheel} shows no pattern"
      :no_sample(wheel) => "wheel {wheel} couldn't be sampled"
      :moving => "the wheels moved during the read"
      :contradicted => "a sensor contradicts the reading"
    }

    "{why} (suspects: {@suspects})"
  }
}

// Reads a meter from levels that were already sampled, one exposure for each wheel from the lowest.
pub fn decode(exposures: [Exposure], thresholds: Thresholds) -> Reading fails Refusal {
  require 1 <= exposures.size <= max_wheels

  spec given = views_of(exposures, thresholds)
  spec has_blank = any view in given { view.open == 0 or view.blocked == 0 }

  // It gives the value that fits best, unless a wheel is blank or distant values tie.
  claim if succeeds { is_the_reading(given, result.value) }
  claim fails == (has_blank or is_ambiguous(given))
  claim if fails refusal {
    if has_blank { refusal.reason is :unreadable(_) } else { refusal.reason == :ambiguous }
  }

  var views = [View {}; max_wheels], seen = Seen {}
  for wheel, exposure in exposures {
    views[wheel] = exposure.view(thresholds)
    seen.include(wheel, views[wheel])
  }

  if views[..exposures.size].find_where(is_blank) is some(lowest) {
    var named = from_bits(seen.faulty)
    for wheel in lowest..exposures.size {
      if is_blank(views[wheel]) { named = named.with_wheel(wheel) }
    }

    fail Refusal { reason: :unreadable(lowest), suspects: named }
  }

  fit = best_fit(views[..exposures.size])
  value = fit.value else fail Refusal {
    reason: :ambiguous,
    suspects: from_bits(seen.suspects(fit) | seen.half_lit),
  }

  Reading { value, suspects: from_bits(seen.suspects(fit)) }
}

// Every sector has both slots and solid disk, even if one sensor is wrong. Without this test, a
// wheel whose lamps had all died could pass for the sector with the fewest slots.
fn is_blank(view: View) -> Bool { view.open == 0 or view.blocked == 0 }

// The whole register's sensors by verdict, with the same bits as a Fit.
data Seen { open: u64 = 0, blocked: u64 = 0, half_lit: u64 = 0, faulty: u64 = 0 }

fn Seen.include(edit self, wheel: Wheel, view: View) {
  shift = wheel * sensors_per_wheel
  @open |= u64(view.open) << shift
  @blocked |= u64(view.blocked) << shift
  @half_lit |= u64(view.half_lit) << shift
  @faulty |= u64(view.faulty) << shift
}

// A half-lit sensor is innocent if it fits both ways, since that's how the edge of a slot looks.
fn Seen.suspects(self, fit: Fit) -> u64 {
  contradicted = (@open & fit.ever_blocked) | (@blocked & fit.ever_open)
  on_an_edge = fit.ever_open & fit.ever_blocked
  @faulty | contradicted | (@half_lit & ~on_an_edge)
}
