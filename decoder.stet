// Turns the wheels' light levels into a reading, or into a refusal to give one.

import ./disk { Wheel, max_wheels }
import ./misfit { is_ambiguous, is_the_reading }
import ./search { BestMatch, best_match }
import ./sensing { Exposure, Thresholds, View, views_of }
import ./sensors { SensorSet, no_sensors }
import ./suspects { Suspects }

// The value is in counts of the lowest wheel.
pub data Reading { value: Int, suspects: Suspects }

// A refusal has no value in it, so there's nothing to bill by mistake.
pub data Refusal { reason: Reason, suspects: Suspects }

// Only an account's visit is refused as `contradicted`.
pub type Reason = ambiguous | unreadable(Wheel) | no_sample(Wheel) | moving | contradicted

pub Refusal is Shown {
  fn text(self) -> Text {
    why = match @reason {
      :ambiguous => "distant readings fit equally well"
      :unreadable(wheel) => "wheel {wheel} shows no pattern"
      :no_sample(wheel) => "wheel {wheel} couldn't be sampled"
      :moving => "the wheels moved during the read"
      :contradicted => "a sensor contradicts the reading"
    }

    "{why} (suspects: {@suspects})"
  }
}

// Reads a meter from levels that were already sampled, one exposure for each wheel from the lowest.
pub fn decode(exposures: [Exposure], thresholds: Thresholds) -> Reading fails Refusal {
  require 1 <= exposures.size <= max_wheels

  spec given = views_of(exposures, thresholds)
  spec has_blank = any view in given { view.open == 0 or view.blocked == 0 }

  // It gives the value that matches best, unless a wheel is blank or distant values tie.
  claim if succeeds { is_the_reading(given, result.value) }
  claim fails == (has_blank or is_ambiguous(given))
  claim if fails refusal {
    if has_blank { refusal.reason is :unreadable(_) } else { refusal.reason == :ambiguous }
  }

  var views = [View {}; max_wheels], seen = Seen {}
  for wheel, exposure in exposures {
    views[wheel] = exposure.view(thresholds)
    seen.include(wheel, views[wheel])
  }

  if views[..exposures.size].find_where(is_blank) is some(lowest) {
    var named = seen.faulty
    for wheel in lowest..exposures.size {
      if is_blank(views[wheel]) { named = named.with_wheel(wheel) }
    }

    fail Refusal { reason: :unreadable(lowest), suspects: Suspects(named) }
  }

  best = best_match(views[..exposures.size])
  value = best.value else fail Refusal {
    reason: :ambiguous,
    suspects: Suspects(seen.suspects(best).union(seen.half_lit)),
  }

  Reading { value, suspects: Suspects(seen.suspects(best)) }
}

// Every sector has both slots and solid disk, even if one sensor is wrong. Without this test, a
// wheel whose lamps had all died could pass for the sector with the fewest slots.
fn is_blank(view: View) -> Bool { view.open == 0 or view.blocked == 0 }

// The whole register's sensors by verdict.
data Seen {
  open: SensorSet = no_sensors,
  blocked: SensorSet = no_sensors,
  half_lit: SensorSet = no_sensors,
  faulty: SensorSet = no_sensors,
}

fn Seen.include(edit self, wheel: Wheel, view: View) {
  @open = @open.with_tracks(wheel, view.open)
  @blocked = @blocked.with_tracks(wheel, view.blocked)
  @half_lit = @half_lit.with_tracks(wheel, view.half_lit)
  @faulty = @faulty.with_tracks(wheel, view.faulty)
}

// A half-lit sensor is innocent if it matches both ways, as it does on the edge of a slot.
fn Seen.suspects(self, best: BestMatch) -> SensorSet {
  contradicted = @open.intersection(best.ever_blocked).union(@blocked.intersection(best.ever_open))
  on_an_edge = best.ever_open.intersection(best.ever_blocked)
  @faulty.union(contradicted).union(@half_lit.difference(on_an_edge))
}
