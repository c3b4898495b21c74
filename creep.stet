// Catches a carry that's misread because the water crept on, too slowly to count as movement.
//
// What passes between two wheels' samples adds to the play in their gear, and can put the upper
// wheel a sector further ahead than the search allows. If that happens along a carry, a distant
// value with one bad sensor can fit better than the true one. Angles are in hundredths of a digit.

import ./disk { max_wheels, sectors_per_turn, slots }
import ./sensing { Exposure, Thresholds, View }

const most_play = 20

// The furthest that the lowest wheel can go while only one of its sensors clearly changes.
const most_creep = 53

// The angles at which a wheel could stand.
data Span { low: Int, high: Int }

// Whether healthy sensors could give these levels on a meter that's creeping steadily forward, and
// that isn't just before or after this value.
pub fn could_have_misled(
  exposures: [Exposure],
  second_look: Exposure,
  thresholds: Thresholds,
  value: Size,
) -> Bool {
  require 1 <= exposures.size <= max_wheels

  var spans = [Span { low: 0, high: 0 }; max_wheels]
  for wheel, exposure in exposures {
    spans[wheel] = span_of(exposure.view(thresholds)) else return false
  }

  end = span_of(second_look.view(thresholds)) else return false
  for start in spans[0].low..spans[0].high + 1 {
    passed = (end.high - start).floor_mod(1000)
    if passed > most_creep { continue }
    lead = most_play + passed.ceil_div(exposures.size)
    if fits_another_value(spans[..exposures.size], start, lead, value) { return true }
  }

  false
}

// Follows the gears up from one angle of the lowest wheel, with each up to `lead` ahead. That
// leaves a wheel one digit at most.
fn fits_another_value(spans: [Span], start: Int, lead: Int, value: Size) -> Bool {
  offset = (start - 100 * (value % 10) + 500).floor_mod(1000) - 500
  angle = 100 * (value % 10) + offset
  var below = Span { low: angle, high: angle }, rest = value, differs = offset.abs() >= 100
  for seen in spans[1..] {
    least = carry(below.low - most_play)
    most = carry(below.high + lead)
    digit = (seen.high - least).floor_div(100)
    low = max(seen.low - 100 * digit, least)
    high = min(seen.high - 100 * digit, most)
    if low > high { return false }
    below = Span { low: 100 * digit.floor_mod(10) + low, high: 100 * digit.floor_mod(10) + high }
    rest /= 10
    differs = differs or digit.floor_mod(10) != rest % 10
  }

  differs
}

// How far past its digit a wheel stands, if the one that drives it is at this angle.
fn carry(angle: Int) -> Int {
  if angle < 0 { max(angle, -100) } else { (angle - 900).clamp(0, 100) }
}

// Where a wheel stands if its sensors are all healthy: in one sector, or on the edge after it.
fn span_of(view: View) -> Span? {
  for sector, tracks in slots {
    next = slots[(sector + 1) % sectors_per_turn]
    if view.open == tracks and view.blocked == tracks ^ 0x7f {
      return Span { low: 25 * sector - 14, high: 25 * sector + 14 }
    }

    if view.open == tracks & next and view.blocked == (tracks | next) ^ 0x7f {
      return Span { low: 25 * sector + 11, high: 25 * sector + 14 }
    }
  }

  none
}
