// Catches a carry that's misread because the water crept on, too slowly to count as movement.
//
// What passes between two wheels' samples adds to the play in their gear, and can put the upper
// wheel a sector further ahead than the search allows. If that happens along a carry, a distant
// value with one bad sensor can match better than the true one. Angles are in hundredths of a
// digit.

part proofs/creep

import ./disk { Sector, max_wheels, sectors_per_turn, slots }
import ./gears { carried }
import ./mechanism { first_sector, last_sector, slots_of, turned }
import ./misfit { contradictions, last_digits, misfit, misfit_from, position_of, value_count }
import ./sensing { Exposure, Thresholds, View, views_of }

const most_play = 20

// The furthest that the lowest wheel can go while only one of its sensors clearly changes, which is
// across two sectors.
const most_creep = 53

// This reaches half a turn past either end of the digits.
type Angle = Int where -500 <= it < 1500

// How far a wheel can be ahead of the one that carries it, by play and creep together.
type Lead = Int where most_play <= it <= most_play + most_creep

// The angles at which a wheel could stand.
data Span { low: Angle, high: Angle }

// Whether healthy sensors could give these levels on a meter that's creeping steadily forward, and
// that isn't just before or after this value. This is the check that runs, and the spec function
// `misreading_exists` says what it has to find.
pub fn check_finds_misreading(
  exposures: [Exposure],
  second_look: Exposure,
  thresholds: Thresholds,
  value: Size,
) -> Bool {
  require 1 <= exposures.size <= max_wheels

  spec views = views_of(exposures, thresholds)

  // A value that contradicts no sensor is never doubted.
  claim if misfit(views, value) == 0 { not result }

  // One that's wrong for some creeping meter always is.
  spec last = second_look.view(thresholds)
  claim if misreading_exists(views, last, value) { result }

  var spans = [Span { low: 0, high: 0 }; max_wheels]
  for wheel, exposure in exposures {
    spans[wheel] = span_of(exposure.view(thresholds)) else return false
  }

  end = span_of(second_look.view(thresholds)) else return false
  for start in spans[0].low..spans[0].high + 1 {
    invariant every tried in spans[0].low..start {
      not is_misread_from(views, last, value, spans[0], tried)
    }

    proof misread_value_differs(views, last, spans[..exposures.size], start, value)
    passed = (end.high - start).floor_mod(1000)
    if passed > most_creep { continue }
    lead = most_play + passed.ceil_div(exposures.size)
    proof if misfit(views, value) == 0 {
      perfect_value_never_differs(views, spans[..exposures.size], start, lead, value)
    }

    if leads_to_another_value(spans[..exposures.size], start, lead, value) { return true }
  }

  proof misreading_starts_in_span(views, last, spans[0], value)
  false
}

// Whether the gears lead up from this angle of the lowest wheel to digits that aren't the value's.
fn leads_to_another_value(spans: [Span], start: Angle, lead: Lead, value: Size) -> Bool {
  claim result == differs_at(spans, start, lead, value)

  offset = (start - 100 * (value % 10) + 500).floor_mod(1000) - 500
  angle = 100 * (value % 10) + offset
  var below = Span { low: angle, high: angle }, rest = value / 10, differs = offset.abs() >= 100
  for wheel in 1..spans.size {
    invariant rest >= 0
    invariant differs_at(spans, start, lead, value)
      == differs_from(spans, wheel, below, lead, rest, differs)

    (digit, span) = place_above(below, lead, spans[wheel]) else return false
    differs = differs or digit != rest % 10
    below = span
    rest /= 10
  }

  differs
}

// A wheel's digit and angles, given where it's seen and where the one below is. The gear leaves it
// one digit at most.
fn place_above(below: Span, lead: Lead, seen: Span) -> (Int, Span)? {
  least = carry(below.low - most_play)
  most = carry(below.high + lead)
  whole = (seen.high - least).floor_div(100)
  low = max(seen.low - 100 * whole, least)
  high = min(seen.high - 100 * whole, most)
  if low > high { return none }
  digit = whole.floor_mod(10)
  (digit, Span { low: 100 * digit + low, high: 100 * digit + high })
}

// How far past its digit a wheel stands, if the one that drives it is at this angle.
fn carry(angle: Int) -> Int {
  if angle < 0 { max(angle, -100) } else { (angle - 900).clamp(0, 100) }
}

// Where a wheel stands if its sensors are all healthy: in one sector, or on the edge after it. A
// sector reaches 12 either side of its middle, and a beam's width adds 2 to that.
fn span_of(view: View) -> Span? {
  claim if result is some(span) { is_span(view, span) }
  claim if result is none {
    every angle in 0..1000 { not shows_at(view, angle) }
  }

  for sector, tracks in slots {
    invariant every earlier in 0..sector {
      not is_inside(view, earlier) and not is_on_edge(view, earlier)
    }

    next = slots[(sector + 1) % sectors_per_turn]
    if view.open == tracks and view.blocked == tracks ^ 0x7f {
      proof sector_is_span(view, sector)
      return Span { low: 25 * sector - 14, high: 25 * sector + 14 }
    }

    if view.open == tracks & next and view.blocked == (tracks | next) ^ 0x7f {
      proof edge_is_span(view, sector)
      return Span { low: 25 * sector + 11, high: 25 * sector + 14 }
    }
  }

  none
}
