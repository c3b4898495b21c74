// How well a value matches the sensors. Its misfit is how many of them it contradicts. It *matches
// best* if no other contradicts fewer, and it *fits* if it contradicts none. The claims of the
// search and of a visit are in these terms, and none of this is compiled.

import ./disk { sectors_per_digit, sectors_per_turn, sensors_per_wheel, slots }
import ./gears { carried }
import ./sensing { View }

// How many of a wheel's sensors are clearly wrong, if it stands this many sectors past its 0.
pub spec fn contradictions(view: View, position: Int) -> Int {
  opaque

  claim 0 <= result <= sensors_per_wheel

  tracks = slots[position.floor_mod(sectors_per_turn)]
  seen_blocked = view.blocked & ~view.open
  ((view.open & ~tracks) | (seen_blocked & tracks)).count_ones()
}

// Where a wheel stands, if it's some sectors past the last digit of a value.
pub spec fn position_of(value: Int, offset: Int) -> Int {
  value.floor_mod(10) * sectors_per_digit + offset
}

// The fewest sensors that are wrong on one wheel and those above it, if their digits spell this
// value and that wheel is at this offset. Each gear may be a sector ahead or behind.
pub spec fn misfit_from(views: [View], wheel: Int, value: Int, offset: Int) -> Int {
  opaque

  require 0 <= wheel
  decreases views.size - wheel
  claim result >= 0

  if wheel >= views.size { return 0 }
  position = position_of(value, offset)
  behind = misfit_from(views, wheel + 1, value.floor_div(10), carried(position - 1))
  in_step = misfit_from(views, wheel + 1, value.floor_div(10), carried(position))
  ahead = misfit_from(views, wheel + 1, value.floor_div(10), carried(position + 1))
  contradictions(views[wheel], position) + min(behind, min(in_step, ahead))
}

// The fewest sensors that are wrong if the meter has this value. Its lowest wheel is then in one of
// that digit's four sectors.
pub spec fn misfit(views: [View], value: Int) -> Int {
  min(
    min(misfit_from(views, 0, value, 0), misfit_from(views, 0, value, 1)),
    min(misfit_from(views, 0, value, 2), misfit_from(views, 0, value, 3)),
  )
}

// How many values this many wheels can show.
pub spec fn value_count(wheels: Int) -> Int {
  claim result >= 1

  if wheels <= 0 { 1 } else { 10 * value_count(wheels - 1) }
}

// What some wheels show after this many counts.
pub spec fn last_digits(count: Int, wheels: Int) -> Int {
  claim 0 <= result < value_count(wheels)

  if wheels <= 0 {
    0
  } else {
    10 * last_digits(count.floor_div(10), wheels - 1) + count.floor_mod(10)
  }
}

// Whether the register can show this value, and no other has fewer wrong sensors.
pub spec fn matches_best(views: [View], value: Int) -> Bool {
  opaque

  0 <= value < value_count(views.size)
    and every other in 0..value_count(views.size) { misfit(views, value) <= misfit(views, other) }
}

// Whether one value comes straight after another, on a register that has this many values.
pub spec fn follows(later: Int, earlier: Int, turn: Int) -> Bool {
  if earlier + 1 == turn { later == 0 } else { later == earlier + 1 }
}

pub spec fn are_distant(a: Int, b: Int, turn: Int) -> Bool {
  a != b and not follows(a, b, turn) and not follows(b, a, turn)
}

// Whether two distant values both match best.
pub spec fn is_ambiguous(views: [View]) -> Bool {
  opaque

  turn = value_count(views.size)
  any a in 0..turn {
    any b in 0..turn {
      matches_best(views, a) and matches_best(views, b) and are_distant(a, b, turn)
    }
  }
}

// Whether this value matches best, and any other that does is the next one.
pub spec fn is_the_reading(views: [View], value: Int) -> Bool {
  turn = value_count(views.size)
  0 <= value < turn and matches_best(views, value) and every other in 0..turn {
    if matches_best(views, other) { other == value or follows(other, value, turn) }
  }
}
