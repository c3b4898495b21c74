// Finds whether any value in a run fits the sensors, which means that the gears allow it with none
// of them contradicted.
//
// A run can have millions of values, and as many can fit if sensors are left out. So one pass down
// from the top works out, for each offset of each wheel, how far it and those above have to count
// on from the run's start until they fit.

import ./disk { max_wheels, sectors_per_digit, slots }
import ./gears { Offset, Position, reach_above, sector_at }
import ./sensing { View }

// Counting stops here, since no register has more values.
const most_steps = 1_000_000_000

type Steps = Int where 0 <= it <= most_steps

// Some consecutive counts. They may go past either end of the register, which shows their last
// digits.
pub data Run { first: Int, size: Steps }

// The values in a run that fit. They're clear of a carry if each one ends in 1 to 7.
pub type Fits = nothing | clear_of_a_carry | near_a_carry

// One wheel's steps at each offset. The first row counts from the start's own digits, and the
// second from one later, for when counting on the wheel below has passed its 9.
type Rows = [[Steps; 9]; 2]

const bias = 4

// The views are of each wheel in turn, from the lowest.
pub fn fits_in(views: [View], run: Run) -> Fits {
  require 1 <= views.size <= max_wheels

  // What each wheel and those above it spell at the start of the run.
  var starts = [run.first; max_wheels + 1]
  for wheel in 0..views.size { starts[wheel + 1] = starts[wheel].floor_div(10) }

  // There's nothing above the top wheel to contradict.
  var above: Rows = [[0; 9]; 2]
  for wheel in reverse 1..views.size { above = rows_of(views[wheel], starts[wheel], above) }

  var fits = Fits.nothing
  for step in 0..10 {
    // The lowest wheel sets the value, so it's only ever at one of a digit's own four offsets.
    for offset in 0..sectors_per_digit {
      if steps_through(views[0], run.first, step, offset, above) >= run.size { continue }
      if (run.first.floor_mod(10) + step) % 10 is not 1..=7 { return :near_a_carry }
      fits = :clear_of_a_carry
    }
  }

  fits
}

fn rows_of(view: View, start: Int, above: Rows) -> Rows {
  var rows: Rows = [[0; 9]; 2]
  for carry in 0..2 {
    for offset in -4..5 {
      rows[carry][offset + bias] = least_steps(view, start, carry, offset, above)
    }
  }

  rows
}

// The fewest steps from `start + carry` to a fit, with this wheel at the given offset.
fn least_steps(view: View, start: Int, carry: Int, offset: Offset, above: Rows) -> Steps {
  require 0 <= carry <= 1

  var least: Steps = most_steps
  for step in 0..10 {
    least = min(least, steps_through(view, start, carry + step, offset, above) - carry)
  }

  least
}

// The fewest steps from the start to a fit that has the same last digit as `start + step`.
fn steps_through(view: View, start: Int, step: Int, offset: Offset, above: Rows) -> Int {
  require 0 <= step <= 10

  sum = start.floor_mod(10) + step
  position = sum % 10 * sectors_per_digit + offset
  if is_contradicted(view, position) { return step + most_steps }
  reach = reach_above(position)
  row = above[sum / 10]
  middle = min(reach.low + 1, reach.high)
  step + 10 * min(row[reach.low + bias], min(row[middle + bias], row[reach.high + bias]))
}

fn is_contradicted(view: View, position: Position) -> Bool {
  (slots[sector_at(position)] ^ view.open) & (view.open | view.blocked) != 0
}
