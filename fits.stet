// Finds whether any value in a run fits the sensors, which means that the gears allow it with none
// of them contradicted.
//
// A run can have millions of values, and as many can fit if sensors are left out. So one pass down
// from the top works out, for each offset of each wheel, how far it and those above have to count
// on from the run's start until they fit.

part proofs/fits

import ./disk { max_wheels, sectors_per_digit, slots }
import ./gears { Offset, Position, bias, carried, reach_above, sector_at }
import ./misfit { contradictions, misfit, misfit_from, position_of }
import ./sensing { View }

// Counting stops here, since no register has more values.
const most_steps = 1_000_000_000

type Steps = Int where 0 <= it <= most_steps

// Some consecutive counts. They may go past either end of the register, which shows their last
// digits.
pub data Run { first: Int, size: Steps }

// The values in a run that fit. They're clear of a carry if each one ends in 1 to 7.
pub type Fits = nothing | clear_of_a_carry | near_a_carry

pub spec fn has_fit(views: [View], run: Run) -> Bool {
  opaque

  any count in run.first..run.first + run.size { misfit(views, count) == 0 }
}

pub spec fn has_fit_near_a_carry(views: [View], run: Run) -> Bool {
  opaque

  any count in run.first..run.first + run.size {
    misfit(views, count) == 0 and count.floor_mod(10) is not 1..=7
  }
}

// One wheel's steps at each offset. The first row counts from the start's own digits, and the
// second from one later, for when counting on the wheel below has passed its 9.
type Rows = [[Steps; 9]; 2]

// The views are of each wheel in turn, from the lowest.
pub fn fits_in(views: [View], run: Run) -> Fits {
  require 1 <= views.size <= max_wheels

  claim (result != :nothing) == has_fit(views, run)
  claim (result == :near_a_carry) == has_fit_near_a_carry(views, run)

  // What each wheel and those above it spell at the start of the run.
  var starts = [run.first; max_wheels + 1]
  for wheel in 0..views.size {
    invariant starts[0] == run.first
    invariant every lower in 0..wheel { starts[lower + 1] == starts[lower].floor_div(10) }

    starts[wheel + 1] = starts[wheel].floor_div(10)
  }

  // There's nothing above the top wheel to contradict.
  var above: Rows = [[0; 9]; 2]
  for wheel in reverse 1..views.size {
    // The rows so far give the fewest steps to a fit of the wheels that are done.
    invariant are_rows(views, wheel, starts[wheel], above)

    proof rows_are_least(views, wheel, starts[wheel], above)
    above = rows_of(views[wheel], starts[wheel], above)
  }

  var fits = Fits.nothing
  for step in 0..10 {
    invariant every count in run.first..run.first + run.size {
      if (count - run.first) % 10 < step and misfit(views, count) == 0 {
        fits == :clear_of_a_carry and count.floor_mod(10) is 1..=7
      }
    }

    proof first_fit_is_first(views, run, step, above)
    if steps_to_digit(views[0], run.first, step, above) >= run.size { continue }
    if (run.first.floor_mod(10) + step) % 10 is not 1..=7 { return :near_a_carry }
    fits = :clear_of_a_carry
  }

  fits
}

// The lowest wheel sets the value, so it's only ever at one of a digit's own four offsets.
fn steps_to_digit(view: View, start: Int, step: Int, above: Rows) -> Int {
  require 0 <= step < 10

  min(
    min(steps_through(view, start, step, 0, above), steps_through(view, start, step, 1, above)),
    min(steps_through(view, start, step, 2, above), steps_through(view, start, step, 3, above)),
  )
}

fn rows_of(view: View, start: Int, above: Rows) -> Rows {
  claim every carry in 0..2 {
    every offset: Offset {
      result[carry][offset + bias] == least_steps(view, start, carry, offset, above)
    }
  }

  var rows: Rows = [[0; 9]; 2]
  for carry in 0..2 {
    for offset in -4..5 {
      rows[carry][offset + bias] = least_steps(view, start, carry, offset, above)
    }
  }

  rows
}

// The fewest steps from `start + carry` to a fit, with this wheel at the given offset.
fn least_steps(view: View, start: Int, carry: Int, offset: Offset, above: Rows) -> Steps {
  require 0 <= carry <= 1

  claim every step in carry..carry + 10 {
    result + carry <= steps_through(view, start, step, offset, above)
  }

  claim result == most_steps or any step in carry..carry + 10 {
    result + carry == steps_through(view, start, step, offset, above)
  }

  var least: Steps = most_steps
  for step in carry..carry + 10 {
    least = min(least, steps_through(view, start, step, offset, above) - carry)
  }

  least
}

// The fewest steps from the start to a fit that has the same last digit as `start + step`.
fn steps_through(view: View, start: Int, step: Int, offset: Offset, above: Rows) -> Int {
  require 0 <= step <= 10

  sum = start.floor_mod(10) + step
  position = sum % 10 * sectors_per_digit + offset
  if is_contradicted(view, position) { return step + most_steps }
  reach = reach_above(position)
  row = above[sum / 10]
  middle = min(reach.low + 1, reach.high)
  step + 10 * min(row[reach.low + bias], min(row[middle + bias], row[reach.high + bias]))
}

fn is_contradicted(view: View, position: Position) -> Bool {
  claim result == (contradictions(view, position) > 0)

  (slots[sector_at(position)] ^ view.open) & (view.open | view.blocked) != 0
}
