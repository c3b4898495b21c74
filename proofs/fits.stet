// Why the steps that are counted lead to the first value that fits.
//
// Of the values with one last digit, the first that fits is the one whose upper wheels fit first.
// So each wheel's rows follow from those of the wheel above (`rows_are_least`).

part of fits

// Whether nothing fits sooner, from this wheel up, and something does then unless counting stopped.
spec fn is_least(views: [View], wheel: Int, start: Int, offset: Int, steps: Int) -> Bool {
  require 0 <= wheel

  (every count in start..start + steps { misfit_from(views, wheel, count, offset) > 0 })
    and (steps == most_steps or misfit_from(views, wheel, start + steps, offset) == 0)
}

spec fn are_rows(views: [View], wheel: Int, start: Int, rows: Rows) -> Bool {
  require 0 <= wheel

  every carry in 0..2 {
    every offset in -4..=4 {
      is_least(views, wheel, start + carry, offset, rows[carry][offset + bias])
    }
  }
}

proof fn none_fits_sooner(
  views: [View],
  wheel: Int,
  start: Int,
  step: Int,
  offset: Offset,
  above: Rows,
  count: Int,
) {
  require 0 <= wheel < views.size, 0 <= step <= 10
  require are_rows(views, wheel + 1, start.floor_div(10), above)
  require count >= start + step, (count - start - step).floor_mod(10) == 0
  require count < start + steps_through(views[wheel], start, step, offset, above)
  claim misfit_from(views, wheel, count, offset) > 0

  sum = start.floor_mod(10) + step
  position = sum % 10 * sectors_per_digit + offset
  if contradictions(views[wheel], position) > 0 { return }
  prove every next in carried(position - 1)..=carried(position + 1) {
    misfit_from(views, wheel + 1, count.floor_div(10), next) > 0
  }
}

proof fn steps_lead_to_a_fit(
  views: [View],
  wheel: Int,
  start: Int,
  step: Int,
  offset: Offset,
  above: Rows,
) {
  require 0 <= wheel < views.size, 0 <= step <= 10
  require are_rows(views, wheel + 1, start.floor_div(10), above)

  spec steps = steps_through(views[wheel], start, step, offset, above)
  claim steps >= step and (steps - step) % 10 == 0
  claim if steps < step + most_steps { misfit_from(views, wheel, start + steps, offset) == 0 }

  if steps >= step + most_steps { return }
}

proof fn steps_are_least(
  views: [View],
  wheel: Int,
  start: Int,
  carry: Int,
  offset: Offset,
  above: Rows,
) {
  require 0 <= wheel < views.size, 0 <= carry <= 1
  require are_rows(views, wheel + 1, start.floor_div(10), above)

  spec steps = least_steps(views[wheel], start, carry, offset, above)
  claim is_least(views, wheel, start + carry, offset, steps)

  prove every count in start + carry..start + carry + steps {
    misfit_from(views, wheel, count, offset) > 0
  } by {
    step = carry + (count - start - carry) % 10
    prove steps + carry <= steps_through(views[wheel], start, step, offset, above)
    none_fits_sooner(views, wheel, start, step, offset, above, count)
  }

  prove every step in carry..carry + 10 {
    if steps < most_steps
        and steps + carry == steps_through(views[wheel], start, step, offset, above) {
      misfit_from(views, wheel, start + carry + steps, offset) == 0
    }
  } by {
    // Whichever digit gave the least, its steps end at a fit.
    steps_lead_to_a_fit(views, wheel, start, step, offset, above)
  }
}

proof fn rows_are_least(views: [View], wheel: Int, start: Int, above: Rows) {
  require 0 <= wheel < views.size, are_rows(views, wheel + 1, start.floor_div(10), above)

  spec rows = rows_of(views[wheel], start, above)
  claim are_rows(views, wheel, start, rows)

  prove every carry in 0..2 {
    every offset in -4..=4 {
      is_least(views, wheel, start + carry, offset, rows[carry][offset + bias])
    }
  } by {
    steps_are_least(views, wheel, start, carry, offset, above)
  }
}

// What the lowest wheel's steps say about the values in a run that have one last digit.
proof fn first_fit_is_first(views: [View], run: Run, step: Int, above: Rows) {
  require views.size >= 1, 0 <= step < 10, are_rows(views, 1, run.first.floor_div(10), above)

  spec steps = steps_to_digit(views[0], run.first, step, above)
  claim steps >= 0 and steps % 10 == step
  claim if steps < run.size { misfit(views, run.first + steps) == 0 }
  claim every count in run.first..run.first + steps {
    if (count - run.first) % 10 == step { misfit(views, count) > 0 }
  } by {
    none_fits_sooner(views, 0, run.first, step, 0, above, count)
    none_fits_sooner(views, 0, run.first, step, 1, above, count)
    none_fits_sooner(views, 0, run.first, step, 2, above, count)
    none_fits_sooner(views, 0, run.first, step, 3, above, count)
  }

  steps_lead_to_a_fit(views, 0, run.first, step, 0, above)
  steps_lead_to_a_fit(views, 0, run.first, step, 1, above)
  steps_lead_to_a_fit(views, 0, run.first, step, 2, above)
  steps_lead_to_a_fit(views, 0, run.first, step, 3, above)
}
