// Why setting sensors aside does no harm to a still meter.
//
// Once every bad sensor is left out, the true value fits. So a reading is beside it, and a bad
// sensor is always one of those that could be to blame, which stops any other from being the only
// one.

part of proved

proof fn truth_fits_the_rest(left_out: SensorSet, looks: Looks, angles: [Int]) {
  require are_geared(angles)
  require are_healthy_besides(left_out, looks.first(), angles, looks.thresholds)

  spec views = looks.views_without(left_out)
  claim misfit(views, last_digits(true_count(views, angles), views.size)) == 0

  prove every wheel in 0..views.size { true_cost(views[wheel], angles[wheel]) == 0 } by {
    unclear_sensors_are_not_wrong(
      leave_out(left_out, wheel, looks.first()[wheel]),
      looks.thresholds,
      angles[wheel],
    )
  }

  true_value_contradicts_only_bad(views, angles, no_wheel)
}

proof fn digits_repeat(views: [View], wheel: Int, count: Int, offset: Int) {
  require 0 <= wheel
  decreases views.size - wheel

  spec later = count + value_count(views.size - wheel)
  claim misfit_from(views, wheel, later, offset) == misfit_from(views, wheel, count, offset)

  if wheel >= views.size { return }
  position = position_of(count, offset)
  digits_repeat(views, wheel + 1, count.floor_div(10), carried(position - 1))
  digits_repeat(views, wheel + 1, count.floor_div(10), carried(position))
  digits_repeat(views, wheel + 1, count.floor_div(10), carried(position + 1))
}

proof fn turn_is_value_count(wheels: WheelCount) {
  claim full_turn(wheels) == value_count(wheels)

  if wheels > 1 { turn_is_value_count(wheels - 1) }
}

proof fn a_turn_later_fits_alike(views: [View], count: Int) {
  require 1 <= views.size <= max_wheels

  spec later = count + full_turn(views.size)
  claim misfit(views, later) == misfit(views, count) and later.floor_mod(10) == count.floor_mod(10)

  prove every offset in 0..4 {
    misfit_from(views, 0, later, offset) == misfit_from(views, 0, count, offset)
  } by {
    digits_repeat(views, 0, count, offset)
  }
}

// With every bad sensor left out, a value fits, and it's within reach if the meter is.
proof fn truth_is_within_reach(account: Account, left_out: SensorSet, looks: Looks, angles: [Int]) {
  require looks.wheels == account.tally.wheels, are_geared(angles)
  require are_healthy_besides(left_out, looks.first(), angles, looks.thresholds)
  require stands_within_reach(account, angles[0])

  spec views = looks.views_without(left_out)
  claim has_fit(views, looks.register()) and has_fit(views, account.reach())

  count = true_count(views, angles)
  truth_fits_the_rest(left_out, looks, angles)
  turn_is_value_count(views.size)
  last_digits_wrap(count, views.size)
  prove count == angles[0].floor_div(100) or count == angles[0].ceil_div(100)
  reach_is_what_the_tally_accepts(account, views)
}

proof fn only_bad_sensor_is_learned(
  account: Account,
  looks: Looks,
  angles: [Int],
  wheel: Wheel,
  sensor: Sensor,
) {
  spec before = account.aside.sensors()

  require looks.wheels == account.tally.wheels, are_geared(angles)
  require are_healthy_besides(
    before.with_sensor(wheel, sensor),
    looks.first(),
    angles,
    looks.thresholds,
  )
  require stands_within_reach(account, angles[0])

  spec evidence = Evidence { looks, reach: account.reach() }
  claim every w in 0..looks.wheels {
    every s: Sensor {
      if account.aside.after(evidence).sensors().has(w, s) and not before.has(w, s) {
        not is_healthy(looks.first()[w], s, angles[w], looks.thresholds)
      }
    }
  }

  if are_healthy_besides(before, looks.first(), angles, looks.thresholds) {
    // The true value fits as it is, so no sensor is blamed.
    truth_is_within_reach(account, before, looks, angles)
  } else {
    truth_is_within_reach(account, before.with_sensor(wheel, sensor), looks, angles)
    prove evidence.blames(before, wheel, sensor)
    prove not is_healthy(looks.first()[wheel], sensor, angles[wheel], looks.thresholds)
  }
}

// The true value contradicts no sensor, so neither does the one that matches best.
proof fn healthy_reading_fits(set_aside: SensorSet, looks: Looks, angles: [Int]) {
  require are_geared(angles), set_aside.is_empty()
  require are_healthy(looks.first(), angles, looks.thresholds)
  require is_healthy_look(looks.second(), angles[0], looks.thresholds)

  spec turn = full_turn(looks.wheels)
  spec views = looks.views_without(set_aside)
  claim looks.without(set_aside).decode() returns reading
    and misfit(views, reading.value) == 0
    and is_just_before_or_after(reading.value, angles[0], turn)

  prove exposures_without(set_aside, looks.first()) == looks.first()
  turn_is_value_count(looks.wheels)
  still_meter_is_always_read(looks.first(), looks.second(), looks.thresholds, angles)
  healthy_meter_reads_right(looks.first(), looks.thresholds, angles)
  truth_fits_the_rest(set_aside, looks, angles)
  prove every value in 0..turn {
    if matches_best(views, value) { misfit(views, value) == 0 }
  }
}
