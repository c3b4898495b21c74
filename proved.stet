// The rules that a user relies on, numbered as in NOTES.md, and stated of the calls that they can
// import. `read`'s own claims say that it gives `decode_burst`'s answer for its samples, and that
// is `decode`'s or a refusal. A visit's say that it does what `settle` does with them.

part proofs/readings, proofs/flowing, proofs/visits

import ./account { Account, EntryError, Visit }
import ./aside { Evidence }
import ./creep { Angles, misreading_exists, is_misread, most_passed, next_sector_is_creep, shows }
import ./disk { Sector, Sensor, Tracks, Wheel, has_track, max_wheels, sectors_per_turn, slots }
import ./fits { has_fit, has_fit_near_a_carry }
import ./gears { carried, full_turn }
import ./looks { Looks, exposures_without, leave_out }
import ./mechanism {
  angle_of, angles_seen, are_geared, are_healthy, are_healthy_besides, are_healthy_but,
  first_sector, is_healthy, is_healthy_look, is_steady, is_unclear, last_sector, slots_of, turned,
}
import ./meterwheels {
  Exposure, Optics, Reading, Refusal, Tally, TallyError, Thresholds, WheelCount, decode, read,
}
import ./misfit {
  are_distant, contradictions, matches_best, follows, is_ambiguous, is_the_reading, last_digits,
  misfit, misfit_from, position_of, value_count,
}
import ./movement { decode_burst, flips, is_clear_of_a_carry, two_sensors_flip }
import ./sensing { View, views_of }
import ./sensors { SensorSet }

// Whether a value is the one just before or just after an angle of the lowest wheel, on a register
// that has this many values.
spec fn is_just_before_or_after(value: Int, angle: Int, turn: Int) -> Bool {
  require turn >= 1

  value == angle.floor_div(100).floor_mod(turn) or value == angle.ceil_div(100).floor_mod(turn)
}

// Whether a value is within a count of the last whole one that the lowest wheel passed.
spec fn is_within_a_count(value: Int, angle: Int, turn: Int) -> Bool {
  require turn >= 1

  whole = angle.floor_div(100)
  value == (whole - 1).floor_mod(turn)
    or value == whole.floor_mod(turn)
    or value == (whole + 1).floor_mod(turn)
}

// A meter that's between two values is within an account's reach if both are.
spec fn stands_within_reach(account: Account, angle: Int) -> Bool {
  turn = full_turn(account.tally.wheels)
  account.is_within_reach(angle.floor_div(100).floor_mod(turn))
    and account.is_within_reach(angle.ceil_div(100).floor_mod(turn))
}

// No answer from the optics makes `read` panic. The claim can't go on `read` itself, where it would
// cover each program's provider too, and the simulator panics on purpose.
pub fn read_never_panics(wheels: WheelCount, thresholds: Thresholds) -> Reading fails Refusal
    uses Optics {
  claim never panics

  read(wheels, thresholds)
}

// Rule 1. A meter with healthy sensors is always read, as the value just before or just after where
// its lowest wheel stands.
pub proof fn healthy_meter_reads_right(
  exposures: [Exposure],
  thresholds: Thresholds,
  angles: [Int],
) {
  require 1 <= exposures.size <= max_wheels, are_geared(angles)
  require are_healthy(exposures, angles, thresholds)

  spec turn = value_count(exposures.size)
  spec value = decode(exposures, thresholds).value
  claim decode(exposures, thresholds) succeeds
  claim is_just_before_or_after(value, angles[0], turn)

  views = views_of(exposures, thresholds)
  wheels_are_seen(exposures, thresholds, angles, no_wheel, 0)
  best_values_are_near(views, angles, no_wheel)
  no_distant_tie(views, angles, no_wheel)
  last_digits_wrap(angles[0].floor_div(100), views.size)
}

// Rule 2. If distant readings match equally well, none is given.
pub proof fn distant_ties_are_refused(
  exposures: [Exposure],
  thresholds: Thresholds,
  a: Int,
  b: Int,
) {
  require 1 <= exposures.size <= max_wheels

  spec views = views_of(exposures, thresholds)

  require matches_best(views, a),
    matches_best(views, b),
    are_distant(a, b, value_count(exposures.size))

  claim decode(exposures, thresholds) fails
}

// Rule 3. Whatever levels one sensor gives, a reading is within a count of the last whole one that
// the lowest wheel passed.
pub proof fn one_bad_sensor_costs_one_count(
  exposures: [Exposure],
  thresholds: Thresholds,
  angles: [Int],
  wheel: Wheel,
  sensor: Sensor,
) {
  require 1 <= exposures.size <= max_wheels, are_geared(angles)
  require are_healthy_but(wheel, sensor, exposures, angles, thresholds)

  spec turn = value_count(exposures.size)
  claim if decode(exposures, thresholds) returns reading {
    is_within_a_count(reading.value, angles[0], turn)
  }

  views = views_of(exposures, thresholds)
  wheels_are_seen(exposures, thresholds, angles, wheel, sensor)
  prove every value in 0..turn {
    if is_the_reading(views, value) { is_within_a_count(value, angles[0], turn) }
  } by {
    reading_is_within_a_count(views, angles, wheel, value)
  }
}

// A sensor that gives no clear verdict, as when it's saturated or stuck half lit, never causes a
// refusal.
pub proof fn one_unclear_sensor_is_outvoted(
  exposures: [Exposure],
  thresholds: Thresholds,
  angles: [Int],
  wheel: Wheel,
  sensor: Sensor,
) {
  require wheel < exposures.size <= max_wheels, are_geared(angles)
  require are_healthy_but(wheel, sensor, exposures, angles, thresholds)
  require is_unclear(exposures[wheel], sensor, thresholds)

  claim decode(exposures, thresholds) succeeds

  wheels_are_seen(exposures, thresholds, angles, wheel, sensor)
  unclear_sensors_are_not_wrong(exposures[wheel], thresholds, angles[wheel])
  no_distant_tie(views_of(exposures, thresholds), angles, wheel)
}

// Rule 1 for `read`. The second look never costs a still, healthy meter its reading, even if it's
// on an edge.
pub proof fn still_meter_is_always_read(
  exposures: [Exposure],
  second_look: Exposure,
  thresholds: Thresholds,
  angles: [Int],
) {
  require 1 <= exposures.size <= max_wheels, are_geared(angles)
  require are_healthy(exposures, angles, thresholds)
  require is_healthy_look(second_look, angles[0], thresholds)

  claim decode_burst(exposures, second_look, thresholds) succeeds

  second_look_costs_nothing(exposures, second_look, thresholds, angles, no_wheel, 0)
}

// The second look doesn't cost a still meter its reading if one sensor gives no clear verdict.
pub proof fn still_meter_is_read_with_one_unclear_sensor(
  exposures: [Exposure],
  second_look: Exposure,
  thresholds: Thresholds,
  angles: [Int],
  wheel: Wheel,
  sensor: Sensor,
) {
  require wheel < exposures.size <= max_wheels, are_geared(angles)
  require are_healthy_but(wheel, sensor, exposures, angles, thresholds)
  require are_healthy_but(wheel, sensor, [second_look], angles[..1], thresholds)
  require is_unclear(exposures[wheel], sensor, thresholds)

  claim decode_burst(exposures, second_look, thresholds) succeeds

  second_look_costs_nothing(exposures, second_look, thresholds, angles, wheel, sensor)
}

// Rule 1 with the water running. At up to eight counts in a burst, a healthy meter is refused, or
// read as the value just before or just after where its lowest wheel was first seen.
pub proof fn flowing_meter_reads_right(
  exposures: [Exposure],
  second_look: Exposure,
  thresholds: Thresholds,
  waters: [Int],
  play: [Int],
) {
  spec wheels = exposures.size

  require 1 <= wheels <= max_wheels, play.size == wheels, is_steady(waters, play)
  require waters[wheels] - waters[0] <= 8_00
  require are_healthy(exposures, angles_seen(waters, play), thresholds)
  require is_healthy_look(second_look, waters[wheels], thresholds)

  spec turn = value_count(wheels)
  claim if decode_burst(exposures, second_look, thresholds) returns reading {
    is_just_before_or_after(reading.value, waters[0], turn)
  }

  if not two_sensors_flip(exposures[0], second_look, thresholds) {
    wrong_value_is_a_misreading(exposures, second_look, thresholds, waters, play)
  } else if is_clear_of_a_carry(exposures[0], second_look, thresholds) {
    clear_wheel_carries_nothing(exposures[0], second_look, thresholds, waters[0], waters[wheels])
    locked_meter_is_geared(waters, play)
    healthy_meter_reads_right(exposures, thresholds, angles_seen(waters, play))
  }
}

// Rules 4 and 5. Say that a meter has been billed for some counts in all, and now reads as another
// number of them, either of which may be past any number of rollovers. Then it's billed up to the
// greater. So the total is never further from the water than a reading was, and errors don't add
// up.
pub fn total_follows_the_furthest_reading(
  edit tally: Tally,
  billed: Int,
  counted: Int,
  limit: Size?,
) {
  spec turn = full_turn(old tally.wheels)
  spec most = min(limit else turn / 2, turn - 3)
  proved require tally.billed_to == billed.floor_mod(turn)

  // It hasn't gone so far either way that it could have come round from the other side.
  proved require most - turn < counted - billed <= most

  claim tally.total - old tally.total == max(billed, counted) - billed
  claim tally.billed_to == max(billed, counted).floor_mod(turn)

  _ = tally.record(counted.floor_mod(full_turn(tally.wheels)), limit) catch _ { return }
}

// Rule 5, from the sensors to the bill. Whatever the limit, and whichever one sensor is bad this
// time, a total that's no more than a count ahead of the water stays so.
pub fn bill_never_outruns_the_water(
  edit tally: Tally,
  billed: Int,
  limit: Size?,
  exposures: [Exposure],
  thresholds: Thresholds,
  angles: [Int],
  wheel: Wheel,
  sensor: Sensor,
) {
  proved require exposures.size == tally.wheels, are_geared(angles)
  proved require are_healthy_but(wheel, sensor, exposures, angles, thresholds)

  spec turn = full_turn(old tally.wheels)
  spec whole = angles[0].floor_div(100)
  proved require tally.billed_to == billed.floor_mod(turn), billed <= whole + 1

  // What's required of `billed` holds again afterward, so this covers any number of reads.
  claim billed + tally.total - old tally.total <= whole + 1
  claim tally.billed_to == (billed + tally.total - old tally.total).floor_mod(turn)

  proof one_bad_sensor_costs_one_count(exposures, thresholds, angles, wheel, sensor)
  reading = decode(exposures, thresholds) catch _ { return }
  _ = tally.record(reading.value, limit) catch _ { return }
}

// Rule 8. If the meter stands still within reach, and only this sensor is bad besides those that
// are set aside, a visit sets no other aside. Nor this one, if it's healthy after all.
pub fn no_healthy_sensor_is_set_aside(
  edit account: Account,
  looks: Looks,
  angles: [Int],
  wheel: Wheel,
  sensor: Sensor,
) {
  spec before = (old account).set_aside().sensors
  proved require looks.wheels == account.tally.wheels, are_geared(angles)
  proved require are_healthy_besides(
    before.with_sensor(wheel, sensor),
    looks.first(),
    angles,
    looks.thresholds,
  )
  proved require stands_within_reach(account, angles[0])

  claim every w in 0..looks.wheels {
    every s: Sensor {
      if account.set_aside().has(w, s) and not before.has(w, s) {
        not is_healthy(looks.first()[w], s, angles[w], looks.thresholds)
      }
    }
  }

  proof only_bad_sensor_is_learned(account, looks, angles, wheel, sensor)
  _ = account.settle(looks) catch _ { return }
}

// Rule 3 for a visit. However many sensors are bad, if they're all set aside, a still meter is
// refused or read within a count of the last whole one that the lowest wheel passed.
pub proof fn bad_sensors_set_aside_cost_one_count(
  set_aside: SensorSet,
  looks: Looks,
  angles: [Int],
) {
  require are_geared(angles)
  require are_healthy_besides(set_aside, looks.first(), angles, looks.thresholds)

  spec turn = value_count(looks.wheels)
  claim if looks.without(set_aside).decode() returns reading {
    is_within_a_count(reading.value, angles[0], turn)
  }

  views = looks.views_without(set_aside)
  truth_fits_the_rest(set_aside, looks, angles)
  prove every value in 0..turn {
    if is_the_reading(views, value) { is_within_a_count(value, angles[0], turn) }
  } by {
    reading_is_beside_the_truth(views, angles, value)
  }
}

// Rule 9. Whatever the sensors, the light and the water do, a visit only ever moves the bill to a
// value that fits its first look, leaving out the sensors that were already set aside.
pub fn billed_value_fits(edit account: Account, looks: Looks) {
  proved require looks.wheels == account.tally.wheels

  spec views = looks.views_without((old account).set_aside().sensors)
  claim identical(account.tally, old account.tally) or misfit(views, account.tally.billed_to) == 0

  _ = account.settle(looks) catch _ { return }
}

// Rule 10. If a meter stands still within reach, with healthy sensors and none set aside, the visit
// is accepted.
pub fn healthy_meter_is_accepted(edit account: Account, looks: Looks, angles: [Int]) -> Visit
    fails Refusal | TallyError {
  proved require looks.wheels == account.tally.wheels, are_geared(angles)
  proved require are_healthy(looks.first(), angles, looks.thresholds)
  proved require is_healthy_look(looks.second(), angles[0], looks.thresholds)
  proved require account.set_aside().is_empty()
  proved require stands_within_reach(account, angles[0])

  claim succeeds

  proof healthy_reading_fits(account.aside.sensors(), looks, angles)
  account.settle(looks)
}

// With nothing set aside, a visit's read is `read`'s, so rules 1 to 3 carry over.
pub proof fn nothing_set_aside_changes_nothing(set_aside: SensorSet, looks: Looks) {
  require set_aside.is_empty()

  claim if decode_burst(looks.first(), looks.second(), looks.thresholds) returns reading {
    looks.without(set_aside).decode() returns reading
  }

  claim if decode_burst(looks.first(), looks.second(), looks.thresholds) fails refusal {
    looks.without(set_aside).decode() fails refusal
  }

  prove exposures_without(set_aside, looks.first()) == looks.first()
}

// The run that a visit learns from has just the values that its tally would accept.
pub proof fn reach_is_what_the_tally_accepts(account: Account, views: [View]) {
  require views.size == account.tally.wheels

  spec turn = full_turn(account.tally.wheels)
  claim has_fit(views, account.reach())
    == any value in 0..turn { account.is_within_reach(value) and misfit(views, value) == 0 }

  claim has_fit_near_a_carry(views, account.reach()) == any value in 0..turn {
    account.is_within_reach(value)
      and misfit(views, value) == 0
      and value.floor_mod(10) is not 1..=7
  }

  run = account.reach()
  prove every count in run.first..run.first + run.size {
    value = if count < 0 { count + turn } else if count >= turn { count - turn } else { count }
    0 <= value < turn
      and account.is_within_reach(value)
      and misfit(views, value) == misfit(views, count)
      and value.floor_mod(10) == count.floor_mod(10)
  } by {
    a_turn_later_fits_alike(views, count)
  }

  prove every value in 0..turn {
    count = account.tally.billed_to
      + if account.counts_to(value) == turn - 1 { -1 } else { account.counts_to(value) }
    if account.is_within_reach(value) {
      run.first <= count < run.first + run.size
        and misfit(views, value) == misfit(views, count)
        and value.floor_mod(10) == count.floor_mod(10)
    }
  } by {
    // The run's count is the value itself, or a turn away from it.
    a_turn_later_fits_alike(views, value)
    a_turn_later_fits_alike(views, value - turn)
  }
}

// An account that's saved opens again just as it was, if its total is one that a tally can open
// with.
pub proof fn saved_account_opens_again(account: Account) {
  require account.tally.total <= 1 << 56

  claim identical(Account.from_saved(account.saved()), account)
}

// No answer from the optics makes a visit panic, while the total has room for a turn.
pub fn visit_never_panics(edit account: Account, allowance: Size, thresholds: Thresholds) -> Visit
    fails Refusal | TallyError uses Optics {
  proved require account.tally.total <= 1 << 62
  claim never panics

  account.visit(allowance, thresholds)
}

// Rules 4 and 5 for an entry. Say that a meter has been billed for some counts in all, and its dial
// now shows another number of them, either of which may be past any number of rollovers. The dial
// is written down truly, with any of its lowest wheels left off.
pub fn entry_never_outruns_the_dial(edit account: Account, billed: Int, seen: Int, left_off: Int) {
  spec turn = full_turn(old account.tally.wheels)
  proved require 0 <= left_off < account.tally.wheels
  proved require account.tally.billed_to == billed.floor_mod(turn)

  // Backflow, an old note or a bill that was too high can leave what's entered well behind.
  spec entered = seen - seen.floor_mod(10.pow(left_off))
  proved require entered >= billed - turn / 2

  spec opening = old account.tally.total - billed  // The total, less this, is what's been billed.
  claim billed <= account.tally.total - opening <= max(billed, seen)
  claim account.tally.billed_to == (account.tally.total - opening).floor_mod(turn)

  // Unless that's half a turn on or more, all that's left unbilled is within the next visit's
  // reach.
  claim if billed <= seen and entered < billed + turn / 2 {
    seen - (account.tally.total - opening) <= account.allowed < 10.pow(left_off)
  }

  digits = seen.floor_mod(full_turn(account.tally.wheels)) / 10.pow(left_off)
  _ = account.enter(digits, left_off) catch _ { return }
}

// Rule 5 after a slip of the pen. Whatever is entered, a meter that's still somewhere in the water
// that it billed looks more than half a turn on, where no allowance reaches. So no visit takes it
// for a rollover.
pub fn entered_water_is_not_billed_again(edit account: Account, digits: Int, left_off: Int) {
  spec before = old account.tally
  spec turn = full_turn(before.wheels)
  claim every passed in 0..account.tally.total - before.total {
    account.counts_to((before.billed_to + passed) % turn) > turn / 2
  }

  _ = account.enter(digits, left_off) catch _ { return }
}

// No numbers make an entry panic, while the total has room for a turn.
pub fn entry_never_panics(edit account: Account, digits: Int, left_off: Int) -> Int
    fails EntryError {
  proved require account.tally.total <= 1 << 62
  claim never panics

  account.enter(digits, left_off)
}
