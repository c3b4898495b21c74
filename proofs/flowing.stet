// Why a read that goes ahead is right while the water runs.
//
// If the lowest wheel moved clear of a carry, the others stood still, so the meter is like one at
// rest. If it didn't count as moving, it only crept, and the check for that covers it.

part of proved

proof fn healthy_view_shows(exposure: Exposure, thresholds: Thresholds, angle: Int) {
  require is_healthy_look(exposure, angle, thresholds)
  claim shows(exposure.view(thresholds), angle)

  view_agrees(exposure, thresholds, angle, 0)
  beam_has_one_edge(angle)
  agreeing_view_is_exact(
    exposure.view(thresholds),
    slots_of(first_sector(angle)),
    slots_of(last_sector(angle)),
  )
}

proof fn agreeing_view_is_exact(view: View, first: Tracks, last: Tracks) {
  require agrees(view, first, last, 0), (first ^ last).count_ones() <= 1
  claim (view.open == first and view.blocked == first ^ 0x7f)
    or (view.open == last and view.blocked == last ^ 0x7f)
    or (first != last
      and view.open == first & last
      and view.blocked == (first | last) ^ 0x7f) by bits
}

// No wheel turns faster than the one below it.
proof fn wheels_slow_down(wheel: Int, early: Int, late: Int, play: [Int]) {
  require 0 <= wheel < play.size, early <= late

  spec moved = angle_of(wheel, late, play) - angle_of(wheel, early, play)
  claim 0 <= moved <= late - early
  claim if wheel >= 1 { moved <= turned(late + play[1]) - turned(early + play[1]) }

  if wheel > 0 {
    wheels_slow_down(wheel - 1, early, late, play)
    turned_in_order(
      angle_of(wheel - 1, early, play) + play[wheel],
      angle_of(wheel - 1, late, play) + play[wheel],
    )
  }
}

proof fn creep_adds_to_play(wheel: Int, early: Int, late: Int, play: [Int], lead: Int) {
  require 1 <= wheel < play.size, -20 <= play[wheel] <= 20, 0 <= late - early <= lead - 20

  spec below = angle_of(wheel - 1, early, play)
  claim turned(below - 20) <= angle_of(wheel, late, play) <= turned(below + lead)

  wheels_slow_down(wheel - 1, early, late, play)
  driving = angle_of(wheel - 1, late, play) + play[wheel]
  turned_in_order(below - 20, driving)
  turned_in_order(driving, below + lead)
}

proof fn locked_gear_has_only_play(wheel: Int, early: Int, late: Int, play: [Int]) {
  require 1 <= wheel < play.size, -20 <= play[wheel] <= 20, -20 <= play[1] <= 20
  require early <= late, carries_nothing(early, late)

  spec below = angle_of(wheel - 1, early, play)
  claim turned(below - 20) <= angle_of(wheel, late, play) <= turned(below + 20)

  wheels_slow_down(wheel, early, late, play)
  creep_adds_to_play(wheel, early, early, play, 20)
}

proof fn locked_meter_is_geared(waters: [Int], play: [Int]) {
  require play.size >= 1, is_steady(waters, play), carries_nothing(waters[0], waters[play.size])

  spec angles = angles_seen(waters, play)
  claim are_geared(angles)

  prove every wheel in 1..play.size {
    turned(angles[wheel - 1] - 20) <= angles[wheel] <= turned(angles[wheel - 1] + 20)
  } by {
    locked_gear_has_only_play(wheel, waters[wheel - 1], waters[wheel], play)
  }
}

// Whether the lowest wheel leaves the next one locked from one angle to another, whatever the play.
spec fn carries_nothing(start: Int, end: Int) -> Bool {
  20 <= start.floor_mod(1000) and start.floor_mod(1000) + end - start <= 880
}

proof fn lone_wheel_is_near(look: Exposure, thresholds: Thresholds, angle: Int) {
  require is_healthy_look(look, angle, thresholds)
  claim if decode([look], thresholds) returns reading {
    reading.value == first_sector(angle).floor_div(4).floor_mod(10)
      or reading.value == last_sector(angle).floor_div(4).floor_mod(10)
  }

  wheels_are_seen([look], thresholds, [angle], no_wheel, 0)
  best_values_are_near(views_of([look], thresholds), [angle], no_wheel)
}

proof fn clear_wheel_carries_nothing(
  first: Exposure,
  second: Exposure,
  thresholds: Thresholds,
  start: Int,
  end: Int,
) {
  require is_healthy_look(first, start, thresholds), is_healthy_look(second, end, thresholds)
  require 0 <= end - start <= 8_00, is_clear_of_a_carry(first, second, thresholds)
  claim carries_nothing(start, end)

  lone_wheel_is_near(first, thresholds, start)
  lone_wheel_is_near(second, thresholds, end)
}

// Two looks that differ in one clear sensor at most fit the same sector, or neighboring ones.
proof fn unmoved_wheel_crept(
  first: Exposure,
  second: Exposure,
  thresholds: Thresholds,
  start: Int,
  end: Int,
) {
  require is_healthy_look(first, start, thresholds), is_healthy_look(second, end, thresholds)
  require 0 <= end - start <= 8_00, not two_sensors_flip(first, second, thresholds)
  claim end - start <= most_passed(start, second.view(thresholds)) <= 53

  a = first_sector(start)
  b = last_sector(start)
  c = first_sector(end)
  d = last_sector(end)
  view_agrees(first, thresholds, start, 0)
  view_agrees(second, thresholds, end, 0)
  beam_has_one_edge(start)
  beam_has_one_edge(end)
  healthy_view_shows(second, thresholds, end)
  few_flips(first, second, thresholds)
  some_sectors_are_alike(
    first.view(thresholds),
    second.view(thresholds),
    slots_of(a),
    slots_of(b),
    slots_of(c),
    slots_of(d),
  )
  alike_are_near(a, c)
  alike_are_near(a, d)
  alike_are_near(b, c)
  alike_are_near(b, d)
  last = second.view(thresholds)
  next_sector_is_creep(start, end, last, if contradictions(last, c) == 0 { c } else { d })
}

proof fn alike_are_near(earlier: Int, later: Int) {
  require later - earlier <= 34
  claim if (slots_of(earlier) ^ slots_of(later)).count_ones() <= 1 { later <= earlier + 1 }

  alike_are_neighbors(earlier.floor_mod(40), later.floor_mod(40))
}

spec fn flipped(first: View, second: View) -> u8 {
  (first.open & second.blocked) | (first.blocked & second.open)
}

proof fn few_flips(first: Exposure, second: Exposure, thresholds: Thresholds) {
  require not two_sensors_flip(first, second, thresholds)
  claim flipped(first.view(thresholds), second.view(thresholds)).count_ones() <= 1
}

proof fn some_sectors_are_alike(
  first: View,
  second: View,
  a: Tracks,
  b: Tracks,
  c: Tracks,
  d: Tracks,
) {
  require agrees(first, a, b, 0), (a ^ b).count_ones() <= 1
  require agrees(second, c, d, 0), (c ^ d).count_ones() <= 1
  require flipped(first, second).count_ones() <= 1
  claim (wrong_tracks(second, c).count_ones() == 0
      and ((a ^ c).count_ones() <= 1 or (b ^ c).count_ones() <= 1))
    or (wrong_tracks(second, d).count_ones() == 0
      and ((a ^ d).count_ones() <= 1 or (b ^ d).count_ones() <= 1)) by bits
}

// A healthy meter that didn't count as moving is one of those that the check for creep looks for.
proof fn wrong_value_is_a_misreading(
  exposures: [Exposure],
  second_look: Exposure,
  thresholds: Thresholds,
  waters: [Int],
  play: [Int],
) {
  spec wheels = exposures.size
  spec angles = angles_seen(waters, play)

  require wheels >= 1,
    play.size == wheels,
    is_steady(waters, play),
    waters[wheels] - waters[0] <= 8_00
  require are_healthy(exposures, angles, thresholds)
  require is_healthy_look(second_look, waters[wheels], thresholds)
  require not two_sensors_flip(exposures[0], second_look, thresholds)

  spec views = views_of(exposures, thresholds)
  spec last = second_look.view(thresholds)
  spec turn = value_count(wheels)
  claim every value in 0..turn {
    is_just_before_or_after(value, waters[0], turn) or misreading_exists(views, last, value)
  }

  unmoved_wheel_crept(exposures[0], second_look, thresholds, waters[0], waters[wheels])
  lead = 20 + most_passed(waters[0], last).ceil_div(wheels)
  prove (waters[wheels] - waters[0]).ceil_div(wheels) <= lead - 20
  prove every wheel in 1..wheels {
    turned(angles[wheel - 1] - 20) <= angles[wheel] <= turned(angles[wheel - 1] + lead)
  } by {
    creep_adds_to_play(wheel, waters[wheel - 1], waters[wheel], play, lead)
  }

  prove every wheel in 0..wheels { shows(views[wheel], angles[wheel]) } by {
    healthy_view_shows(exposures[wheel], thresholds, angles[wheel])
  }

  last_digits_wrap(waters[0].floor_div(100), wheels)
  last_digits_wrap(waters[0].ceil_div(100), wheels)
  prove every value in 0..turn {
    is_just_before_or_after(value, waters[0], turn) or misreading_exists(views, last, value)
  } by {
    prove is_misread(views, last, Angles { all: angles }.all, value)
  }
}
