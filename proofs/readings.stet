// Why the value that matches best is where the wheels really stand.
//
// The true value contradicts no healthy sensor. A value that contradicts no sensor at all has each
// wheel in a sector that it really shows, or next to one where a sensor is bad, and the gears then
// leave each upper wheel only its true digit.

part of proved

// The lemmas here take the wheel that has a bad sensor, or this if every sensor is healthy.
const no_wheel = -1

// Whether a sector is within some slack of those under a wheel's beams.
spec fn is_near(sector: Int, angle: Int, slack: Int) -> Bool {
  first_sector(angle) - slack <= sector <= last_sector(angle) + slack
}

// The fewest sensors that are wrong about where a wheel really stands.
spec fn true_cost(view: View, angle: Int) -> Int {
  min(contradictions(view, first_sector(angle)), contradictions(view, last_sector(angle)))
}

// The sector that a position stands for, counting on from the first one that's near an angle.
spec fn unwrapped(position: Int, angle: Int, slack: Int) -> Int {
  start = first_sector(angle) - slack
  start + (position - start).floor_mod(sectors_per_turn)
}

// Only a position that's near the true one contradicts none of this wheel's sensors.
spec fn pins_down(view: View, angle: Int, slack: Int) -> Bool {
  opaque

  every position in -4..=40 {
    if contradictions(view, position) == 0 {
      is_near(unwrapped(position, angle, slack), angle, slack)
    }
  }
}

// The view is right about every track that's not on an edge, except for those that are ignored.
spec fn agrees(view: View, first: u8, last: u8, ignored: u8) -> Bool {
  first & last & ~ignored & ~view.open == 0
    and ~(first | last) & 0x7f & ~ignored & ~view.blocked == 0
    and view.open & view.blocked == 0
}

proof fn view_agrees(exposure: Exposure, thresholds: Thresholds, angle: Int, ignored: Tracks) {
  require every sensor: Sensor {
    has_track(ignored, sensor) or is_healthy(exposure, sensor, angle, thresholds)
  }

  spec view = exposure.view(thresholds)
  spec first = slots_of(first_sector(angle))
  spec last = slots_of(last_sector(angle))
  claim agrees(view, first, last, ignored)
}

// These restate the disk's claims for sectors that don't wrap around.
proof fn beam_has_one_edge(angle: Int) {
  spec first = slots_of(first_sector(angle))
  spec last = slots_of(last_sector(angle))
  claim (first ^ last).count_ones() <= 1
  claim 2 <= first.count_ones() <= 5 and 2 <= last.count_ones() <= 5

  a = first_sector(angle).floor_mod(40)
  prove last == slots[a] or last == slots[(a + 1) % 40]
  cases a
}

proof fn alike_are_neighbors(a: Sector, b: Sector) {
  claim if slots[a] == slots[b] { a == b }
  claim if (slots[a] ^ slots[b]).count_ones() <= 1 {
    a == b or (a + 1) % 40 == b or (b + 1) % 40 == a
  }
}

spec fn wrong_tracks(view: View, tracks: Tracks) -> u8 {
  (view.open & ~tracks) | (view.blocked & ~view.open & tracks)
}

proof fn what_agreeing_shows(
  view: View,
  first: Tracks,
  last: Tracks,
  ignored: Tracks,
  other: Tracks,
) {
  require agrees(view, first, last, ignored),
    (first ^ last).count_ones() <= 1,
    ignored.count_ones() <= 1
  claim wrong_tracks(view, first).count_ones() <= ignored.count_ones()
    or wrong_tracks(view, last).count_ones() <= ignored.count_ones() by bits
  claim if wrong_tracks(view, other).count_ones() == 0 {
    if ignored == 0 {
      other == first or other == last
    } else {
      (other ^ first).count_ones() <= 1 or (other ^ last).count_ones() <= 1
    }
  } by bits

  claim if 2 <= first.count_ones() <= 5 and 2 <= last.count_ones() <= 5 {
    view.open != 0 and view.blocked != 0
  } by bits
}

// What one wheel's view says, if all of its sensors but those that are ignored are healthy.
proof fn wheel_is_seen(exposure: Exposure, thresholds: Thresholds, angle: Int, ignored: Tracks) {
  require ignored.count_ones() <= 1
  require every sensor: Sensor {
    has_track(ignored, sensor) or is_healthy(exposure, sensor, angle, thresholds)
  }

  spec view = exposure.view(thresholds)
  spec slack = Int(ignored != 0)
  claim view.open != 0 and view.blocked != 0
  claim true_cost(view, angle) <= slack
  claim pins_down(view, angle, slack)

  first = slots_of(first_sector(angle))
  last = slots_of(last_sector(angle))
  view_agrees(exposure, thresholds, angle, ignored)
  beam_has_one_edge(angle)
  what_agreeing_shows(view, first, last, ignored, first)
  prove every position in -4..=40 {
    if contradictions(view, position) == 0 {
      is_near(unwrapped(position, angle, slack), angle, slack)
    }
  } by {
    what_agreeing_shows(view, first, last, ignored, slots_of(position))
    alike_are_neighbors(position.floor_mod(40), first_sector(angle).floor_mod(40))
    alike_are_neighbors(position.floor_mod(40), last_sector(angle).floor_mod(40))
  }
}

// The sectors that real gears show are within those that the search allows.
proof fn play_is_within_a_sector(angle: Int, next_angle: Int, sector: Int, next_sector: Int) {
  require turned(angle - 20) <= next_angle <= turned(angle + 20)
  require is_near(sector, angle, 0), is_near(next_sector, next_angle, 0)
  claim carried(sector - 1) <= next_sector <= carried(sector + 1)

  turned_in_order(25 * (sector - 1) - 12, angle - 20 + 3)
  turned_in_order(angle + 20 - 3, 25 * (sector + 1) + 12)
}

proof fn turned_in_order(a: Int, b: Int) {
  claim if a <= b { 0 <= turned(b) - turned(a) <= b - a }
}

// Whole turns of a wheel carry whole digits.
proof fn carried_by_turns(count: Int, offset: Int) {
  claim carried(4 * count + offset) == 4 * count.floor_div(10) + carried(position_of(count, offset))
}

proof fn last_digits_wrap(count: Int, wheels: Int) {
  require 0 <= wheels
  claim last_digits(count, wheels) == count.floor_mod(value_count(wheels))

  if wheels > 0 { last_digits_wrap(count.floor_div(10), wheels - 1) }
}

proof fn next_count_follows(count: Int, wheels: Int) {
  claim follows(last_digits(count + 1, wheels), last_digits(count, wheels), value_count(wheels))

  if wheels > 0 { next_count_follows(count.floor_div(10), wheels - 1) }
}

// Only this wheel may have a sensor that's clearly wrong. It's `no_wheel` if none has.
spec fn is_wrong_only_on(views: [View], angles: [Int], bad: Int) -> Bool {
  views.size == angles.size
    and every wheel in 0..views.size { true_cost(views[wheel], angles[wheel]) <= Int(wheel == bad) }
}

// Only this wheel's view may fit a sector that it doesn't show. It's `no_wheel` if none may.
spec fn is_loose_only_on(views: [View], angles: [Int], bad: Int) -> Bool {
  views.size == angles.size
    and every wheel in 0..views.size { pins_down(views[wheel], angles[wheel], Int(wheel == bad)) }
}

// Of the sectors under a wheel's beams, the one that its sensors agree with best.
spec fn true_sector(view: View, angle: Int) -> Int {
  claim is_near(result, angle, 0) and contradictions(view, result) == true_cost(view, angle)

  first = first_sector(angle)
  if contradictions(view, first) == true_cost(view, angle) { first } else { last_sector(angle) }
}

// The true digits contradict only a bad sensor.
proof fn truth_contradicts_only_bad(
  views: [View],
  angles: [Int],
  bad: Int,
  wheel: Int,
  count: Int,
  offset: Int,
) {
  require are_geared(angles), is_wrong_only_on(views, angles, bad), 0 <= wheel < views.size
  require 4 * count + offset == true_sector(views[wheel], angles[wheel])
  decreases views.size - wheel

  spec value = last_digits(count, views.size - wheel)
  claim misfit_from(views, wheel, value, offset) <= Int(wheel <= bad)

  position = position_of(count, offset)
  sector = 4 * count + offset
  rest = last_digits(count.floor_div(10), views.size - wheel - 1)
  prove value.floor_div(10) == rest and position_of(value, offset) == position
  prove contradictions(views[wheel], position) == contradictions(views[wheel], sector)

  if wheel + 1 == views.size { return }

  next_sector = true_sector(views[wheel + 1], angles[wheel + 1])
  next = next_sector - 4 * count.floor_div(10)
  play_is_within_a_sector(angles[wheel], angles[wheel + 1], sector, next_sector)
  carried_by_turns(count, offset - 1)
  truth_contradicts_only_bad(views, angles, bad, wheel + 1, count.floor_div(10), next)
}

// With one sector of slack between them, the gears leave the next wheel up only its true digit.
proof fn digit_above_is_true(
  angle: Int,
  next_angle: Int,
  sector: Int,
  play: Int,
  seen: Int,
  slack: Int,
  next_slack: Int,
) {
  require turned(angle - 20) <= next_angle <= turned(angle + 20)
  require 0 <= slack, 0 <= next_slack, slack + next_slack <= 1, -1 <= play <= 1
  require is_near(sector, angle, slack), is_near(seen, next_angle, next_slack)
  claim -4 < seen - carried(sector + play) < 4

  shown = max(first_sector(angle), min(sector, last_sector(angle)))
  next_shown = max(first_sector(next_angle), min(seen, last_sector(next_angle)))
  play_is_within_a_sector(angle, next_angle, shown, next_shown)
}

// A value that contradicts no sensor, and has this wheel's true digit, has all of those above it.
proof fn perfect_fit_is_true(
  views: [View],
  angles: [Int],
  bad: Int,
  wheel: Int,
  count: Int,
  offset: Int,
  value: Int,
) {
  require are_geared(angles), is_loose_only_on(views, angles, bad), 0 <= wheel < views.size
  require -4 <= offset <= 4, is_near(4 * count + offset, angles[wheel], Int(wheel == bad))
  require 0 <= value < value_count(views.size - wheel), value.floor_mod(10) == count.floor_mod(10)
  require misfit_from(views, wheel, value, offset) == 0
  decreases views.size - wheel
  claim value == last_digits(count, views.size - wheel)

  if wheel + 1 == views.size { return }
  position = position_of(value, offset)
  rest = value.floor_div(10)
  unfold misfit_from(views, wheel, value, offset)
  play = if misfit_from(views, wheel + 1, rest, carried(position - 1)) == 0 {
    -1
  } else {
    Int(misfit_from(views, wheel + 1, rest, carried(position)) != 0)
  }

  next = carried(position + play)
  slack = Int(wheel + 1 == bad)
  seen = unwrapped(position_of(rest, next), angles[wheel + 1], slack)
  digit_above_is_true(
    angles[wheel],
    angles[wheel + 1],
    4 * count + offset,
    play,
    seen,
    Int(wheel == bad),
    slack,
  )
  carried_by_turns(count, offset + play)

  // The two are less than a digit apart and at the same offset, so they're the same sector.
  prove seen == 4 * count.floor_div(10) + next
  perfect_fit_is_true(views, angles, bad, wheel + 1, count.floor_div(10), next, rest)
}

// The true value, if the lowest wheel is on the side of any edge that its sensors say.
spec fn true_count(views: [View], angles: [Int]) -> Int {
  require views.size >= 1, angles.size >= 1

  true_sector(views[0], angles[0]).floor_div(4)
}

proof fn true_value_contradicts_only_bad(views: [View], angles: [Int], bad: Int) {
  require are_geared(angles), is_wrong_only_on(views, angles, bad), views.size >= 1
  claim misfit(views, last_digits(true_count(views, angles), views.size)) <= Int(bad >= 0)

  truth_contradicts_only_bad(
    views,
    angles,
    bad,
    0,
    true_count(views, angles),
    true_sector(views[0], angles[0]).floor_mod(4),
  )
}

// A value that contradicts no sensor is one of the two that the lowest wheel is near.
proof fn perfect_value_is_near(views: [View], angles: [Int], bad: Int, value: Int) {
  require are_geared(angles), is_loose_only_on(views, angles, bad), views.size >= 1
  require 0 <= value < value_count(views.size), misfit(views, value) == 0

  spec slack = Int(bad == 0)
  claim value == last_digits((first_sector(angles[0]) - slack).floor_div(4), views.size)
    or value == last_digits((last_sector(angles[0]) + slack).floor_div(4), views.size)

  offset = if misfit_from(views, 0, value, 0) == 0 {
    0
  } else if misfit_from(views, 0, value, 1) == 0 {
    1
  } else if misfit_from(views, 0, value, 2) == 0 {
    2
  } else {
    3
  }

  sector = unwrapped(position_of(value, offset), angles[0], slack)
  count = sector.floor_div(4)
  perfect_fit_is_true(views, angles, bad, 0, count, offset, value)
}

// If no sensor is clearly wrong, only those two values can match best, so there's no distant tie.
proof fn best_values_are_near(views: [View], angles: [Int], bad: Int) {
  require are_geared(angles), views.size >= 1
  require is_wrong_only_on(views, angles, no_wheel), is_loose_only_on(views, angles, bad)

  spec low = (first_sector(angles[0]) - Int(bad == 0)).floor_div(4)
  spec high = (last_sector(angles[0]) + Int(bad == 0)).floor_div(4)
  claim every value in 0..value_count(views.size) {
    if matches_best(views, value) {
      value == last_digits(low, views.size) or value == last_digits(high, views.size)
    }
  } by {
    true_value_contradicts_only_bad(views, angles, no_wheel)
    perfect_value_is_near(views, angles, bad, value)
  }
}

proof fn no_distant_tie(views: [View], angles: [Int], bad: Int) {
  require are_geared(angles), views.size >= 1
  require is_wrong_only_on(views, angles, no_wheel), is_loose_only_on(views, angles, bad)
  claim not is_ambiguous(views)

  low = (first_sector(angles[0]) - Int(bad == 0)).floor_div(4)
  best_values_are_near(views, angles, bad)
  next_count_follows(low, views.size)
}

spec fn track_of(sensor: Sensor) -> Tracks {
  claim result != 0 and result.count_ones() == 1
  claim every other: Sensor { has_track(result, other) == (other == sensor) }

  u8(1 << sensor)
}

// What all the views say, if only this wheel has a bad sensor. It's `no_wheel` if none has.
proof fn wheels_are_seen(
  exposures: [Exposure],
  thresholds: Thresholds,
  angles: [Int],
  bad: Int,
  sensor: Sensor,
) {
  require are_healthy_but(bad, sensor, exposures, angles, thresholds)

  spec views = views_of(exposures, thresholds)
  claim every wheel in 0..views.size {
    views[wheel].open != 0
      and views[wheel].blocked != 0
      and true_cost(views[wheel], angles[wheel]) <= Int(wheel == bad)
      and pins_down(views[wheel], angles[wheel], Int(wheel == bad))
  } by {
    wheel_is_seen(
      exposures[wheel],
      thresholds,
      angles[wheel],
      if wheel == bad { track_of(sensor) } else { 0 },
    )
  }
}

// Either the reading contradicts no sensor, or the true value matches as well and is beside it.
proof fn reading_is_within_a_count(views: [View], angles: [Int], bad: Wheel, value: Int) {
  require are_geared(angles), views.size >= 1, is_the_reading(views, value)
  require is_wrong_only_on(views, angles, bad), is_loose_only_on(views, angles, bad)

  spec turn = value_count(views.size)
  claim is_within_a_count(value, angles[0], turn)

  whole = angles[0].floor_div(100)
  last_digits_wrap(whole - 1, views.size)
  if misfit(views, value) == 0 {
    perfect_value_is_near(views, angles, bad, value)
  } else {
    true_value_contradicts_only_bad(views, angles, bad)
    reading_is_beside_the_truth(views, angles, value)
  }
}

// If the true count matches best, the reading is that or the one before it.
proof fn reading_is_beside_the_truth(views: [View], angles: [Int], value: Int) {
  require views.size >= 1, angles.size >= 1, is_the_reading(views, value)

  spec count = true_count(views, angles)

  require matches_best(views, last_digits(count, views.size))

  spec turn = value_count(views.size)
  claim is_within_a_count(value, angles[0], turn)

  whole = angles[0].floor_div(100)
  last_digits_wrap(whole - 1, views.size)
  next_count_follows(count - 1, views.size)
}

proof fn unclear_sensors_are_not_wrong(exposure: Exposure, thresholds: Thresholds, angle: Int) {
  require every sensor: Sensor {
    is_unclear(exposure, sensor, thresholds) or is_healthy(exposure, sensor, angle, thresholds)
  }

  spec view = exposure.view(thresholds)
  claim true_cost(view, angle) == 0

  beam_has_one_edge(angle)
}

// A still meter is read, if no sensor is bad but one that gives no clear verdict.
proof fn second_look_costs_nothing(
  exposures: [Exposure],
  second_look: Exposure,
  thresholds: Thresholds,
  angles: [Int],
  wheel: Int,
  sensor: Sensor,
) {
  require no_wheel <= wheel < exposures.size, 1 <= exposures.size <= max_wheels, are_geared(angles)
  require are_healthy_but(wheel, sensor, exposures, angles, thresholds)
  require are_healthy_but(wheel, sensor, [second_look], angles[..1], thresholds)
  require wheel == no_wheel or is_unclear(exposures[wheel], sensor, thresholds)

  claim decode_burst(exposures, second_look, thresholds) succeeds

  views = views_of(exposures, thresholds)
  wheels_are_seen(exposures, thresholds, angles, wheel, sensor)
  if wheel != no_wheel {
    unclear_sensors_are_not_wrong(exposures[wheel], thresholds, angles[wheel])
  }

  no_distant_tie(views, angles, wheel)
  true_value_contradicts_only_bad(views, angles, no_wheel)
  prove every value in 0..value_count(views.size) {
    if matches_best(views, value) { misfit(views, value) == 0 }
  }

  // Only a sensor on an edge can flip, and a beam has one edge at most.
  beam_has_one_edge(angles[0])
  edges = slots_of(first_sector(angles[0])) ^ slots_of(last_sector(angles[0]))
  prove every each: Sensor {
    if flips(exposures[0], second_look, each, thresholds) { has_track(edges, each) }
  }
}
