// Why following the gears never doubts a value that contradicts no sensor, and always doubts one
// that's wrong for a creeping meter.
//
// A gear's reach from one sector is too short to meet the next wheel's span at two digits. So the
// digits that are found are the value's own in the first case (`perfect_value_never_differs`), and
// the meter's in the second (`misread_value_differs`).

part of creep

// Whether a span lies in a sector, or on one of its edges.
spec fn Span.is_in(self, sector: Int) -> Bool {
  25 * sector - 14 <= @low <= @high <= 25 * sector + 14
}

// The same, in any turn of the wheel.
spec fn Span.is_ever_in(self, sector: Int) -> Bool {
  @low <= @high and (@low - 25 * sector + 14).floor_mod(1000) + @high - @low <= 28
}

// A wheel's span ends with a sector, and lies in each one that contradicts none of its sensors.
spec fn is_span(view: View, span: Span) -> Bool {
  span.high.floor_mod(25) == 14
    and 0 <= span.high - span.low <= 28
    and (every sector: Sector {
      if contradictions(view, sector) == 0 { span.is_ever_in(sector) }
    })
    and every angle in 0..1000 {
      if shows_at(view, angle) { span.in_this_turn(angle) <= span.high }
    }
}

spec fn are_spans(views: [View], spans: [Span]) -> Bool {
  views.size == spans.size and every wheel in 0..views.size { is_span(views[wheel], spans[wheel]) }
}

proof fn sector_is_span(view: View, sector: Sector) {
  require view.open == slots[sector], view.blocked == slots[sector] ^ 0x7f
  claim every other: Sector {
    if contradictions(view, other) == 0 { other == sector }
  }
}

proof fn edge_is_span(view: View, sector: Sector) {
  spec next = (sector + 1) % 40

  require view.open == slots[sector] & slots[next]
  require view.blocked == (slots[sector] | slots[next]) ^ 0x7f

  claim every other: Sector {
    if contradictions(view, other) == 0 { other == sector or other == next }
  }
}

// Whether the wheels from this one up all have a place, and some digit isn't the value's.
spec fn differs_from(
  spans: [Span],
  wheel: Int,
  below: Span,
  lead: Lead,
  rest: Int,
  differs: Bool,
) -> Bool {
  require 0 <= wheel
  decreases spans.size - wheel

  if wheel >= spans.size { return differs }
  (digit, span) = place_above(below, lead, spans[wheel]) else return false
  differs_from(
    spans,
    wheel + 1,
    span,
    lead,
    rest.floor_div(10),
    differs or digit != rest.floor_mod(10),
  )
}

// The turn of the lowest wheel in which an angle is nearest to the value's last digit.
spec fn nearest(angle: Int, value: Int) -> Int {
  angle - 1000 * (angle - 100 * value.floor_mod(10) + 500).floor_div(1000)
}

spec fn differs_at(spans: [Span], start: Int, lead: Lead, value: Int) -> Bool {
  angle = nearest(start, value)
  is_far = not (-100 < angle - 100 * value.floor_mod(10) < 100)
  differs_from(spans, 1, Span { low: angle, high: angle }, lead, value.floor_div(10), is_far)
}

proof fn place_keeps_the_digit(
  below: Span,
  lead: Lead,
  seen: Span,
  position: Int,
  digit: Int,
  offset: Int,
) {
  require -4 <= position <= 40, below.is_in(position), below.high + lead <= 25 * position + 60
  require 0 <= digit < 10, carried(position - 1) <= offset <= carried(position + 1)
  require seen.is_ever_in(4 * digit + offset)
  claim if place_above(below, lead, seen) is some((found, span)) {
    found == digit and span.is_in(4 * digit + offset)
  }
}

proof fn perfect_fit_never_differs(
  views: [View],
  spans: [Span],
  wheel: Int,
  below: Span,
  lead: Lead,
  value: Int,
  offset: Int,
) {
  spec position = position_of(value, offset)

  require are_spans(views, spans), 0 <= wheel < views.size, -4 <= offset <= 4
  require misfit_from(views, wheel, value, offset) == 0, below.is_in(position)
  require wheel + 1 == views.size or below.high + lead <= 25 * position + 60
  require views.size <= 2 or lead <= 46
  decreases views.size - wheel

  claim not differs_from(spans, wheel + 1, below, lead, value.floor_div(10), false)

  if wheel + 1 == views.size { return }
  rest = value.floor_div(10)
  next = if misfit_from(views, wheel + 1, rest, carried(position - 1)) == 0 {
    carried(position - 1)
  } else if misfit_from(views, wheel + 1, rest, carried(position)) == 0 {
    carried(position)
  } else {
    carried(position + 1)
  }

  perfect_fit_is_in_span(views, spans, wheel + 1, rest, next)
  place_keeps_the_digit(below, lead, spans[wheel + 1], position, rest.floor_mod(10), next)
  if place_above(below, lead, spans[wheel + 1]) is some((_, span)) {
    perfect_fit_never_differs(views, spans, wheel + 1, span, lead, rest, next)
  }
}

proof fn perfect_fit_is_in_span(views: [View], spans: [Span], wheel: Int, value: Int, offset: Int) {
  require are_spans(views, spans), 0 <= wheel < views.size
  require misfit_from(views, wheel, value, offset) == 0

  spec position = position_of(value, offset)
  claim spans[wheel].is_ever_in(position)

  prove contradictions(views[wheel], position.floor_mod(40)) == 0
}

proof fn perfect_value_never_differs(
  views: [View],
  spans: [Span],
  start: Int,
  lead: Lead,
  value: Int,
) {
  require are_spans(views, spans), views.size >= 1, misfit(views, value) == 0
  require spans[0].low <= start <= spans[0].high
  require views.size == 1
    or lead <= 46
    or (views.size == 2 and lead == 47 and start.floor_mod(25) == 11)
  claim not differs_at(spans, start, lead, value)

  offset = if misfit_from(views, 0, value, 0) == 0 {
    0
  } else if misfit_from(views, 0, value, 1) == 0 {
    1
  } else if misfit_from(views, 0, value, 2) == 0 {
    2
  } else {
    3
  }

  angle = nearest(start, value)
  perfect_fit_is_in_span(views, spans, 0, value, offset)
  perfect_fit_never_differs(views, spans, 0, Span { low: angle, high: angle }, lead, value, offset)
}

spec fn Span.in_this_turn(self, angle: Int) -> Int { @low + (angle - @low).floor_mod(1000) }

spec fn is_inside(view: View, sector: Int) -> Bool {
  view.open == slots_of(sector) and view.blocked == slots_of(sector) ^ 0x7f
}

spec fn is_on_edge(view: View, sector: Int) -> Bool {
  view.open == slots_of(sector) & slots_of(sector + 1)
    and view.blocked == (slots_of(sector) | slots_of(sector + 1)) ^ 0x7f
}

// Whether healthy sensors could give this view of a wheel at this angle.
pub spec fn shows(view: View, angle: Int) -> Bool { shows_at(view, angle.floor_mod(1000)) }

spec fn shows_at(view: View, angle: Int) -> Bool {
  first = first_sector(angle)
  last = last_sector(angle)
  is_inside(view, first) or is_inside(view, last) or (first != last and is_on_edge(view, first))
}

pub spec fn are_geared_ahead(angles: [Int], lead: Int) -> Bool {
  every wheel in 1..angles.size {
    turned(angles[wheel - 1] - 20) <= angles[wheel] <= turned(angles[wheel - 1] + lead)
  }
}

// The most water that can have passed from an angle to the second look. It's a whole turn if that
// look isn't of healthy sensors.
pub spec fn most_passed(start: Int, last: View) -> Int {
  if span_of(last) is some(end) { (end.high - start).floor_mod(1000) } else { 1000 }
}

// Whether a healthy meter could creep through these angles, and the value isn't beside the first.
pub spec fn is_misread(views: [View], last: View, angles: [Int], value: Int) -> Bool {
  angles.size == views.size
    and views.size >= 1
    and (every wheel in 0..views.size { shows(views[wheel], angles[wheel]) })
    and most_passed(angles[0], last) <= 53
    and are_geared_ahead(angles, 20 + most_passed(angles[0], last).ceil_div(views.size))
    and 0 <= value < value_count(views.size)
    and value != last_digits(angles[0].floor_div(100), views.size)
    and value != last_digits(angles[0].ceil_div(100), views.size)
}

// Every wheel's angle, with no limit on its size.
pub spec data Angles { all: List<Int> }

// The spec of `check_finds_misreading`.
pub spec fn misreading_exists(views: [View], last: View, value: Int) -> Bool {
  any angles: Angles { is_misread(views, last, angles.all, value) }
}

// The same, with the lowest wheel at this angle of its span.
spec fn is_misread_from(views: [View], last: View, value: Int, span: Span, start: Int) -> Bool {
  any angles: Angles {
    is_misread(views, last, angles.all, value) and span.in_this_turn(angles.all[0]) == start
  }
}

proof fn misreading_starts_in_span(views: [View], last: View, span: Span, value: Int) {
  require views.size >= 1, is_span(views[0], span)
  require every start in span.low..=span.high {
    not is_misread_from(views, last, value, span, start)
  }

  claim not misreading_exists(views, last, value)

  prove every angles: Angles { not is_misread(views, last, angles.all, value) } by {
    start = span.in_this_turn(angles.all[0])
    prove shows(views[0], angles.all[0])
    prove is_misread_from(views, last, value, span, start)
  }
}

// A wheel that's gone no further than the next sector has only crept.
pub proof fn next_sector_is_creep(start: Int, end: Int, last: View, sector: Int) {
  require start <= end, shows(last, end), contradictions(last, sector) == 0
  require first_sector(end) <= sector <= last_sector(end), sector <= last_sector(start) + 1
  claim end - start <= most_passed(start, last) <= 53

  prove contradictions(last, sector.floor_mod(40)) == 0
  prove span_of(last) is some(span) and span.is_ever_in(sector)
}

// Whether a gear's reach from this span is too short to hold a sector at two digits.
spec fn Span.is_narrow(self, lead: Int) -> Bool {
  @high + lead <= 25 * (@low + 14).floor_div(25) + 60
}

proof fn place_finds_the_digit(
  below: Span,
  lead: Lead,
  seen: Span,
  angle: Int,
  digit: Int,
  offset: Int,
) {
  require below.low <= angle <= below.high, below.is_narrow(lead)
  require 0 <= digit < 10, turned(angle - 20) <= offset <= turned(angle + lead)
  require seen.high.floor_mod(25) == 14, seen.high - seen.low <= 28
  require seen.in_this_turn(100 * digit + offset) <= seen.high
  claim place_above(below, lead, seen) is some((found, span))
    and found == digit
    and span.low <= 100 * digit + offset <= span.high
    and span.is_narrow(46)
}

// The count is that of the wheel below, with its whole turns.
proof fn true_digits_are_found(
  views: [View],
  spans: [Span],
  angles: [Int],
  wheel: Int,
  below: Span,
  lead: Lead,
  count: Int,
  rest: Int,
  differs: Bool,
) {
  require are_spans(views, spans), angles.size == views.size, 1 <= wheel <= views.size
  require are_geared_ahead(angles, lead),
    every each in 0..views.size { shows(views[each], angles[each]) }

  spec above = count.floor_div(10)
  spec angle = angles[wheel - 1] - 1000 * above

  require below.low <= angle <= below.high, wheel == views.size or below.is_narrow(lead)
  require views.size <= 2 or lead <= 46, 0 <= rest < value_count(views.size - wheel)
  decreases views.size - wheel

  claim differs_from(spans, wheel, below, lead, rest, differs)
    == (differs or rest != last_digits(above, views.size - wheel))

  if wheel == views.size { return }
  digit = above.floor_mod(10)
  place_finds_the_digit(below, lead, spans[wheel], angle, digit, angles[wheel] - 100 * above)
  if place_above(below, lead, spans[wheel]) is some((_, span)) {
    true_digits_are_found(
      views,
      spans,
      angles,
      wheel + 1,
      span,
      lead,
      above,
      rest.floor_div(10),
      differs or digit != rest.floor_mod(10),
    )
  }
}

proof fn misread_angles_differ(
  views: [View],
  last: View,
  spans: [Span],
  angles: [Int],
  start: Angle,
  value: Int,
) {
  require are_spans(views, spans), is_misread(views, last, angles, value)
  require spans[0].in_this_turn(angles[0]) == start

  spec passed = most_passed(start, last)
  spec lead = 20 + passed.ceil_div(views.size)
  claim passed <= 53 and differs_at(spans, start, lead, value)

  angle = nearest(start, value)
  offset = angle - 100 * value.floor_mod(10)
  count = (angles[0] - offset).floor_div(100)
  prove most_passed(angles[0], last) == passed
  true_digits_are_found(
    views,
    spans,
    angles,
    1,
    Span { low: angle, high: angle },
    lead,
    count,
    value.floor_div(10),
    not (-100 < offset < 100),
  )
}

proof fn misread_value_differs(views: [View], last: View, spans: [Span], start: Angle, value: Int) {
  require are_spans(views, spans), views.size >= 1

  spec passed = most_passed(start, last)
  spec lead = 20 + passed.ceil_div(views.size)
  claim if is_misread_from(views, last, value, spans[0], start) {
    passed <= 53 and differs_at(spans, start, lead, value)
  }

  prove every angles: Angles {
    if is_misread(views, last, angles.all, value)
        and spans[0].in_this_turn(angles.all[0]) == start {
      passed <= 53 and differs_at(spans, start, lead, value)
    }
  } by {
    misread_angles_differ(views, last, spans, angles.all, start, value)
  }
}
