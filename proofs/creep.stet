// Why following the gears never doubts a value that contradicts no sensor.
//
// Such a value has each wheel in a sector that its span lies in, and a gear's reach from there is
// too short to meet the next wheel's span at any other digit.

part of creep

// Whether a span lies in a sector, or on one of its edges.
spec fn Span.is_in(self, sector: Int) -> Bool {
  25 * sector - 14 <= @low <= @high <= 25 * sector + 14
}

// The same, in any turn of the wheel.
spec fn Span.is_ever_in(self, sector: Int) -> Bool {
  @low <= @high and (@low - 25 * sector + 14).floor_mod(1000) + @high - @low <= 28
}

// A wheel's span ends with a sector, and lies in each one that contradicts none of its sensors.
spec fn is_span(view: View, span: Span) -> Bool {
  span.high.floor_mod(25) == 14 and 0 <= span.high - span.low <= 28 and every sector: Sector {
    if contradictions(view, sector) == 0 { span.is_ever_in(sector) }
  }
}

spec fn are_spans(views: [View], spans: [Span]) -> Bool {
  views.size == spans.size and every wheel in 0..views.size { is_span(views[wheel], spans[wheel]) }
}

proof fn sector_is_span(view: View, sector: Sector) {
  require view.open == slots[sector], view.blocked == slots[sector] ^ 0x7f
  claim every other: Sector {
    if contradictions(view, other) == 0 { other == sector }
  }
}

proof fn edge_is_span(view: View, sector: Sector) {
  spec next = (sector + 1) % 40

  require view.open == slots[sector] & slots[next]
  require view.blocked == (slots[sector] | slots[next]) ^ 0x7f

  claim every other: Sector {
    if contradictions(view, other) == 0 { other == sector or other == next }
  }
}

// Whether the wheels from this one up all have a place, and some digit isn't the value's.
spec fn differs_from(
  spans: [Span],
  wheel: Int,
  below: Span,
  lead: Lead,
  rest: Int,
  differs: Bool,
) -> Bool {
  require 0 <= wheel
  decreases spans.size - wheel

  if wheel >= spans.size { return differs }
  (digit, span) = place_above(below, lead, spans[wheel]) else return false
  differs_from(
    spans,
    wheel + 1,
    span,
    lead,
    rest.floor_div(10),
    differs or digit != rest.floor_mod(10),
  )
}

// The turn of the lowest wheel in which an angle is nearest to the value's last digit.
spec fn nearest(angle: Int, value: Int) -> Int {
  angle - 1000 * (angle - 100 * value.floor_mod(10) + 500).floor_div(1000)
}

spec fn differs_at(spans: [Span], start: Int, lead: Lead, value: Int) -> Bool {
  angle = nearest(start, value)
  is_far = not (-100 < angle - 100 * value.floor_mod(10) < 100)
  differs_from(spans, 1, Span { low: angle, high: angle }, lead, value.floor_div(10), is_far)
}

proof fn place_keeps_the_digit(
  below: Span,
  lead: Lead,
  seen: Span,
  position: Int,
  digit: Int,
  offset: Int,
) {
  require -4 <= position <= 40, below.is_in(position), below.high + lead <= 25 * position + 60
  require 0 <= digit < 10, carried(position - 1) <= offset <= carried(position + 1)
  require seen.is_ever_in(4 * digit + offset)
  claim if place_above(below, lead, seen) is some((found, span)) {
    found == digit and span.is_in(4 * digit + offset)
  }
}

proof fn perfect_fit_never_differs(
  views: [View],
  spans: [Span],
  wheel: Int,
  below: Span,
  lead: Lead,
  value: Int,
  offset: Int,
) {
  spec position = position_of(value, offset)

  require are_spans(views, spans), 0 <= wheel < views.size, -4 <= offset <= 4
  require misfit_from(views, wheel, value, offset) == 0, below.is_in(position)
  require wheel + 1 == views.size or below.high + lead <= 25 * position + 60
  require views.size <= 2 or lead <= 46
  decreases views.size - wheel

  claim not differs_from(spans, wheel + 1, below, lead, value.floor_div(10), false)

  if wheel + 1 == views.size { return }
  rest = value.floor_div(10)
  unfold misfit_from(views, wheel, value, offset)
  next = if misfit_from(views, wheel + 1, rest, carried(position - 1)) == 0 {
    carried(position - 1)
  } else if misfit_from(views, wheel + 1, rest, carried(position)) == 0 {
    carried(position)
  } else {
    carried(position + 1)
  }

  perfect_fit_is_in_span(views, spans, wheel + 1, rest, next)
  place_keeps_the_digit(below, lead, spans[wheel + 1], position, rest.floor_mod(10), next)
  if place_above(below, lead, spans[wheel + 1]) is some((_, span)) {
    perfect_fit_never_differs(views, spans, wheel + 1, span, lead, rest, next)
  }
}

proof fn perfect_fit_is_in_span(views: [View], spans: [Span], wheel: Int, value: Int, offset: Int) {
  require are_spans(views, spans), 0 <= wheel < views.size
  require misfit_from(views, wheel, value, offset) == 0

  spec position = position_of(value, offset)
  claim spans[wheel].is_ever_in(position)

  unfold misfit_from(views, wheel, value, offset)
  prove contradictions(views[wheel], position.floor_mod(40)) == 0
}

proof fn perfect_value_never_differs(
  views: [View],
  spans: [Span],
  start: Int,
  lead: Lead,
  value: Int,
) {
  require are_spans(views, spans), views.size >= 1, misfit(views, value) == 0
  require spans[0].low <= start <= spans[0].high
  require views.size == 1
    or lead <= 46
    or (views.size == 2 and lead == 47 and start.floor_mod(25) == 11)
  claim not differs_at(spans, start, lead, value)

  offset = if misfit_from(views, 0, value, 0) == 0 {
    0
  } else if misfit_from(views, 0, value, 1) == 0 {
    1
  } else if misfit_from(views, 0, value, 2) == 0 {
    2
  } else {
    3
  }

  angle = nearest(start, value)
  perfect_fit_is_in_span(views, spans, 0, value, offset)
  perfect_fit_never_differs(views, spans, 0, Span { low: angle, high: angle }, lead, value, offset)
}
