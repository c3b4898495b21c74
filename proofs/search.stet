// Why the search finds the values that match best.
//
// The table holds the least that each position can cost (`table_is_least`), and a value costs just
// that if its digits are a route of cheapest choices (`route_meets_table`). The pass back up finds
// the only route, or else there are two (`best_with_digit`).

part of search

spec fn Costs.at(self, position: Int) -> Int {
  if -4 <= position <= 40 { @by_position[position + bias] } else { 0 }
}

spec fn Costs.best_digit_at(self, offset: Int) -> Int {
  if -4 <= offset <= 4 { @by_offset[offset + bias] } else { 0 }
}

// The least cost of this wheel and those above it, wherever the gears let it stand.
spec fn Costs.least_above(self, below: Int) -> Int {
  min(
    @best_digit_at(carried(below - 1)),
    min(@best_digit_at(carried(below)), @best_digit_at(carried(below + 1))),
  )
}

spec fn Costs.is_at_most(self, most: Int) -> Bool {
  every i in 0..16 { @by_offset[i] <= most }
}

// Each offset's cost is that of its cheapest digit.
spec fn Costs.has_best_digits(self) -> Bool {
  opaque

  every offset in -4..=4 {
    (every digit in 0..10 {
      @best_digit_at(offset) <= @at(digit * sectors_per_digit + offset)
    })
      and any digit in 0..10 {
        @best_digit_at(offset) == @at(digit * sectors_per_digit + offset)
      }
  }
}

// Each position costs what it contradicts, and the least that it leaves for the wheels above.
spec fn Costs.adds_up(self, view: View, next: Costs) -> Bool {
  opaque

  every position in -4..=40 {
    @at(position) == contradictions(view, position) + next.least_above(position)
  }
}

proof fn count_of_contradictions(view: View, position: Position) {
  claim contradictions(view, position)
    == ((slots_by_position[position + bias] ^ view.open) & (view.open | view.blocked)).count_ones()

  prove slots_by_position[position + bias] == slots[position.floor_mod(40)]
}

// The least cost of the first few digits, at the offset that's stored at this index.
spec fn least_digit(by_position: [u8; row_size], i: Int, digits: Int) -> Int {
  require 0 <= i < 16, 0 <= digits <= 10
  claim every digit in 0..digits { result <= by_position[digit * sectors_per_digit + i] }
  claim digits == 0
    or any digit in 0..digits { result == by_position[digit * sectors_per_digit + i] }

  if digits == 0 { return 255 }
  min(least_digit(by_position, i, digits - 1), by_position[(digits - 1) * sectors_per_digit + i])
}

proof fn least_digits_are_best(costs: Costs) {
  require every i in 0..16 { costs.by_offset[i] == least_digit(costs.by_position, i, 10) }
  claim costs.has_best_digits()
}

// The table is right from this wheel up.
spec fn is_table(views: [View], table: [Costs], from: Int) -> Bool {
  0 <= from <= views.size < table.size
    and table[views.size].is_at_most(0)
    and every wheel in from..views.size {
      table[wheel].adds_up(views[wheel], table[wheel + 1]) and table[wheel].has_best_digits()
    }
}

// No value matches better than the table says.
proof fn table_is_least(views: [View], table: [Costs], wheel: Int, value: Int, offset: Int) {
  require is_table(views, table, 0), 0 <= wheel <= views.size, -4 <= offset <= 4
  decreases views.size - wheel
  claim table[wheel].best_digit_at(offset) <= misfit_from(views, wheel, value, offset)
  claim if wheel < views.size {
    table[wheel].at(position_of(value, offset)) <= misfit_from(views, wheel, value, offset)
  }

  if wheel < views.size {
    position = position_of(value, offset)
    table_is_least(views, table, wheel + 1, value.floor_div(10), carried(position - 1))
    table_is_least(views, table, wheel + 1, value.floor_div(10), carried(position))
    table_is_least(views, table, wheel + 1, value.floor_div(10), carried(position + 1))
    cost_of_position(table[wheel], views[wheel], table[wheel + 1], position)
  }
}

proof fn cost_of_position(costs: Costs, view: View, next: Costs, position: Int) {
  require costs.adds_up(view, next), -4 <= position <= 40
  claim costs.at(position) == contradictions(view, position) + next.least_above(position)
}

proof fn best_digit_is_least(costs: Costs, digit: Int, offset: Int) {
  require costs.has_best_digits(), 0 <= digit < 10, -4 <= offset <= 4
  claim costs.best_digit_at(offset) <= costs.at(digit * sectors_per_digit + offset)
}

spec fn has_position(positions: u64, position: Int) -> Bool { has_bit(positions, position + bias) }

spec fn Choices.has_digit(self, digit: Int) -> Bool { has_bit(@digits, digit * sectors_per_digit) }

// Whether the gears allow this digit and offset above a position, and nothing there costs less.
spec fn Costs.is_cheapest(self, below: Int, digit: Int, offset: Int) -> Bool {
  0 <= digit < 10
    and carried(below - 1) <= offset <= carried(below + 1)
    and @at(digit * sectors_per_digit + offset) == @least_above(below)
}

spec fn Costs.allows_digit(self, below: Int, digit: Int) -> Bool {
  opaque

  any offset in -4..=4 { @is_cheapest(below, digit, offset) }
}

spec fn Costs.allows_position(self, below: Int, position: Int) -> Bool {
  opaque

  any offset in -4..=4 {
    (position - offset).floor_mod(4) == 0
      and @is_cheapest(below, (position - offset).floor_div(4), offset)
  }
}

spec fn Costs.has_choices(self, positions: u64, choices: Choices) -> Bool {
  opaque

  choices.digits & ~every_digit == 0
    and (every digit in 0..10 {
      choices.has_digit(digit) == any below in -4..=40 {
        has_position(positions, below) and @allows_digit(below, digit)
      }
    })
    and every position in -4..=40 {
      has_position(choices.positions, position) == any below in -4..=40 {
        has_position(positions, below) and @allows_position(below, position)
      }
    }
}

proof fn union(a: u64, b: u64) {
  claim every k in 0..64 { has_bit(a | b, k) == (has_bit(a, k) or has_bit(b, k)) }
}

proof fn digits_at_offset(cheapest: u64, offset: Offset) {
  spec found = (cheapest >> (offset + bias)) & every_digit

  claim every digit in 0..10 {
    has_bit(found, 4 * digit) == has_position(cheapest, 4 * digit + offset)
  }

  claim every position in -4..=40 {
    has_position(found << (offset + bias), position)
      == (has_position(cheapest, position)
        and 0 <= position - offset < 40
        and (position - offset).floor_mod(4) == 0)
  }
}

// What `follow` finds from one wheel up, as a number whose last digit is that wheel's.
spec fn followed(table: [Costs], wheel: Int, positions: Positions) -> Int? {
  opaque

  require 0 <= wheel
  decreases table.size - wheel

  if wheel >= table.size { return 0 }
  choices = table[wheel].choices(positions)
  if not choices.digits.is_power_of_two() { return none }
  rest = followed(table, wheel + 1, choices.positions) else return none
  10 * rest + choices.digits.trailing_zeros() / sectors_per_digit
}

// Whether a value's digits, from this wheel up, are each a cheapest choice above the one before.
spec fn is_route(table: [Costs], wheel: Int, below: Int, value: Int) -> Bool {
  opaque

  require 0 <= wheel
  decreases table.size - wheel

  if wheel >= table.size { return value == 0 }
  any offset in -4..=4 {
    table[wheel].is_cheapest(below, value.floor_mod(10), offset)
      and is_route(table, wheel + 1, position_of(value, offset), value.floor_div(10))
  }
}

spec fn has_route(table: [Costs], wheel: Int, positions: u64, value: Int) -> Bool {
  any below in -4..=40 {
    has_position(positions, below) and is_route(table, wheel, below, value)
  }
}

spec fn have_best_digits(table: [Costs]) -> Bool {
  every wheel in 0..table.size { table[wheel].has_best_digits() }
}

proof fn route_is_on_register(table: [Costs], wheel: Int, below: Int, value: Int) {
  require 0 <= wheel, is_route(table, wheel, below, value)
  decreases table.size - wheel
  claim 0 <= value < value_count(table.size - wheel)

  if wheel < table.size {
    prove every offset in -4..=4 {
      if is_route(table, wheel + 1, position_of(value, offset), value.floor_div(10)) {
        0 <= value.floor_div(10) < value_count(table.size - wheel - 1)
      }
    } by {
      route_is_on_register(table, wheel + 1, position_of(value, offset), value.floor_div(10))
    }
  }
}

// A cheapest choice, and then a route above it, make a route.
proof fn extend_route(
  table: [Costs],
  wheel: Int,
  below: Int,
  digit: Int,
  offset: Offset,
  rest: Int,
) {
  require 0 <= wheel < table.size, table[wheel].is_cheapest(below, digit, offset)
  require is_route(table, wheel + 1, digit * sectors_per_digit + offset, rest)
  claim is_route(table, wheel, below, 10 * rest + digit)
}

// There's always a cheapest choice.
proof fn some_choice(costs: Costs, below: Position) {
  require costs.has_best_digits()
  claim any digit in 0..10 {
    any offset in -4..=4 { costs.is_cheapest(below, digit, offset) }
  }
}

proof fn some_route(table: [Costs], wheel: Int, below: Position) {
  require have_best_digits(table), 0 <= wheel
  decreases table.size - wheel

  spec goal = any value in 0..value_count(table.size - wheel) {
    is_route(table, wheel, below, value)
  }

  claim goal

  if wheel >= table.size { return }

  prove every digit in 0..10 {
    every offset in -4..=4 {
      if table[wheel].is_cheapest(below, digit, offset) { goal }
    }
  } by {
    position = digit * sectors_per_digit + offset
    some_route(table, wheel + 1, position)
    prove every rest in 0..value_count(table.size - wheel - 1) {
      if is_route(table, wheel + 1, position, rest) { goal }
    } by {
      extend_route(table, wheel, below, digit, offset, rest)
    }
  }
}

// The routes are the values that match as well as the table says.
proof fn route_meets_table(views: [View], table: [Costs], wheel: Int, value: Int, offset: Offset) {
  require is_table(views, table, 0), 0 <= wheel < views.size
  require 0 <= value < value_count(views.size - wheel)
  decreases views.size - wheel

  spec position = position_of(value, offset)
  spec rest = value.floor_div(10)
  claim is_route(table[..views.size], wheel + 1, position, rest)
    == (misfit_from(views, wheel, value, offset) == table[wheel].at(position))

  cost_of_position(table[wheel], views[wheel], table[wheel + 1], position)
  prove every next in -4..=4 {
    table[wheel + 1].best_digit_at(next) <= misfit_from(views, wheel + 1, rest, next)
  } by {
    table_is_least(views, table, wheel + 1, rest, next)
  }

  if wheel + 1 == views.size { return }

  spec least = table[wheel + 1].least_above(position)
  prove every next in carried(position - 1)..=carried(position + 1) {
    (misfit_from(views, wheel + 1, rest, next) == least)
      == (table[wheel + 1].is_cheapest(position, rest.floor_mod(10), next)
        and is_route(table[..views.size], wheel + 2, position_of(rest, next), rest.floor_div(10)))
  } by {
    route_meets_table(views, table, wheel + 1, rest, next)
    table_is_least(views, table, wheel + 1, rest, next)
    best_digit_is_least(table[wheel + 1], rest.floor_mod(10), next)
  }
}

// A cheapest choice is among those that the search follows.
proof fn choice_is_followed(
  costs: Costs,
  positions: Positions,
  below: Position,
  digit: Int,
  offset: Offset,
) {
  require has_position(positions, below), costs.is_cheapest(below, digit, offset)

  spec choices = costs.choices(positions)
  claim choices.has_digit(digit)
    and has_position(choices.positions, digit * sectors_per_digit + offset)
}

proof fn another_digit(digits: u64, digit: Int) {
  require digits & ~every_digit == 0, digits != 0, not digits.is_power_of_two(), 0 <= digit < 10
  claim any other in 0..10 {
    other != digit and has_bit(digits, other * sectors_per_digit)
  }
}

// Where a wheel has only one cheapest digit, the routes are that digit and then those above.
proof fn routes_by_only_digit(table: [Costs], wheel: Int, positions: Positions, value: Int) {
  require 0 <= wheel < table.size

  spec choices = table[wheel].choices(positions)
  spec only = choices.digits.trailing_zeros() / sectors_per_digit

  require choices.digits.is_power_of_two()

  spec rest = value.floor_div(10)
  claim 0 <= only < 10
  claim has_route(table, wheel, positions, value)
    == (value.floor_mod(10) == only and has_route(table, wheel + 1, choices.positions, rest))

  prove every below in -4..=40 {
    if has_position(positions, below) and is_route(table, wheel, below, value) {
      value.floor_mod(10) == only and has_route(table, wheel + 1, choices.positions, rest)
    }
  } by {
    prove every offset in -4..=4 {
      if table[wheel].is_cheapest(below, value.floor_mod(10), offset) {
        value.floor_mod(10) == only and has_position(choices.positions, position_of(value, offset))
      }
    } by {
      choice_is_followed(table[wheel], positions, below, value.floor_mod(10), offset)
    }
  }

  prove every position in -4..=40 {
    if value.floor_mod(10) == only
        and has_position(choices.positions, position)
        and is_route(table, wheel + 1, position, rest) {
      has_route(table, wheel, positions, value)
    }
  } by {
    prove every below in -4..=40 {
      if has_position(positions, below) and table[wheel].allows_position(below, position) {
        is_route(table, wheel, below, value)
      }
    } by {
      prove every offset in -4..=4 {
        if (position - offset).floor_mod(4) == 0
            and table[wheel].is_cheapest(below, (position - offset).floor_div(4), offset) {
          is_route(table, wheel, below, value)
        }
      } by {
        choice_is_followed(table[wheel], positions, below, (position - offset).floor_div(4), offset)
      }
    }
  }
}

proof fn choices_are_not_empty(costs: Costs, positions: Positions) {
  require costs.has_best_digits(), positions != 0

  spec choices = costs.choices(positions)
  claim choices.positions != 0 and choices.digits != 0 and choices.digits & ~every_digit == 0

  below = masks.first_set_bit(positions) - bias
  some_choice(costs, below)
  prove every digit in 0..10 {
    every offset in -4..=4 {
      if costs.is_cheapest(below, digit, offset) { choices.positions != 0 and choices.digits != 0 }
    }
  } by {
    choice_is_followed(costs, positions, below, digit, offset)
  }
}

// If `follow` finds a value, that's the only route.
proof fn followed_is_only_route(table: [Costs], wheel: Int, positions: Positions, value: Int) {
  require have_best_digits(table), 0 <= wheel, positions != 0
  require followed(table, wheel, positions) is not none
  decreases table.size - wheel
  claim has_route(table, wheel, positions, value)
    == (followed(table, wheel, positions) is some(found) and found == value)

  if wheel >= table.size { return }

  choices_are_not_empty(table[wheel], positions)
  routes_by_only_digit(table, wheel, positions, value)
  followed_is_only_route(
    table,
    wheel + 1,
    table[wheel].choices(positions).positions,
    value.floor_div(10),
  )
}

// Each digit that the search follows starts a route.
proof fn digit_has_route(table: [Costs], wheel: Int, positions: Positions, digit: Int) {
  require have_best_digits(table), 0 <= wheel < table.size, 0 <= digit < 10

  spec choices = table[wheel].choices(positions)

  require choices.has_digit(digit)

  spec goal = any rest in 0..value_count(table.size - wheel - 1) {
    has_route(table, wheel, positions, 10 * rest + digit)
  }

  claim goal

  prove every below in -4..=40 {
    if has_position(positions, below) and table[wheel].allows_digit(below, digit) { goal }
  } by {
    prove every offset in -4..=4 {
      if table[wheel].is_cheapest(below, digit, offset) { goal }
    } by {
      position = digit * sectors_per_digit + offset
      some_route(table, wheel + 1, position)
      prove every rest in 0..value_count(table.size - wheel - 1) {
        if is_route(table, wheel + 1, position, rest) {
          has_route(table, wheel, positions, 10 * rest + digit)
        }
      } by {
        // A cheapest choice here, and then a route above it, is a route from this wheel.
        extend_route(table, wheel, below, digit, offset, rest)
      }
    }
  }
}

// If it finds a tie, then whatever value you pick, there's a route that differs from it.
proof fn tie_has_another_route(table: [Costs], wheel: Int, positions: Positions, value: Int) {
  require have_best_digits(table), 0 <= wheel, positions != 0
  require followed(table, wheel, positions) is none
  decreases table.size - wheel

  spec goal = any other in 0..value_count(table.size - wheel) {
    other != value and has_route(table, wheel, positions, other)
  }

  claim goal

  choices_are_not_empty(table[wheel], positions)
  choices = table[wheel].choices(positions)
  rests = value_count(table.size - wheel - 1)
  if choices.digits.is_power_of_two() {
    only = choices.digits.trailing_zeros() / sectors_per_digit
    tie_has_another_route(table, wheel + 1, choices.positions, value.floor_div(10))
    prove every rest in 0..rests {
      if rest != value.floor_div(10) and has_route(table, wheel + 1, choices.positions, rest) {
        goal
      }
    } by {
      routes_by_only_digit(table, wheel, positions, 10 * rest + only)
    }
  } else {
    another_digit(choices.digits, value.floor_mod(10))
    prove every digit in 0..10 {
      if digit != value.floor_mod(10) and choices.has_digit(digit) { goal }
    } by {
      digit_has_route(table, wheel, positions, digit)
    }
  }
}

// The least cost of any combination, when these are the lowest wheel's costs.
spec fn Costs.least_cost(self) -> Int {
  min(min(@best_digit_at(0), @best_digit_at(1)), min(@best_digit_at(2), @best_digit_at(3)))
}

// A value has the least cost if a route leads up from one of its lowest wheel's cheapest positions.
proof fn least_cost_by_route(views: [View], table: [Costs], value: Int) {
  require is_table(views, table, 0), views.size >= 1, 0 <= value < value_count(views.size)

  spec least = table[0].least_cost()
  claim misfit(views, value) >= least
  claim (misfit(views, value) == least) == any offset in 0..4 {
    table[0].at(position_of(value, offset)) == least
      and is_route(table[..views.size], 1, position_of(value, offset), value.floor_div(10))
  }

  prove every offset in 0..4 {
    misfit_from(views, 0, value, offset) >= least
      and (misfit_from(views, 0, value, offset) == least)
        == (table[0].at(position_of(value, offset)) == least
          and is_route(table[..views.size], 1, position_of(value, offset), value.floor_div(10)))
  } by {
    table_is_least(views, table, 0, value, offset)
    route_meets_table(views, table, 0, value, offset)
    best_digit_is_least(table[0], value.floor_mod(10), offset)
  }
}

proof fn least_cost_is_met(views: [View], table: [Costs]) {
  require is_table(views, table, 0), views.size >= 1

  spec least = table[0].least_cost()
  spec goal = any value in 0..value_count(views.size) { misfit(views, value) == least }
  claim goal

  prove every offset in 0..4 {
    if table[0].best_digit_at(offset) == least { goal }
  } by {
    prove every digit in 0..10 {
      if table[0].at(digit * sectors_per_digit + offset) == least { goal }
    } by {
      position = digit * sectors_per_digit + offset
      some_route(table[..views.size], 1, position)
      prove every rest in 0..value_count(views.size - 1) {
        if is_route(table[..views.size], 1, position, rest) { goal }
      } by {
        least_cost_by_route(views, table, 10 * rest + digit)
      }
    }
  }
}

proof fn best_has_least_cost(views: [View], table: [Costs], value: Int) {
  require is_table(views, table, 0), views.size >= 1, 0 <= value < value_count(views.size)
  claim matches_best(views, value) == (misfit(views, value) == table[0].least_cost())

  least_cost_is_met(views, table)
  prove every other in 0..value_count(views.size) {
    misfit(views, other) >= table[0].least_cost()
  } by {
    least_cost_by_route(views, table, other)
  }
}

proof fn some_value_matches_best(views: [View], table: [Costs]) {
  require is_table(views, table, 0), views.size >= 1
  claim any value in 0..value_count(views.size) { matches_best(views, value) }

  least_cost_is_met(views, table)
  prove every value in 0..value_count(views.size) {
    if misfit(views, value) == table[0].least_cost() { matches_best(views, value) }
  } by {
    best_has_least_cost(views, table, value)
  }
}

// These are the values that match best, of those whose last digit is below a limit.
spec fn are_best(views: [View], values: [Int], digits: Int) -> Bool {
  (every value in values {
    0 <= value < value_count(views.size) and matches_best(views, value)
  })
    and every value in 0..value_count(views.size) {
      if matches_best(views, value) and value.floor_mod(10) < digits { values.has(value) }
    }
}

// What it means if one digit of the lowest wheel has no cheapest position, one route or a tie.
proof fn best_with_digit(views: [View], table: [Costs], digit: Int, lowest: Positions) {
  require is_table(views, table, 0), views.size >= 1, 0 <= digit < 10
  require every position in -4..=40 {
    has_position(lowest, position)
      == (table[0].at(position) == table[0].least_cost()
        and 0 <= position - digit * sectors_per_digit < 4)
  }

  spec turn = value_count(views.size)
  spec rows = table[..views.size]
  claim if lowest == 0 {
    every value in 0..turn {
      if value.floor_mod(10) == digit { not matches_best(views, value) }
    }
  } else if followed(rows, 1, lowest) is some(upper) {
    0 <= 10 * upper + digit < turn
      and matches_best(views, 10 * upper + digit)
      and every value in 0..turn {
        if value.floor_mod(10) == digit and matches_best(views, value) {
          value == 10 * upper + digit
        }
      }
  } else {
    is_ambiguous(views)
  }

  rests = value_count(views.size - 1)
  prove every value in 0..turn {
    if value.floor_mod(10) == digit {
      matches_best(views, value) == has_route(rows, 1, lowest, value.floor_div(10))
    }
  } by {
    best_has_least_cost(views, table, value)
    least_cost_by_route(views, table, value)
  }

  if lowest == 0 { return }
  if followed(rows, 1, lowest) is some(upper) {
    followed_is_only_route(rows, 1, lowest, upper)
    prove every below in -4..=40 {
      if is_route(rows, 1, below, upper) { 0 <= upper < rests }
    } by {
      route_is_on_register(rows, 1, below, upper)
    }
  } else {
    tie_has_another_route(rows, 1, lowest, 0)
    prove every a in 0..rests {
      if has_route(rows, 1, lowest, a) { is_ambiguous(views) }
    } by {
      tie_has_another_route(rows, 1, lowest, a)
      prove every b in 0..rests {
        if b != a and has_route(rows, 1, lowest, b) { is_ambiguous(views) }
      } by {
        prove (10 * a + digit).floor_div(10) == a and (10 * b + digit).floor_div(10) == b

        // Two values with the same last digit can't be neighbors.
        prove are_distant(10 * a + digit, 10 * b + digit, turn)
      }
    }
  }
}

// If no value is the earliest, two are distant, since three values can't all be neighbors.
proof fn disagreement_is_ambiguous(views: [View], values: [Int]) {
  spec turn = value_count(views.size)

  require views.size >= 1, values.size >= 1, are_best(views, values, 10)
  require every value in values {
    any other in values { other != value and not follows(other, value, turn) }
  }

  claim is_ambiguous(views)
}
