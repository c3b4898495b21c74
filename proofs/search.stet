// Why the search finds the values that fit best.

part of search

spec fn Costs.at(self, position: Int) -> Int {
  if -4 <= position <= 40 { @by_position[position + bias] } else { 0 }
}

spec fn Costs.best_digit_at(self, offset: Int) -> Int {
  if -4 <= offset <= 4 { @by_offset[offset + bias] } else { 0 }
}

// The least cost of this wheel and those above it, wherever the gears let it stand.
spec fn Costs.least_above(self, below: Int) -> Int {
  min(
    @best_digit_at(carried(below - 1)),
    min(@best_digit_at(carried(below)), @best_digit_at(carried(below + 1))),
  )
}

spec fn Costs.is_at_most(self, most: Int) -> Bool {
  every i in 0..16 { @by_offset[i] <= most }
}

// Each offset's cost is that of its cheapest digit.
spec fn Costs.has_best_digits(self) -> Bool {
  opaque

  every offset in -4..=4 {
    (every digit in 0..10 {
      @best_digit_at(offset) <= @at(digit * sectors_per_digit + offset)
    })
      and any digit in 0..10 {
        @best_digit_at(offset) == @at(digit * sectors_per_digit + offset)
      }
  }
}

// Each position costs what it contradicts, and the least that it leaves for the wheels above.
spec fn Costs.adds_up(self, view: View, next: Costs) -> Bool {
  opaque

  every position in -4..=40 {
    @at(position) == contradictions(view, position) + next.least_above(position)
  }
}

proof fn count_of_contradictions(view: View, position: Position) {
  claim contradictions(view, position)
    == ((slots_by_position[position + bias] ^ view.open) & (view.open | view.blocked)).count_ones()

  prove slots_by_position[position + bias] == slots[position.floor_mod(40)] by { cases position }

  tracks = slots_by_position[position + bias]
  prove (tracks ^ view.open) & (view.open | view.blocked)
    == (view.open & ~tracks) | (view.blocked & ~view.open & tracks) by bits
  unfold contradictions(view, position)
}

// The least cost of the first few digits, at the offset that's stored at this index.
spec fn least_digit(by_position: [u8; row_size], i: Int, digits: Int) -> Int {
  require 0 <= i < 16, 0 <= digits <= 10
  claim every digit in 0..digits { result <= by_position[digit * sectors_per_digit + i] }
  claim digits == 0
    or any digit in 0..digits { result == by_position[digit * sectors_per_digit + i] }

  if digits == 0 { return 255 }
  min(least_digit(by_position, i, digits - 1), by_position[(digits - 1) * sectors_per_digit + i])
}

proof fn least_digits_are_best(costs: Costs) {
  require every i in 0..16 { costs.by_offset[i] == least_digit(costs.by_position, i, 10) }
  claim costs.has_best_digits()

  unfold costs.has_best_digits()
}

// The table is right from this wheel up.
spec fn is_table(views: [View], table: [Costs], from: Int) -> Bool {
  0 <= from <= views.size < table.size
    and table[views.size].is_at_most(0)
    and every wheel in from..views.size {
      table[wheel].adds_up(views[wheel], table[wheel + 1]) and table[wheel].has_best_digits()
    }
}

// No value fits better than the table says.
pub proof fn table_is_least(views: [View], table: [Costs], wheel: Int, value: Int, offset: Int) {
  require is_table(views, table, 0), 0 <= wheel <= views.size, -4 <= offset <= 4
  decreases views.size - wheel
  claim table[wheel].best_digit_at(offset) <= misfit_from(views, wheel, value, offset)
  claim if wheel < views.size {
    table[wheel].at(position_of(value, offset)) <= misfit_from(views, wheel, value, offset)
  }

  unfold misfit_from(views, wheel, value, offset)
  if wheel < views.size {
    position = position_of(value, offset)
    table_is_least(views, table, wheel + 1, value.floor_div(10), carried(position - 1))
    table_is_least(views, table, wheel + 1, value.floor_div(10), carried(position))
    table_is_least(views, table, wheel + 1, value.floor_div(10), carried(position + 1))
    cost_of_position(table[wheel], views[wheel], table[wheel + 1], position)
    best_digit_is_least(table[wheel], value.floor_mod(10), offset)
  }
}

proof fn cost_of_position(costs: Costs, view: View, next: Costs, position: Int) {
  require costs.adds_up(view, next), -4 <= position <= 40
  claim costs.at(position) == contradictions(view, position) + next.least_above(position)

  unfold costs.adds_up(view, next)
}

proof fn best_digit_is_least(costs: Costs, digit: Int, offset: Int) {
  require costs.has_best_digits(), 0 <= digit < 10, -4 <= offset <= 4
  claim costs.best_digit_at(offset) <= costs.at(digit * sectors_per_digit + offset)

  unfold costs.has_best_digits()
}

spec fn has_position(positions: u64, position: Int) -> Bool { has_bit(positions, position + bias) }

spec fn Choices.has_digit(self, digit: Int) -> Bool { has_bit(@digits, digit * sectors_per_digit) }

// Whether the gears allow this digit and offset above a position, and nothing there costs less.
spec fn Costs.is_cheapest(self, below: Int, digit: Int, offset: Int) -> Bool {
  0 <= digit < 10
    and carried(below - 1) <= offset <= carried(below + 1)
    and @at(digit * sectors_per_digit + offset) == @least_above(below)
}

spec fn Costs.allows_digit(self, below: Int, digit: Int) -> Bool {
  opaque

  any offset in -4..=4 { @is_cheapest(below, digit, offset) }
}

spec fn Costs.allows_position(self, below: Int, position: Int) -> Bool {
  opaque

  any offset in -4..=4 {
    (position - offset).floor_mod(4) == 0
      and @is_cheapest(below, (position - offset).floor_div(4), offset)
  }
}

proof fn every_choice(costs: Costs, below: Position) {
  claim every digit in 0..10 {
    costs.allows_digit(below, digit) == any offset in carried(below - 1)..carried(below + 1) + 1 {
      costs.is_cheapest(below, digit, offset)
    }
  } by {
    unfold costs.allows_digit(below, digit)
  }

  claim every position in -4..=40 {
    costs.allows_position(below, position)
      == any offset in carried(below - 1)..carried(below + 1) + 1 {
        (position - offset).floor_mod(4) == 0
          and costs.is_cheapest(below, (position - offset).floor_div(4), offset)
      }
  } by {
    unfold costs.allows_position(below, position)
  }
}

spec fn Costs.has_choices(self, positions: u64, choices: Choices) -> Bool {
  opaque

  choices.digits & ~every_digit == 0
    and (every digit in 0..10 {
      choices.has_digit(digit) == any below in -4..=40 {
        has_position(positions, below) and @allows_digit(below, digit)
      }
    })
    and every position in -4..=40 {
      has_position(choices.positions, position) == any below in -4..=40 {
        has_position(positions, below) and @allows_position(below, position)
      }
    }
}

proof fn union(a: u64, b: u64) {
  claim every k in 0..64 { has_bit(a | b, k) == (has_bit(a, k) or has_bit(b, k)) }
}

proof fn digits_at_offset(cheapest: u64, offset: Offset) {
  spec found = (cheapest >> (offset + bias)) & every_digit

  claim every digit in 0..10 {
    has_bit(found, 4 * digit) == has_position(cheapest, 4 * digit + offset)
  }

  claim every position in -4..=40 {
    has_position(found << (offset + bias), position)
      == (has_position(cheapest, position)
        and 0 <= position - offset < 40
        and (position - offset).floor_mod(4) == 0)
  }
}

proof fn turn_is_value_count(wheels: WheelCount) {
  claim full_turn(wheels) == value_count(wheels)

  cases wheels
}

// What `follow` finds from one wheel up, as a number whose last digit is that wheel's.
spec fn followed(table: [Costs], wheel: Int, positions: Positions) -> Int? {
  opaque

  require 0 <= wheel
  decreases table.size - wheel

  if wheel >= table.size { return 0 }
  choices = table[wheel].choices(positions)
  if not choices.digits.is_power_of_two() { return none }
  rest = followed(table, wheel + 1, choices.positions) else return none
  10 * rest + choices.digits.trailing_zeros() / sectors_per_digit
}
