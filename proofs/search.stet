// Why the search finds the values that fit best.

part of search

spec fn Costs.at(self, position: Int) -> Int {
  if -4 <= position <= 40 { @by_position[position + bias] } else { 0 }
}

spec fn Costs.best_digit_at(self, offset: Int) -> Int {
  if -4 <= offset <= 4 { @by_offset[offset + bias] } else { 0 }
}

// The least cost of this wheel and those above it, wherever the gears let it stand.
spec fn Costs.least_above(self, below: Int) -> Int {
  min(
    @best_digit_at(carried(below - 1)),
    min(@best_digit_at(carried(below)), @best_digit_at(carried(below + 1))),
  )
}

spec fn Costs.is_at_most(self, most: Int) -> Bool {
  every i in 0..16 { @by_offset[i] <= most }
}

// Each offset's cost is that of its cheapest digit.
spec fn Costs.has_best_digits(self) -> Bool {
  opaque

  every offset in -4..=4 {
    (every digit in 0..10 {
      @best_digit_at(offset) <= @at(digit * sectors_per_digit + offset)
    })
      and any digit in 0..10 {
        @best_digit_at(offset) == @at(digit * sectors_per_digit + offset)
      }
  }
}

// Each position costs what it contradicts, and the least that it leaves for the wheels above.
spec fn Costs.adds_up(self, view: View, next: Costs) -> Bool {
  opaque

  every position in -4..=40 {
    @at(position) == contradictions(view, position) + next.least_above(position)
  }
}

proof fn count_of_contradictions(view: View, position: Position) {
  claim contradictions(view, position)
    == ((slots_by_position[position + bias] ^ view.open) & (view.open | view.blocked)).count_ones()

  prove slots_by_position[position + bias] == slots[position.floor_mod(40)] by { cases position }

  tracks = slots_by_position[position + bias]
  prove (tracks ^ view.open) & (view.open | view.blocked)
    == (view.open & ~tracks) | (view.blocked & ~view.open & tracks) by bits
  unfold contradictions(view, position)
}

// The least cost of the first few digits, at the offset that's stored at this index.
spec fn least_digit(by_position: [u8; row_size], i: Int, digits: Int) -> Int {
  require 0 <= i < 16, 0 <= digits <= 10
  claim every digit in 0..digits { result <= by_position[digit * sectors_per_digit + i] }
  claim digits == 0
    or any digit in 0..digits { result == by_position[digit * sectors_per_digit + i] }

  if digits == 0 { return 255 }
  min(least_digit(by_position, i, digits - 1), by_position[(digits - 1) * sectors_per_digit + i])
}

proof fn least_digits_are_best(costs: Costs) {
  require every i in 0..16 { costs.by_offset[i] == least_digit(costs.by_position, i, 10) }
  claim costs.has_best_digits()

  unfold costs.has_best_digits()
}

// The table is right from this wheel up.
spec fn is_table(views: [View], table: [Costs], from: Int) -> Bool {
  0 <= from <= views.size < table.size
    and table[views.size].is_at_most(0)
    and every wheel in from..views.size {
      table[wheel].adds_up(views[wheel], table[wheel + 1]) and table[wheel].has_best_digits()
    }
}

// No value fits better than the table says.
pub proof fn table_is_least(views: [View], table: [Costs], wheel: Int, value: Int, offset: Int) {
  require is_table(views, table, 0), 0 <= wheel <= views.size, -4 <= offset <= 4
  decreases views.size - wheel
  claim table[wheel].best_digit_at(offset) <= misfit_from(views, wheel, value, offset)
  claim if wheel < views.size {
    table[wheel].at(position_of(value, offset)) <= misfit_from(views, wheel, value, offset)
  }

  unfold misfit_from(views, wheel, value, offset)
  if wheel < views.size {
    position = position_of(value, offset)
    table_is_least(views, table, wheel + 1, value.floor_div(10), carried(position - 1))
    table_is_least(views, table, wheel + 1, value.floor_div(10), carried(position))
    table_is_least(views, table, wheel + 1, value.floor_div(10), carried(position + 1))
    cost_of_position(table[wheel], views[wheel], table[wheel + 1], position)
    best_digit_is_least(table[wheel], value.floor_mod(10), offset)
  }
}

proof fn cost_of_position(costs: Costs, view: View, next: Costs, position: Int) {
  require costs.adds_up(view, next), -4 <= position <= 40
  claim costs.at(position) == contradictions(view, position) + next.least_above(position)

  unfold costs.adds_up(view, next)
}

proof fn best_digit_is_least(costs: Costs, digit: Int, offset: Int) {
  require costs.has_best_digits(), 0 <= digit < 10, -4 <= offset <= 4
  claim costs.best_digit_at(offset) <= costs.at(digit * sectors_per_digit + offset)

  unfold costs.has_best_digits()
}
