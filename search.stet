// Finds the combinations of wheel positions that the gears allow and that contradict the fewest
// sensors, by dynamic programming. Those are the best match, which may still contradict some. To
// find whether a value *fits*, and so contradicts none, see fits.stet.
//
// A wheel's position only limits the next wheel up. So one pass down from the top works out the
// least that each position costs together with the wheels above it. A pass back up then follows
// every choice that meets that cost, since a tie matters as much as the best answer does.

part proofs/search

import masks
import ./disk { Tracks, Wheel, WheelCount, max_wheels, sectors_per_digit, sensors_per_wheel, slots }
import ./gears { Offset, Position, bias, carried, full_turn, reach_above, sector_at }
import ./misfit {
  are_distant, contradictions, matches_best, follows, is_ambiguous, is_the_reading, misfit,
  misfit_from, position_of, value_count,
}
import ./sensing { View }
import ./sensors { SensorSet, no_sensors }

// What the best combinations have in common.
pub data BestMatch {
  value: Int? = none,                    // This is none if their values are distant.
  ever_open: SensorSet = no_sensors,     // The sensors that face a slot in any of them.
  ever_blocked: SensorSet = no_sensors,  // The sensors that face solid disk in any of them.
}

// A row has all 45 positions, and is padded to a whole number of vectors.
const row_size = 64
const slots_by_position: [Tracks; row_size] = unrolled_disk()

fn unrolled_disk() -> [Tracks; row_size] {
  var row: [Tracks; row_size] = [0; row_size]
  for position in -4..=40 { row[position + bias] = slots[sector_at(position)] }
  row
}

// The positions in which a wheel doesn't lock the one above.
const carrying: [Position; 10] = [-4, -3, -2, -1, 0, 36, 37, 38, 39, 40]

// Digit 0's position at the lowest offset, then digit 1's, and so on, as a set of bits.
const every_digit: u64 = 0x11_1111_1111

// A set of positions, in which bit `position + bias` stands for each.
type Positions = u64 where it < 1 << 45

// The fewest sensors that are contradicted on one wheel and all those above it.
data Costs {
  by_position: [u8; row_size] = [0; row_size],
  by_offset: [u8; 16] = [0; 16],  // With the best digit for that offset.
}

// The least cost of this wheel and those above it, when the wheel below is at the given position.
inline fn Costs.above(self, position: Position) -> u8 {
  claim result == @least_above(position)

  reach = reach_above(position)
  middle = min(reach.low + 1, reach.high)
  min(@by_offset[reach.low + bias], min(@by_offset[middle + bias], @by_offset[reach.high + bias]))
}

// The positions that have exactly this cost, as a set of bits.
inline fn Costs.positions_at(self, cost: u8) -> u64 {
  claim every k in 0..64 { has_bit(result, k) == (@by_position[k] == cost) }

  masks.bitmask_x64(i => @by_position[i] == cost)
}

inline fn costs_of(view: View, next: Costs) -> Costs {
  // Each wheel adds seven at most, so nine of them fit in a byte.
  proved require next.is_at_most(255 - sensors_per_wheel)
  claim result.is_at_most(next.by_offset[bias] + sensors_per_wheel)
  claim result.adds_up(view, next) and result.has_best_digits()

  var above = [next.by_offset[bias]; row_size]
  for done, position in carrying {
    invariant every i in 0..row_size { above[i] <= 255 - sensors_per_wheel }
    invariant every i in 5..40 { above[i] == next.by_offset[bias] }
    invariant every p in -4..=0 {
      if p + 4 < done { above[p + bias] == next.least_above(p) }
    }

    invariant every p in 36..=40 {
      if p - 31 < done { above[p + bias] == next.least_above(p) }
    }

    above[position + bias] = next.above(position)
  }

  var costs = Costs { by_offset: [255; 16] }
  clear = view.open | view.blocked
  for i in 0..row_size {
    invariant every k in 0..min(i, 45) {
      costs.by_position[k] == above[k] + contradictions(view, k - bias)
    }

    contradicted = (slots_by_position[i] ^ view.open) & clear
    proof if i < 45 { count_of_contradictions(view, i - bias) }
    costs.by_position[i] = above[i] + u8(contradicted.count_ones())
  }

  for digit in 0..10 {
    invariant every k in 0..16 {
      costs.by_offset[k] == least_digit(costs.by_position, k, digit)
    }

    for i in 0..16 {
      costs.by_offset[i] = min(costs.by_offset[i], costs.by_position[digit * sectors_per_digit + i])
    }
  }

  // Digit 5 locks the wheel above at every offset, which bounds the cost of the best digit.
  prove every k in 0..16 {
    costs.by_offset[k] <= costs.by_position[5 * sectors_per_digit + k]
  }

  proof least_digits_are_best(costs)
  costs
}

// Calls visit with each position in a set of bits.
inline fn each_position(positions: Positions, visit: fn(Position)) {
  var left = positions
  while left != 0 {
    visit(masks.first_set_bit(left) - bias)
    left = masks.clear_first_set_bit(left)
  }
}

inline fn BestMatch.include(edit self, wheel: Wheel, positions: Positions) {
  each_position(positions, position => {
    open = slots_by_position[position + bias]
    @ever_open = @ever_open.with_tracks(wheel, open)
    @ever_blocked = @ever_blocked.with_tracks(wheel, open ^ 0x7f)
  })
}

// A wheel's cheapest positions, and their digits. Bit 4 * d stands for the digit d.
data Choices { positions: Positions = 0, digits: u64 = 0 }

// This wheel's cheapest choices, when the wheel below is at the given position.
inline fn Costs.choices_above(self, below: Position) -> Choices {
  claim result.digits & ~every_digit == 0
  claim every digit in 0..10 { result.has_digit(digit) == @allows_digit(below, digit) }
  claim every position in -4..=40 {
    has_position(result.positions, position) == @allows_position(below, position)
  }

  reach = reach_above(below)
  cheapest = @positions_at(@above(below))
  var choices = Choices {}
  for offset in reach.low..reach.high + 1 {
    invariant every digit in 0..10 {
      choices.has_digit(digit)
        == any earlier in reach.low..offset { @is_cheapest(below, digit, earlier) }
    }

    found = (cheapest >> (offset + bias)) & every_digit
    proof digits_at_offset(cheapest, offset)
    choices.digits |= found
    choices.positions |= found << (offset + bias)
  }

  choices
}

// The same, when the wheel below may be at any of several positions.
inline fn Costs.choices(self, positions: Positions) -> Choices {
  claim @has_choices(positions, result)

  var choices = Choices {}, left = positions
  while left != 0 {
    invariant choices.digits & ~every_digit == 0
    invariant every k in 0..64 {
      if has_bit(left, k) { has_bit(positions, k) }
    }

    invariant every digit in 0..10 {
      choices.has_digit(digit) == any below in -4..=40 {
        has_position(positions, below)
          and not has_position(left, below)
          and @allows_digit(below, digit)
      }
    }

    invariant every position in -4..=40 {
      has_position(choices.positions, position) == any below in -4..=40 {
        has_position(positions, below)
          and not has_position(left, below)
          and @allows_position(below, position)
      }
    }

    more = @choices_above(masks.first_set_bit(left) - bias)
    proof union(choices.digits, more.digits)
    proof union(choices.positions, more.positions)
    choices.digits |= more.digits
    choices.positions |= more.positions
    left = masks.clear_first_set_bit(left)
  }

  choices
}

// Follows the best combinations up from some positions of the lowest wheel, all on one digit, and
// includes them in the match. Returns what their other wheels add to the value, or none if they
// disagree, which they can only do by ten or more.
inline fn BestMatch.follow(edit self, table: [Costs], lowest: Positions) -> Int? {
  proved require 1 <= table.size <= max_wheels
  claim match followed(table, 1, lowest) {
    some(upper) => result is some(added) and added == 10 * upper
    none => result is none
  }

  var positions = lowest, value = 0, is_tied = false
  @include(0, positions)
  for wheel in 1..table.size {
    invariant match followed(table, 1, lowest) {
      some(upper) => not is_tied
        and followed(table, wheel, positions) is some(rest)
        and 10 * upper == value + rest * value_count(wheel)
      none => is_tied or followed(table, wheel, positions) is none
    }

    choices = table[wheel].choices(positions)
    positions = choices.positions
    @include(wheel, positions)
    is_tied = is_tied or not choices.digits.is_power_of_two()
    value += choices.digits.trailing_zeros() / sectors_per_digit * full_turn(wheel)
  }

  if is_tied { none } else { value }
}

// Returns the earlier of two neighboring values, or the only one, or none if any two are distant.
fn agreed_value(values: [Int], turn: Size) -> Int? {
  claim if result is some(chosen) {
    values.has(chosen) and every other in values { other == chosen or follows(other, chosen, turn) }
  }

  claim if result is none {
    every value in values {
      any other in values { other != value and not follows(other, value, turn) }
    }
  }

  for value in values {
    next = if value == turn - 1 { 0 } else { value + 1 }
    if values.all(other => other == value or other == next) { return value }
  }

  none
}

// The views are of each wheel in turn, from the lowest.
pub simd fn best_match(views: [View]) -> BestMatch {
  require 1 <= views.size <= max_wheels

  claim if result.value is some(value) { 0 <= value < full_turn(views.size) }
  claim if result.value is some(value) { is_the_reading(views, value) }
  claim (result.value is none) == is_ambiguous(views)

  // The entry after the top wheel stays at zero, since there's nothing there to contradict.
  var table = [Costs {}; max_wheels + 1]
  for wheel in reverse 0..views.size {
    // The entries so far give the fewest wrong sensors on the wheels that are done.
    invariant is_table(views, table, wheel)
    invariant table[wheel].is_at_most((views.size - wheel) * sensors_per_wheel)

    table[wheel] = costs_of(views[wheel], table[wheel + 1])
  }

  // The lowest wheel sets the reading, so it's only ever at one of a digit's own four offsets.
  var least: u8 = 255
  for offset in 0..sectors_per_digit { least = min(least, table[0].by_offset[offset + bias]) }
  cheapest = table[0].positions_at(least)
  prove least == table[0].least_cost()

  var best = BestMatch {}, values = [0; 10], count = 0, is_tied = false
  for digit in 0..10 {
    invariant if is_tied { is_ambiguous(views) } else { are_best(views, values[..count], digit) }

    lowest = cheapest & (u64(0b1111) << (digit * sectors_per_digit + bias))
    proof best_with_digit(views, table, digit, lowest)
    if lowest == 0 { continue }
    if best.follow(table[..views.size], lowest) is some(upper) {
      values[count] = upper + digit
      count += 1
    } else {
      is_tied = true
    }
  }

  if not is_tied {
    best.value = agreed_value(values[..count], full_turn(views.size))
    proof some_value_matches_best(views, table)
    proof if best.value is none { disagreement_is_ambiguous(views, values[..count]) }
  }

  best
}
