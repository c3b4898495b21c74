// Where the carry gears let a wheel stand, given the wheel below it.
//
// A wheel is locked on its digit except while the one below goes from 9 to 0. Then it follows that
// wheel, up to a sector ahead or behind. The play adds up along a carry, so the top wheel may not
// have started when the lowest has finished.

import ./disk { Sector, WheelCount, sectors_per_digit, sectors_per_turn }

// How many sectors a wheel stands past the digit that it has in the reading. It's negative while a
// wheel is still catching up with a carry that the lowest wheel has finished.
pub type Offset = Int where -4 <= it <= 4

// A wheel's digit times four, plus its offset. Unlike a sector, it doesn't wrap around, so 39 is
// the end of a carry that the reading doesn't have yet, and -1 is the end of one that it has.
pub type Position = Int where -4 <= it <= 40

// Offsets and positions both start at -4, so each is stored this far along a row or a set of bits.
pub const bias = 4

pub data Reach { low: Offset, high: Offset }

const nine = 9 * sectors_per_digit

pub fn sector_at(position: Position) -> Sector {
  claim result == position.floor_mod(sectors_per_turn)

  // This is in the inner loop of a visit, where a division would be slower.
  if position < 0 {
    position + sectors_per_turn
  } else if position < sectors_per_turn {
    position
  } else {
    0
  }
}

// How far a wheel has turned the next through a perfect gear: a digit for each trip from 9 to 0.
pub spec fn carried(position: Int) -> Int {
  position.floor_div(40) * 4 + max(position.floor_mod(40) - 36, 0)
}

// The offsets that the next wheel up can have.
pub fn reach_above(position: Position) -> Reach {
  claim result.low == carried(position - 1) and result.high == carried(position + 1)

  // It always has somewhere to stand, and no two of those places are a whole digit apart.
  claim result.low <= result.high <= result.low + 2

  if position >= nine {
    Reach { low: max(position - nine - 1, 0), high: min(position - nine + 1, 4) }
  } else if position <= 0 {
    Reach { low: max(position - 1, -4), high: min(position + 1, 0) }
  } else {
    Reach { low: 0, high: 0 }
  }
}

// If a wheel is misread by one sector, the wheel above still can't be taken for another digit.
pub proof fn one_sector_changes_no_digit_above(position: Position) {
  require position < 40

  claim reach_above(position + 1).high - reach_above(position).low < sectors_per_digit
  claim reach_above(position).high - reach_above(position + 1).low < sectors_per_digit
}

const powers_of_ten = [
  1, 10, 100, 1000, 10_000, 100_000, 1_000_000, 10_000_000, 100_000_000, 1_000_000_000,
]

// How many counts take a register from all zeros back to all zeros.
pub fn full_turn(wheels: WheelCount) -> Int {
  claim result == 10.pow(wheels)
  claim 10 <= result <= 1_000_000_000

  powers_of_ten[wheels]
}
