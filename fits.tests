import random
import ./plain { values_that_fit }

// A wheel in one sector, with some of its sensors left out.
fn showing(sector: Int, left_out: u8 = 0) -> View {
  View { open: slots[sector] & ~left_out, blocked: ~slots[sector] & ~left_out & 0x7f }
}

fn fits_from(views: [View], first: Int, last: Int) -> Fits {
  fits_in(views, Run { first, size: last - first + 1 })
}

test "a value fits in just the runs that have it" {
  views = [showing(16), showing(20), showing(8)]  // 254
  expect fits_from(views, 254, 254) == :clear_of_a_carry
  expect fits_from(views, 0, 253) == :nothing
  expect fits_from(views, 255, 1253) == :nothing
  expect fits_from(views, 255, 1254) == :clear_of_a_carry
}

test "a run can start before all zeros" {
  expect fits_from([showing(36), showing(36)], -1, 3) == :near_a_carry
  expect fits_from([showing(36), showing(36)], 0, 98) == :nothing
}

test "one value that ends in 8, 9 or 0 makes a run near a carry" {
  // Without its sensor 1, the end of a 7 looks like an 8.
  views = [showing(31, left_out: 0b10), showing(20)]
  expect fits_from(views, 50, 57) == :clear_of_a_carry
  expect fits_from(views, 50, 58) == :near_a_carry
}

test "the longest run reaches every value of the largest register" {
  views = List.filled(9, showing(20))
  expect fits_in(views, Run { first: 555_555_556, size: 999_999_999 }) == :nothing
  expect fits_in(views, Run { first: 555_555_556, size: 1_000_000_000 }) == :clear_of_a_carry
}

test "fits_in agrees with the plain version on runs that start and end near a fit" (seed: u32) {
  var rng = random.new(seed), views = List<View>()
  var sector = if rng.chance(0.5) { rng.between(35, 41) } else { rng.below(40) }
  wheels = rng.between(1, max_wheels)
  for _ in 0..wheels {
    left_out = if rng.chance(2.0 / F64(wheels)) { rng.below(128) & rng.below(128) } else { 0 }
    views.push(showing(sector % 40, u8(left_out)))
    sector = 4 * random_digit(edit rng) + (sector - 36 + rng.between(-1, 1)).clamp(0, 4)
  }

  turn = 10.pow(wheels)
  values = values_that_fit(views)
  for _ in 0..30 {
    first = near_one_of(edit rng, values, turn)
    size = (near_one_of(edit rng, values, turn) - first).floor_mod(turn) + 1
    found = values.filter(value => (value - first).floor_mod(turn) < size)
    expected = if found.is_empty() {
      Fits.nothing
    } else if found.all(value => 1 <= value % 10 <= 7) {
      Fits.clear_of_a_carry
    } else {
      Fits.near_a_carry
    }

    expect fits_in(views, Run { first, size }) == expected
  }
}

// Mostly nines, so that carries are long.
fn random_digit(edit rng: random.Rng) -> Int {
  if rng.chance(0.6) { 9 } else { rng.below(10) }
}

fn near_one_of(edit rng: random.Rng, values: [Int], turn: Int) -> Int {
  if values.is_empty() or rng.chance(0.2) { return rng.below(turn) }
  values[rng.below(values.size)] + rng.between(-1, 1)
}
