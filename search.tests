import random
import ./plain { plain_match }

// A wheel whose sensors clearly show one sector.
fn showing(sector: Int) -> View { View { open: slots[sector], blocked: slots[sector] ^ 0x7f } }

// A wheel whose sensors are undecided wherever two sectors differ.
fn either(a: Int, b: Int) -> View {
  View {
    open: slots[a] & slots[b],
    blocked: (slots[a] | slots[b]) ^ 0x7f,
    half_lit: slots[a] ^ slots[b],
  }
}

// The sectors are in the order that a person reads them, with the lowest wheel last.
fn value_of(sectors: [Int]) -> Int? { best_match(sectors.reversed().map(showing)).value }

test value_of {
  [30]               => 7
  [4, 8, 12, 18]     => 1234
  [6, 38, 38, 38]    => 1999    // All four wheels are half turned.
  [8, 39, 38, 37]    => 1999    // The top wheel already shows a 2.
  [5, 38, 39, 0]     => 2000    // The top wheel has only just left its 1.
  [4, 37, 38, 39, 0] => 20_000  // It hasn't even started.
  [38, 38, 38]       => 999
  [38, 39, 0]        => 0
}

test "neighboring values give the earlier one, even at a rollover" {
  expect best_match([either(39, 0), either(39, 0), either(7, 8)]).value == 199
  expect best_match([either(39, 0), either(39, 0), either(39, 0)]).value == 999
}

test "distant values that match equally well give none" {
  expect best_match([showing(20), either(4, 8)]).value is none
  expect best_match([either(4, 12), showing(20)]).value is none
  expect best_match([showing(20), View {}]).value is none

  // The upper wheel is half a digit out of step, and could be ahead or behind.
  expect value_of([4, 38]) is none
}

test "the best match says which sensors its combinations leave open" {
  best = best_match([either(1, 2), showing(4)])
  expect best.ever_open.bits == 0b1100010_1100111
  expect best.ever_blocked.bits == 0b0011101_1011000
}

test "the search agrees with the plain version on everything that one wheel can show" {
  for open in 0..128 {
    for blocked in 0..128 {
      if (open & blocked) != 0 { continue }
      views = [View { open: u8(open), blocked: u8(blocked) }]
      expect best_match(views) == plain_match(views)
    }
  }
}

test "the search agrees with the plain version on noise" (seed: u32) {
  var rng = random.new(seed)
  views = List.filled_by(rng.between(2, 4), _ => {
    open = u8(rng.below(128))
    clear = u8(rng.below(128) | rng.below(128) | rng.below(128))
    View { open: open & clear, blocked: ~open & clear }
  })

  expect best_match(views) == plain_match(views)
}

// Each wheel tends to be about where a carry would put it, which noise would seldom try.
test "the search agrees with the plain version on damaged carries of any length" (seed: u32) {
  var rng = random.new(seed), views = List<View>(), sector = rng.between(35, 41)
  for _ in 0..rng.between(2, max_wheels) {
    shown = if rng.chance(0.15) { sector + 4 * rng.below(10) } else { sector }
    views.push(either(shown % 40, (shown + rng.below(2)) % 40))
    sector = (sector + rng.between(-1, 1)).clamp(36, 40)
  }

  for _ in 0..rng.below(3) {
    edit view = views[rng.below(views.size)]
    track = u8(1) << rng.below(sensors_per_wheel)
    view.open ^= track
    view.blocked = (view.blocked ^ track) & ~view.open
  }

  expect best_match(views) == plain_match(views)
}
