// A wheel whose sensors clearly show one sector.
fn showing(sector: Int) -> View { View { open: slots[sector], blocked: slots[sector] ^ 0x7f } }

// A wheel whose sensors are undecided wherever two sectors differ.
fn either(a: Int, b: Int) -> View {
  View {
    open: slots[a] & slots[b],
    blocked: (slots[a] | slots[b]) ^ 0x7f,
    half_lit: slots[a] ^ slots[b],
  }
}

// The sectors are in the order that a person reads them, with the lowest wheel last.
fn value_of(sectors: [Int]) -> Int? { best_fit(sectors.reversed().map(showing)).value }

test value_of {
  [30]               => 7
  [4, 8, 12, 18]     => 1234
  [6, 38, 38, 38]    => 1999    // All four wheels are half turned.
  [8, 39, 38, 37]    => 1999    // The top wheel already shows a 2.
  [5, 38, 39, 0]     => 2000    // The top wheel has only just left its 1.
  [4, 37, 38, 39, 0] => 20_000  // It hasn't even started.
  [38, 38, 38]       => 999
  [38, 39, 0]        => 0
}

test "neighboring values give the earlier one, even at a rollover" {
  expect best_fit([either(39, 0), either(39, 0), either(7, 8)]).value == 199
  expect best_fit([either(39, 0), either(39, 0), either(39, 0)]).value == 999
}

test "distant values that fit equally well give none" {
  expect best_fit([showing(20), either(4, 8)]).value is none
  expect best_fit([either(4, 12), showing(20)]).value is none
  expect best_fit([showing(20), View {}]).value is none

  // The upper wheel is half a digit out of step, and could be ahead or behind.
  expect value_of([4, 38]) is none
}

test "the fit says which sensors the best combinations leave open" {
  fit = best_fit([either(1, 2), showing(4)])
  expect fit.ever_open == 0b1100010_1100111
  expect fit.ever_blocked == 0b0011101_1011000
}
