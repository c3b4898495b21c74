fn verdict(dark_before: u16, lit: u16, dark_after: u16) -> Verdict {
  judge(dark_before, lit, dark_after, Thresholds {})
}

test verdict {
  100, 1600, 100   => :open
  100, 1599, 100   => :half_lit
  100, 601, 100    => :half_lit
  100, 600, 100    => :blocked
  100, 60, 120     => :blocked  // Noise can put the lit level below the dark ones.
  2000, 2000, 2000 => :blocked  // Daylight in the pit.
  2595, 4095, 2595 => :open
  2596, 4095, 2596 => :faulty  // A slot could no longer add enough.
  4095, 4095, 4095 => :faulty
  100, 2100, 600   => :open
  100, 1999, 500   => :half_lit  // A slot is measured from the brighter dark sample.
  500, 1999, 100   => :half_lit
  100, 2000, 500   => :open
  100, 601, 500    => :half_lit  // Solid disk is measured from the darker.
  500, 601, 100    => :half_lit
  500, 600, 100    => :blocked
  100, 2100, 601   => :faulty  // The lid was lifted during the read.
  601, 2100, 100   => :faulty
  900, 399, 900    => :faulty  // A lamp can't take light away.
}

test "each sensor's verdict goes in its own bit" {
  exposure = Exposure {
    dark_before: [100, 100, 100, 4095, 100, 100, 100],
    lit: [2100, 100, 1100, 4095, 100, 100, 2100],
    dark_after: [100, 100, 100, 4095, 100, 100, 100],
  }

  expect exposure.view(Thresholds {})
    == View { open: 0b1000001, blocked: 0b0110010, half_lit: 0b0000100, faulty: 0b0001000 }
}

test "a 16-bit converter can use its whole range" {
  thresholds = Thresholds { blocked: 8000, open: 24_000, ceiling: 65_535 }
  expect judge(30_000, 65_535, 30_000, thresholds) == :open
  expect judge(65_535, 65_535, 65_535, thresholds) == :faulty
}
