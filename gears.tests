test reach_above {
  20 => Reach { low: 0, high: 0 }  // Locked.
  35 => Reach { low: 0, high: 0 }
  36 => Reach { low: 0, high: 1 }  // On 9, the carry tooth can nudge the next wheel.
  38 => Reach { low: 1, high: 3 }
  40 => Reach { low: 3, high: 4 }
  -4 => Reach { low: -4, high: -3 }
  0  => Reach { low: -1, high: 0 }  // On 0, the next wheel may not have quite arrived.
  1  => Reach { low: 0, high: 0 }
}

test sector_at {
  -1 => 39
  39 => 39
  40 => 0
}
