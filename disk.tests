test "few resting digits are within two sensors of each other" {
  var alike = 0
  for a in 0..10 {
    for b in 0..a {
      alike += Int((slots[4 * a] ^ slots[4 * b]).count_ones() <= 2)
    }
  }

  expect alike == 6
}
