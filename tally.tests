test "a rollover adds exactly the water that passed" {
  var tally = Tally(6, 999_990)
  expect tally.record(999_999) == 9
  expect tally.record(0) == 1
  expect tally.record(25) == 25
  expect tally.total == 35
}

test "a wheel that flickers on an edge is billed once, even at the rollover" {
  var tally = Tally(4, 9998)
  for value in [9999, 0, 9999, 0, 9999, 0, 1] { _ = tally.record(value) }
  expect tally.total == 3
}

test "a meter that ran backward isn't billed for most of a turn" {
  var tally = Tally(6, 5000)
  expect tally.record(4998) fails :over_limit(999_998)
  expect tally.record(5010) == 10
}

test "a tally's limit is half a turn unless it's given" {
  var tally = Tally(3, 900)
  expect tally.record(401) fails :over_limit(501)
  expect tally.record(400) == 500
  expect tally.record(411, limit: 10) fails :over_limit(11)
  expect tally.record(398, limit: 998) fails :over_limit(998)
  expect tally.record(397, limit: 998) == 997
}

test "a tally's limit runs from the last value that was accepted" {
  var tally = Tally(4, 0)
  expect tally.record(150, limit: 100) fails :over_limit(150)
  expect tally.record(200, limit: 100) fails :over_limit(200)
  expect tally.record(200, limit: 200) == 200
}

test "a value that the wheels can't show is refused" {
  value = each(-1, 1000, Int.max_value(), Int.min_value())
  expect Tally(3, value) fails :off_register(value)
  var tally = Tally(3, 0)
  expect tally.record(value) fails :off_register(value)
}

test "a saved tally carries on" {
  var tally = Tally(9, 999_999_999, total: 4_000_000_000)
  expect tally.record(2) == 3 and tally.total == 4_000_000_003
}

expect "{TallyError.off_register(1000)}" == "the register can't show 1000"

expect "{TallyError.over_limit(998)}"
  == "the meter ran backward, or 998 counts passed, which is over the limit"
