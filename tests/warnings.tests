// The limits of an account that README.md warns of. If one of these stops happening, change its
// warning too.

import meterwheels { Account, Optics, Refusal }
import meterwheels/simulator { Meter }
import ./homes { opened_at, with_an_outvoted }

test "two lamps that die together can be billed for a wrong value" with Optics = Meter(6, 3254_00) {
  Optics.faults[(3, 1)] = :dead_lamp
  Optics.faults[(3, 2)] = :dead_lamp
  var account = Account(6, 3100)
  expect account.visit(4000).reading.value == 6254 and account.set_aside().is_empty()
}

test "running water and one dead lamp can be billed for a wrong value that fits"
    with Optics = Meter(6, 23_996_44) {
  Optics.faults[(0, 2)] = :dead_lamp
  Optics.play = [20; 9]
  Optics.flow = 30
  var account = Account(6, 23_900)
  visit = account.visit(2000)
  expect visit.reading.value == 24_996 and visit.reading.suspects.is_empty()
}

test "a sensor that can't be singled out holds up bills while it's contradicted" {
  var home = with_an_outvoted(:dead_lamp)
  for _ in 0..40 {
    expect home.visit_at(1258, allowance: 200) == "contradicted [(3, 1)]"
  }

  expect home.set_aside() == [] and home.account.enter(1258) == 158
}

test "movement that the looks miss bills nothing at first, but gets a healthy sensor set aside" {
  var home = opened_at(23_900)
  expect home.visit_from(23_994_35, flow: 53, allowance: 2000) == "contradicted [(3, 5)]"
  expect home.account.tally.total == 0 and home.set_aside() == [(3, 5)]

  // If it happens again, nothing is left to contradict the wrong value.
  with Optics = edit home.meter {
    Optics.water = 23_994_35
    expect home.account.visit(0).reading.value == 24_994
  }
}

test "more water than the allowance can get the wrong sensor blamed"
    with Optics = Meter(6, 6254_00) {
  Optics.faults[(3, 1)] = :light_leak
  var account = Account(6, 3100)
  expect account.visit(1000) fails Refusal { reason: :ambiguous, .. }
  expect account.set_aside().list() == [(3, 2)]
  expect account.visit(0).reading.value == 3254
}

test "entries that come to half a turn too much are billed, and then a visit bills more" {
  var home = opened_at(1254, wheels: 4)
  expect home.account.enter(4254) == 3000
  expect home.visit_at(1254, allowance: 5000) == "over_limit(7000)"
  expect home.account.enter(7254) == 3000
  expect home.visit_at(1254, allowance: 5000) == "adds 4000 []"
}

test "the first visit after a late entry needs an allowance from when the dial was read" {
  (allowance, outcome) = each((1000, "over_limit(4000)"), (5000, "adds 4000 []"))
  var home = opened_at(3100)
  expect home.visit_at(23_254) == "over_limit(20154)"
  expect home.visit_at(26_454, allowance: 4000) == "over_limit(23354)"
  expect home.account.enter(23_254) == 20_154
  expect home.visit_at(27_254, allowance) == outcome
}

test "an entry that's over half a turn behind is billed as a rollover" {
  var account = Account(6, 923_254)
  expect account.enter(9233) == 85_979 and account.tally.billed_to == 9233
}

test "a damaged save is believed if its numbers are in range" {
  var home = opened_at(3100), saved = home.account.saved()
  saved.billed_to -= 1 << 11  // One bit is lost.
  home.account = Account.from_saved(saved)
  expect home.visit_at(3254, allowance: 3000) == "adds 2202 []"
}
