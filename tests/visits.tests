// What a visit bills and refuses: its allowances, its burst, and whether its reading fits.

import meterwheels { Account, Optics, Refusal, SavedAccount, Thresholds, read }
import meterwheels/simulator { Meter }
import ./homes { fresh, opened_at, outcome_of, with_an_outvoted }
import ./meters { Rigged }

test "an account opens as a tally does" {
  tally = Account(6, 3100, total: 70).tally
  expect tally.wheels == 6 and tally.billed_to == 3100 and tally.total == 70
  expect Account(6, 3100).set_aside().is_empty()
  value = each(-1, 1000)
  expect Account(3, value) fails :off_register(value)
}

test "allowances add up until a value is accepted" {
  var home = opened_at(999_900)
  expect home.visit_at(4, allowance: 100) == "over_limit(104)"
  expect home.visit_from(97_00, flow: 10, allowance: 100) == "moving []"
  expect home.visit_at(203, allowance: 100) == "adds 303 []"
  expect home.visit_at(207, allowance: 0) == "over_limit(4)"
  expect home.account.tally.total == 303 and home.set_aside() == []
}

test "a visit whose samples weren't answered still counts its allowance" {
  var home = opened_at(0)
  home.meter = Meter(5, 0)
  expect home.visit_at(100, allowance: 100).starts_with("no_sample(5) ")
  home.meter = Meter(6, 0)
  expect home.visit_at(104, allowance: 0) == "over_limit(104)"
  expect home.visit_at(103, allowance: 0) == "adds 103 []"
}

test "a value that's one count back is accepted, so the allowances start again" {
  var home = opened_at(500)
  expect home.visit_at(499) == "adds 0 []"
  expect home.visit_at(504, allowance: 0) == "over_limit(4)"
}

test "a visit's limit is never over half a turn" {
  var home = opened_at(500_010)
  expect home.visit_at(500_000, allowance: 2_000_000) == "over_limit(999990)"
  expect home.visit_at(11, allowance: 0) == "over_limit(500001)"
  expect home.visit_at(10, allowance: 0) == "adds 500000 []"
}

test "the largest allowances never overflow" {
  var home = opened_at(10)
  for _ in 0..200 {
    expect home.visit_at(0, allowance: 1 << 56) == "over_limit(999990)"
  }
}

test "a visit takes one burst" with Optics = Meter(6, 254_00) {
  var account = Account(6, 0)
  expect account.visit(1000).added == 254
  expect Optics.sample.calls.size == 21
  expect Optics.power_on.calls.size == 1 and Optics.power_off.calls.size == 1
}

test "a visit uses the caller's thresholds" with Optics = Meter(6, 0) {
  var account = Account(6, 0)
  expect account.visit(1000, Thresholds { open: 2100 }) fails Refusal { reason: :unreadable(0), .. }
}

test "a reading that a sensor contradicts isn't billed until that sensor is set aside" {
  var home = with_an_outvoted(:dead_lamp)
  expect home.visit_at(1254) == "contradicted [(3, 1)]" and home.set_aside() == [(3, 1)]
  expect home.visit_at(1254, allowance: 0) == "adds 154 [(3, 1)]"
  alone = with Optics = edit home.meter { read(6) }
  expect alone.value == 1254 and alone.suspects.list() == [(3, 1)]
}

test "a reading that a sensor contradicts is refused even if it would add nothing" {
  var home = opened_at(1254)
  home.meter.faults[(3, 1)] = :dead_lamp
  expect home.visit_at(1254, allowance: 0) == "contradicted [(3, 1)]"
  expect home.set_aside() == [(3, 1)]
  expect home.visit_at(1254, allowance: 0) == "adds 0 [(3, 1)]"
}

test "a visit is refused as contradicted ahead of being over its limit" {
  var home = with_an_outvoted(:dead_lamp)
  expect home.visit_at(1254, allowance: 100) == "contradicted [(3, 1)]" and home.set_aside() == []
}

test "a sensor that's half lit contradicts nothing" {
  var home = with_an_outvoted(:stuck_half_lit)
  expect home.visit_at(1254) == "adds 154 [(3, 1)]"
}

test "a visit that's refused as contradicted says what that means" with Optics = Meter(6, 1254_00) {
  Optics.faults[(3, 1)] = :dead_lamp
  var account = Account(6, 1100)
  text = "{account.visit(1000).added}" catch error { "{error}" }
  expect text == "a sensor contradicts the reading (suspects: wheel 3 sensor 1)"
}

test "a sensor that's set aside is left out of the second look too" {
  var home = opened_at(0)
  home.account = Account.from_saved(SavedAccount { ..fresh, missed_slot: 1 })
  home.meter.faults[(0, 0)] = :dead_lamp

  // The wheel reaches 7, which without that lamp would look as much like a 1.
  expect home.visit_from(6_00, flow: 5) == "adds 6 [(0, 0)]"
}

test "running water and a dead lamp bill nothing, until a visit with the water stopped" {
  var home = opened_at(23_900)
  home.meter.faults[(0, 2)] = :dead_lamp
  expect home.visit_from(23_996_68, flow: 30, allowance: 2000) == "contradicted [(3, 5)]"
  expect home.account.tally.total == 0
  expect home.visit_at(24_004, allowance: 0) == "adds 104 [(3, 5)]" and home.set_aside() == []
}

test "a flash of light bills nothing, and the next visit bills the water" {
  var home = opened_at(21_100)
  with Optics = Rigged { meter: Meter(6, 21_254_00) } {
    Optics.flashes[11] = [400, 800, 1200, 1600, 2000, 2400, 2800]  // Wheel 3's lit sample.
    expect outcome_of(edit home.account, 21_254, 3000) == "contradicted [(3, 2), (3, 5)]"
  }

  expect home.account.tally.total == 0

  // README.md warns that a healthy sensor can be blamed.
  expect home.set_aside() == [(3, 5)]
  expect home.visit_at(21_254, allowance: 0) == "adds 154 [(3, 5)]"
}
