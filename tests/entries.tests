// Values that were read by eye, and entered in an account.

import meterwheels { Account, EntryError, Optics, SavedAccount }
import meterwheels/simulator { Meter }
import ./homes { Home, fresh, opened_at, three_or_six, with_a_dead_lamp }

fn after_a_burst_pipe() -> Home {
  var home = opened_at(3100)
  expect home.visit_at(23_254) == "over_limit(20154)"
  home
}

test "an entry bills what the allowances wouldn't, and visits go on from it" {
  var home = after_a_burst_pipe()
  expect home.account.enter(23_254) == 20_154 and home.account.allowed == 0
  expect home.visit_at(23_400) == "adds 146 []" and home.account.tally.total == 20_300
}

test "the visit after an entry allows for the wheels that were left off, even after saving" {
  (value, outcome) = each((23_303, "over_limit(103)"), (23_302, "adds 102 []"))
  var home = opened_at(3100)
  expect home.account.enter(232, left_off: 2) == 20_100
  home.account = Account.from_saved(home.account.saved())
  expect home.visit_at(value, allowance: 0) == outcome
}

test "an entry adds the counts across a rollover" {
  var account = Account(6, 999_900)
  expect account.enter(1, left_off: 3) == 1100
  expect account.saved() == SavedAccount { ..fresh, billed_to: 1000, total: 1100, allowed: 999 }
}

test "a sensor stays aside through an entry" {
  var home = with_a_dead_lamp()
  expect home.visit_at(3254) == three_or_six and home.set_aside() == [(3, 2)]
  expect home.account.enter(3254) == 154 and home.set_aside() == [(3, 2)]
  expect home.visit_at(3400, allowance: 0) == "over_limit(146)"
  expect home.visit_at(3400, allowance: 200) == "adds 146 [(3, 2)]"
}

test "an entry that's refused gives a reason, and changes nothing" {
  var account = after_a_burst_pipe().account
  expect account.enter(1_000_000) fails :too_many_digits
  expect account.enter(-1) fails :negative
  expect account.enter(10_000, left_off: 2) fails :too_many_digits
  expect account.enter(0, left_off: 6) fails :no_wheels_left
  expect account.enter(5, left_off: -1) fails :negative
  expect account.saved() == SavedAccount { ..fresh, billed_to: 3100, allowed: 1000 }
}

test "an entry can leave off all but one wheel" {
  var home = opened_at(3100)
  expect home.account.enter(4, left_off: 5) == 396_900
  expect home.visit_at(499_999, allowance: 0) == "adds 99999 []"
}

test "an entry takes no samples, and the power stays off" with Optics = Meter(6, 0) {
  var account = Account(6, 0)
  expect account.enter(254) == 254
  expect Optics.sample never called and Optics.lamps_on never called
  expect Optics.power_on never called
}

test "an entry adds less than half a turn, so more has to be entered in steps" {
  var account = Account(6, 999_900)
  expect account.enter(499_900) fails :half_a_turn
  expect account.enter(499_899) == 499_999 and account.enter(600_000) == 100_101

  account = Account(6, 3100)
  expect account.enter(6, left_off: 5) fails :half_a_turn
  expect account.enter(5, left_off: 5) == 496_900
}

test "the largest numbers don't overflow an entry" {
  var account = Account(9, 2, total: 1 << 56)
  expect account.enter(Int.max_value(), left_off: 8) fails :too_many_digits
  expect account.enter(0, left_off: Int.max_value()) fails :no_wheels_left
  expect account.enter(Int.min_value(), left_off: Int.min_value()) fails :negative
  expect account.enter(999_999_999) fails :half_a_turn
  expect account.enter(500_000_001) == 499_999_999
}

test "wheels that are left off never cost a turn, or bill the same water twice" {
  billed_to = each(23_200, 23_201, 23_202, 23_254, 23_299, 23_300)
  var home = opened_at(billed_to)
  expect home.account.enter(232, left_off: 2) == 0
  expect home.account.saved() == SavedAccount { ..fresh, billed_to, allowed: 99 }
  expect home.visit_at(23_301, allowance: 0) == "adds {23_301 - billed_to} []"
}

test "an entry whose dial could be one count behind adds nothing, even at the rollover" {
  (billed_to, digits, left_off) =
    each((23_255, 23_254, 0), (23_254, 23_253, 0), (23_254, 232, 2), (23_300, 232, 2), (0, 9, 5))

  var account = Account(6, billed_to)
  expect account.enter(digits, left_off) == 0 and account.tally.total == 0
}

test "an entry that's two or more counts behind is refused, and changes nothing" {
  (billed_to, digits, left_off) = each(
    (23_256, 23_254, 0),  // These four are just two counts behind.
    (23_254, 23_252, 0),
    (23_301, 232, 2),
    (1, 9, 5),
    (23_302, 23_299, 0),
    (23_302, 232, 2),
    (23_254, 23_251, 0),
    (23_254, 23_000, 0),
    (23_254, 231, 2),
    (23_254, 233, 0),  // This one forgets the wheels that were left off.
  )

  saved = SavedAccount { ..fresh, billed_to, allowed: each(0, 1000) }
  var account = Account.from_saved(saved)
  expect account.enter(digits, left_off) fails :half_a_turn
  expect account.saved() == saved
}

test "an entry that's far too high is refused, and visits bill just the water" {
  var home = opened_at(1100, wheels: 4)
  expect home.account.enter(7254) fails :half_a_turn
  expect home.visit_at(1254) == "adds 154 []"
  expect home.account.enter(6254) fails :half_a_turn
  for _ in 0..6 { expect home.visit_at(1254) == "adds 0 []" }
  expect home.account.tally.total == 154
}

test "visits and entries of a one-wheel meter keep to half a turn" {
  var home = opened_at(7, wheels: 1)
  expect home.visit_at(2) == "adds 5 []"
  expect home.visit_at(8) == "over_limit(6)"
  expect home.visit_at(1) == "adds 0 []"
  expect home.account.enter(7) fails :half_a_turn
  expect home.account.enter(6) == 4 and home.account.tally.total == 9
}

test "an entry that adds nothing still starts the allowances again" {
  var home = opened_at(23_254)
  expect home.visit_at(26_254) == "over_limit(3000)"
  expect home.account.enter(23_254) == 0
  expect home.visit_at(23_258, allowance: 0) == "over_limit(4)"
  expect home.visit_at(23_257, allowance: 0) == "adds 3 []"
}

expect EntryError.all.map(error => "{error}") == [
  "an entry can't have a negative number",
  "an entry can't leave off every wheel",
  "the remaining wheels can't show those digits",
  "the entry is behind the last billed value, or half a turn or more ahead",
]
