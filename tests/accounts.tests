// An account that follows a simulated meter from visit to visit.

import meterwheels {
  Account, EntryError, Optics, OutOfRange, Refusal, SavedAccount, TallyError, Thresholds, read,
}
import meterwheels/simulator { Fault, Meter }
import ./meters { Rigged }

data Home { meter: Meter, account: Account }

fn opened_at(value: Int) -> Home {
  Home { meter: Meter(6, value * 100), account: Account(6, value) }
}

// Visits a meter that has this value, and says how that went.
fn outcome_of(edit account: Account, value: Int, allowance: Size) -> Text uses Optics {
  visit = account.visit(allowance) catch error {
    return match error {
      Refusal(refusal) => "{refusal.reason} {refusal.suspects.list()}"
      TallyError(:over_limit(counts)) => "over_limit({counts})"
      TallyError(:off_register(_)) => panic("a reading is on the register")
    }
  }

  expect visit.reading.value == value
  "adds {visit.added} {visit.reading.suspects.list()}"
}

// The water and the flow are in hundredths of a count.
fn Home.visit_from(edit self, water: Int, flow: Int, allowance: Size = 1000) -> Text {
  @meter.water = water
  @meter.flow = flow
  with Optics = edit @meter { outcome_of(edit @account, water / 100, allowance) }
}

// Visits the meter while it stands still on a whole count.
fn Home.visit_at(edit self, value: Int, allowance: Size = 1000) -> Text {
  @visit_from(value * 100, flow: 0, allowance: allowance)
}

fn Home.set_aside(self) -> List<(Int, Int)> { @account.set_aside().list() }

// Without wheel 3's sensor 2, its 3 looks as much like a 6 whose sensor 1 is wrong.
fn with_a_dead_lamp() -> Home {
  var home = opened_at(3100)
  home.meter.faults[(3, 2)] = :dead_lamp
  home
}

const three_or_six = "ambiguous [(3, 1), (3, 2)]"

test "an account opens as a tally does" {
  tally = Account(6, 3100, total: 70).tally
  expect tally.wheels == 6 and tally.billed_to == 3100 and tally.total == 70
  expect Account(6, 3100).set_aside().is_empty()
  value = each(-1, 1000)
  expect Account(3, value) fails :off_register(value)
}

test "allowances add up until a value is accepted" {
  var home = opened_at(999_900)
  expect home.visit_at(4, allowance: 100) == "over_limit(104)"
  expect home.visit_from(97_00, flow: 10, allowance: 100) == "moving []"
  expect home.visit_at(203, allowance: 100) == "adds 303 []"
  expect home.visit_at(207, allowance: 0) == "over_limit(4)"
  expect home.account.tally.total == 303 and home.set_aside() == []
}

test "so does that of a visit whose samples weren't answered" {
  var home = opened_at(0)
  home.meter = Meter(5, 0)
  expect home.visit_at(100, allowance: 100).starts_with("no_sample(5) ")
  home.meter = Meter(6, 0)
  expect home.visit_at(104, allowance: 0) == "over_limit(104)"
  expect home.visit_at(103, allowance: 0) == "adds 103 []"
}

test "a value that's one count back is accepted, so the allowances start again" {
  var home = opened_at(500)
  expect home.visit_at(499) == "adds 0 []"
  expect home.visit_at(504, allowance: 0) == "over_limit(4)"
}

test "the limit is never over half a turn" {
  var home = opened_at(500_010)
  expect home.visit_at(500_000, allowance: 2_000_000) == "over_limit(999990)"
  expect home.visit_at(11, allowance: 0) == "over_limit(500001)"
  expect home.visit_at(10, allowance: 0) == "adds 500000 []"
}

test "the largest allowances never overflow" {
  var home = opened_at(10)
  for _ in 0..200 {
    expect home.visit_at(0, allowance: 1 << 56) == "over_limit(999990)"
  }
}

test "a visit takes one burst" with Optics = Meter(6, 254_00) {
  var account = Account(6, 0)
  expect account.visit(1000).added == 254
  expect Optics.sample.calls.size == 21
  expect Optics.power_on.calls.size == 1 and Optics.power_off.calls.size == 1
}

test "a visit uses the caller's thresholds" with Optics = Meter(6, 0) {
  var account = Account(6, 0)
  expect account.visit(1000, Thresholds { open: 2100 }) fails Refusal { reason: :unreadable(0), .. }
}

test "a refused read bills nothing, but sets aside the sensor that it shows to be bad" {
  var home = with_a_dead_lamp()
  expect home.visit_at(3254) == three_or_six
  expect home.account.tally.total == 0 and home.set_aside() == [(3, 2)]
  home.account = Account.from_saved(home.account.saved())
  expect home.visit_at(3400, allowance: 0) == "adds 300 [(3, 2)]"
  with Optics = edit home.meter { expect read(6) fails Refusal { reason: :ambiguous, .. } }
}

test "nothing is set aside near a carry" {
  var home = with_a_dead_lamp()
  expect home.visit_at(each(3258, 3259, 3260)) == three_or_six and home.set_aside() == []
  expect home.visit_at(each(3261, 3264, 3267)) == three_or_six and home.set_aside() == [(3, 2)]
}

test "nor if two sensors would each explain a value within reach" {
  (allowance, set_aside) = each((4000, 0), (3151, 0), (3150, 1))
  var home = with_a_dead_lamp()
  expect home.visit_at(3254, allowance) == three_or_six and home.set_aside().size == set_aside
}

test "nor if a value that's out of reach fits" {
  var home = opened_at(3100)
  home.meter.faults[(3, 1)] = :dead_lamp
  home.meter.faults[(3, 2)] = :dead_lamp
  expect home.visit_at(3254) == "over_limit(3154)" and home.set_aside() == []
}

test "nor if the read is refused for another reason" {
  var home = with_a_dead_lamp()
  expect home.visit_from(3257_00, flow: 20) == "moving []" and home.set_aside() == []
}

test "nor if water runs backward through a carry, though the read lets that off" {
  var home = opened_at(23_900)
  expect home.visit_from(24_001_20, flow: -20, allowance: 2000).starts_with("ambiguous ")
  expect home.set_aside() == []
}

test "nor if it runs well clear of a carry, where a visit can still bill" {
  var home = opened_at(3100)
  expect home.visit_from(3252_00, flow: 10) == "adds 152 []"

  home = with_a_dead_lamp()
  expect home.visit_from(3252_00, flow: 10) == three_or_six and home.set_aside() == []
  expect home.visit_at(3255) == three_or_six and home.set_aside() == [(3, 2)]
}

// Without wheel 3's sensor 1, its 1 still looks more like a 1 than any other digit.
fn with_an_outvoted(fault: Fault) -> Home {
  var home = opened_at(1100)
  home.meter.faults[(3, 1)] = fault
  home
}

test "a reading that a sensor contradicts isn't billed until that sensor is set aside" {
  var home = with_an_outvoted(:dead_lamp)
  expect home.visit_at(1254) == "contradicted [(3, 1)]" and home.set_aside() == [(3, 1)]
  expect home.visit_at(1254, allowance: 0) == "adds 154 [(3, 1)]"
  alone = with Optics = edit home.meter { read(6) }
  expect alone.value == 1254 and alone.suspects.list() == [(3, 1)]
}

test "that refusal comes ahead of the limit" {
  var home = with_an_outvoted(:dead_lamp)
  expect home.visit_at(1254, allowance: 100) == "contradicted [(3, 1)]" and home.set_aside() == []
}

test "a sensor that's half lit contradicts nothing" {
  var home = with_an_outvoted(:stuck_half_lit)
  expect home.visit_at(1254) == "adds 154 [(3, 1)]"
}

test "that refusal says what it means" with Optics = Meter(6, 1254_00) {
  Optics.faults[(3, 1)] = :dead_lamp
  var account = Account(6, 1100)
  text = "{account.visit(1000).added}" catch error { "{error}" }
  expect text == "a sensor contradicts the reading (suspects: wheel 3 sensor 1)"
}

test "lamps that die one after the other are both set aside" {
  var home = opened_at(1100)
  home.meter.faults[(3, 1)] = :dead_lamp
  expect home.visit_at(1254) == "contradicted [(3, 1)]" and home.set_aside() == [(3, 1)]
  expect home.visit_at(1254, allowance: 0) == "adds 154 [(3, 1)]"
  home.meter.faults[(3, 2)] = :dead_lamp
  expect home.visit_at(2254) == "contradicted [(3, 1), (3, 2)]"
  expect home.set_aside() == [(3, 1), (3, 2)]
  expect home.visit_at(2254, allowance: 0) == "adds 1000 [(3, 1), (3, 2)]"
  expect home.visit_at(3254) == three_or_six
  alone = with Optics = edit home.meter { read(6) }
  expect alone.value == 6254 and alone.suspects.is_empty()
  expect home.visit_at(4254) == "adds 2000 [(3, 1), (3, 2)]" and home.account.tally.total == 3154
}

fn after_a_repair() -> Home {
  var home = with_a_dead_lamp()
  expect home.visit_at(3254) == three_or_six
  home.meter.faults.clear()
  home
}

test "a sensor is taken back once it sees the slot that it missed" {
  var home = after_a_repair()
  expect home.visit_at(4504) == "adds 1404 [(3, 2)]" and home.set_aside() == [(3, 2)]
  expect home.visit_at(5504) == "adds 1000 [(3, 2)]" and home.set_aside() == []
  expect home.visit_at(5600) == "adds 96 []"
}

test "or the solid disk" {
  var home = opened_at(4100)
  home.meter.faults[(3, 3)] = :light_leak
  expect home.visit_at(4254) == "contradicted [(3, 3)]" and home.set_aside() == [(3, 3)]
  expect home.visit_at(4254, allowance: 0) == "adds 154 [(3, 3)]"
  home.meter.faults.clear()
  expect home.visit_at(5254) == "adds 1000 [(3, 3)]" and home.set_aside() == []
}

test "but not if it's half lit, or sees a slot that isn't there" {
  (fault, value) = each((Fault.weak_lamp, 5504), (Fault.light_leak, 4504))
  var home = after_a_repair()
  home.meter.faults[(3, 2)] = fault
  expect home.visit_at(value, allowance: 2000) == "adds {value - 3100} [(3, 2)]"
  expect home.set_aside() == [(3, 2)]
}

test "nor if the value that fits is out of reach" {
  var home = after_a_repair()
  expect home.visit_at(5504) == "over_limit(2404)" and home.set_aside() == [(3, 2)]
}

test "nor while the lowest wheel moves" {
  var home = after_a_repair()
  expect home.visit_from(5502_00, flow: 10, allowance: 2000) == "adds 2402 [(3, 2)]"
  expect home.set_aside() == [(3, 2)]
  expect home.visit_at(5505) == "adds 3 [(3, 2)]" and home.set_aside() == []
}

test "taking them all back by hand changes nothing else" {
  var home = after_a_repair()
  home.account.take_all_back()
  expect home.set_aside() == [] and home.visit_at(4504) == "adds 1404 []"
}

const fresh = SavedAccount {
  wheels: 6,
  billed_to: 0,
  total: 0,
  allowed: 0,
  missed_slot: 0,
  missed_disk: 0,
}

// Firmware keeps these numbers, so their meaning mustn't change.
test "an account is saved as plain numbers" {
  expect Account(6, 0).saved() == fresh
  expect after_a_repair().account.saved()
    == SavedAccount { ..fresh, billed_to: 3100, allowed: 1000, missed_slot: 1 << 23 }
}

test "the largest numbers open again" {
  saved = SavedAccount {
    wheels: 9,
    billed_to: 999_999_999,
    total: 1 << 56,
    allowed: 500_000_000,
    missed_slot: 1 << 62,
    missed_disk: (1 << 62) - 1,
  }

  expect Account.from_saved(saved).saved() == saved
}

test "numbers out of range are refused" {
  expect Account.from_saved(SavedAccount { ..fresh, wheels: each(0, 10) }) fails :wheels
  for billed_to in [-1, 1_000_000] {
    expect Account.from_saved(SavedAccount { ..fresh, billed_to }) fails :billed_to
  }

  for total in [-1, (1 << 56) + 1] {
    expect Account.from_saved(SavedAccount { ..fresh, total }) fails :total
  }

  for allowed in [-1, 500_001] {
    expect Account.from_saved(SavedAccount { ..fresh, allowed }) fails :allowed
  }
}

test "so is a sensor that the meter doesn't have, or that missed both things" {
  (missed_slot, missed_disk) = each((u64(1) << 42, u64(0)), (0, 1 << 42), (1 << 63, 0), (4, 4))
  expect Account.from_saved(SavedAccount { ..fresh, missed_slot, missed_disk }) fails :sensors
}

expect "{OutOfRange.total}" == "a saved account can't have that value for total"

test "a sensor that's set aside is left out of the second look too" {
  var home = opened_at(0)
  home.account = Account.from_saved(SavedAccount { ..fresh, missed_slot: 1 })
  home.meter.faults[(0, 0)] = :dead_lamp

  // The wheel reaches 7, which without that lamp would look as much like a 1.
  expect home.visit_from(6_00, flow: 5) == "adds 6 [(0, 0)]"
}

test "running water and a dead lamp bill nothing, until a visit with the water stopped" {
  var home = opened_at(23_900)
  home.meter.faults[(0, 2)] = :dead_lamp
  expect home.visit_from(23_996_68, flow: 30, allowance: 2000) == "contradicted [(3, 5)]"
  expect home.account.tally.total == 0
  expect home.visit_at(24_004, allowance: 0) == "adds 104 [(3, 5)]" and home.set_aside() == []
}

test "nor does water that's too fast for the looks to see" {
  var home = opened_at(23_900)
  expect home.visit_from(23_994_35, flow: 53, allowance: 2000) == "contradicted [(3, 5)]"
  expect home.account.tally.total == 0
}

test "a flash of light bills nothing, and the next visit bills the water" {
  var home = opened_at(21_100)
  with Optics = Rigged { meter: Meter(6, 21_254_00) } {
    Optics.flashes[11] = [400, 800, 1200, 1600, 2000, 2400, 2800]  // Wheel 3's lit sample.
    expect outcome_of(edit home.account, 21_254, 3000) == "contradicted [(3, 2), (3, 5)]"
  }

  expect home.account.tally.total == 0

  // README.md warns that a healthy sensor can be blamed.
  expect home.set_aside() == [(3, 5)]
  expect home.visit_at(21_254, allowance: 0) == "adds 154 [(3, 5)]"
}

// README.md warns of each of these.
test "two lamps that die together can be billed for a wrong value" with Optics = Meter(6, 3254_00) {
  Optics.faults[(3, 1)] = :dead_lamp
  Optics.faults[(3, 2)] = :dead_lamp
  var account = Account(6, 3100)
  expect account.visit(4000).reading.value == 6254 and account.set_aside().is_empty()
}

test "so can running water and one dead lamp, if that value fits"
    with Optics = Meter(6, 23_996_44) {
  Optics.faults[(0, 2)] = :dead_lamp
  Optics.play = [20; 9]
  Optics.flow = 30
  var account = Account(6, 23_900)
  visit = account.visit(2000)
  expect visit.reading.value == 24_996 and visit.reading.suspects.is_empty()
}

test "a sensor that can't be singled out holds up bills while it's contradicted" {
  var home = with_an_outvoted(:dead_lamp)
  for _ in 0..40 {
    expect home.visit_at(1258, allowance: 200) == "contradicted [(3, 1)]"
  }

  expect home.set_aside() == [] and home.account.enter(1258) == 158
}

test "movement that the looks miss can get a healthy sensor set aside" {
  var home = opened_at(23_900)
  expect home.visit_from(23_994_35, flow: 53, allowance: 2000) == "contradicted [(3, 5)]"
  expect home.set_aside() == [(3, 5)]

  // If it happens again, nothing is left to contradict the wrong value.
  with Optics = edit home.meter {
    Optics.water = 23_994_35
    expect home.account.visit(0).reading.value == 24_994
  }
}

test "more water than the allowance can get the wrong sensor blamed"
    with Optics = Meter(6, 6254_00) {
  Optics.faults[(3, 1)] = :light_leak
  var account = Account(6, 3100)
  expect account.visit(1000) fails Refusal { reason: :ambiguous, .. }
  expect account.set_aside().list() == [(3, 2)]
  expect account.visit(0).reading.value == 3254
}

fn after_a_burst_pipe() -> Home {
  var home = opened_at(3100)
  expect home.visit_at(23_254) == "over_limit(20154)"
  home
}

test "an entry bills what the allowances wouldn't, and visits go on from it" {
  var home = after_a_burst_pipe()
  expect home.account.enter(23_254) == 20_154 and home.account.allowed == 0
  expect home.visit_at(23_400) == "adds 146 []" and home.account.tally.total == 20_300
}

test "the next visit allows for the wheels that were left off, even after saving" {
  (value, outcome) = each((23_303, "over_limit(103)"), (23_302, "adds 102 []"))
  var home = opened_at(3100)
  expect home.account.enter(232, left_off: 2) == 20_100
  home.account = Account.from_saved(home.account.saved())
  expect home.visit_at(value, allowance: 0) == outcome
}

test "an entry adds the counts across a rollover" {
  var account = Account(6, 999_900)
  expect account.enter(1, left_off: 3) == 1100
  expect account.saved() == SavedAccount { ..fresh, billed_to: 1000, total: 1100, allowed: 999 }
}

test "a sensor stays aside through an entry" {
  var home = with_a_dead_lamp()
  expect home.visit_at(3254) == three_or_six and home.set_aside() == [(3, 2)]
  expect home.account.enter(3254) == 154 and home.set_aside() == [(3, 2)]
  expect home.visit_at(3400, allowance: 0) == "over_limit(146)"
  expect home.visit_at(3400, allowance: 200) == "adds 146 [(3, 2)]"
}

test "an entry that's refused gives a reason, and changes nothing" {
  var account = after_a_burst_pipe().account
  expect account.enter(1_000_000) fails :too_many_digits
  expect account.enter(-1) fails :negative
  expect account.enter(10_000, left_off: 2) fails :too_many_digits
  expect account.enter(0, left_off: 6) fails :no_wheels_left
  expect account.enter(5, left_off: -1) fails :negative
  expect account.saved() == SavedAccount { ..fresh, billed_to: 3100, allowed: 1000 }
}

test "an entry can leave off all but one wheel" {
  var home = opened_at(3100)
  expect home.account.enter(4, left_off: 5) == 396_900
  expect home.visit_at(499_999, allowance: 0) == "adds 99999 []"
}

test "an entry takes no samples, and the power stays off" with Optics = Meter(6, 0) {
  var account = Account(6, 0)
  expect account.enter(254) == 254
  expect Optics.sample never called and Optics.lamps_on never called
  expect Optics.power_on never called
}

test "an entry adds less than half a turn, so more has to be entered in steps" {
  var account = Account(6, 999_900)
  expect account.enter(499_900) fails :half_a_turn
  expect account.enter(499_899) == 499_999 and account.enter(600_000) == 100_101

  account = Account(6, 3100)
  expect account.enter(6, left_off: 5) fails :half_a_turn
  expect account.enter(5, left_off: 5) == 496_900
}

test "the largest numbers don't overflow an entry" {
  var account = Account(9, 2, total: 1 << 56)
  expect account.enter(Int.max_value(), left_off: 8) fails :too_many_digits
  expect account.enter(0, left_off: Int.max_value()) fails :no_wheels_left
  expect account.enter(Int.min_value(), left_off: Int.min_value()) fails :negative
  expect account.enter(999_999_999) fails :half_a_turn
  expect account.enter(500_000_001) == 499_999_999
}

test "wheels that are left off never cost a turn, or bill the same water twice" {
  billed_to = each(23_200, 23_201, 23_202, 23_254, 23_299, 23_300)
  var home = opened_at(billed_to)
  expect home.account.enter(232, left_off: 2) == 0
  expect home.account.saved() == SavedAccount { ..fresh, billed_to, allowed: 99 }
  expect home.visit_at(23_301, allowance: 0) == "adds {23_301 - billed_to} []"
}

test "an entry that's one count behind adds nothing, and two are refused, even at the rollover" {
  (digits, left_off, highest) = each((23_254, 0, 23_254), (232, 2, 23_299), (9, 5, 999_999))
  var account = Account(6, (highest + 1) % 1_000_000)
  expect account.enter(digits, left_off) == 0 and account.tally.total == 0

  saved = SavedAccount { ..fresh, billed_to: (highest + 2) % 1_000_000, allowed: 1000 }
  account = Account.from_saved(saved)
  expect account.enter(digits, left_off) fails :half_a_turn
  expect account.saved() == saved
}

test "so is an entry that's further behind" {
  (digits, left_off) = each((23_299, 0), (232, 2))
  var account = Account(6, 23_302)
  expect account.enter(digits, left_off) fails :half_a_turn
}

test "an entry that's a little behind is refused, as is one that forgets the wheels left off" {
  (digits, left_off) = each((23_252, 0), (23_251, 0), (23_000, 0), (233, 0), (231, 2))
  var account = Account(6, 23_254)
  expect account.enter(digits, left_off) fails :half_a_turn
  expect account.saved() == SavedAccount { ..fresh, billed_to: 23_254 }
  expect account.enter(23_253) == 0 and account.enter(232, left_off: 2) == 0
}

test "an entry that's far too high is refused, and visits bill just the water" {
  var home = Home { meter: Meter(4, 0), account: Account(4, 1100) }
  expect home.account.enter(7254) fails :half_a_turn
  expect home.visit_at(1254) == "adds 154 []"
  expect home.account.enter(6254) fails :half_a_turn
  for _ in 0..6 { expect home.visit_at(1254) == "adds 0 []" }
  expect home.account.tally.total == 154
}

// README.md warns of this.
test "entries that come to half a turn too much are billed, and then a visit bills more" {
  var home = Home { meter: Meter(4, 0), account: Account(4, 1254) }
  expect home.account.enter(4254) == 3000
  expect home.visit_at(1254, allowance: 5000) == "over_limit(7000)"
  expect home.account.enter(7254) == 3000
  expect home.visit_at(1254, allowance: 5000) == "adds 4000 []"
}

expect EntryError.all.map(error => "{error}") == [
  "an entry can't have a negative number",
  "an entry can't leave off every wheel",
  "the remaining wheels can't show those digits",
  "the entry is behind the last billed value, or half a turn or more ahead",
]
