// The rules that always hold for an account, tried on worn meters that stand anywhere.

import meterwheels { Account, Optics, Refusal, SavedAccount, TallyError }
import random
import meterwheels/simulator { Meter }
import ./meters { break_a_sensor, near_a_carry, worn }

// Half of them are in or near a carry.
fn anywhere(edit rng: random.Rng) -> Meter {
  near_a_carry(edit rng, -3_00, if rng.chance(0.5) { 2_00 } else { 7_00 })
}

// An account that has the meter within reach, and all of its bad sensors set aside.
fn account_for(edit rng: random.Rng, meter: Meter) -> Account {
  turn = 10.pow(meter.wheels)
  behind = rng.below(min(turn / 2, 10.pow(rng.below(meter.wheels) + 1)))
  var saved = Account(meter.wheels, (meter.water.floor_div(100) - behind).floor_mod(turn)).saved()
  saved.allowed = behind
  for (wheel, sensor), _ in meter.faults {
    bit = u64(1) << (7 * wheel + sensor)
    if rng.chance(0.5) { saved.missed_slot |= bit } else { saved.missed_disk |= bit }
  }

  Account.from_saved(saved)
}

// A failed visit never bills anything.
fn value_read(edit account: Account, take meter: Meter, allowance: Size = 0) -> Int? {
  before = account.tally
  with Optics = take meter { account.visit(allowance).reading.value } catch _ {
    expect account.tally.billed_to == before.billed_to and account.tally.total == before.total
    none
  }
}

fn sets_only_bad_aside(account: Account, meter: Meter) -> Bool {
  account.set_aside().list().all(((wheel, sensor)) => meter.faults.has((wheel, sensor)))
}

test "one more bad sensor never gets a healthy one set aside" (seed: u32) {
  var rng = random.new(seed)
  for _ in 0..80 {
    var meter = anywhere(edit rng)
    for _ in 0..rng.below(5) { break_a_sensor(edit rng, edit meter) }
    var account = account_for(edit rng, meter)
    break_a_sensor(edit rng, edit meter)
    _ = value_read(edit account, meter)
    expect sets_only_bad_aside(account, meter)
  }
}

test "with every bad sensor set aside, a meter is refused or read within a count" (seed: u32) {
  var rng = random.new(seed)
  for _ in 0..80 {
    var meter = anywhere(edit rng)
    for _ in 0..rng.below(2 * meter.wheels + 3) { break_a_sensor(edit rng, edit meter) }
    var account = account_for(edit rng, meter)
    value = value_read(edit account, meter, allowance: 1 << 56) else continue
    expect (value - meter.water.floor_div(100) + 1).floor_mod(10.pow(meter.wheels)) <= 2
  }
}

test "running water never gets a sensor of a healthy meter set aside" (seed: u32) {
  var rng = random.new(seed)
  for _ in 0..400 {
    var meter = anywhere(edit rng)
    meter.flow = rng.between(0, if rng.chance(0.5) { 4 } else { 8_00 / (3 * meter.wheels + 3) })
    var account = account_for(edit rng, meter)
    _ = value_read(edit account, meter)
    expect account.set_aside().is_empty()
  }
}

test "fast or backward water sets no healthy sensor aside, unless it looks still" (seed: u32) {
  var rng = random.new(seed)
  for _ in 0..500 {
    var meter = anywhere(edit rng)
    samples = 3 * meter.wheels  // From one look at the lowest wheel to the next.
    most = [1_00, 9_00, 30_00][rng.below(3)] / samples
    meter.flow = rng.between(-most, most)

    // The looks can miss movement that's within a count of some whole turns of that wheel.
    passed = (meter.flow * samples).abs()
    if passed > 9_00 and passed % 10_00 is not 1_00..=9_00 { continue }
    var account = account_for(edit rng, meter)
    _ = value_read(edit account, meter, allowance: 10.pow(rng.below(meter.wheels)))
    expect account.set_aside().is_empty()
  }
}

test "in 160 half-years of daily visits, one dead lamp leaves no meter unbilled for a month" {
  var rng = random.new(each(0..160))
  start = rng.below(1_000_000)
  var meter = worn(edit rng, 6, start * 100), account = Account(6, start), unbilled_days = 0
  meter.faults[(rng.below(6), rng.below(7))] = :dead_lamp
  for _ in 0..182 {
    meter.water += rng.below(300_00)
    if value_read(edit account, meter, allowance: 300) is none {
      unbilled_days += 1
    } else {
      unbilled_days = 0
      expect (start + account.tally.total - meter.water / 100).abs() <= 1
    }

    expect unbilled_days < 30 and sets_only_bad_aside(account, meter)
  }
}

test "entries and visits in any order never bill more than the water, nor lose any" (seed: u32) {
  var rng = random.new(seed)
  wheels = rng.between(2, 9)
  turn = 10.pow(wheels)
  start = turn - 1 - rng.below(30)
  var meter = worn(edit rng, wheels, start * 100), account = Account(wheels, start)
  for _ in 0..50 {
    passed = rng.below([1, 100, 20_00, turn * 25][rng.below(4)])
    meter.water += passed
    var hidden = 0
    if rng.chance(0.5) {
      expect value_read(edit account, meter, allowance: passed / 100) is not none
    } else {
      // A person takes a wheel that's between two digits for either.
      seen = if rng.chance(0.5) { meter.water / 100 } else { meter.water.ceil_div(100) }
      left_off = rng.below(wheels)
      _ = account.enter(seen % turn / 10.pow(left_off), left_off)
      hidden = 10.pow(left_off) - 1
    }

    expect -hidden <= start + account.tally.total - meter.water / 100 <= 1
  }
}
