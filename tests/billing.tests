import meterwheels { Optics, Tally, read }
import random
import meterwheels/simulator { Fault, Meter }
import ./meters { break_a_sensor, worn }

// It often stops just short of a rollover, and then creeps through it.
fn next_step(edit rng: random.Rng, water: Int) -> Int {
  to_rollover = 1000_00 - water % 1000_00
  if 100 < to_rollover < 400_00 {
    to_rollover - rng.below(100)
  } else if rng.chance(0.7) {
    rng.below(20)
  } else {
    rng.below(400_00)
  }
}

test "the total keeps up with the water through many rollovers" (seed: u32) {
  var rng = random.new(seed), meter = worn(edit rng, 3, 0), tally = Tally(3, 0)
  for _ in 0..200 {
    meter.water += next_step(edit rng, meter.water)
    var rocked = copy meter
    rocked.water -= rng.below(5)
    for each in [meter, rocked] {
      _ = tally.record(with Optics = copy each { read(3).value })
    }

    expect meter.water / 100 <= tally.total <= meter.water.ceil_div(100)
  }

  expect tally.total > 3000
}

fn value_on(take meter: Meter) -> Int? {
  with Optics = take meter { read(3).value } catch _ { none }
}

fn is_within_a_count(total: Int, water: Int) -> Bool { (total - water / 100).abs() <= 1 }

test "one bad sensor keeps the total within a count through a rollover, and costs nothing after" {
  wheel = each(0..3)
  sensor = each(0..7)
  fault = each(Fault.all)
  for play in [-20, 20] {
    var meter = Meter(3, 0), tally = Tally(3, 990, total: 990)
    meter.play = [play; 9]
    meter.faults[(wheel, sensor)] = fault
    for water in 995_00..1005_00 by 4 {
      // The wheels rock back a little after each step. No limit is too large for that.
      for rocked in [water, water - 3] {
        meter.water = rocked
        value = value_on(meter) else continue
        _ = tally.record(value, limit: 1000)
        expect is_within_a_count(tally.total, water)
      }
    }

    meter.faults.clear()
    meter.water = 1007_00
    _ = tally.record(value_on(meter) else panic("a healthy meter is always read"))
    expect tally.total == 1007
  }
}

test "a fault that comes, goes and moves keeps the total within a count" (seed: u32) {
  var rng = random.new(seed), meter = worn(edit rng, 3, 0), tally = Tally(3, 0)
  for _ in 0..200 {
    meter.water += next_step(edit rng, meter.water)
    for _ in 0..3 {
      var faulty = copy meter
      faulty.water -= rng.below(5)
      break_a_sensor(edit rng, edit faulty)
      value = value_on(faulty) else continue
      _ = tally.record(value) catch error {
        // It was read a count early before, and is now a count late.
        expect error == :over_limit(998) and tally.total == meter.water / 100 + 1
        continue
      }

      expect is_within_a_count(tally.total, meter.water)
    }

    _ = tally.record(value_on(meter) else panic("a healthy meter is always read"))
    expect meter.water / 100 <= tally.total <= meter.water / 100 + 1
  }

  expect tally.total > 3000
}

test "a reading that's a count early and then a count late isn't billed as a rollover" {
  var meter = Meter(3, 125_89), tally = Tally(3, 120)
  expect value_on(meter) == 126 and tally.record(126) == 6

  // The wheel rocks back off its edge, and a leak makes its 5 look as much like a 4.
  meter.water = 125_85
  meter.faults[(0, 5)] = :light_leak
  expect value_on(meter) == 124
  expect tally.record(124) fails :over_limit(998)
  expect tally.record(124, limit: 997) fails :over_limit(998)
  expect tally.record(127) == 1 and tally.total == 7
}

test "a meter that stands still isn't billed for a turn, however large the limit" {
  var meter = Meter(3, 125_70), tally = Tally(3, 120)
  meter.faults[(0, 3)] = :light_leak
  expect value_on(meter) == 126 and tally.record(126) == 6

  meter.faults.clear()
  meter.faults[(0, 5)] = :light_leak
  expect value_on(meter) == 124
  expect tally.record(124, limit: each(998, 999, 1000, 1_296_000)) fails :over_limit(998)
  expect tally.record(127) == 1 and tally.total == 7
}
