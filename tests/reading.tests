// The rules about readings, tried on the simulated meter through what a user can import.

import meterwheels { Optics, Reading, Refusal, read }
import random
import meterwheels/simulator { Fault, Meter, Play }
import ./meters { any_fault, near_a_carry }

fn read_from(take meter: Meter) -> Reading {
  wheels = meter.wheels
  with Optics = take meter { read(wheels) }
}

// The values just before and just after an amount of water, which are the same on a whole count.
fn around(water: Int, wheels: Int) -> List<Int> {
  [water.floor_div(100), water.ceil_div(100)].map(n => n.floor_mod(10.pow(wheels)))
}

fn expect_right(meter: Meter) {
  reading = read_from(meter)
  expect around(meter.water, meter.wheels).has(reading.value)
  expect reading.suspects.is_empty()
}

test "every position through a carry of any length reads as the value before or after" {
  carries = each(1..=9)  // The ninth is the rollover.
  (odd, even) = each((0, 0), (-20, -20), (20, 20), (20, -20), (-20, 20), (-13, -13))
  after = 7 * 10.pow(carries) * 100
  for water in after - 150..=after + 150 {
    var meter = Meter(9, water, seed: water)
    meter.play = [0, odd, even, odd, even, odd, even, odd, even]
    expect_right(meter)
  }
}

test "two wheels with any amount of play read right all through a carry" {
  play: Play = each(-20..=20)
  for water in 39_00 - 50..=40_00 + 50 {
    var meter = Meter(2, water, seed: water)
    meter.play[1] = play
    expect_right(meter)
  }
}

test "a healthy meter reads right through a whole turn of its register" {
  for water in 0..1000_00 by 13 { expect_right(Meter(3, water, seed: water)) }
}

test "a healthy meter reads right with any mix of play and stray light" (seed: u32) {
  var rng = random.new(seed)
  for _ in 0..40 { expect_right(near_a_carry(edit rng, -1_50, 50)) }
}

test "a carry that goes on during the burst reads as a value that it passed" {
  play: Play = each(-15, 0, 15)
  for water in 199_999_00 - 50..=200_000_00 + 50 {
    var meter = Meter(6, water)
    meter.play = [play; 9]
    meter.flow = 1
    value = read_from(meter).value
    expect around(water, 6).has(value) or around(water + 18, 6).has(value)
  }
}

// A wheel is sampled three samples after the one below, and what passes in between adds to its
// play.
test "a faster carry is refused as moving or read right, if movement and play stay within a fifth" {
  flow = each(1..=6)
  play: Play = each(-20, 0, 20 - 3 * flow)
  for water in 199_999_00 - 150..=200_000_00 + 50 {
    var meter = Meter(6, water)
    meter.play = [play; 9]
    meter.flow = flow
    reading = read_from(meter) catch refusal {
      expect flow > 1 and refusal.reason == :moving and refusal.suspects.is_empty()
      continue
    }

    expect around(water + flow, 6).has(reading.value) and reading.suspects.is_empty()
  }
}

fn is_on_an_edge(take meter: Meter, wheel: Int, sensor: Int) -> Bool {
  meter.stray_light = 0
  meter.noise = 0
  with Optics = take meter {
    Optics.power_on()
    Optics.lamps_on(wheel)
    Optics.sample(wheel) is some(levels) and 500 < levels[sensor] < 1500
  }
}

// A refusal has to name the sensor, and one that's never clearly wrong mustn't cause one at all.
fn expect_no_harm(healthy: Meter, wheel: Int, sensor: Int, fault: Fault) {
  var meter = copy healthy
  meter.faults[(wheel, sensor)] = fault
  reading = read_from(meter) catch refusal {
    expect fault is :dead_lamp | :light_leak | :inverted
    expect refusal.suspects.has(wheel, sensor)
    return
  }

  whole = meter.water.floor_div(100)
  expect [whole - 1, whole, whole + 1].any(n => n.floor_mod(10.pow(meter.wheels)) == reading.value)

  // A fault that passes for the next sector can't be seen. It can leave a sensor on a slot's edge
  // looking like a weak lamp, but no other sensor may be blamed in its place.
  expect reading.suspects.has(wheel, sensor)
    or reading.suspects.list().all(((w, s)) => is_on_an_edge(healthy, w, s))

  if fault == :saturated { expect reading.suspects.list() == [(wheel, sensor)] }
}

test "one bad sensor never puts a carry off by more than one count" {
  wheel = each(0..3)
  sensor = each(0..7)
  fault = each(Fault.all)
  for play in [-20, 0, 20] {
    for water in 399_00 - 50..=400_00 + 50 {
      var meter = Meter(3, water, seed: water)
      meter.play = [play; 9]
      expect_no_harm(meter, wheel, sensor, fault)
    }
  }
}

test "one bad sensor costs a count at most, wherever the lowest wheel or a locked one stands" {
  sensor = each(0..7)
  fault = each(Fault.all)
  for water in 0..10_00 {
    expect_no_harm(Meter(2, water, seed: water), 0, sensor, fault)
  }

  for digit in 0..10 {
    expect_no_harm(Meter(2, digit * 10_00 + 5_00), 1, sensor, fault)
  }
}

test "one bad sensor costs a count at most, on any worn meter" (seed: u32) {
  var rng = random.new(seed)
  for _ in 0..100 {
    meter = near_a_carry(edit rng, -1_50, 50)
    expect_no_harm(meter, rng.below(meter.wheels), rng.below(7), any_fault(edit rng))
  }
}

test "a wheel whose lamps have all died is never read" {
  var meter = Meter(3, each(0..10) * 111_00)
  wheel = each(0..3)
  for sensor in 0..7 { meter.faults[(wheel, sensor)] = :dead_lamp }
  expect read_from(meter) fails Refusal { reason: :unreadable(wheel), .. }
}
