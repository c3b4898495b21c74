// The rules about a meter whose water is running while it's read.

import meterwheels { Optics, Refusal, read }
import random
import meterwheels/simulator { Meter, Play }
import ./meters { Rigged, lit_through, near_a_carry, worn }

fn flowing(water: Int, play: Play, flow: Int) -> Meter {
  var meter = Meter(6, water)
  meter.play = [play; 9]
  meter.flow = flow
  meter
}

// Whether a value is from just before one amount of water to just after another.
fn was_passed(value: Int, start: Int, end: Int, wheels: Int) -> Bool {
  first = start.floor_div(100)
  (value - first).floor_mod(10.pow(wheels)) <= end.ceil_div(100) - first
}

fn expect_refused_or_right(take meter: Meter) {
  (wheels, start) = (meter.wheels, meter.water)
  reading = with Optics = edit meter { read(wheels) } catch _ { return }
  expect was_passed(reading.value, start, meter.water, wheels)
}

fn outcome(wheels: Int = 6) -> Text {
  reading = read(wheels) catch refusal { return "{refusal}" }
  "{reading.value} (suspects: {reading.suspects})"
}

fn outcome_of(water: Int, play: Play, flow: Int) -> Text {
  with Optics = flowing(water, play, flow) { outcome() }
}

const moved = "the wheels moved during the read (suspects: none)"

test "running water doesn't put a carry a thousand counts out" {
  (water, play, flow) = each((199_998_80, 18, 3), (999_998_80, 18, 3), (199_997_50, 0, 25))
  with Optics = flowing(water, play, flow) { expect read(6) fails Refusal { reason: :moving, .. } }
  expect outcome_of(water, play, flow) == moved
}

test "movement is let off only if it's forward, and from 1 to 7" {
  expect outcome_of(123_452_00, 20, 20) == "123452 (suspects: none)"
  expect outcome_of(123_451_00, -20, 35) == "123451 (suspects: none)"
  expect outcome_of(123_457_00, 0, 4) == "123457 (suspects: none)"
  expect outcome_of(123_457_00, 0, 10) == moved
  expect outcome_of(123_450_50, 0, 10) == moved
  expect outcome_of(123_455_00, 0, -10) == moved
}

test "movement comes ahead of decode's refusals" with Optics = flowing(123_452_00, 0, 10) {
  for sensor in 0..7 { Optics.faults[(3, sensor)] = :dead_lamp }
  expect read(6) fails Refusal { reason: :unreadable(3), .. }
  Optics.water = 123_457_00
  expect outcome() == moved
}

test "one sensor that changes isn't movement" with Optics = flowing(199_999_50, 0, 1) {
  expect outcome() == "199999 (suspects: none)"
  expect Optics.sample.calls.size == 21
  expect Optics.power_on.calls.size == 1 and Optics.power_off.calls.size == 1
}

const first_lit = 2
const second_lit = 20

fn standing(water: Int) -> Rigged { Rigged { meter: Meter(6, water) } }

test "a still meter is read, though a sensor on an edge flips" with Optics = standing(199_999_12) {
  Optics.answers[first_lit] = lit_through(0b0011101)
  Optics.answers[second_lit] = lit_through(0b0011001)
  expect outcome() == "199999 (suspects: none)"
}

test "a look that can't be decoded isn't clear of a carry" with Optics = standing(123_452_00) {
  Optics.answers[each(first_lit, second_lit)] = lit_through(0)
  expect outcome() == moved
}

test "an unanswered second look leaves everything off" with Optics = standing(123_452_00) {
  Optics.answers[second_lit] = none
  _ = read(6) catch refusal {
    expect refusal.reason == :no_sample(0)
    expect refusal.suspects.list() == List.filled_by(7, sensor => (0, sensor))
    expect Optics.samples == second_lit and not Optics.is_powered
    return
  }

  panic("it was read")
}

// The fastest flow at which no more than eight counts pass, in a burst with one exposure to spare.
fn fastest_flow(wheels: Int) -> Int { 8_00 / (3 * wheels + 3) }

test "at every steady flow up to eight counts a burst, a carry is refused or read right" {
  flow = each(0..=fastest_flow(6))
  play: Play = each(-20, 0, 20)
  for water in 199_990_00..=200_001_00 { expect_refused_or_right(flowing(water, play, flow)) }
}

test "at up to eight counts a burst, any worn meter in any stray light is refused or read right" (
  seed: u32,
) {
  var rng = random.new(seed)
  for _ in 0..250 {
    var meter = near_a_carry(edit rng, -10_00, 1_00)
    meter.flow = rng.between(0, fastest_flow(meter.wheels))
    expect_refused_or_right(meter)
  }
}

test "water that's too slow for the second look doesn't put a carry a thousand counts out" {
  var meter = Meter(5, 19_998_86)
  meter.play = [0, 8, 20, 20, 20, 0, 0, 0, 0]
  meter.flow = 3
  with Optics = take meter { expect read(5) fails Refusal { reason: :ambiguous, .. } }
}

test "a still meter whose bad sensor looks like creeping water is refused, and the sensor named" {
  var meter = Meter(5, 50_999_01)
  meter.play = [0, -20, 20, -20, 20, 0, 0, 0, 0]
  meter.faults[(3, 4)] = :light_leak
  with Optics = take meter {
    expect outcome(5) == "distant readings fit equally well (suspects: wheel 3 sensor 4)"
  }
}

fn expect_creep_refused_or_right(take optics: Rigged) {
  (wheels, start) = (optics.meter.wheels, optics.meter.water)
  reading = with Optics = edit optics { read(wheels) } catch refusal {
    expect optics.meter.water > start
    expect refusal.reason is :moving | :ambiguous
    return
  }

  expect was_passed(reading.value, start, optics.meter.water, wheels)
}

// Slow water adds to the play in every gear, so these two aim at gears that have most of theirs.
test "at every slow flow, a worn meter's carry is refused or read right" {
  creep = each(0..=32)
  for water in 199_998_75..=199_999_25 {
    for lowest_play in -20..=20 {
      var meter = flowing(water, 20, 0)
      meter.play[1] = lowest_play
      expect_creep_refused_or_right(Rigged { meter, creep })
    }
  }
}

test "a slow carry of any length is refused or read right, whatever its edges say" (seed: u32) {
  var rng = random.new(seed)
  for _ in 0..300 {
    wheels = rng.between(2, 9)
    carry = rng.between(1, 10) * 10.pow(wheels - 1) * 100
    var meter = worn(edit rng, wheels, carry + rng.between(-130, -60))
    for edit play in meter.play {
      if rng.chance(0.8) { play = 20 }
    }

    creep = rng.between(0, 190 / wheels)
    expect_creep_refused_or_right(Rigged { meter, creep, edges: random.new(rng.below(1000)) })
  }
}
