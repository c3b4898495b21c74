// The rules about a meter whose water is running while it's read.

import meterwheels { Optics, read }
import random
import meterwheels/simulator { Meter, Play }

fn flowing(water: Int, play: Play, flow: Int) -> Meter {
  var meter = Meter(6, water)
  meter.play = [play; 9]
  meter.flow = flow
  meter
}

// Whether a value is from just before one amount of water to just after another.
fn was_passed(value: Int, start: Int, end: Int, wheels: Int) -> Bool {
  first = start.floor_div(100)
  (value - first).floor_mod(10.pow(wheels)) <= end.ceil_div(100) - first
}

fn expect_refused_or_right(take meter: Meter) {
  (wheels, start) = (meter.wheels, meter.water)
  reading = with Optics = edit meter { read(wheels) } catch _ { return }
  expect was_passed(reading.value, start, meter.water, wheels)
}

test "running water doesn't put a carry a thousand counts out" {
  (water, play, flow) = each((199_998_80, 18, 3), (999_998_80, 18, 3), (199_997_50, 0, 25))
  expect_refused_or_right(flowing(water, play, flow))
}

// The fastest flow at which no more than eight counts pass, in a burst with one exposure to spare.
fn fastest_flow(wheels: Int) -> Int { 8_00 / (3 * wheels + 3) }

test "at every steady flow up to eight counts a burst, a carry is refused or read right" {
  flow = each(0..=fastest_flow(6))
  play: Play = each(-20, 0, 20)
  for water in 199_990_00..=200_001_00 { expect_refused_or_right(flowing(water, play, flow)) }
}

test "so is any meter, with any mix of play and stray light" (seed: u32) {
  var rng = random.new(seed)
  for _ in 0..50 {
    wheels = rng.between(1, 9)
    carry = rng.between(1, 10) * 10.pow(rng.between(0, wheels)) * 100
    var meter = Meter(wheels, carry + rng.between(-10_00, 1_00), seed)
    for edit play in meter.play { play = rng.between(-20, 20) }
    meter.stray_light = u16(rng.below(2500))
    meter.flow = rng.between(0, fastest_flow(wheels))
    expect_refused_or_right(meter)
  }
}
