// Meters and levels that the tests share.

import meterwheels { Levels, Optics, Wheel }
import random
import meterwheels/simulator { Fault, Meter }

// A meter with play in its gears. Anything from none to all of them have the most, either way.
pub fn worn(edit rng: random.Rng, wheels: Int, water: Int) -> Meter {
  var meter = Meter(wheels, water, seed: rng.below(1 << 32))
  worst_share = rng.float()
  for edit play in meter.play {
    play = if rng.chance(worst_share) { 40 * rng.below(2) - 20 } else { rng.between(-20, 20) }
  }

  meter
}

// A worn meter of any size, in any stray light that leaves room for its lamps. Its water is between
// these distances from a whole count, which ends a carry across any number of wheels, or none.
pub fn near_a_carry(edit rng: random.Rng, earliest: Int, latest: Int) -> Meter {
  wheels = rng.between(1, 9)

  // Some are so new that their upper wheels still show 0.
  upper = rng.below(if rng.chance(0.2) { 11 } else { 1_000_000_000 })
  count = upper * 10.pow(rng.between(0, wheels)) % 10.pow(16)
  var meter = worn(edit rng, wheels, count * 100 + rng.between(earliest, latest))
  meter.stray_light = u16(rng.below(2500))
  meter
}

pub fn any_fault(edit rng: random.Rng) -> Fault { Fault.all[rng.below(Fault.all.size)] }

pub fn break_a_sensor(edit rng: random.Rng, edit meter: Meter) {
  meter.faults[(rng.below(meter.wheels), rng.below(7))] = any_fault(edit rng)
}

// A wheel's levels when the lamps shine through just these tracks. Bit s stands for sensor s.
pub fn lit_through(tracks: u8) -> Levels {
  var levels: Levels = [100; 7]
  for sensor in 0..7 {
    if (tracks >> sensor) % 2 == 1 { levels[sensor] = 2100 }
  }

  levels
}

// A simulated meter whose samples can be altered. They're numbered from 1.
pub data Rigged {
  meter: Meter,
  answers: Map<Int, Levels?> = Map(),  // These replace the meter's.
  flashes: Map<Int, Levels> = Map(),   // This light is added to the meter's.
  creep: Int = 0,                      // The flow, in thousandths of a count for each sample.
  // This has a sensor on an edge give any verdict, as a healthy one may. It assumes the simulator's
  // usual stray light.
  edges: random.Rng? = none,
  samples: Int = 0,
  is_powered: Bool = false,
}

pub Rigged is Optics {
  fn power_on(edit self) {
    with Optics = edit @meter { Optics.power_on() }
    @is_powered = true
  }

  // The simulator panics here if a wheel is still lit.
  fn power_off(edit self) {
    with Optics = edit @meter { Optics.power_off() }
    @is_powered = false
  }

  fn lamps_on(edit self, wheel: Wheel) {
    with Optics = edit @meter { Optics.lamps_on(wheel) }
  }

  fn lamps_off(edit self, wheel: Wheel) {
    with Optics = edit @meter { Optics.lamps_off(wheel) }
  }

  fn sample(edit self, wheel: Wheel) -> Levels? {
    @meter.flow = (@samples + 1) * @creep / 10 - @samples * @creep / 10
    @samples += 1
    var levels = try (with Optics = edit @meter { Optics.sample(wheel) })
    if edit @edges is some(rng) {
      for edit level in levels {
        if 200 < level < 2000 { level = u16(120 + 1000 * rng.below(3)) }
      }
    }

    if @flashes.get(@samples) is some(flash) {
      for sensor, light in flash { levels[sensor] += light }
    }

    @answers.get(@samples) else levels
  }
}
