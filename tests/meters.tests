// Meters that the tests share.

import random
import meterwheels/simulator { Fault, Meter }

// A meter with play in its gears. Anything from none to all of them have the most, either way.
pub fn worn(edit rng: random.Rng, wheels: Int, water: Int) -> Meter {
  var meter = Meter(wheels, water, seed: rng.below(1 << 32))
  worst_share = rng.float()
  for edit play in meter.play {
    play = if rng.chance(worst_share) { 40 * rng.below(2) - 20 } else { rng.between(-20, 20) }
  }

  meter
}

// A worn meter of any size, in any stray light that leaves room for its lamps. Its water is between
// these distances from a whole count, which ends a carry across any number of wheels, or none.
pub fn near_a_carry(edit rng: random.Rng, earliest: Int, latest: Int) -> Meter {
  wheels = rng.between(1, 9)

  // Some are so new that their upper wheels still show 0.
  upper = rng.below(if rng.chance(0.2) { 11 } else { 1_000_000_000 })
  count = upper * 10.pow(rng.between(0, wheels)) % 10.pow(16)
  var meter = worn(edit rng, wheels, count * 100 + rng.between(earliest, latest))
  meter.stray_light = u16(rng.below(2500))
  meter
}

pub fn any_fault(edit rng: random.Rng) -> Fault { Fault.all[rng.below(Fault.all.size)] }

pub fn break_a_sensor(edit rng: random.Rng, edit meter: Meter) {
  meter.faults[(rng.below(meter.wheels), rng.below(7))] = any_fault(edit rng)
}
