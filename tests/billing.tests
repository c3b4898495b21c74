import meterwheels { Optics, Tally, read }
import random
import meterwheels/simulator { Meter }

test "the total keeps up with the water through many rollovers" (seed: u32) {
  var rng = random.new(seed), meter = Meter(3, 0, seed), tally = Tally(3, 0)
  meter.play = [0, rng.between(-20, 20), rng.between(-20, 20), 0, 0, 0, 0, 0, 0]
  for _ in 0..200 {
    // It often stops just short of a rollover, and then creeps through it and rocks back.
    to_rollover = 1000_00 - meter.water % 1000_00
    meter.water += if 100 < to_rollover < 400_00 {
      to_rollover - rng.below(100)
    } else if rng.chance(0.7) {
      rng.below(20)
    } else {
      rng.below(400_00)
    }

    var rocked = copy meter
    rocked.water -= rng.below(5)
    for each in [meter, rocked] {
      _ = tally.record(with Optics = copy each { read(3).value })
    }

    expect meter.water / 100 <= tally.total <= meter.water.ceil_div(100)
  }

  expect tally.total > 3000
}
