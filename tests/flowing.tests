// The rules about a meter whose water is running while it's read.

import meterwheels { Optics, read }
import meterwheels/simulator { Meter, Play }

fn flowing(water: Int, play: Play, flow: Int) -> Meter {
  var meter = Meter(6, water)
  meter.play = [play; 9]
  meter.flow = flow
  meter
}

// Whether a value is from just before one amount of water to just after another.
fn was_passed(value: Int, start: Int, end: Int, wheels: Int) -> Bool {
  first = start.floor_div(100)
  (value - first).floor_mod(10.pow(wheels)) <= end.ceil_div(100) - first
}

fn expect_refused_or_right(take meter: Meter) {
  (wheels, start) = (meter.wheels, meter.water)
  reading = with Optics = edit meter { read(wheels) } catch _ { return }
  expect was_passed(reading.value, start, meter.water, wheels)
}

test "running water doesn't put a carry a thousand counts out" {
  (water, play, flow) = each((199_998_80, 18, 3), (999_998_80, 18, 3), (199_997_50, 0, 25))
  expect_refused_or_right(flowing(water, play, flow))
}
