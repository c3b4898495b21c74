import ./mechanism { is_healthy_look, angles_seen, are_geared, are_healthy, is_steady }
import ./meterwheels { Exposure, Refusal, Thresholds, read }
import ./tests/meters { worn }

fn Meter.angles(self) -> List<Int> { List.filled_by(@wheels, wheel => @angle(wheel) % 1000) }

test "a wheel moves only while those below it all go from 9 to 0" {
  expect Meter(4, 2989_50).angles() == [950, 850, 900, 200]
  expect Meter(4, 2999_50).angles() == [950, 950, 950, 250]
  expect Meter(4, 2997_50).angles() == [750, 900, 900, 200]
}

test "play adds up along a carry" {
  var meter = Meter(4, 3000_00)
  meter.play = [-20; 9]
  expect meter.angles() == [0, 980, 960, 240]
}

test "the edge of a slot lets part of a beam through" {
  expect List.filled_by(6, i => light_through(10 + i, 5)) == [0, 400, 800, 1200, 1600, 2000]
}

test "the driver reads a simulated meter in daylight" with Optics = Meter(6, 123_456_00) {
  Optics.stray_light = 2500
  expect read(6).value == 123_456
}

test "the driver refuses a simulated meter in full sun" with Optics = Meter(6, 123_456_00) {
  Optics.stray_light = 3000
  expect read(6) fails Refusal { reason: :unreadable(0), .. }
}

test "a wheel that isn't there gives no sample" with Optics = Meter(4, 0) {
  expect read(5) fails Refusal { reason: :no_sample(4), .. }
}

// What a fault lets through on the lowest wheel, where sensor 0 faces a slot and sensor 3 doesn't.
fn lamp_adds(fault: Fault) -> (Int, Int) {
  var meter = Meter(1, 0)
  (meter.stray_light, meter.noise, meter.lit_wheel) = (0, 0, 0)
  for sensor in [0, 3] { meter.faults[(0, sensor)] = fault }
  (Int(meter.level(0, 0, 0)), Int(meter.level(0, 0, 3)))
}

test lamp_adds {
  :dead_lamp      => (0, 0)
  :weak_lamp      => (1000, 0)
  :light_leak     => (2000, 2000)
  :saturated      => (4095, 4095)
  :stuck_half_lit => (1000, 1000)
  :inverted       => (0, 2000)
}

// Each wheel in turn, and then the lowest again.
fn Meter.looks(take self) -> List<Exposure> {
  wheels = @wheels
  with Optics = take self {
    Optics.power_on()
    List.filled_by(wheels + 1, look => {
      wheel = look % wheels
      dark_before = Optics.sample(wheel) else panic("the wheel is there")
      Optics.lamps_on(wheel)
      lit = Optics.sample(wheel) else panic("the wheel is there")
      Optics.lamps_off(wheel)
      Exposure {
        dark_before,
        lit,
        dark_after: Optics.sample(wheel) else panic("the wheel is there"),
      }
    })
  }
}

// The proofs would say nothing if no meter met their conditions.
test "a still simulated meter is the kind that the proofs assume" (seed: u32) {
  var rng = random.new(seed)
  water = rng.below(100) * 10.pow(rng.between(2, 6)) + rng.between(-150, 50)
  var meter = worn(edit rng, 4, water)
  meter.stray_light = u16(rng.below(2500))
  angles = List.filled_by(4, wheel => meter.angle(wheel))
  exposures = meter.looks()[..4]
  claim are_geared(angles) and are_healthy(exposures, angles, Thresholds {})
}

test "a simulated meter with running water is the kind that the proofs assume" (seed: u32) {
  var rng = random.new(seed), meter = worn(edit rng, 4, 2000_00 + rng.between(-10_00, 50))
  meter.flow = rng.between(0, 50)

  // Only a look's lit sample depends on where the wheel stands.
  waters = List.filled_by(5, look => meter.water + (3 * look + 1) * meter.flow)
  play = List.filled_by(4, wheel => Int(meter.play[wheel]))
  looks = meter.looks()
  claim is_steady(waters, play)
    and are_healthy(looks[..4], angles_seen(waters, play), Thresholds {})
    and is_healthy_look(looks[4], waters[4], Thresholds {})
}
