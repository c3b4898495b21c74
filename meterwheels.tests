import random
import ./tests/meters { lit_through }

// A meter at rest on 42, which notes what's done to it. One of its samples can be made to fail, and
// one can have a flash of stray light on sensor 0.
type Bench {
  steps: List<Text> = [],
  is_lit: Bool = false,
  samples: Int = 0,
  failing: Int = -1,
  flashed: Int = -1,
}

Bench is Optics {
  fn power_on(edit self) { @steps.push("on") }
  fn power_off(edit self) { @steps.push("off") }

  fn lamps_on(edit self, wheel: Wheel) {
    @is_lit = true
    @steps.push("light {wheel}")
  }

  fn lamps_off(edit self, wheel: Wheel) {
    @is_lit = false
    @steps.push("darken {wheel}")
  }

  fn sample(edit self, wheel: Wheel) -> Levels? {
    @steps.push("sample {wheel}")
    @samples += 1
    if @samples == @failing { return none }
    var levels = lit_through(if @is_lit { disk.slots[4 * [2, 4][wheel]] } else { 0 })
    if @samples == @flashed { levels[0] += 600 }
    levels
  }
}

test "a burst samples each wheel dark, lit and dark, and the lowest again" with Optics = Bench {} {
  expect read(2).value == 42
  expect Optics.steps == [
    "on",
    "sample 0", "light 0", "sample 0", "darken 0", "sample 0",
    "sample 1", "light 1", "sample 1", "darken 1", "sample 1",
    "sample 0", "light 0", "sample 0", "darken 0", "sample 0",
    "off",
  ]
}

test "a sample that fails ends the burst, with everything off" with Optics = Bench {} {
  Optics.failing = each(1..=9)
  wheel = [0, 1, 0][(Optics.failing - 1) / 3]
  its_sensors = Suspects(sensors.SensorSet.from_bits(0x7f << (7 * wheel)))
  expect read(2) fails Refusal { reason: :no_sample(wheel), suspects: its_sensors }
  expect Optics.samples == Optics.failing and not Optics.is_lit and Optics.steps.last() == "off"
}

test "stray light in either dark sample makes that sensor a suspect" with Optics = Bench {} {
  wheel = each(0..2)
  Optics.flashed = 3 * wheel + each(1, 3)
  reading = read(2)
  expect reading.value == 42 and reading.suspects.list() == [(wheel, 0)]
}

test "the second look names no suspects" with Optics = Bench {} {
  Optics.flashed = each(7, 9)
  expect read(2) == Reading { value: 42, suspects: suspects.no_suspects }
}

test "read uses the caller's thresholds" with Optics = Bench {} {
  expect read(2, Thresholds { open: 2001 }) fails Refusal { reason: :unreadable(0), .. }
}

test "decode uses the caller's thresholds" {
  // A dim lamp shows a 0, which is too faint for the defaults.
  dim = [
    Exposure { dark_before: [10; 7], lit: [210, 210, 210, 10, 10, 10, 10], dark_after: [10; 7] },
  ]
  expect decode(dim, Thresholds { blocked: 50, open: 150, ceiling: 255 }).value == 0
  expect decode(dim) fails Refusal { reason: :unreadable(0), .. }
}

// Mostly usual levels, since arbitrary ones would almost never get as far as a reading.
fn scrambled(edit rng: random.Rng, usual: [u16]) -> Levels {
  var levels: Levels = [0; 7]
  for edit level in levels {
    level = if rng.chance(0.03) { u16(rng.below(65_536)) } else { usual[rng.below(usual.size)] }
  }

  levels
}

test "any levels give a value on the register, or a refusal that names a suspect" (seed: u32) {
  var rng = random.new(seed)
  exposures = List.filled_by(rng.between(1, 9), _ => Exposure {
    dark_before: scrambled(edit rng, [100]),
    lit: scrambled(edit rng, [100, 100, 100, 1100, 2100, 2100, 2100]),
    dark_after: scrambled(edit rng, [100]),
  })

  reading = decode(exposures) catch refusal {
    expect not refusal.suspects.is_empty()
    return
  }

  expect 0 <= reading.value < 10.pow(exposures.size)
}
