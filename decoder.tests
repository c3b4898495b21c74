import ./disk { slots }
import ./suspects { no_suspects }
import ./tests/meters { lit_through }

fn exposed(tracks: u8) -> Exposure {
  Exposure { dark_before: lit_through(0), lit: lit_through(tracks), dark_after: lit_through(0) }
}

// A register of three wheels that's at rest on 372.
fn resting() -> List<Exposure> { [exposed(slots[8]), exposed(slots[28]), exposed(slots[12])] }

fn outcome(exposures: [Exposure]) -> Text {
  reading = decode(exposures, Thresholds {}) catch refusal { return "{refusal}" }
  "{reading.value} (suspects: {reading.suspects})"
}

expect outcome(resting()) == "372 (suspects: none)"

test "a sensor that the gears contradict is overruled and named" {
  var exposures = resting()
  exposures[2].lit[3] = 100
  expect outcome(exposures) == "372 (suspects: wheel 2 sensor 3)"
}

test "a saturated sensor is left out and named" {
  var exposures = resting()
  exposures[0].dark_before[4] = 4095
  exposures[1].dark_after[6] = 4095
  expect outcome(exposures) == "372 (suspects: wheel 0 sensor 4, wheel 1 sensor 6)"
}

test "a half-lit sensor is a suspect only where no edge explains it" {
  var exposures = resting()
  exposures[0].lit[3] = 1100  // The lowest wheel is leaving its 2.
  expect outcome(exposures) == "372 (suspects: none)"
  exposures[1].lit[6] = 1100  // This wheel is locked, so it can't be leaving its 7.
  expect outcome(exposures) == "372 (suspects: wheel 1 sensor 6)"
}

test "a wheel that's halfway between two digits' patterns is refused" {
  var exposures = resting()
  exposures[1].lit[0] = 100  // A 7 is now one sensor from a 1, and one from itself.
  expect outcome(exposures)
    == "distant readings fit equally well (suspects: wheel 1 sensor 0, wheel 1 sensor 3)"

  exposures[1].lit[0] = 1100
  exposures[1].lit[3] = 1100
  expect outcome(exposures)
    == "distant readings fit equally well (suspects: wheel 1 sensor 0, wheel 1 sensor 3)"
}

test "a wheel that's all dark or all lit is refused" {
  var exposures = resting()
  wheel = each(0..3)
  exposures[wheel] = exposed(each(u8(0), 0x7f))
  _ = decode(exposures, Thresholds {}) catch refusal {
    expect refusal.reason == :unreadable(wheel)
    expect refusal.suspects.list() == List.filled_by(7, sensor => (wheel, sensor))
    return
  }

  panic("it was read")
}

test "every blank wheel is named, so that one visit can mend them all" {
  exposures = [exposed(0), exposed(slots[28]), exposed(0)]
  named = Suspects(no_sensors.with_wheel(0).with_wheel(2))
  expect decode(exposures, Thresholds {}) fails Refusal { reason: :unreadable(0), suspects: named }
}

test "a refusal for a blank wheel also names the faulty sensors on other wheels" {
  var exposures = resting()
  exposures[0].dark_before[4] = 4095
  exposures[1] = exposed(0)
  exposures[2].dark_after[6] = 700
  named = Suspects(no_sensors.with_sensor(0, 4).with_sensor(2, 6).with_wheel(1))
  expect decode(exposures, Thresholds {}) fails Refusal { reason: :unreadable(1), suspects: named }
}

expect outcome([exposed(0)]).starts_with("wheel 0 shows no pattern (suspects: wheel 0 sensor 0, ")

expect "{Refusal { reason: :no_sample(2), suspects: no_suspects }}"
  == "wheel 2 couldn't be sampled (suspects: none)"
