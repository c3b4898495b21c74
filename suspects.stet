// The sensors that a technician should look at.

import ./disk { Sensor, Wheel, max_wheels, sensors_per_wheel }

pub type Suspects { internal readonly bits: u64 }

pub Suspects is Equal

// Bit 7 * w + s is wheel w's sensor s.
pub fn from_bits(bits: u64) -> Suspects { Suspects { bits } }

// These suspects, and all of one wheel's sensors.
internal fn Suspects.with_wheel(self, wheel: Wheel) -> Suspects {
  Suspects { bits: @bits | (u64(0x7f) << (wheel * sensors_per_wheel)) }
}

internal fn Suspects.with_sensor(self, wheel: Wheel, sensor: Sensor) -> Suspects {
  claim every w: Wheel {
    every s: Sensor {
      result.has(w, s) == (@has(w, s) or (w == wheel and s == sensor))
    }
  }

  Suspects { bits: @bits | bit_of(wheel, sensor) }
}

internal fn Suspects.without_sensor(self, wheel: Wheel, sensor: Sensor) -> Suspects {
  claim every w: Wheel {
    every s: Sensor {
      result.has(w, s) == (@has(w, s) and not (w == wheel and s == sensor))
    }
  }

  Suspects { bits: @bits & ~bit_of(wheel, sensor) }
}

internal fn Suspects.union(self, other: Suspects) -> Suspects {
  claim every w: Wheel {
    every s: Sensor { result.has(w, s) == (@has(w, s) or other.has(w, s)) }
  }

  Suspects { bits: @bits | other.bits }
}

fn bit_of(wheel: Wheel, sensor: Sensor) -> u64 { u64(1) << (wheel * sensors_per_wheel + sensor) }

pub fn Suspects.is_empty(self) -> Bool { @bits == 0 }

pub fn Suspects.has(self, wheel: Wheel, sensor: Sensor) -> Bool {
  ((@bits >> (wheel * sensors_per_wheel + sensor)) & 1) == 1
}

// Each suspect's wheel and sensor, from the lowest wheel up.
pub fn Suspects.list(self) -> List<(Int, Int)> {
  var found = List<(Int, Int)>()
  for wheel in 0..max_wheels {
    for sensor in 0..sensors_per_wheel {
      if @has(wheel, sensor) { found.push((wheel, sensor)) }
    }
  }

  found
}

pub Suspects is Shown {
  fn text(self) -> Text {
    if @is_empty() { return "none" }
    @list().map(((wheel, sensor)) => "wheel {wheel} sensor {sensor}").join(", ")
  }
}
