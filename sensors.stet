// A set of a meter's sensors, on any of its wheels.

import ./disk { Sensor, Tracks, Wheel, WheelCount, sensors_per_wheel }

// Bit 7 * w + s is wheel w's sensor s. Saved accounts have these bits, so they mustn't move.
pub type SensorSet { pub readonly bits: u64 }

pub SensorSet is Equal

pub const no_sensors = SensorSet { bits: 0 }

pub fn SensorSet.from_bits(bits: u64) -> SensorSet { SensorSet { bits } }

// How many bits the wheels below take up.
fn first_bit(wheel: Int) -> Int { wheel * sensors_per_wheel }

fn bit_of(wheel: Wheel, sensor: Sensor) -> u64 { u64(1) << (first_bit(wheel) + sensor) }

pub fn SensorSet.is_empty(self) -> Bool { @bits == 0 }

pub fn SensorSet.has(self, wheel: Wheel, sensor: Sensor) -> Bool {
  ((@bits >> (first_bit(wheel) + sensor)) & 1) == 1
}

// Whether a meter with this many wheels has all of these sensors.
pub fn SensorSet.is_within(self, wheels: WheelCount) -> Bool { @bits >> first_bit(wheels) == 0 }

// These sensors, and those that watch some tracks of one wheel.
pub fn SensorSet.with_tracks(self, wheel: Wheel, tracks: Tracks) -> SensorSet {
  SensorSet { bits: @bits | (u64(tracks) << first_bit(wheel)) }
}

pub fn SensorSet.with_wheel(self, wheel: Wheel) -> SensorSet { @with_tracks(wheel, 0x7f) }

pub fn SensorSet.with_sensor(self, wheel: Wheel, sensor: Sensor) -> SensorSet {
  claim every w: Wheel {
    every s: Sensor {
      result.has(w, s) == (@has(w, s) or (w == wheel and s == sensor))
    }
  }

  SensorSet { bits: @bits | bit_of(wheel, sensor) }
}

pub fn SensorSet.without_sensor(self, wheel: Wheel, sensor: Sensor) -> SensorSet {
  claim every w: Wheel {
    every s: Sensor {
      result.has(w, s) == (@has(w, s) and not (w == wheel and s == sensor))
    }
  }

  SensorSet { bits: @bits & ~bit_of(wheel, sensor) }
}

pub fn SensorSet.union(self, other: SensorSet) -> SensorSet {
  claim every w: Wheel {
    every s: Sensor { result.has(w, s) == (@has(w, s) or other.has(w, s)) }
  }

  SensorSet { bits: @bits | other.bits }
}

pub fn SensorSet.intersection(self, other: SensorSet) -> SensorSet {
  SensorSet { bits: @bits & other.bits }
}

pub fn SensorSet.difference(self, other: SensorSet) -> SensorSet {
  SensorSet { bits: @bits & ~other.bits }
}
