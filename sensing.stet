// Compares each sensor's lit and dark levels to tell whether it faces a slot. Only the difference
// counts, so stray light and a sensor's own offset cancel out.

import ./disk { Sensor, Tracks, has_track, sensors_per_wheel }

// What each of a wheel's sensors measured, in the converter's units. More light is a higher level.
pub type Levels = [u16; sensors_per_wheel]

// One wheel's levels with its lamps off, on, and off again. The second dark sample shows whether
// the stray light held still.
pub data Exposure { dark_before: Levels, lit: Levels, dark_after: Levels }

// The defaults suit a 12-bit converter, and a lamp that adds about 2,000 through a slot.
pub data Thresholds {
  blocked: u16 = 500,   // The most that noise and leaks change a level behind solid disk.
  open: u16 = 1500,     // The least that a lamp adds through a slot.
  ceiling: u16 = 4095,  // The level at which a sensor saturates.
} where blocked < open and open <= ceiling

// A sensor is half lit at the edge of a slot, or if its lamp is weak. It's faulty if its levels
// can't say anything about the disk.
type Verdict = open | blocked | half_lit | faulty

// One wheel's tracks by verdict. Each track is in one of the four sets.
pub data View { open: Tracks = 0, blocked: Tracks = 0, half_lit: Tracks = 0, faulty: Tracks = 0 }

pub fn View.is_open(self, sensor: Sensor) -> Bool { (@open >> sensor) & 1 == 1 }
pub fn View.is_blocked(self, sensor: Sensor) -> Bool { (@blocked >> sensor) & 1 == 1 }

// Whether a sensor's levels can say anything about the disk: the stray light held still and left
// room for the lamp, and the lamp took no light away.
spec fn is_usable(dark_before: Int, lit: Int, dark_after: Int, thresholds: Thresholds) -> Bool {
  -thresholds.blocked <= dark_after - dark_before <= thresholds.blocked
    and dark_before + thresholds.open <= thresholds.ceiling
    and dark_after + thresholds.open <= thresholds.ceiling
    and lit - dark_before >= -thresholds.blocked
    and lit - dark_after >= -thresholds.blocked
}

// A clear verdict has to hold against both dark samples, since either could be the true one.
pub spec fn Exposure.sees_slot(self, sensor: Sensor, thresholds: Thresholds) -> Bool {
  is_usable(@dark_before[sensor], @lit[sensor], @dark_after[sensor], thresholds)
    and @lit[sensor] - @dark_before[sensor] >= thresholds.open
    and @lit[sensor] - @dark_after[sensor] >= thresholds.open
}

pub spec fn Exposure.sees_disk(self, sensor: Sensor, thresholds: Thresholds) -> Bool {
  is_usable(@dark_before[sensor], @lit[sensor], @dark_after[sensor], thresholds)
    and @lit[sensor] - @dark_before[sensor] <= thresholds.blocked
    and @lit[sensor] - @dark_after[sensor] <= thresholds.blocked
}

fn judge(dark_before: u16, lit: u16, dark_after: u16, thresholds: Thresholds) -> Verdict {
  // In steady light that leaves room for the lamp, all that matters is what the lamp adds.
  claim if dark_before == dark_after
      and dark_before <= lit
      and dark_before + thresholds.open <= thresholds.ceiling {
    (result == :open) == (lit - dark_before >= thresholds.open)
      and (result == :blocked) == (lit - dark_before <= thresholds.blocked)
      and result != :faulty
  }

  claim (result != :faulty) == is_usable(dark_before, lit, dark_after, thresholds)

  // Stray light isn't taken for a slot, nor a saturated sensor for solid disk.
  claim if lit <= dark_before or lit <= dark_after { result != :open }
  claim if dark_before >= thresholds.ceiling or dark_after >= thresholds.ceiling {
    result == :faulty
  }

  darkest = Int(min(dark_before, dark_after))
  brightest = Int(max(dark_before, dark_after))
  is_blinded = brightest + thresholds.open > thresholds.ceiling
  is_unsteady = brightest - min(darkest, Int(lit)) > thresholds.blocked
  if is_blinded or is_unsteady { return :faulty }
  if lit - brightest >= thresholds.open { return :open }
  if lit - darkest <= thresholds.blocked { :blocked } else { :half_lit }
}

internal fn Exposure.view(self, thresholds: Thresholds) -> View {
  claim every sensor: Sensor {
    has_track(result.open, sensor) == @sees_slot(sensor, thresholds)
      and has_track(result.blocked, sensor) == @sees_disk(sensor, thresholds)
  }

  var view = View {}
  for sensor in 0..sensors_per_wheel {
    invariant every each: Sensor {
      has_track(view.open, each) == (each < sensor and @sees_slot(each, thresholds))
        and has_track(view.blocked, each) == (each < sensor and @sees_disk(each, thresholds))
    }

    track = u8(1) << sensor
    match judge(@dark_before[sensor], @lit[sensor], @dark_after[sensor], thresholds) {
      :open => view.open |= track
      :blocked => view.blocked |= track
      :half_lit => view.half_lit |= track
      :faulty => view.faulty |= track
    }
  }

  view
}

pub spec fn views_of(exposures: [Exposure], thresholds: Thresholds) -> [View] {
  claim result.size == exposures.size
  claim every wheel in 0..exposures.size { result[wheel] == exposures[wheel].view(thresholds) }

  exposures.map(exposure => exposure.view(thresholds))
}
