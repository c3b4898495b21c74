// A slow, plain version of the search, for tests to compare with. It tries every combination of
// digits and play on a model of the gears, and shares nothing with the real one but the disk.

import ./disk { slots }
import ./search { BestMatch }
import ./sensing { View }
import ./sensors { SensorSet }

// The wheels from the lowest up to some wheel. `top` is the last one's angle, in sectors.
data Combination { value: Int, top: Int, sectors: List<Int>, contradicted: Int }

// How far a wheel at this angle has turned the next: a digit for each time it went from 9 to 0.
fn carried(angle: Int) -> Int { angle.floor_div(40) * 4 + max(angle.floor_mod(40) - 36, 0) }

fn has(tracks: u8, sensor: Int) -> Bool { (tracks >> sensor) % 2 == 1 }

fn Combination.with_wheel(self, view: View, worth: Int, angle: Int) -> Combination {
  sector = angle.floor_mod(40)
  var contradicted = @contradicted
  for sensor in 0..7 {
    against = if has(slots[sector], sensor) { view.blocked } else { view.open }
    if has(against, sensor) { contradicted += 1 }
  }

  Combination { value: @value + worth, top: angle, sectors: @sectors + [sector], contradicted }
}

// Every combination that contradicts no more than this many sensors.
fn combinations(views: [View], budget: Int) -> List<Combination> {
  start = Combination { value: 0, top: 0, sectors: [], contradicted: 0 }
  var found = List.filled_by(40, angle => start.with_wheel(views[0], angle / 4, angle))
  found.retain(each => each.contradicted <= budget)
  for wheel in 1..views.size {
    var longer = Set<Combination>()
    for lower in found {
      for digit in 0..10 {
        for play in -1..=1 {
          angle = digit * 4 + carried(lower.top + play)
          next = lower.with_wheel(views[wheel], digit * 10.pow(wheel), angle)
          if next.contradicted <= budget { longer.add(next) }
        }
      }
    }

    found = longer.keys()
  }

  found
}

// The values that contradict no sensor.
pub fn values_that_fit(views: [View]) -> List<Int> {
  Set.of(combinations(views, 0).map(each => each.value)).keys()
}

pub fn plain_match(views: [View]) -> BestMatch {
  var best = combinations(views, 0), budget = 0
  while best.is_empty() {
    budget += 1
    best = combinations(views, budget)
  }

  var open: u64 = 0, blocked: u64 = 0
  for combination in best {
    for wheel, sector in combination.sectors {
      for sensor in 0..7 {
        bit = u64(1) << (7 * wheel + sensor)
        if has(slots[sector], sensor) { open |= bit } else { blocked |= bit }
      }
    }
  }

  values = Set.of(best.map(each => each.value)).keys().sorted()
  value: Int? = match values {
    [only] => only
    [low, high] if high == low + 1 => low
    [0, high] if high == 10.pow(views.size) - 1 => high
    else => none
  }

  BestMatch {
    value,
    ever_open: SensorSet.from_bits(open),
    ever_blocked: SensorSet.from_bits(blocked),
  }
}
