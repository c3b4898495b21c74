// What the loops over a register's sensors have done so far, and why what's set aside stays within
// the range that a saved account may have.

part of aside

spec fn comes_before(w: Int, s: Int, wheel: Int, sensor: Int) -> Bool {
  w < wheel or (w == wheel and s < sensor)
}

// Whether this is what was set aside before, less the mended sensors up to a given one.
spec fn Aside.has_dropped_mended(
  self,
  before: Aside,
  evidence: Evidence,
  wheel: Int,
  sensor: Int,
) -> Bool {
  @is_part_of(before) and every w: Wheel {
    every s: Sensor {
      stays = not (comes_before(w, s, wheel, sensor) and before.is_mended(w, s, evidence))
      @missed_slot.has(w, s) == (stays and before.missed_slot.has(w, s))
        and @missed_disk.has(w, s) == (stays and before.missed_disk.has(w, s))
    }
  }
}

// Whether what's found is the only sensor to blame up to a given one, and is clear of a carry.
spec fn Evidence.blames_only(
  self,
  found: (Wheel, Sensor)?,
  left_out: SensorSet,
  wheel: Int,
  sensor: Int,
) -> Bool {
  if found is some((w, s))
      and has_fit_near_a_carry(@looks.views_without(left_out.with_sensor(w, s)), @reach) {
    return false
  }

  if found is some((w, s)) and not (comes_before(w, s, wheel, sensor) and @blames(left_out, w, s)) {
    return false
  }

  every w: Wheel {
    every s: Sensor {
      if comes_before(w, s, wheel, sensor) and @blames(left_out, w, s) { found == (w, s) }
    }
  }
}

spec fn Aside.is_part_of(self, whole: Aside) -> Bool {
  @missed_slot.difference(whole.missed_slot).is_empty()
    and @missed_disk.difference(whole.missed_disk).is_empty()
}

proof fn part_is_possible(kept: Aside, whole: Aside, wheels: WheelCount) {
  require kept.is_part_of(whole)
  claim if whole.is_possible(wheels) { kept.is_possible(wheels) } by bits
}

proof fn one_more_is_possible(
  kept: Aside,
  whole: Aside,
  wheels: WheelCount,
  wheel: Wheel,
  sensor: Sensor,
) {
  require kept.is_part_of(whole), wheel < wheels, not whole.sensors().has(wheel, sensor)
  claim if whole.is_possible(wheels) {
    Aside { ..kept, missed_slot: kept.missed_slot.with_sensor(wheel, sensor) }.is_possible(wheels)
      and Aside { ..kept, missed_disk: kept.missed_disk.with_sensor(wheel, sensor) }.is_possible(
        wheels
      )
  } by bits
}
