// A visit reads the meter once, learns which sensors to set aside, and bills the reading.

part of account

// With one bad sensor, two readings can be this much further apart than the water between them.
const margin = 3

// A visit's reading, and the counts that it added to the total.
pub data Visit { reading: Reading, added: Int }

// Reads the meter once, and records the reading unless a sensor contradicts it. The allowance is
// the most counts that can have passed since the visit before, whether or not that one failed.
//
// A visit that fails still changes the account, so save it after every one.
pub fn Account.visit(edit self, allowance: Size, thresholds: Thresholds = Thresholds {}) -> Visit
    fails Refusal | TallyError uses Optics {
  spec sum = min(old @allowed + allowance, full_turn(old @tally.wheels) / 2)

  // One burst is all that it does with the hardware.
  claim burst.calls.size == 1 and burst(old @tally.wheels) called
  claim never uses Optics except [burst]

  // If every sample is answered, it does what `settle` does with those levels and thresholds.
  claim before Account.settle(account, given, second_look, used) {
    identical(account, Account { ..old self, allowed: sum })
      and used == thresholds
      and are_samples(Optics.sample.calls, given + [second_look])
  }

  claim every Account.settle(left, _, _, _) returned _ { identical(self, left) }
  claim every Account.settle(left, _, _, _) failed _ { identical(self, left) }
  claim if succeeds { Account.settle returned result }
  claim if fails error { Account.settle failed error or Optics.sample returned none }
  claim if Account.settle never called {
    fails and Optics.sample returned none and identical(@aside, old @aside)
  }

  // A visit that fails bills nothing, and its allowance is kept for the next.
  claim if fails { identical(@tally, old @tally) and @allowed == sum }
  claim if succeeds {
    @tally.total == old @tally.total + result.added and @allowed == 0
  }

  wheels = @tally.wheels
  @allowed = min(@allowed + allowance, half_turn(wheels))
  looks = burst(wheels)
  @settle(looks[..wheels], looks[wheels], thresholds)
}

// The rest of a visit, once its allowance is counted and the power is off.
internal fn Account.settle(
  edit self,
  exposures: [Exposure],
  second_look: Exposure,
  thresholds: Thresholds,
) -> Visit fails Refusal | TallyError {
  require exposures.size == @tally.wheels

  spec before = old self
  spec turn = full_turn(before.tally.wheels)
  spec left_out = before.aside.sensors()
  spec first_look = Evidence { exposures, thresholds, reach: before.reach() }
  spec moved = two_sensors_flip(
    leave_out(left_out, 0, exposures[0]),
    leave_out(left_out, 0, second_look),
    thresholds,
  )
  spec learned = if moved { before.aside } else { before.aside.after(first_look) }

  claim if decode_without(left_out, exposures, second_look, thresholds) fails refusal {
    fails Refusal(given)
      and given == refusal
      and @aside == if refusal.reason == :ambiguous { learned } else { before.aside }
  }

  claim if decode_without(left_out, exposures, second_look, thresholds) returns reading {
    passed = before.counts_to(reading.value)
    @aside == learned
      and if misfit(first_look.views(left_out), reading.value) > 0 {
        fails Refusal(given)
          and given == Refusal { reason: :contradicted, suspects: reading.suspects }
      } else if before.is_within_reach(reading.value) {
        succeeds and result == Visit { reading, added: if passed == turn - 1 { 0 } else { passed } }
      } else {
        fails TallyError(:over_limit(counts)) and counts == passed
      }
  }

  claim if fails {
    identical(@tally, before.tally) and @allowed == before.allowed
  }

  claim if succeeds {
    @tally.wheels == before.tally.wheels
      and @tally.total == before.tally.total + result.added
      and @tally.billed_to == (before.tally.billed_to + result.added) % turn
      and @allowed == 0
  }

  evidence = Evidence { exposures, thresholds, reach: @reach() }
  reading = decode_without(@aside.sensors(), exposures, second_look, thresholds) catch refusal {
    if refusal.reason == :ambiguous { @learn(evidence, second_look) }
    fail refusal
  }

  // What's learned only counts from the next visit, but has to stay if this one fails.
  is_fit = evidence.is_fit(@aside.sensors(), reading.value)
  @learn(evidence, second_look)
  if not is_fit {
    fail Refusal { reason: :contradicted, suspects: reading.suspects }
  }

  added = @tally.record(reading.value, @limit())
  @allowed = 0
  Visit { reading, added }
}

// Even movement that a read lets off teaches nothing, since a wheel that went back through a carry,
// or most of the way round, can look as if it stayed clear of one.
fn Account.learn(edit self, evidence: Evidence, second_look: Exposure) {
  require evidence.exposures.size == @tally.wheels

  first = leave_out(@aside.sensors(), 0, evidence.exposures[0])
  second = leave_out(@aside.sensors(), 0, second_look)
  if has_moved(first, second, evidence.thresholds) { return }
  @aside = @aside.after(evidence)
}

// A burst's reading, as it would be if these sensors were saturated at both looks.
internal fn decode_without(
  left_out: SensorSet,
  exposures: [Exposure],
  second_look: Exposure,
  thresholds: Thresholds,
) -> Reading fails Refusal {
  require 1 <= exposures.size <= max_wheels

  spec first = exposures_without(left_out, exposures)
  spec second = leave_out(left_out, 0, second_look)
  claim if succeeds { 0 <= result.value < full_turn(exposures.size) }
  claim if succeeds { decode_burst(first, second, thresholds) returns result }
  claim if fails refusal { decode_burst(first, second, thresholds) fails refusal }

  var kept = [second_look; max_wheels]
  for wheel, exposure in exposures {
    invariant every lower in 0..wheel { kept[lower] == first[lower] }

    kept[wheel] = leave_out(left_out, wheel, exposure)
  }

  prove kept[..exposures.size] == first
  decode_burst(kept[..exposures.size], leave_out(left_out, 0, second_look), thresholds)
}

pub spec fn Account.is_within_reach(self, value: Int) -> Bool {
  turn = full_turn(@tally.wheels)
  @counts_to(value) <= min(@allowed + 3, turn / 2) or @counts_to(value) == turn - 1
}

// The values that the tally would accept, which start one count back.
internal fn Account.reach(self) -> Run { Run { first: @tally.billed_to - 1, size: @limit() + 2 } }

internal fn Account.limit(self) -> Size { min(@allowed + margin, half_turn(@tally.wheels)) }
