// A visit reads the meter once, learns which sensors to set aside, and bills the reading.

part of account

// With one bad sensor, two readings can be this much further apart than the water between them.
const margin = 3

// A visit's reading, and the counts that it added to the total.
pub data Visit { reading: Reading, added: Int }

// Reads the meter once, and records the reading unless a sensor contradicts it. The allowance is
// the most counts that can have passed since the visit before, whether or not that one failed.
//
// A visit that fails still changes the account, so save it after every one.
pub fn Account.visit(edit self, allowance: Size, thresholds: Thresholds = Thresholds {}) -> Visit
    fails Refusal | TallyError uses Optics {
  spec sum = min(old @allowed + allowance, full_turn(old @tally.wheels) / 2)

  // One burst is all that it does with the hardware.
  claim burst.calls.size == 1 and burst(old @tally.wheels) called
  claim never uses Optics except [burst]

  // If every sample is answered, it does what `settle` does with those levels and thresholds.
  claim before Account.settle(account, looks) {
    identical(account, Account { ..old self, allowed: sum })
      and looks.thresholds == thresholds
      and are_samples(Optics.sample.calls, looks.first() + [looks.second()])
  }

  claim every Account.settle(left, _) returned _ { identical(self, left) }
  claim every Account.settle(left, _) failed _ { identical(self, left) }
  claim if succeeds { Account.settle returned result }
  claim if fails error { Account.settle failed error or Optics.sample returned none }
  claim if Account.settle never called {
    fails and Optics.sample returned none and identical(@aside, old @aside)
  }

  // A visit that fails bills nothing, and its allowance is kept for the next.
  claim if fails { identical(@tally, old @tally) and @allowed == sum }
  claim if succeeds {
    @tally.total == old @tally.total + result.added and @allowed == 0
  }

  wheels = @tally.wheels
  @allowed = min(@allowed + allowance, half_turn(wheels))
  @settle(Looks { wheels, exposures: burst(wheels), thresholds })
}

// The rest of a visit, once its allowance is counted and the power is off.
internal fn Account.settle(edit self, looks: Looks) -> Visit fails Refusal | TallyError {
  require looks.wheels == @tally.wheels

  spec before = old self
  spec turn = full_turn(before.tally.wheels)
  spec left_out = before.aside.sensors()
  spec moved = two_sensors_flip(
    leave_out(left_out, 0, looks.first()[0]),
    leave_out(left_out, 0, looks.second()),
    looks.thresholds,
  )
  spec evidence = Evidence { looks, reach: before.reach() }
  spec learned = if moved { before.aside } else { before.aside.after(evidence) }

  claim if looks.without(left_out).decode() fails refusal {
    fails Refusal(given)
      and given == refusal
      and @aside == if refusal.reason == :ambiguous { learned } else { before.aside }
  }

  claim if looks.without(left_out).decode() returns reading {
    passed = before.counts_to(reading.value)
    @aside == learned
      and if misfit(looks.views_without(left_out), reading.value) > 0 {
        fails Refusal(given)
          and given == Refusal { reason: :contradicted, suspects: reading.suspects }
      } else if before.is_within_reach(reading.value) {
        succeeds and result == Visit { reading, added: if passed == turn - 1 { 0 } else { passed } }
      } else {
        fails TallyError(:over_limit(counts)) and counts == passed
      }
  }

  claim if fails {
    identical(@tally, before.tally) and @allowed == before.allowed
  }

  claim if succeeds {
    @tally.wheels == before.tally.wheels
      and @tally.total == before.tally.total + result.added
      and @tally.billed_to == (before.tally.billed_to + result.added) % turn
      and @allowed == 0
  }

  // The visit is judged without the sensors that were aside when it began. What it learns only
  // counts from the next one.
  kept = looks.without(@aside.sensors())
  finding = finding_in(kept)
  if can_learn(finding, kept) { @aside = @aside.after(Evidence { looks, reach: @reach() }) }

  match finding {
    :refused(refusal) => fail refusal
    :fits(reading) => {
      added = @tally.record(reading.value, @limit())
      @allowed = 0
      Visit { reading, added }
    }
  }
}

// What a visit's looks show. A refusal is kept as a value, since the visit may yet learn from it.
type Finding = fits(Reading) | refused(Refusal)

fn finding_in(looks: Looks) -> Finding {
  reading = looks.decode() catch refusal { return :refused(refusal) }
  if looks.is_fit(reading.value) { return :fits(reading) }
  :refused(Refusal { reason: :contradicted, suspects: reading.suspects })
}

fn can_learn(finding: Finding, looks: Looks) -> Bool {
  if finding is :refused(refusal) and refusal.reason is not :ambiguous | :contradicted {
    return false
  }

  // Even movement that a read lets off teaches nothing, since a wheel that went back through a
  // carry, or most of the way round, can look as if it stayed clear of one.
  not looks.lowest_wheel_moved()
}

pub spec fn Account.is_within_reach(self, value: Int) -> Bool {
  turn = full_turn(@tally.wheels)
  @counts_to(value) <= min(@allowed + 3, turn / 2) or @counts_to(value) == turn - 1
}

// The values that the tally would accept, which start one count back.
internal fn Account.reach(self) -> Run { Run { first: @tally.billed_to - 1, size: @limit() + 2 } }

internal fn Account.limit(self) -> Size { min(@allowed + margin, half_turn(@tally.wheels)) }
