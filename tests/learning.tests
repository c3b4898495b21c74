// When a visit sets a sensor aside, and when it takes one back.

import meterwheels { Account, Optics, Refusal, SavedAccount, read }
import meterwheels/simulator { Fault }
import ./homes { after_a_repair, fresh, opened_at, three_or_six, with_a_dead_lamp }

test "a refused read bills nothing, but sets aside the sensor that it shows to be bad" {
  var home = with_a_dead_lamp()
  expect home.visit_at(3254) == three_or_six
  expect home.account.tally.total == 0 and home.set_aside() == [(3, 2)]
  home.account = Account.from_saved(home.account.saved())
  expect home.visit_at(3400, allowance: 0) == "adds 300 [(3, 2)]"
  with Optics = edit home.meter { expect read(6) fails Refusal { reason: :ambiguous, .. } }
}

test "nothing is set aside near a carry" {
  var home = with_a_dead_lamp()
  expect home.visit_at(each(3258, 3259, 3260)) == three_or_six and home.set_aside() == []
  expect home.visit_at(each(3261, 3264, 3267)) == three_or_six and home.set_aside() == [(3, 2)]
}

test "nothing is set aside if two sensors would each explain a value within reach" {
  (allowance, set_aside) = each((4000, 0), (3151, 0), (3150, 1))
  var home = with_a_dead_lamp()
  expect home.visit_at(3254, allowance) == three_or_six and home.set_aside().size == set_aside
}

test "nothing is set aside if a value that's out of reach fits" {
  var home = opened_at(3100)
  home.meter.faults[(3, 1)] = :dead_lamp
  home.meter.faults[(3, 2)] = :dead_lamp
  expect home.visit_at(3254) == "over_limit(3154)" and home.set_aside() == []
}

test "nothing is set aside if the read is refused as moving" {
  var home = with_a_dead_lamp()
  expect home.visit_from(3257_00, flow: 20) == "moving []" and home.set_aside() == []
}

test "nothing is set aside if water runs backward through a carry, though the read lets that off" {
  var home = opened_at(23_900)
  expect home.visit_from(24_001_20, flow: -20, allowance: 2000).starts_with("ambiguous ")
  expect home.set_aside() == []
}

test "nothing is set aside while water runs well clear of a carry, though a visit can bill" {
  var home = opened_at(3100)
  expect home.visit_from(3252_00, flow: 10) == "adds 152 []"

  home = with_a_dead_lamp()
  expect home.visit_from(3252_00, flow: 10) == three_or_six and home.set_aside() == []
  expect home.visit_at(3255) == three_or_six and home.set_aside() == [(3, 2)]
}

test "a sensor that's set aside doesn't count toward the movement that stops a visit learning" {
  // At this flow, wheel 0's sensors 0 and 6 both change between the looks.
  var home = with_a_dead_lamp()
  expect home.visit_from(3254_00, flow: 3) == three_or_six and home.set_aside() == []

  home.account = Account.from_saved(SavedAccount { ..fresh, billed_to: 3100, missed_slot: 1 })
  expect home.visit_from(3254_00, flow: 3) == "ambiguous [(0, 0), (3, 1), (3, 2)]"
  expect home.set_aside() == [(0, 0), (3, 2)]
}

test "lamps that die one after the other are both set aside" {
  var home = opened_at(1100)
  home.meter.faults[(3, 1)] = :dead_lamp
  expect home.visit_at(1254) == "contradicted [(3, 1)]" and home.set_aside() == [(3, 1)]
  expect home.visit_at(1254, allowance: 0) == "adds 154 [(3, 1)]"
  home.meter.faults[(3, 2)] = :dead_lamp
  expect home.visit_at(2254) == "contradicted [(3, 1), (3, 2)]"
  expect home.set_aside() == [(3, 1), (3, 2)]
  expect home.visit_at(2254, allowance: 0) == "adds 1000 [(3, 1), (3, 2)]"
  expect home.visit_at(3254) == three_or_six
  alone = with Optics = edit home.meter { read(6) }
  expect alone.value == 6254 and alone.suspects.is_empty()
  expect home.visit_at(4254) == "adds 2000 [(3, 1), (3, 2)]" and home.account.tally.total == 3154
}

test "a sensor is taken back once it sees the slot that it missed" {
  var home = after_a_repair()
  expect home.visit_at(4504) == "adds 1404 [(3, 2)]" and home.set_aside() == [(3, 2)]
  expect home.visit_at(5504) == "adds 1000 [(3, 2)]" and home.set_aside() == []
  expect home.visit_at(5600) == "adds 96 []"
}

test "a sensor is taken back once it sees the solid disk that it missed" {
  var home = opened_at(4100)
  home.meter.faults[(3, 3)] = :light_leak
  expect home.visit_at(4254) == "contradicted [(3, 3)]" and home.set_aside() == [(3, 3)]
  expect home.visit_at(4254, allowance: 0) == "adds 154 [(3, 3)]"
  home.meter.faults.clear()
  expect home.visit_at(5254) == "adds 1000 [(3, 3)]" and home.set_aside() == []
}

test "a visit that's refused can take two sensors back at once" {
  var home = opened_at(2254)
  both: u64 = (1 << (7 * 3 + 1)) | (1 << (7 * 3 + 2))
  home.account = Account.from_saved(SavedAccount { ..home.account.saved(), missed_slot: both })
  expect home.visit_at(3254) == three_or_six and home.set_aside() == []
  expect home.visit_at(3254, allowance: 0) == "adds 1000 []"
}

test "a sensor isn't taken back if it's half lit, or sees a slot that isn't there" {
  (fault, value) = each((Fault.weak_lamp, 5504), (Fault.light_leak, 4504))
  var home = after_a_repair()
  home.meter.faults[(3, 2)] = fault
  expect home.visit_at(value, allowance: 2000) == "adds {value - 3100} [(3, 2)]"
  expect home.set_aside() == [(3, 2)]
}

test "a sensor isn't taken back if the value that fits is out of reach" {
  var home = after_a_repair()
  expect home.visit_at(5504) == "over_limit(2404)" and home.set_aside() == [(3, 2)]
}

test "a sensor isn't taken back while the lowest wheel moves" {
  var home = after_a_repair()
  expect home.visit_from(5502_00, flow: 10, allowance: 2000) == "adds 2402 [(3, 2)]"
  expect home.set_aside() == [(3, 2)]
  expect home.visit_at(5505) == "adds 3 [(3, 2)]" and home.set_aside() == []
}

test "taking every sensor back by hand changes nothing else" {
  var home = after_a_repair()
  home.account.take_all_back()
  expect home.set_aside() == [] and home.visit_at(4504) == "adds 1404 []"
}
