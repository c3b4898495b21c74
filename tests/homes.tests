// A simulated meter with the account that follows it, for the tests of accounts to share.

import meterwheels { Account, Optics, Refusal, SavedAccount, TallyError }
import meterwheels/simulator { Fault, Meter }

pub data Home { meter: Meter, account: Account }

pub fn opened_at(value: Int, wheels: Int = 6) -> Home {
  Home { meter: Meter(wheels, value * 100), account: Account(wheels, value) }
}

// Visits a meter that has this value, and says how that went.
pub fn outcome_of(edit account: Account, value: Int, allowance: Size) -> Text uses Optics {
  visit = account.visit(allowance) catch error {
    return match error {
      Refusal(refusal) => "{refusal.reason} {refusal.suspects.list()}"
      TallyError(:over_limit(counts)) => "over_limit({counts})"
      TallyError(:off_register(_)) => panic("a reading is on the register")
    }
  }

  expect visit.reading.value == value
  "adds {visit.added} {visit.reading.suspects.list()}"
}

// The water and the flow are in hundredths of a count.
pub fn Home.visit_from(edit self, water: Int, flow: Int, allowance: Size = 1000) -> Text {
  @meter.water = water
  @meter.flow = flow
  with Optics = edit @meter { outcome_of(edit @account, water / 100, allowance) }
}

// Visits the meter while it stands still on a whole count.
pub fn Home.visit_at(edit self, value: Int, allowance: Size = 1000) -> Text {
  @visit_from(value * 100, flow: 0, allowance: allowance)
}

pub fn Home.set_aside(self) -> List<(Int, Int)> { @account.set_aside().list() }

// Without wheel 3's sensor 2, its 3 looks as much like a 6 whose sensor 1 is wrong.
pub fn with_a_dead_lamp() -> Home {
  var home = opened_at(3100)
  home.meter.faults[(3, 2)] = :dead_lamp
  home
}

pub const three_or_six = "ambiguous [(3, 1), (3, 2)]"

// Without wheel 3's sensor 1, its 1 still looks more like a 1 than any other digit.
pub fn with_an_outvoted(fault: Fault) -> Home {
  var home = opened_at(1100)
  home.meter.faults[(3, 1)] = fault
  home
}

// The lamp of `with_a_dead_lamp` has been set aside, and then mended.
pub fn after_a_repair() -> Home {
  var home = with_a_dead_lamp()
  expect home.visit_at(3254) == three_or_six
  home.meter.faults.clear()
  home
}

// A new account of six wheels, as it's saved.
pub const fresh = SavedAccount {
  wheels: 6,
  billed_to: 0,
  total: 0,
  allowed: 0,
  missed_slot: 0,
  missed_disk: 0,
}
