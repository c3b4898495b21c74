// An account that's saved as plain numbers, and opened again.

import meterwheels { Account, OutOfRange, SavedAccount }
import ./homes { after_a_repair, fresh, opened_at }

// Firmware keeps these numbers, so their meaning mustn't change.
test "an account is saved as plain numbers" {
  expect Account(6, 0).saved() == fresh
  expect after_a_repair().account.saved()
    == SavedAccount { ..fresh, billed_to: 3100, allowed: 1000, missed_slot: 1 << 23 }
}

test "an account with the largest saved numbers opens again" {
  saved = SavedAccount {
    wheels: 9,
    billed_to: 999_999_999,
    total: 1 << 56,
    allowed: 500_000_000,
    missed_slot: 1 << 62,
    missed_disk: (1 << 62) - 1,
  }

  expect Account.from_saved(saved).saved() == saved
}

test "the top sensor of the largest meter stays aside through a save and a rollover" {
  var home = opened_at(999_999_900, wheels: 9)
  home.meter.faults[(8, 6)] = :light_leak
  expect home.visit_at(999_999_954) == "ambiguous [(8, 0), (8, 6)]"

  saved = home.account.saved()
  expect saved.missed_disk == 1 << 62 and saved.missed_slot == 0
  home.account = Account.from_saved(saved)
  expect home.visit_at(54, allowance: 0) == "adds 154 [(8, 6)]"
}

test "a save with a number out of range is refused" {
  expect Account.from_saved(SavedAccount { ..fresh, wheels: each(0, 10) }) fails :wheels
  for billed_to in [-1, 1_000_000] {
    expect Account.from_saved(SavedAccount { ..fresh, billed_to }) fails :billed_to
  }

  for total in [-1, (1 << 56) + 1] {
    expect Account.from_saved(SavedAccount { ..fresh, total }) fails :total
  }

  for allowed in [-1, 500_001] {
    expect Account.from_saved(SavedAccount { ..fresh, allowed }) fails :allowed
  }
}

test "a save is refused for a sensor that the meter lacks, or that missed both a slot and disk" {
  (missed_slot, missed_disk) = each((u64(1) << 42, u64(0)), (0, 1 << 42), (1 << 63, 0), (4, 4))
  expect Account.from_saved(SavedAccount { ..fresh, missed_slot, missed_disk }) fails :sensors
}

expect "{OutOfRange.total}" == "a saved account can't have that value for total"
