// An account that's saved as plain numbers, and opened again.

import meterwheels { Account, OutOfRange, SavedAccount }
import ./homes { after_a_repair, fresh }

// Firmware keeps these numbers, so their meaning mustn't change.
test "an account is saved as plain numbers" {
  expect Account(6, 0).saved() == fresh
  expect after_a_repair().account.saved()
    == SavedAccount { ..fresh, billed_to: 3100, allowed: 1000, missed_slot: 1 << 23 }
}

test "an account with the largest saved numbers opens again" {
  saved = SavedAccount {
    wheels: 9,
    billed_to: 999_999_999,
    total: 1 << 56,
    allowed: 500_000_000,
    missed_slot: 1 << 62,
    missed_disk: (1 << 62) - 1,
  }

  expect Account.from_saved(saved).saved() == saved
}

test "a save with a number out of range is refused" {
  expect Account.from_saved(SavedAccount { ..fresh, wheels: each(0, 10) }) fails :wheels
  for billed_to in [-1, 1_000_000] {
    expect Account.from_saved(SavedAccount { ..fresh, billed_to }) fails :billed_to
  }

  for total in [-1, (1 << 56) + 1] {
    expect Account.from_saved(SavedAccount { ..fresh, total }) fails :total
  }

  for allowed in [-1, 500_001] {
    expect Account.from_saved(SavedAccount { ..fresh, allowed }) fails :allowed
  }
}

test "a save is refused for a sensor that the meter lacks, or that missed both a slot and disk" {
  (missed_slot, missed_disk) = each((u64(1) << 42, u64(0)), (0, 1 << 42), (1 << 63, 0), (4, 4))
  expect Account.from_saved(SavedAccount { ..fresh, missed_slot, missed_disk }) fails :sensors
}

expect "{OutOfRange.total}" == "a saved account can't have that value for total"
