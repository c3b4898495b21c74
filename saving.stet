// Saves an account as plain numbers that firmware can keep, and opens it again.

part of account

// An account as plain numbers. In the last two, bit 7 * w + s is wheel w's sensor s.
pub data SavedAccount {
  wheels: Int,
  billed_to: Int,
  total: Int,
  allowed: Int,
  missed_slot: u64,  // The sensors that were set aside for missing a slot.
  missed_disk: u64,  // Those that were set aside for missing solid disk.
}

// Which of a saved account's numbers is out of range.
pub type OutOfRange = wheels | billed_to | total | allowed | sensors

pub OutOfRange is Shown {
  fn text(self) -> Text { "a saved account can't have that value for {@name}" }
}

pub fn Account.saved(self) -> SavedAccount {
  SavedAccount {
    wheels: @tally.wheels,
    billed_to: @tally.billed_to,
    total: @tally.total,
    allowed: @allowed,
    missed_slot: @aside.missed_slot.bits,
    missed_disk: @aside.missed_disk.bits,
  }
}

pub fn Account.from_saved(saved: SavedAccount) -> Account fails OutOfRange {
  claim if succeeds { result.saved() == saved }
  claim never panics

  wheels = WheelCount.of(saved.wheels) else fail :wheels
  total = Size.of(saved.total) else fail :total
  tally = Tally(wheels, saved.billed_to, total) catch _ { fail :billed_to }
  if not (0 <= saved.allowed <= half_turn(wheels)) { fail :allowed }
  aside = Aside {
    missed_slot: SensorSet.from_bits(saved.missed_slot),
    missed_disk: SensorSet.from_bits(saved.missed_disk),
  }

  if not aside.is_possible(wheels) { fail :sensors }
  Account { tally, allowed: saved.allowed, aside }
}
