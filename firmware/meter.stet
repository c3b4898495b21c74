// The driver as a library for firmware that has no C library. The C side provides the Optics port.
import meterwheels { Account, EntryError, OutOfRange, SavedAccount }

// Returns the value on a six-wheel meter, or none if the read is refused.
export fn read_value() -> Int? {
  meterwheels.read(6).value catch _ { none }
}

// Visits the meter of a saved account, and saves it again. Returns the counts that were added, or
// none if the visit failed, which changes the account too.
export fn visit(edit saved: SavedAccount, allowance: Size) -> Int? fails OutOfRange {
  var account = Account.from_saved(saved)
  added: Int? = account.visit(allowance).added catch _ { none }
  saved = account.saved()
  added
}

// Enters a value that was read by eye in a saved account, and saves it again. Returns the counts
// that were added.
export fn enter(edit saved: SavedAccount, digits: Int, left_off: Int) -> Int
    fails OutOfRange | EntryError {
  var account = Account.from_saved(saved)
  added = account.enter(digits, left_off)
  saved = account.saved()
  added
}
