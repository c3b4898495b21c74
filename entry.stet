// An entry bills a value that someone read by eye, for when visits keep failing.

part of account

// Why a value that was read by eye is refused.
pub type EntryError =
  | negative         // One of the two numbers is.
  | no_wheels_left   // It leaves off every wheel, or more.
  | too_many_digits  // The remaining wheels can't show them.
  | half_a_turn      // It would add that much or more, as one that's behind the last bill would.

pub EntryError is Shown {
  fn text(self) -> Text {
    match self {
      :negative => "an entry can't have a negative number"
      :no_wheels_left => "an entry can't leave off every wheel"
      :too_many_digits => "the remaining wheels can't show those digits"
      :half_a_turn => "the entry is behind the last billed value, or half a turn or more ahead"
    }
  }
}

// Records a value that was read by eye, and returns the counts that it added. The lowest `left_off`
// wheels weren't written down, and count as 0.
//
// The allowances don't limit it, but it has to add less than half a turn.
pub fn Account.enter(edit self, digits: Int, left_off: Int = 0) -> Int fails EntryError
    uses nothing {
  spec before = old self
  spec wheels = before.tally.wheels
  spec counts = 10.pow(wheels)

  claim if digits < 0 or left_off < 0 {
    fails :negative
  } else if left_off >= wheels {
    fails :no_wheels_left
  } else if digits * 10.pow(left_off) >= counts {
    fails :too_many_digits
  } else {
    entered = digits * 10.pow(left_off)
    passed = before.counts_to(entered)
    most_passed = passed + 10.pow(left_off) - 1
    if most_passed >= counts - 1 {
      succeeds and result == 0 and @tally.billed_to == before.tally.billed_to
    } else if passed >= counts / 2 {
      fails :half_a_turn
    } else {
      succeeds and result == passed and @tally.billed_to == entered
    }
  }

  claim if succeeds { result < counts / 2 and @allowed == 10.pow(left_off) - 1 }
  claim if fails { identical(self, before) }
  claim if succeeds { @tally.total == before.tally.total + result }
  claim @tally.wheels == wheels and @aside == before.aside

  if digits < 0 or left_off < 0 { fail :negative }
  if left_off >= @tally.wheels { fail :no_wheels_left }
  if digits >= full_turn(@tally.wheels - left_off) { fail :too_many_digits }

  step = 10.pow(left_off)
  value = digits * step
  hidden = step - 1

  // Leaving wheels off can put the value behind the last billed one when the dial isn't. So the
  // tally's rule that one count back adds nothing applies to the most that the dial could have
  // shown.
  behind = (@tally.billed_to - value).floor_mod(full_turn(@tally.wheels))
  added = if behind <= hidden + 1 {
    0
  } else {
    @tally.record(value, limit: half_turn(@tally.wheels) - 1) catch _ { fail :half_a_turn }
  }

  @allowed = hidden
  added
}
