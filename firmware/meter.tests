import meterwheels { Optics }
import meterwheels/simulator { Meter }

test "read_value gives the meter's value" with Optics = Meter(6, 123_456_00) {
  expect read_value() == 123_456
}

test "read_value gives none for a refusal" with Optics = Meter(5, 0) { expect read_value() is none }

test "a saved account keeps what a refused visit learned" with Optics = Meter(6, 3254_00) {
  Optics.faults[(3, 2)] = :dead_lamp
  var saved = Account(6, 3100).saved()
  expect visit(edit saved, 1000) is none
  expect visit(edit saved, 0) == 154 and saved.total == 154
}

test "numbers out of range make no visit" with Optics = Meter(6, 0) {
  var saved = SavedAccount { ..Account(6, 0).saved(), wheels: 0 }
  expect visit(edit saved, 1000) fails :wheels
  expect Optics.power_on never called
}

test "an entry is saved, with no samples and the power off" with Optics = Meter(6, 23_254_00) {
  var saved = Account(6, 3100).saved()
  expect enter(edit saved, 232, 2) == 20_100
  expect saved.billed_to == 23_200 and saved.total == 20_100 and saved.allowed == 99
  expect Optics.sample never called and Optics.power_on never called
}

test "a refused entry gives its reason, and leaves the saved numbers alone" {
  var saved = Account(6, 3100).saved()
  expect enter(edit saved, 0, 6) fails EntryError(:no_wheels_left)
  expect saved == Account(6, 3100).saved()
}
