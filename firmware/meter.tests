import meterwheels { Optics }
import meterwheels/simulator { Meter }

test "it gives the meter's value" with Optics = Meter(6, 123_456_00) {
  expect read_value() == 123_456
}

test "it gives none for a refusal" with Optics = Meter(5, 0) { expect read_value() is none }
