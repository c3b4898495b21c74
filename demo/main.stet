// Watches a simulated six-wheel meter with worn gears roll over, and then develop faults.
import meterwheels { Optics, Tally }
import meterwheels/simulator { Meter }

// One count of this meter's lowest wheel is a gallon.
fn visit(edit meter: Meter, edit tally: Tally, event: Str) {
  Console.print(event)
  reading = with Optics = edit meter { meterwheels.read(6) } catch refusal {
    Console.print("  not billed: {refusal}")
    return
  }

  gallons = tally.record(reading.value)
  Console.print("  reads {reading.value.zero_pad(6)}, adds {gallons}, suspects: {reading.suspects}")
}

fn main() {
  var meter = Meter(6, 999_980_00), tally = Tally(6, 999_980)
  meter.play = [-18; 9]

  meter.water = 999_999_50
  visit(edit meter, edit tally, "All six wheels are between 9 and 0.")

  meter.water = 1_000_000_00
  visit(edit meter, edit tally, "The lowest has reached 0, and the top one has barely left 9.")

  meter.water = 1_003_172_00
  meter.faults[(3, 3)] = :dead_lamp
  visit(edit meter, edit tally, "A lamp dies on the thousands wheel.")

  meter.faults.clear()
  meter.water = 1_003_250_00
  meter.faults[(3, 2)] = :dead_lamp
  visit(
    edit meter,
    edit tally,
    "It's replaced, but dirt makes that wheel's 3 look as much like a 6.",
  )

  meter.faults.clear()
  visit(edit meter, edit tally, "The wheel is cleaned.")
  Console.print("{tally.total} gallons were billed, and {meter.water / 100 - 999_980} passed.")
}
