// Times the decoding of the largest register, and counts how often one bad sensor costs a reading.
import meterwheels { Exposure, Optics }
import random
import extra/timing
import meterwheels/simulator { Fault, Meter }

fn exposures_of(take meter: Meter) -> List<Exposure> {
  with Optics = take meter {
    Optics.power_on()
    List.filled_by(9, wheel => {
      dark = Optics.sample(wheel) else panic("the meter has nine wheels")
      Optics.lamps_on(wheel)
      lit = Optics.sample(wheel) else panic("the meter has nine wheels")
      Optics.lamps_off(wheel)
      Exposure { dark_before: dark, lit, dark_after: dark }
    })
  }
}

// Only one track of each kind is clear, which leaves the most ties for the search to follow.
fn fogged() -> List<Exposure> {
  lit: [u16; 7] = [2000, 0, 1000, 1000, 1000, 1000, 1000]
  List.filled(9, Exposure { dark_before: [0; 7], lit, dark_after: [0; 7] })
}

fn value_of(exposures: [Exposure]) -> Int? {
  meterwheels.decode(exposures).value catch _ { none }
}

fn print_refusals(fault: Fault) {
  var rng = random.new(1), refused = 0
  for _ in 0..100_000 {
    var meter = Meter(6, rng.below(1_000_000_00))
    meter.faults[(rng.below(6), rng.below(7))] = fault
    _ = with Optics = take meter { meterwheels.read(6).value } catch _ {
      refused += 1
      continue
    }
  }

  Console.print("{fault}: {(F64(refused) / 1000.0).to_fixed(1)}% of reads are refused")
}

fn main() {
  var rng = random.new(1)
  anywhere = timing.inputs(List.filled_by(1000, _ => exposures_of(Meter(9, rng.below(10.pow(11))))))
  rolling = timing.inputs(List.filled_by(100, i => exposures_of(Meter(9, 10.pow(11) - i))))
  foggy = timing.inputs([fogged()])
  report = timing.run((edit bench) => {
    bench.time("anywhere", anywhere, exposures => value_of(exposures))
    bench.time("rolling over", rolling, exposures => value_of(exposures))
    bench.time("fogged", foggy, exposures => value_of(exposures))
  })

  Console.print(report.text())
  for fault in Fault.all { print_refusals(fault) }
}
