# meterwheels

A driver that reads a water meter's number wheels through their slotted disks. It compares each
sensor's lit and dark levels, finds the combination of wheel positions that the carry gears allow,
and returns a reading with any suspect sensors. So a meter that's halfway from 1999 to 2000 never
reads as 2999 or 1000. If distant readings fit equally well, it refuses to give one.

Add it to a program with `stet add PATH/TO/THIS/FOLDER park/meterwheels`.

```stet
import park/meterwheels { Optics, Tally }
import park/meterwheels/simulator { Meter }

fn main() {
  // Six wheels, last billed at 999,990, that are now halfway from 999,999 to 000,000.
  var meter = Meter(6, water: 999_999_50), tally = Tally(6, billed_to: 999_990)
  for _ in 0..2 {
    reading = (with Optics = edit meter { meterwheels.read(6) }) catch refusal {
      Console.print("not billed: {refusal}")
      continue
    }

    gallons = tally.record(reading.value)
    Console.print("{reading.value.zero_pad(6)} adds {gallons}, suspects: {reading.suspects}")
    meter.water += 25_00
  }
}
```
```text
999999 adds 9, suspects: none
000024 adds 25, suspects: none
```

| Name | What it does |
|-|-|
| `Optics` | The port that you provide for real hardware: power, each wheel's lamps, and its sensors' levels. |
| `read(wheels, thresholds)` | Reads one to nine wheels in one burst of power. It returns a `Reading`, or fails with a `Refusal`, and both name the suspects. |
| `decode(exposures, thresholds)` | Does the same with levels that you sampled yourself. |
| `Thresholds` | The levels that mean a slot, solid disk and saturation. The defaults suit a 12-bit converter. |
| `Tally.record(value, limit)` | Adds the water that passed since the last reading, and returns it. It fails if that's over the limit, which is half a turn of the register by default. |
| `simulator.Meter` | A meter with play in its gears, stray light, noise and faults. |

Wheel 0 is the lowest, and values are in counts of that wheel. demo/main.stet takes a meter through
a rollover and two faults.

## The meter that it expects
Each wheel has seven lamps and sensors, and the disk in disk.stet, which has four sectors to a
digit. A wheel moves only while the one below it goes from 9 to 0, and may be up to a fifth of a
digit ahead of that wheel or behind it. That play can add up from one wheel to the next. Wheels are
sampled in turn, so any movement between one wheel's samples and the next's counts as play.

## What's proved
- A read switches the power on once and off once, and only samples or lights a wheel in between. It
  takes at most three times as many samples as there are wheels, lights one wheel at a time, and
  leaves none lit, even if a sample fails. A failed sample never leads to a reading.
- A tally adds exactly the water between two values, across a rollover too, provided that it's
  within the limit and at least two counts short of a whole turn. It never goes back, a value one
  count behind adds nothing, and a value that it rejects changes nothing.
- Neighboring sectors of the disk differ in one track, and all other pairs in at least two.
- Steady stray light doesn't change a sensor's verdict while it leaves room for the lamp. A sensor
  that's no brighter with its lamp on never gets the verdict that it faces a slot.
- Given the values that fit best, one is chosen only if the rest are equal to it or one count later.
  Finding those values, and noticing a tie in the upper wheels, is only tested.
- `decode` always ends, and never uses the heap.

## What's only tested
- The search gives the same answers and ties as a plain version that tries every combination.
- With healthy sensors, a reading is the value just before or just after the wheels' position, with
  no suspects. The tests step through carries of every length by hundredths of a digit.
- With one bad sensor, a read is refused or is within one count. A saturated sensor never causes a
  refusal. A dead lamp or a light leak causes one in about a fifth of a six-wheel meter's positions,
  and that sensor is then among the suspects.

Two bad sensors on a wheel can give a wrong reading, and so can two on different wheels during a
carry. A fault that passes for the next sector can't be seen, and may leave a healthy sensor on a
slot's edge named in its place. Indexes, sums and `decode`'s number of wheels are checked at run
time where they aren't proved.

## Speed
On one desktop core, decoding nine wheels takes about 0.4 µs, and 2.5 µs when most sensors are
fogged. The power to the optics is already off by then. To measure it, run
`stet build bench/main.stet -o tmp/bench && tmp/bench`.
