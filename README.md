# meterwheels

This driver reads a water meter's number wheels through their slotted disks, so that a resident is
billed for the water that really passed. It compares each sensor's lit and dark levels, and finds
the combination of wheel positions that the carry gears allow. So a meter that's halfway from 1999
to 2000 never reads as 2999 or 1000. If distant readings match equally well, it bills none of them,
and names the sensors that a technician should look at.

## Billing a meter
Open an `Account` for each meter, and call `visit` whenever you want it read. A visit reads the
wheels in one burst of power, and adds the water that has passed to the account's total. You give it
an *allowance*, which is the most counts that can have passed since the visit before. All values are
in counts of the lowest wheel, which is wheel 0.

Add the driver to your program with `stet add PATH/TO/THIS/FOLDER park/meterwheels`. This example
makes three visits to a simulated meter, one of whose lamps dies after the first.

```stet
import park/meterwheels { Account, Optics, SavedAccount }
import park/meterwheels/simulator { Meter }

fn bill(edit saved: SavedAccount) {
  var account = Account.from_saved(saved)
  outcome = {
    visit = account.visit(allowance: 1_000)
    "{visit.reading.value.zero_pad(6)} adds {visit.added}"
  } catch error {
    "not billed: {error}"
  }

  saved = account.saved()  // A visit that fails changes the account too.
  Console.print("{outcome}\n  total: {saved.total}, set aside: {account.set_aside()}")
}

fn main() {
  var saved = Account(6, billed_to: 3_000).saved()

  // The simulator's water is in hundredths of a count.
  var meter = Meter(6, water: 3_100_00)
  for _ in 0..3 {
    with Optics = edit meter { bill(edit saved) }
    meter.faults[(3, 2)] = :dead_lamp
    meter.water += 154_00
  }
}
```
```text
003100 adds 100
  total: 100, set aside: none
not billed: distant readings fit equally well (suspects: wheel 3 sensor 1, wheel 3 sensor 2)
  total: 100, set aside: wheel 3 sensor 2
003408 adds 308
  total: 408, set aside: wheel 3 sensor 2
```

Without that lamp, the thousands wheel's 3 looks as much like a 6, so the second visit bills
nothing. But the allowance rules out the 6, which shows which sensor is bad. The account sets that
one aside, and the third visit bills all of the water.

For a real meter, provide the `Optics` port in place of the simulator. It switches the power and
each wheel's lamps, and samples the sensors. Its operations can block but not wait, so let a lamp
settle with `Timer.block_core`. Read [Limits](#limits) before you bill anyone.

| Name | What it does |
|-|-|
| `Account(wheels, billed_to, total)` | It opens an account for a meter of one to nine wheels, with no sensors set aside. |
| `visit(allowance, thresholds)` | It returns the reading and the counts added, or fails with a `Refusal` or a `TallyError`. Readings and refusals both name their suspects. |
| `enter(digits, left_off)` | It records a value that was read by eye, and returns the counts added, or fails with an `EntryError`. |
| `tally` | It holds the total, and the value that was last billed. |
| `set_aside()`, `take_all_back()` | The first gives the sensors that visits leave out, and name as suspects. The second counts them all again, as after a repair. |
| `saved()`, `Account.from_saved(saved)` | They save an account as six integers, and open it again. Numbers out of range fail with `OutOfRange`. |
| `Thresholds` | These are the levels that mean a slot, solid disk and saturation. The defaults suit a 12-bit converter. |
| `simulator.Meter` | This is a meter with play in its gears, stray light, noise and faults. |

### What a visit does
A visit only bills a value that fits and is within reach.
- A value *fits* if the gears allow it with no sensor contradicted in the burst's first look at each
  wheel, leaving out those that are already set aside. A reading that doesn't fit is refused as
  `contradicted`, with its suspects, whether or not it's within reach.
- A value is *within reach* if it's no further on from the last one than the visit's limit, or is
  one count back, which adds nothing. Any other fails as `over_limit`. The limit is three more than
  the sum of the allowances since the last accepted value, its own included, but never over half a
  turn of the register.

A visit can also learn, whether or not it bills. If no value fits, and just one sensor stops a value
within reach from fitting, it sets that sensor aside. It takes it back once it sees what it missed.
What's learned counts from the next visit, so a second one can often bill at once.

Wheels are sampled in turn, so running water can move a carry on between one wheel and the next. A
burst therefore ends with a second look at the lowest wheel, and is refused as `moving` if that
moved, unless it stayed well clear of a carry. NOTES.md has the exact rules for learning and for
movement.

### Entries
When visits keep failing, someone can read the dial, and you can enter what they wrote down.

```stet
import park/meterwheels { Account, Optics }
import park/meterwheels/simulator { Meter }

fn main() {
  // A pipe burst, and the dial shows 023,254. The reader left off the last two wheels.
  var account = Account(6, billed_to: 3_100)
  Console.print("the entry adds {account.enter(232, left_off: 2)}")

  visit = with Optics = Meter(6, water: 23_400_00) { account.visit(allowance: 1_000) }
  Console.print("the next visit adds {visit.added}")
}
```
```text
the entry adds 20100
the next visit adds 200
```

Wheels that are left off count as 0, and none are unless you say so. An entry adds the counts from
the last billed value up to the entered one, across a rollover too, whatever the allowances. But if
the dial could have shown the last billed value, or one count less, the entry adds nothing and that
value stays. So after 023,254 was billed, 232 with two left off adds 0. Either way, the sum of the
allowances starts again at the most that the wheels left off could hide, which is 99 here.

| `EntryError` | An entry is refused, and changes nothing, if |
|-|-|
| `negative` | either number is negative. |
| `no_wheels_left` | it leaves off every wheel, or more. |
| `too_many_digits` | the remaining wheels can't show the digits. |
| `half_a_turn` | it would add half a turn or more, as one that's behind the last billed value would. |

### Reading without an account
An account is built from these calls. They set no sensors aside, and **a tally will bill a reading
that a visit refuses,** so bill through an account if you can. demo/main.stet uses `read` and a
tally to take a meter through a rollover and two faults.

| Name | What it does |
|-|-|
| `read(wheels, thresholds)` | It makes one burst, and returns the value that *matches best*, which contradicts the fewest sensors but needn't fit. It fails with a `Refusal`. |
| `decode(exposures, thresholds)` | It does the same for one look at each wheel that you sampled yourself. |
| `Tally.record(value, limit)` | It adds the water since the last value, taking a lower one for a rollover, and returns how much that was. It fails if that's over the limit, which is half a turn by default, and never more than three counts short of a whole one. |

### Firmware
`read` and accounts build into firmware that has no C library. firmware/meter.stet is a model for
your own. It exports a function that reads, and two that open a saved account, make a visit or an
entry, and save it again.

```sh
stet build --lib c --freestanding firmware/meter.stet -o tmp/firmware
cc -O2 -ffreestanding -c tmp/firmware/meter_rt.c -o tmp/firmware/meter_rt.o
```

Link your firmware with meter_rt.o and libmeter.a, and define the five `meter_Optics_` functions
that meter.h declares. Those files need nothing else but `memset`, `memmove` and `memcmp`. To ship
it, write `release` in place of `build`.

On one desktop core, decoding nine wheels takes 0.4 to 2.5 µs. Once the power is off, a visit works
for about 10 µs, or 160 µs when it has to try leaving out each sensor. To time the decoding, run
`stet build bench/main.stet -o tmp/bench && tmp/bench`.

## What's proved
These hold for one to nine wheels and any thresholds, and proved.stet states the main ones.

Every rule about a *meter* assumes the one in mechanism.stet, and no proof can show that your
hardware is like it. Each wheel has seven lamps and sensors, beams a twentieth of a digit wide, and
the disk in disk.stet. It moves only while the one below goes from 9 to 0, up to a fifth of a digit
ahead of that wheel or behind it, and that play can add up. It has one position during its own three
samples. A sensor is *healthy* if it's past the threshold whenever a slot or solid disk fills its
beam, in stray light that holds still and leaves room for the lamp. "One bad sensor" means one on
the whole meter, where a sensor counts as bad while it's set aside. A meter that's between two
values is within reach if both are.

**Visits**
- A visit makes one burst, and reads as `read` would if the sensors that are set aside were
  saturated. It accepts just the readings that fit and are within reach, and adds the counts up to
  them. One that fails bills nothing, and keeps its allowance for the next, up to half a turn in
  all.
- It sets sensors aside and takes them back just as NOTES.md says, and `take_all_back` changes
  nothing else.
- If a still meter is within reach, with healthy sensors and none set aside, the visit is accepted,
  provided that every sample is answered.
- If a still meter is within reach, with at most one bad sensor besides those set aside, a visit
  sets no healthy sensor aside.
- A saved account opens again just as it was, while its total is no more than 2^56.

**Readings**
- A still meter with healthy sensors is always read, as the value just before or just after its
  lowest wheel's position. That covers every point of a carry or a rollover, and any mix of play.
- With one bad sensor, or any number that are all set aside, a still meter is refused, or read
  within one count of the last value that the lowest wheel reached. So 125.85 reads as 124, 125 or
  126. If the one bad sensor gives no clear verdict, as when it's saturated, it isn't refused.
- With healthy sensors, and water running steadily forward at up to eight counts in a burst, a meter
  is refused, or read as the value just before or just after where its lowest wheel was first seen.
  This assumes that the looks are evenly spaced, and that each gear's play holds for the burst.
- For any levels, `decode` gives the value that matches best, or the earlier of two neighbors that
  tie. It refuses just when values more than a count apart tie, or a wheel has no sensor that's
  clearly lit or none that's clearly dark. `read` gives the same answer, except that it refuses as
  `moving` just when NOTES.md says, and may refuse a reading that doesn't fit as `ambiguous`.
- A sensor only counts as seeing a slot, or solid disk, if that holds by your thresholds against
  both dark samples, and the stray light held still and left room for the lamp.

**Entries**
- An entry is refused, adds counts and starts the allowances again just as "Entries" says. It adds
  just what it returns, uses no port, and never changes which sensors are set aside.
- Whatever is entered, a meter that's still somewhere in the water that this entry billed is more
  than half a turn on, where no allowance reaches.
- An entry of the meter's true value never bills past it, however many wheels are left off, provided
  that what's entered is no more than half a turn behind what's been billed. If the meter isn't
  behind at all, and what's entered is less than half a turn on, what stays unbilled is no more than
  the wheels left off could hide, and the next visit allows for it.

**Tallies**
- A tally adds exactly the water between two values, across a rollover too, if that's within the
  limit. It rejects a value that's further on, and then changes nothing. The exception is a turn
  less one count, which it takes for a step back.
- The total never goes down, and a value one or two counts behind adds nothing. Nor does one that's
  further behind, unless it could be a rollover within the limit. Apart from that, the total follows
  the furthest accepted reading, so errors don't add up.
- Whatever the limit, a tally that starts right never gets more than a count ahead of the water,
  even with one bad sensor, which may be a different one at each read. This assumes that the meter
  stands still during each read, and doesn't run backward.

**Power and panics**
- Unless it's cut short, a burst switches the power on once and off once. In between, it samples
  each wheel dark, lit and dark, and then the lowest again. It lights one wheel at a time, and
  leaves none lit, even if a sample fails. A failed sample never leads to a reading.
- No levels or numbers make `decode`, `read` or `from_saved` panic, nor a visit or an entry while
  the total is no more than 2^62. `decode` always ends, and never uses the heap.

## What's only tested
- The right sensors are named as suspects. On a still meter, healthy sensors give none, and with one
  bad sensor a refusal names it. That's tried on six kinds of fault, and the search is compared with
  a plain version that tries every combination.
- The total doesn't fall behind the water. Through many rollovers, it stays within a count with one
  bad sensor, even one that comes and goes. It's exact again once the sensor is mended and the meter
  has moved on to a whole count.
- An account keeps billing. In 160 simulated half-years of daily visits, one dead lamp leaves no
  meter unbilled for a month. Accounts are also compared with a plain version of their rules.
- A healthy meter is read, and not refused, while its water runs slowly or well clear of a carry.
- Steady water, forward or backward, doesn't get a healthy meter's sensors set aside at up to nine
  counts between the two looks. Nor does it at up to thirty, unless that's within a count of some
  whole turns of the lowest wheel.
- The simulator is a meter of the kind that the proofs assume.
- Each saved number is refused when it's out of range, and refusals and errors have the right words.
- `read`, visits and entries build into firmware, and this page's examples print what it shows.
  `stet test --scripts` checks both.

`decode`'s number of wheels, `Thresholds`' order and the size of a tally's total are checked at run
time, as are the simulator's sums.

## Limits
### A wrong value can be billed
**A visit bills any value that fits, right or wrong.** Its limit only delays such a bill, since each
visit that fails widens it. These can give a wrong reading:
- **Two bad sensors** can, on one wheel, or on different wheels during a carry. If the first
  example's meter lost sensor 1's lamp too, 003,254 would read as 006,254. With two dead lamps on
  one of six wheels, about 3% of positions are misread, and half of those name no suspect.
- **A sensor that's set aside counts as bad,** even if it's been mended. It uses up the margin for
  one bad sensor, so another can give a wrong reading, and so can running water near a carry.
- **Nothing is proved about accuracy if a sensor is bad while the water runs.** Even water that's
  too slow to count as movement uses up that margin, and one bad sensor on any wheel can then
  misread a carry by ten counts or more. With worn gears and a dead lamp on the lowest wheel,
  023,996 can be billed as 024,996.
- **Movement that isn't seen** can misread a carry by a thousand counts or more, even with healthy
  sensors and no suspects. `decode` sees none at all. A burst only compares two looks at one wheel,
  so it can be fooled by:
  - nearly a whole turn of the lowest wheel, or more, which can look like standing still or like a
    step from 1 to 7
  - uneven or backward flow, such as a surge between two wheels' samples, or one that runs back
    before the second look
  - a sensor on the lowest wheel that's bad or set aside, and hides the movement.
- **An uneven flash of light** during a lit sample can misread a still, healthy meter by thousands.

### The wrong sensor can be blamed
- A healthy sensor can be set aside by unseen movement or a flash, even on a meter with no bad one,
  and by two sensors that go bad together. One bad sensor is enough while the water runs unseen, or
  the meter is out of reach, whether it's ahead or ran backward. If the same levels come again, the
  wrong value can then fit, and be billed.
- A mended sensor stays aside until its wheel shows it what it missed, which on a high wheel can
  take years, and an entry takes none back. So **call `take_all_back` after a repair,** or if you
  suspect that a healthy sensor was blamed.
- A fault that passes for the next sector of the disk can't be seen, and may leave a healthy sensor
  on a slot's edge named in its place. Healthy sensors can also be named along with a bad one.

### Bills can be held up
- A dead lamp or a light leak has a read refused in about a fifth of a six-wheel meter's positions,
  and an inverted sensor in about two fifths. Several sensors that are set aside on one wheel can
  have it refused at some digits.
- **A bad sensor that can't be singled out holds up bills** for as long as it's contradicted, even
  if `read` would have been right. That can last until its wheel turns, so you may need an entry.
  - Its fault may have more than one explanation. With an allowance of 4,000, the first example's
    meter could as well be at 006,254 with sensor 1 bad. Each refusal widens the reach, and so do an
    entry's wheels left off until a visit is accepted. So visit often, and keep allowances no larger
    than you need.
  - Nor is it singled out while another sensor is contradicted too, the meter stands on a value that
    ends in 8, 9 or 0, or the lowest wheel moves at every visit.
- While the water runs, some reads are refused that would have been right. So is one of a still
  meter, if a bad sensor on the lowest wheel flips between the looks along with one on an edge. That
  refusal names no suspect. Rarely, one bad sensor during a carry looks just like creeping water,
  and `read` refuses what `decode` would have read right.
- A sensor that's only sometimes bad can put a reading two counts behind the last, which fails as
  `over_limit`.
- More water than the allowance fails as `over_limit` until the allowances catch up, or you make an
  entry. Past half a turn they never catch up, so enter that water in steps of less than half a
  turn. With a tally alone, the limit runs from the last value that was accepted, so raise it
  yourself after `record` fails, or later readings fail too.
- **The first visit after a late entry needs an allowance that runs from when the dial was read,**
  since the entry drops the allowances of the visits in between.
- Water that an entry's wheels left off hide isn't billed until a later visit or entry shows it.

### Only the register is seen
- **Whole turns since the last accepted value go unbilled, with no error,** by a visit, an entry or
  a tally. So don't let failures go on until the register comes round. An entry also misses so
  nearly a turn that the dial looks as if it hasn't moved, which with five of six wheels left off
  can be as little as 900,000 counts.
- A meter that runs back more than two counts is billed as a rollover if the limit reaches round to
  it. So **keep a tally's limit well short of a whole turn.**

### Entries and saves are believed
- **An entry believes any value that's less than half a turn on, and can't be undone.** A slip of
  the pen that's too high is billed, and so is a value that's over half a turn behind, which looks
  like a rollover. Forgetting `left_off` can do that: after 923,254, an entry of 9233 adds 85,979.
  So **check what it returns before you save the account.**
- After a value that's too high, visits and true entries fail until the meter catches up. But if the
  account gets half a turn or more ahead of the meter, as two wrong entries can put it, the meter
  looks as if it has rolled over, and a visit bills more.
- Nothing checks that a person read the half-turned digits right. With worn gears, a meter at
  024,000 can look like 023,000.
- **A damaged save is believed if its numbers are in range,** so firmware should keep a checksum.

### A panic leaves the power on
If your `Optics` panics, or a limit stops the job, the burst is cut short with the power and perhaps
a wheel's lamps still on. If your program carries on after that, hold a value whose `cleanup`
switches everything off, as tests/stopping.tests does.
