# meterwheels

A driver that reads a water meter's number wheels through their slotted disks. It compares each
sensor's lit and dark levels, finds the combination of wheel positions that the carry gears allow,
and returns a reading with any suspect sensors. So a meter that's halfway from 1999 to 2000 never
reads as 2999 or 1000. If distant readings fit equally well, it refuses to give one.

Add it to a program with `stet add PATH/TO/THIS/FOLDER park/meterwheels`.

```stet
import park/meterwheels { Optics, Tally }
import park/meterwheels/simulator { Meter }

fn main() {
  // Six wheels, last billed at 999,990, that are now halfway from 999,999 to 000,000.
  var meter = Meter(6, water: 999_999_50), tally = Tally(6, billed_to: 999_990)
  for _ in 0..2 {
    reading = (with Optics = edit meter { meterwheels.read(6) }) catch refusal {
      Console.print("not billed: {refusal}")
      continue
    }

    gallons = tally.record(reading.value)
    Console.print("{reading.value.zero_pad(6)} adds {gallons}, suspects: {reading.suspects}")
    meter.water += 25_00
  }
}
```
```text
999999 adds 9, suspects: none
000024 adds 25, suspects: none
```

| Name | What it does |
|-|-|
| `Optics` | The port that you provide for real hardware: power, each wheel's lamps, and its sensors' levels. Its operations can block but not wait, so let a lamp settle with `Timer.block_core`. |
| `read(wheels, thresholds)` | Reads one to nine wheels in one burst of power. It returns a `Reading`, or fails with a `Refusal`, and both name the suspects. |
| `decode(exposures, thresholds)` | Reads levels that you sampled yourself. It has one look at each wheel, so it **can't see movement**. |
| `Thresholds` | The levels that mean a slot, solid disk and saturation. The defaults suit a 12-bit converter. |
| `Tally.record(value, limit)` | Adds the water that passed since the last reading, and returns it. It fails if that's over the limit, which is half a turn of the register by default, and never more than three counts short of a whole one. |
| `Account` | Follows one meter from visit to visit. It keeps the tally's limit for you, sets bad sensors aside, and takes values that were read by eye. |
| `simulator.Meter` | A meter with play in its gears, stray light, noise and faults. |

Wheel 0 is the lowest, and values are in counts of that wheel. demo/main.stet takes a meter through
a rollover and two faults.

## Accounts
One dead lamp on a high wheel can have every read refused until that wheel turns. An account knows
how much water can have passed, which often shows which sensor is bad, and leaves it out from then
on.

```stet
import park/meterwheels { Account, Optics }
import park/meterwheels/simulator { Meter }

fn main() {
  // Without this lamp, the thousands wheel's 3 looks as much like a 6.
  var meter = Meter(6, water: 3_100_00)
  meter.faults[(3, 2)] = :dead_lamp
  var saved = Account(6, billed_to: 3_100).saved()
  for _ in 0..2 {
    meter.water += 154_00
    var account = Account.from_saved(saved)
    outcome = with Optics = edit meter {
      visit = account.visit(allowance: 1_000)
      "{visit.reading.value.zero_pad(6)} adds {visit.added}"
    } catch error {
      "not billed: {error}"
    }

    saved = account.saved()  // A visit that fails changes the account too.
    Console.print("{outcome}\n  set aside: {account.set_aside()}")
  }
}
```
```text
not billed: distant readings fit equally well (suspects: wheel 3 sensor 1, wheel 3 sensor 2)
  set aside: wheel 3 sensor 2
003408 adds 308
  set aside: wheel 3 sensor 2
```

| Name | What it does |
|-|-|
| `Account(wheels, billed_to, total)` | Opens an account, as `Tally` opens a tally. |
| `visit(allowance, thresholds)` | Makes one read, and records it if its value fits. It returns the reading and the counts added, or fails with a `Refusal` or the tally's `TallyError`. |
| `enter(digits, left_off)` | Records a value that was read by eye. It returns the counts added, or fails with an `EntryError`. |
| `tally`, `set_aside()` | Its tally, and the sensors that its reads leave out and name as suspects, as if they were saturated. |
| `take_all_back()` | Counts every sensor again, as after a repair. |
| `saved()`, `Account.from_saved(saved)` | Saves it as a `SavedAccount`'s six integers, and opens it again. Numbers out of range fail with `OutOfRange`. |

The allowance is the most counts that can have passed since the visit before. A visit's limit is
three more than the sum of the allowances since the last accepted value, but never over half a turn.
After an entry, the sum starts from what that could hide. A value is *within reach* if the tally
would accept it with that limit. It *fits* if the gears allow it with no sensor contradicted in the
first look, leaving out those that are already set aside.

A visit only bills a reading whose value fits. Any other is refused as `contradicted`, with the
reading's suspects, ahead of `over_limit`. That visit keeps its allowance and still learns, so a
second one can often bill at once.

A visit learns from its first look, if its read gives a reading or `ambiguous`, and what it learns
counts from the next visit. But it learns nothing if the lowest wheel moved, as "Running water"
defines that, even where the read lets that off. It can still bill.
- It sets a sensor aside if no value fits, but one within reach would without that sensor, and
  that's true of no other. Each such value has to end in 1 to 7, clear of a carry.
- It takes a sensor back when that clearly sees what it missed, a slot or solid disk, and with it
  counted again a value within reach fits.

### What an account can't do
- **A bad sensor that can't be singled out holds up bills** for as long as it's contradicted, even
  if `read` would have been right. That can last until its wheel turns, so you may need an entry.
  - Its fault may have more than one explanation. With an allowance of 4,000, the meter above could
    as well be at 6,254 with sensor 1 bad. Each refusal widens the reach, so visit often, and keep
    allowances no larger than you need.
  - Nor is it singled out while another sensor is contradicted too, the meter stands on a value that
    ends in 8, 9 or 0, or the lowest wheel moves at every visit.
- **A wrong value that fits is still billed.** Two sensors that go bad together can give one, or get
  a healthy sensor set aside. If the meter above lost sensor 1's lamp too, it would read 6,254 with
  no suspects. Running water can give one too: with worn gears and a dead lamp on the lowest wheel,
  023,996 can be billed as 024,996. The limit only delays such a bill, since each visit that fails
  widens it.
- **Movement that the looks miss, or a flash of light, can get a healthy sensor set aside,** even on
  a meter with no bad one. "What can still go wrong" says what the looks miss. If the same levels
  come again, the wrong value can then fit, and be billed.
- **More water than the allowance** fails as `over_limit` until the allowances catch up, or you make
  an entry. Past half a turn they never catch up, so enter it in steps before the register comes
  round and a whole turn goes unbilled.
- **One bad sensor can get a healthy one set aside,** and a wrong value billed, while the water runs
  unseen or the meter is out of reach, whether it's ahead or ran backward.
- **A sensor that's set aside counts as bad,** even if it's been mended. It uses up the margin for
  one bad sensor, so another can give a wrong reading, and so can running water near a carry. On the
  lowest wheel it can hide movement. Several on one wheel can have it refused at some digits.
- A mended sensor stays aside until its wheel shows it what it missed, which on a high wheel can
  take years. So call `take_all_back` after a repair.

## Entries
When visits keep failing, someone can read the dial, and you can enter what they wrote down.

```stet
import park/meterwheels { Account, Optics }
import park/meterwheels/simulator { Meter }

fn main() {
  // A pipe burst, and the dial shows 023,254. The reader left off the last two wheels.
  var account = Account(6, billed_to: 3_100)
  Console.print("the entry adds {account.enter(232, left_off: 2)}")

  visit = with Optics = Meter(6, water: 23_400_00) { account.visit(allowance: 1_000) }
  Console.print("the next visit adds {visit.added}")
}
```
```text
the entry adds 20100
the next visit adds 200
```

Wheels that are left off count as 0, and none are unless you say so. An entry adds the counts from
the last billed value up to the entered one, across a rollover too, whatever the allowances. Their
sum starts again at the most that the wheels left off could hide, which is 99 here. It doesn't use
the optics, or change which sensors are set aside. It has to add less than half a turn of the
register, so if more water really passed, enter it in steps.

But if the dial could have shown the last billed value, or one count less, the entry adds nothing
and that value stays. So after 023,254 was billed, 232 with two left off adds 0.

| `EntryError` | An entry is refused, and changes nothing, if |
|-|-|
| `negative` | either number is negative |
| `no_wheels_left` | it leaves off every wheel, or more |
| `too_many_digits` | the remaining wheels can't show the digits |
| `half_a_turn` | it would add half a turn or more, as one that's behind the last billed value would |

### What an entry can't do
- **It believes any value that's less than half a turn on, and can't be undone.** A slip of the pen
  that's too high is billed, and so is a value that's over half a turn behind, which looks like a
  rollover. Forgetting `left_off` can do that: after 923,254, an entry of 9233 adds 85,979. So
  **check what it returns before you save the account.**
- After a value that's too high, visits and true entries fail until the meter catches up. But if the
  account gets half a turn or more ahead of the meter, as two wrong entries can put it, the meter
  looks as if it has rolled over, and a visit bills more.
- It doesn't resolve half-turned digits. With worn gears, a meter at 024,000 can look like 023,000.
- It can't see a whole turn of the register. Nor can it see so nearly a turn that the dial looks as
  if it hasn't moved, which with five of six wheels left off can be as little as 900,000 counts.
- Water that the wheels left off hide isn't billed until a later visit or entry shows it. Until a
  visit is accepted, they also widen the reach, which makes a bad sensor harder to single out.
- It doesn't take back a healthy sensor that was blamed while the meter was out of reach. Call
  `take_all_back` if you suspect that.

## Firmware
`read` and accounts build into firmware that has no C library. firmware/meter.stet exports a
function that reads, and two that open a saved account, make a visit or an entry, and save it again.
It's a model for your own.

```sh
stet build --lib c --freestanding firmware/meter.stet -o tmp/firmware
cc -O2 -ffreestanding -c tmp/firmware/meter_rt.c -o tmp/firmware/meter_rt.o
```

Link your firmware with meter_rt.o and libmeter.a, and define the five `meter_Optics_` functions
that meter.h declares. Those files need nothing else but `memset`, `memmove` and `memcmp`. To ship
it, write `release` in place of `build`.

## The meter that it expects
Each wheel has seven lamps and sensors, and the disk in disk.stet, which has four sectors to a
digit. A wheel moves only while the one below it goes from 9 to 0, and may be up to a fifth of a
digit ahead of that wheel or behind it. That play can add up from one wheel to the next.

## Running water
Wheels are sampled in turn, so a carry can go on between one wheel's samples and the next's. `read`
therefore ends its burst with a second look at the lowest wheel. That has moved if two or more of
its sensors clearly see a slot at one look and solid disk at the other. The read is then refused as
`moving`, with no suspects, ahead of any refusal of `decode`'s.

Movement well clear of a carry is let off: if each look alone reads from 1 to 7, and the second is
no lower than the first, the read goes ahead. Its value and suspects come from the first look.

Water that's too slow to count as movement still adds to the play in each gear, and can make a
distant value with a bad sensor fit best. If a healthy meter that's creeping forward at some other
value could have given the same levels, `read` refuses them as `ambiguous`, with the reading's
suspects.

## What's proved
These hold for one to nine wheels and any thresholds, and proved.stet states the main ones.

Every rule about a *meter* assumes the one in mechanism.stet, and no proof can show that your
hardware is like it. It has the disk in disk.stet, play of up to a fifth of a digit, beams a
twentieth of a digit wide, and one position for each wheel during its own three samples. A sensor is
*healthy* if it's past the threshold whenever a slot or solid disk fills its beam, in stray light
that holds still and leaves room for the lamp.

"One bad sensor" means one on the whole meter. **Nothing is proved about a reading's accuracy if a
sensor is bad while the water runs.**

**Readings**, by `decode`
- A still meter with healthy sensors is always read, as the value just before or just after its
  lowest wheel's position. That covers every point of a carry or a rollover, and any mix of play.
- Whatever levels one bad sensor gives, a still meter is refused, or read within one count of the
  last value that the lowest wheel reached. So 125.85 reads as 124, 125 or 126. If that sensor gives
  no clear verdict, as when it's saturated or stuck half lit, the read isn't refused.
- For any levels at all, a reading is the value that contradicts the fewest sensors, as misfit.stet
  counts them. If two neighboring values tie, it's the earlier.
- `decode` refuses if values more than a count apart tie for that, or if a wheel has no sensor
  that's clearly lit or none that's clearly dark. It refuses nothing else.
- A sensor only counts as seeing a slot, or solid disk, if that holds against both dark samples,
  and the stray light held still and left room for the lamp.

**The burst**, unless a panic, or a limit on the job, cuts it short
- A read switches the power on once and off once, and only samples or lights a wheel in between. It
  takes at most three samples for each wheel and three more, lights one wheel at a time, and leaves
  none lit, even if a sample fails. A failed sample never leads to a reading.
- It samples each wheel dark, lit and dark, and then the lowest again, and judges those levels by
  your thresholds.
- It refuses as `moving` just when "Running water" says. Otherwise it gives `decode`'s answer for
  the first look, except that a reading which contradicts a sensor may be refused as `ambiguous`.
- It always reads a still meter whose sensors are healthy, or all but one that gives no clear
  verdict, whatever a sensor on an edge says at either look.
- With healthy sensors, and water running steadily forward at up to eight counts in a burst, a meter
  is refused, or read as the value just before or just after where its lowest wheel was first seen.
  This assumes that the looks are evenly spaced, and that each gear's play holds for the burst.
- No levels make `decode` or `read` panic. `decode` always ends, and never uses the heap.

**Billing**

A tally sees only the register, so **whole turns since the last accepted value go unbilled, with no
error.** The same goes for visits and entries.
- A tally adds exactly the water between two values, across a rollover too, provided that it's
  within the limit. It rejects a value that's further on, and then changes nothing. The exception is
  a turn less one count, which it takes for a step back.
- The total never goes down, and a value one or two counts behind adds nothing. Nor does one that's
  further behind, unless it could be a rollover within the limit. Apart from that, the total follows
  the furthest accepted reading, so errors don't add up.
- Whatever the limit, a tally that starts right never gets more than a count ahead of the water,
  even with one bad sensor, which may be a different one at each read. This assumes that the meter
  stands still during each read, and doesn't run backward.

**Accounts**
- A visit makes one burst, just as a read does, and judges its levels as `read` would if the sensors
  that are set aside were saturated at both looks. With none set aside, it reads as `read` does.
- It never bills a value that doesn't fit, whatever the sensors, the light and the water do.
- It accepts just the readings that fit and are within reach, and adds the counts up to them, or
  nothing for one count back. A visit that fails bills nothing, and its allowance is kept for the
  next, up to half a turn in all.
- It sets a sensor aside, and takes one back, just when "Accounts" says. Taking them all back by
  hand changes nothing else.
- If a still meter is within reach, with healthy sensors and none set aside, the visit is accepted,
  provided that every sample is answered.
- If a still meter is within reach, with at most one bad sensor besides those set aside, a visit
  sets no healthy sensor aside. A meter that's between two values is within reach if both are.
- If every bad sensor is set aside, however many there are, a still meter is refused, or read within
  one count of the last value that the lowest wheel reached. But while a sensor is aside, even a
  mended one, one more bad sensor can give a wrong reading.
- A saved account opens again just as it was, while its total is no more than 2^56, and no answer
  from the optics makes a visit to it panic. No numbers make `from_saved` panic.

**Entries**
- An entry is refused, adds counts and starts the allowances again just as "Entries" says. It uses
  no port, so it takes no samples and leaves the power off.
- One that's refused changes nothing. Any other adds to the total just what it returns, and none
  changes which sensors are set aside.
- No entry adds half a turn or more. Whatever is entered, a meter that's still somewhere in the
  water that this entry billed is more than half a turn on, where no allowance reaches.
- An entry of the meter's true value never bills past it, however many wheels are left off, provided
  that what's entered is no more than half a turn behind what's been billed. Nothing checks that a
  person read the half-turned digits right.
- If the meter isn't behind at all, and what's entered is less than half a turn on, what stays
  unbilled is no more than the wheels left off could hide, and the next visit allows for it.
- No numbers make an entry panic, while the total is no more than 2^62.

## What's only tested
- Which sensors are named as suspects. On a still meter, healthy sensors give none. With one bad
  sensor, a refusal names it, and the simulator has six kinds of fault to try that on. The search's
  part in this is compared with a plain version that tries every combination.
- That the total doesn't fall behind the water. Through many rollovers, it stays within a count with
  one bad sensor, even one that comes and goes. It's exact again once the sensor is mended and the
  meter has moved on to a whole count.
- That the simulator is a meter of the kind that the proofs assume.
- That a healthy meter is read, and not refused, while its water runs slowly or well clear of a
  carry.
- That an account keeps billing. In 160 simulated half-years of daily visits, one dead lamp leaves
  no meter unbilled for a month. Accounts are also compared with a plain version of their rules.
- That steady water, forward or backward, doesn't get a healthy meter's sensors set aside, at up to
  nine counts between the two looks. Nor at up to thirty, unless that's within a count of some whole
  turns of the lowest wheel.
- That each saved number is refused when it's out of range.
- That `read`, visits and entries build into firmware. test/firmware.sh makes that build in
  `stet test --scripts`.
- The wording of refusals and errors.

`decode`'s number of wheels, `Thresholds`' order and the size of a tally's total are checked at run
time, as are the simulator's sums.

## What can still go wrong
- **`decode` can't see movement,** so levels that you sample while the water runs can misread a
  carry by a thousand counts or more, even with healthy sensors and no suspects.
- **`read` can miss movement, and misread a carry in the same way.** It only compares two looks at
  one wheel, so it can be fooled by:
  - nearly a whole turn of the lowest wheel within a burst, or more, which can look like standing
    still or like a step from 1 to 7
  - uneven or backward flow, such as a surge between two wheels' samples, or one that runs back
    before the second look
  - a bad sensor on the lowest wheel that hides the movement.
- Water that's too slow to count as movement uses up the margin that's kept for a bad sensor. So
  one bad sensor on any wheel can then misread a carry by ten counts or more.
- An uneven flash of light during a lit sample can have `read` misread a still, healthy meter by
  thousands. A visit refuses that reading unless it fits.
- While the water runs, some reads are refused that would have been right. So is one of a still
  meter, if a bad sensor on the lowest wheel flips between the looks along with one on an edge. That
  refusal names no suspect. Rarely, one bad sensor during a carry looks just like creeping water,
  and `read` refuses what `decode` would have read right.
- Two bad sensors on a wheel can give a wrong reading, and so can two on different wheels during a
  carry. With two dead lamps on one of six wheels, about 3% of positions are misread, and half of
  those name no suspect.
- A dead lamp or a light leak causes a refusal in about a fifth of a six-wheel meter's positions,
  and an inverted sensor in about two fifths.
- A fault that passes for the next sector can't be seen, and may leave a healthy sensor on a slot's
  edge named in its place. Healthy sensors can also be named along with a bad one.
- A sensor that's only sometimes bad can put a reading two counts behind the last, which `record`
  rejects. A meter that really runs back further is billed as a rollover if the limit reaches round
  to it, so **keep the limit well short of a whole turn.**
- The limit runs from the last value that was accepted. If you don't raise it after `record` fails,
  later readings fail too, until the register comes round and a whole turn goes unbilled. An account
  raises it for you, but only to half a turn.
- If your `Optics` panics, or a limit stops the job, the burst is cut short with the power and
  perhaps a wheel's lamps still on. If your program carries on after that, hold a value whose
  `cleanup` switches everything off, as tests/stopping.tests does.

## Speed
On one desktop core, decoding nine wheels takes about 0.4 µs, and 2.5 µs when most sensors are
fogged. `read`'s checks for movement add about 3 µs. A visit takes a few more to check the fit, as
many to learn, and about 250 µs when it has to try leaving out each sensor. The power to the optics
is already off by then.
To measure decoding, run `stet build bench/main.stet -o tmp/bench && tmp/bench`.
