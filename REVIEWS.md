# Reviews

## 2027-01-09, at 9f7829a

**I found no bug.** The gaps below can hurt a resident, and are for the owner to decide.

### What I tried
All of it was from callers outside the package.
- README's three examples, and its figures for one and two bad sensors. They match.
- 3 million still meters of one to nine wheels near a carry, in stray light, healthy and then with
  one fault. No healthy meter had a suspect, every refusal named the bad sensor, and no reading was
  off by more than a count.
- 3 million reads and 3 million visits of healthy meters at up to eight counts a burst. No read was
  wrong, and no visit set a sensor aside. About 1 visit in 600 named a healthy sensor as a suspect.
- 32,000 half-years of daily visits with one of four faults, saved and opened after each visit, with
  allowances of up to 16 times the most water. No total was wrong, no healthy sensor was set aside,
  and the longest wait for a bill was 28 days.
- The firmware's build and its release, linked with no C library: 20,000 visits with a dead lamp,
  mixed with entries and through two rollovers, a repeated entry, erased saves and the largest
  numbers. A Stet caller can't forge a tally or edit an account's.

### Gaps for the owner to decide, worst first
Each meter has six wheels, no play and an allowance of 1,000, and stands still, unless it says
otherwise. (3, 2) is wheel 3's sensor 2. Play and flow are the simulator's.

1. **An entry that's a little behind bills nearly a million counts.** The ticket asks for this, and
   it's open in NOTES.md. But it doesn't take a careless reader, and failing visits are just what
   sends one out. Should an entry have a limit, or need confirming?
   - 023,254 is billed, and the meter runs back to 023,251. The visit fails, and a true entry of
     23251 adds 999,997.
   - A true entry after the wrong bill in gap 2 adds 997,000.
   - With play of -20 at 024,000.00, the thousands wheel stands at 3.4, so the nearest digits spell
     023,000. A visit bills 024,000, and an entry of 23000 then adds 999,000. That's the half-turned
     digit of SPEC.md, by way of a person.
   - After 023,254, an entry of 233 that forgets `left_off` adds 976,979.
2. **The limit only delays a wrong bill, since failed visits widen it.** Should a value that was
   rejected be billed later, just because the allowances grew?
   - Opened at 003,100, with the meter at 003,254 and dead lamps at (3, 1) and (3, 2). Three visits
     fail as `over_limit(3154)`. The fourth adds 3,154 for 154 of water, and names no suspect.
   - One bad sensor is enough if a mended one is still aside. A leak at (3, 6) is set aside at
     000,254 and mended, and 001,254 is billed. Then (3, 4) leaks. The third visit reads 004,254 and
     adds 3,000 for no water, where `read` alone refuses.
3. **Running water and one bad sensor can be billed a thousand counts too high.** Should a reading
   that needs a bad sensor to explain it wait for a second visit?
   - Opened at 023,900, with a dead lamp at (0, 2) and a flow of 30, which is under six counts a
     burst. At 023,996.68 a visit reads 024,997, adds 1,097 with an allowance of 2,000, and sets the
     healthy (3, 5) aside. At 023,996.44 with play of 20, it reads 024,996 with no suspects.
   - With play of 20, a flow of 2 and a dead lamp at (2, 4), 023,999.10 reads as 024,099.
   - Healthy sensors do it too outside rule 1: 023,994.20 reads as 024,994 at a flow of 55, and
     024,001.50 as 023,001 at a flow of -30.
4. **An account can lose a whole turn, though every allowance was true.** With four wheels, opened
   at 0 with allowances of 7,000, a visit after 6,000 counts fails as `over_limit(6000)`. One after
   12,000 adds 2,000 with no error. Should visits wait for an entry once the allowances pass a turn?
   An entry can lose as much: opened at 0, an entry of 9 with five wheels left off adds 0.
5. **A burst pipe and one bad sensor can hide the water, and outlast an entry.** Opened at 003,100,
   with the meter at 006,254 and a leak at (3, 1). One visit sets the healthy (3, 2) aside, and the
   next adds 154 of the 3,154. After an entry of 6254, a visit fails as `over_limit(997000)`.
6. **A few days away can leave a meter unbilled for over a month.** Opened at 003,200, with a dead
   lamp at (3, 2). The meter stands at 003,258 for four visits, and then runs 21 counts a visit. 39
   visits in a row fail, until 004,014. No water is lost.
7. **A tally with a limit of a turn bills backflow as a rollover.** After 023,254, `record(23251)`
   with a limit of 1,000,000 adds 999,997.
8. **A panic in the caller's `Optics` leaves the power on,** unless the caller has a cleanup. I only
   ran the project's own test of that cleanup.

## 2027-01-09, a second review, at 84ba423

**I found two small bugs, where the program does what README.md says it doesn't.** Both keep to the
rules in NOTES.md, and take unusual input. I found no wrong answer within those rules' limits. The
meters are as in the review above.

### What I tried
All of it was from callers outside the package, where the review above hadn't looked.
- The ticket's cases 1 to 6, and entries of the largest and smallest integers. They match.
- 2 million still meters with random thresholds, noise of up to 999 and the most stray light that
  leaves room for the lamp, healthy and then with one fault. No healthy meter was refused or had a
  suspect, and no reading was off by more than a count. Every refusal named the bad sensor, except
  79 as `moving`, which README allows.
- 30,000 accounts of one to nine wheels for 200 days, with one sensor whose fault comes, goes and
  changes kind, unanswered samples, true entries and `take_all_back`. No bill was off by more than a
  count, and no healthy sensor was set aside.
- Healthy meters in fast and backward flow, with a tap that opens or shuts during the burst, and
  with a surge. Then dim lamps, and a flash of light during one sample.
- A panic, and a hang that a CPU limit stops, at each of a visit's 21 samples. README's cleanup left
  everything off each time.
- 300,000 firmware visits, most with garbage levels or lost samples. The optimized and `--dev`
  builds agree, with and without the C startup code that picks vector instructions. The firmware
  also builds for aarch64, but I didn't run that.
- `stet prove deps` in an importer, which passes. README's speeds, which hold within about twice.

### Bugs, worst first
1. **After an entry that's far too high, a visit bills more for no water.**
   - Input: four wheels, opened at 1,100, with the meter at 1,254. Enter 7254, taking the 1 for a 7,
     which adds 6,154. Then make four visits.
   - Right answer: they all fail. README says of a value that's too high that "visits fail until the
     meter catches up", and the meter hasn't moved.
   - It did: three fail as `over_limit(4000)`, and the fourth adds 4,000 with no suspects. The total
     is 10,154 for 154 of water. With six wheels, opened at 003,100 and standing at 023,254, an
     entry of 923254 has the 100th visit add 100,000. Gap 2 above asks about the rule behind this.
2. **Running water gets a healthy meter's sensor set aside.**
   - Input: opened at 023,900 with no faults, and one visit with an allowance of 2,000. The meter is
     at 024,001.20 with a flow of -20, which is about four counts a burst backward. Or it's at
     023,994.35 with a flow of 53, which is about eleven forward.
   - Right answer: nothing is set aside. README lists as tested "that running water doesn't get a
     healthy meter's sensors set aside", with no limit on the flow. It warns that such flow can
     spoil a reading, but of a healthy sensor being set aside only when another is bad.
   - It did: the first is refused as `ambiguous`, and sets (3, 2) aside. The second reads 024,994,
     adds 1,094 and sets (3, 5) aside. I saw none at flows from -10 to 50.

### More gaps for the owner to decide, worst first
1. **A surge of a third of a count can misread a healthy meter by a thousand.** With play of 20 at
   023,998.96, and 0.31 of a count passing just after the eighth sample, `read` gives 024,999 and
   names the healthy (3, 5). README names uneven flow, but not how little it takes. With no play,
   no surge of under 0.7 of a count did it at that carry.
2. **A flash of light can misread a still, healthy meter by thousands.** At 021,254, add 400, 800
   and so on up to 2,800 to wheel 3's sensors 0 to 6, in its lit sample alone. `read` gives 023,254,
   and names (3, 2) and (3, 5). An even flash never misread. Should a reading that contradicts one
   sensor and doubts another on the same wheel be billed?
3. **An entry that's made a few days late can leave a healthy meter unbilled for weeks.** Opened at
   003,100, a visit fails at 023,254, where the dial is read. Four more fail as 800 counts pass each
   day. An entry of 23254 then drops those days' allowances, as the ticket says, and the next 15
   visits fail too. No water is lost. Should an entry say how much can have passed since?
4. **A damaged save is billed if its numbers are in range.** Opened at 003,100, with the meter at
   003,254. With one bit of `billed_to` cleared, making 1,052, the third visit adds 2,202 for 154 of
   water. Should README tell firmware to keep a checksum?
