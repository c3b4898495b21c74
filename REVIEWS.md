# Reviews

## 2027-01-09, at 9f7829a

**I found no bug.** The gaps below can hurt a resident, and are for the owner to decide.

### What I tried
All of it was from callers outside the package.
- README's three examples, and its figures for one and two bad sensors. They match.
- 3 million still meters of one to nine wheels near a carry, in stray light, healthy and then with
  one fault. No healthy meter had a suspect, every refusal named the bad sensor, and no reading was
  off by more than a count.
- 3 million reads and 3 million visits of healthy meters at up to eight counts a burst. No read was
  wrong, and no visit set a sensor aside. About 1 visit in 600 named a healthy sensor as a suspect.
- 32,000 half-years of daily visits with one of four faults, saved and opened after each visit, with
  allowances of up to 16 times the most water. No total was wrong, no healthy sensor was set aside,
  and the longest wait for a bill was 28 days.
- The firmware's build and its release, linked with no C library: 20,000 visits with a dead lamp,
  mixed with entries and through two rollovers, a repeated entry, erased saves and the largest
  numbers. A Stet caller can't forge a tally or edit an account's.

### Gaps for the owner to decide, worst first
Each meter has six wheels, no play and an allowance of 1,000, and stands still, unless it says
otherwise. (3, 2) is wheel 3's sensor 2. Play and flow are the simulator's.

1. **An entry that's a little behind bills nearly a million counts.** The ticket asks for this, and
   it's open in NOTES.md. But it doesn't take a careless reader, and failing visits are just what
   sends one out. Should an entry have a limit, or need confirming?
   - 023,254 is billed, and the meter runs back to 023,251. The visit fails, and a true entry of
     23251 adds 999,997.
   - A true entry after the wrong bill in gap 2 adds 997,000.
   - With play of -20 at 024,000.00, the thousands wheel stands at 3.4, so the nearest digits spell
     023,000. A visit bills 024,000, and an entry of 23000 then adds 999,000. That's the half-turned
     digit of SPEC.md, by way of a person.
   - After 023,254, an entry of 233 that forgets `left_off` adds 976,979.
2. **The limit only delays a wrong bill, since failed visits widen it.** Should a value that was
   rejected be billed later, just because the allowances grew?
   - Opened at 003,100, with the meter at 003,254 and dead lamps at (3, 1) and (3, 2). Three visits
     fail as `over_limit(3154)`. The fourth adds 3,154 for 154 of water, and names no suspect.
   - One bad sensor is enough if a mended one is still aside. A leak at (3, 6) is set aside at
     000,254 and mended, and 001,254 is billed. Then (3, 4) leaks. The third visit reads 004,254 and
     adds 3,000 for no water, where `read` alone refuses.
3. **Running water and one bad sensor can be billed a thousand counts too high.** Should a reading
   that needs a bad sensor to explain it wait for a second visit?
   - Opened at 023,900, with a dead lamp at (0, 2) and a flow of 30, which is under six counts a
     burst. At 023,996.68 a visit reads 024,997, adds 1,097 with an allowance of 2,000, and sets the
     healthy (3, 5) aside. At 023,996.44 with play of 20, it reads 024,996 with no suspects.
   - With play of 20, a flow of 2 and a dead lamp at (2, 4), 023,999.10 reads as 024,099.
   - Healthy sensors do it too outside rule 1: 023,994.20 reads as 024,994 at a flow of 55, and
     024,001.50 as 023,001 at a flow of -30.
4. **An account can lose a whole turn, though every allowance was true.** With four wheels, opened
   at 0 with allowances of 7,000, a visit after 6,000 counts fails as `over_limit(6000)`. One after
   12,000 adds 2,000 with no error. Should visits wait for an entry once the allowances pass a turn?
   An entry can lose as much: opened at 0, an entry of 9 with five wheels left off adds 0.
5. **A burst pipe and one bad sensor can hide the water, and outlast an entry.** Opened at 003,100,
   with the meter at 006,254 and a leak at (3, 1). One visit sets the healthy (3, 2) aside, and the
   next adds 154 of the 3,154. After an entry of 6254, a visit fails as `over_limit(997000)`.
6. **A few days away can leave a meter unbilled for over a month.** Opened at 003,200, with a dead
   lamp at (3, 2). The meter stands at 003,258 for four visits, and then runs 21 counts a visit. 39
   visits in a row fail, until 004,014. No water is lost.
7. **A tally with a limit of a turn bills backflow as a rollover.** After 023,254, `record(23251)`
   with a limit of 1,000,000 adds 999,997.
8. **A panic in the caller's `Optics` leaves the power on,** unless the caller has a cleanup. I only
   ran the project's own test of that cleanup.
