# Notes

## Open questions about the spec
- **How brief is the burst, next to the fastest flow?** It's taken to be so brief that the water
  which passes from one wheel's samples to the next's, plus the play, is within a fifth of a digit.
  Past that, a healthy meter can be read a thousand counts or more out during a carry. Sampling the
  lowest wheel again at the end would show that it had moved, but would make every burst longer,
  and refuse reads while the water runs fast. Is that wanted?
- **Which of rules 4 and 5 wins when nearly a whole turn may have passed?** Rule 5. One bad sensor
  can put a reading two counts behind the last, which looks the same as a turn less two counts. So
  whatever the limit, a tally refuses that, and takes a turn less one count for no water at all.
  If that much really passed, the park loses it. Believing the limit could bill a resident for a
  turn that never passed.
- **Should `read` switch off by itself if a panic or a limit stops it?** It doesn't, so the caller
  has to. Cleanups in `read` would do it where the program and its `Optics` outlive the stop, but
  `read` could then no longer be built into firmware that has no C library.
- **How many is "a few" sensors?** Each wheel has seven. Fewer could tell the positions apart, but
  then one speck of dirt could turn a digit into another valid digit, and nothing would show it.
  With seven, two specks still can, and one often causes a refusal. Is that enough?
- **How far apart are "distant" readings?** More than one count of the lowest wheel, going round the
  register, so 999 and 000 are neighbors.
- **What is rule 3's "one count" measured from?** From the last value that the lowest wheel reached.
  So with one bad sensor, 125.85 can read as 124, which is nearly two counts short of the water.
- **Is a lower reading a rollover, or a meter that ran backward?** The wheels can't say. It's taken
  as a rollover if that means no more water than the caller's limit, which is half a turn of the
  register unless they give one.

## Rules that must always hold
1. With healthy sensors, my meter reads as the value just before or just after where its wheels
   stand, even in the middle of a carry across all of them.
2. If distant readings fit equally well, I'm billed for none of them.
3. One bad sensor never puts my reading off by more than one count.
4. When my meter rolls over from all nines, I'm billed for exactly the water that passed.
5. I'm never billed twice for the same water, or for a whole turn because a wheel stood on an edge.
6. A read takes one brief burst of power, and leaves the lamps and the power off whether it gives a
   reading or a refusal.
7. `read` builds into firmware that has no C library.

## Other rules
- When two neighboring values fit equally well, the reading is the earlier one, in the resident's
  favor. At a rollover that's all nines.
- A value can be read up to about an eighth of a count early, since a digit's sector is centered on
  it.
- A wheel with no sensor that's clearly lit, or none that's clearly dark, makes the read fail, and
  all its sensors are suspects. So does a wheel that can't be sampled. A read is never retried.
- A sensor is left out, and is a suspect, if stray light leaves no room for its lamp or changes
  between its two dark samples.
- A half-lit sensor is a suspect unless the edge of a slot explains it. When distant readings tie,
  every half-lit sensor is one.
- A reading that has suspects can still be billed.
- After a meter runs backward, a tally bills nothing until the register passes the value that was
  last billed. A meter that's replaced needs a new tally.
- A tally's limit applies to the readings and not to the water. With one bad sensor, two readings
  can be up to three counts further apart than the water that passed between them.
- A tally can't see a whole turn of the register between two readings.
