# Notes

## Open questions about the spec
- **Is `ambiguous` the right refusal for water that's too slow to count as movement?** The second
  look alone doesn't keep rule 1. With worn gears and about 0.025 of a count a sample, only one
  sensor changes, and a healthy meter is still a thousand counts out. So `read` also refuses
  levels that such a meter could give, if the reading would be wrong for it. A still meter with
  one bad sensor can give the same levels, so the refusal is `ambiguous`, which names suspects, and
  not `moving`.
- **Should rule 3 hold while the water runs?** It's taken to be about a meter that stands still.
  Water that's too slow to count as movement, together with one bad sensor on any wheel, can misread
  a carry by ten counts or more. Preventing it would mean refusing more reads than the owner asked
  for.

## Rules that must always hold
1. With healthy sensors, my meter is always read while it stands still, as the value just before or
   just after where its wheels stand, even on the edge of a slot or in the middle of a carry across
   all of them. With water running steadily forward at up to eight counts in a burst, it's either
   refused or read as a value from just before where it started to just after where it ended.
2. If distant readings fit equally well, I'm billed for none of them. Readings are distant if
   they're more than one count apart, going round the register, so 999 and 000 are neighbors.
3. While my meter stands still, one bad sensor never puts my reading off by more than one count from
   the last value that the lowest wheel reached. So 125.85 can read as 124.
4. When my meter rolls over from all nines, I'm billed for exactly the water that passed.
5. I'm never billed twice for the same water, or for a whole turn because a wheel stood on an edge.
   This wins over rule 4: whatever the limit, a tally refuses a turn less two counts, and takes a
   turn less one count for no water at all.
6. A read takes one brief burst of power, is never retried, and leaves the lamps and the power off
   whether it gives a reading or a refusal. After a panic, switching off is the caller's job, since
   cleanups in `read` would break rule 7.
7. `read` builds into firmware that has no C library.

## Other rules
- Each wheel has seven sensors, though two bad ones can then give a wrong reading.
- If either look at the lowest wheel can't be decoded alone, its movement isn't clear of a carry.
- When two neighboring values fit equally well, the reading is the earlier one, in the resident's
  favor. At a rollover that's all nines.
- A value can be read up to about an eighth of a count early, since a digit's sector is centered on
  it.
- A wheel with no sensor that's clearly lit, or none that's clearly dark, makes the read fail, and
  all its sensors are suspects. So does a wheel that can't be sampled, and the second look counts as
  wheel 0.
- A sensor is left out, and is a suspect, if stray light leaves no room for its lamp or changes
  between its two dark samples.
- A half-lit sensor is a suspect unless the edge of a slot explains it. When distant readings tie,
  every half-lit sensor is one.
- A reading that has suspects can still be billed.
- A lower reading is a rollover, and not a meter that ran backward, if that means no more water than
  the caller's limit.
- After a meter runs backward, a tally bills nothing until the register passes the value that was
  last billed. A meter that's replaced needs a new tally.
- A tally's limit applies to the readings and not to the water. With one bad sensor, two readings
  can be up to three counts further apart than the water that passed between them.
- A tally can't see a whole turn of the register between two readings.
