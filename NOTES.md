# Notes

## Open questions about the spec
None.

## Rules that must always hold
1. With healthy sensors, my meter is always read while it stands still, as the value just before or
   just after where its wheels stand, even on the edge of a slot or in the middle of a carry across
   all of them. With water running steadily forward at up to eight counts in a burst, it's either
   refused or read as a value from just before where it started to just after where it ended.
2. If distant readings fit equally well, I'm billed for none of them. Readings are distant if
   they're more than one count apart, going round the register, so 999 and 000 are neighbors.
3. While my meter stands still, it's refused or read within one count of the last value that the
   lowest wheel reached, so 125.85 can read as 124. That holds with one bad sensor, and with any
   number if they're all set aside.
4. When my meter rolls over from all nines, I'm billed for exactly the water that passed.
5. I'm never billed twice for the same water, or for a whole turn because a wheel stood on an edge.
   This wins over rule 4: whatever the limit, a tally refuses a turn less two counts, and takes a
   turn less one count for no water at all.
6. A read takes one brief burst of power, is never retried, and leaves the lamps and the power off
   whether it gives a reading or a refusal. After a panic, switching off is the caller's job, since
   cleanups in `read` would break rule 7.
7. `read` builds into firmware that has no C library. So do opening a saved account, a visit, an
   entry, and saving it again.
8. If my meter stands still within reach, with at most one bad sensor besides those set aside, a
   visit sets no healthy sensor aside. A meter that's between two values is within reach if both
   are.
9. A visit never bills a value that doesn't fit. A refused read bills nothing, even when it shows
   which sensor is bad.
10. If my meter stands still within reach, with healthy sensors and none set aside, the visit is
    accepted.
11. An entry adds to the total just what it returns, which is less than half a turn, and never
    changes which sensors are set aside. One that's refused changes nothing.

Rules 1 to 7 apply to an account's visit too, where a sensor counts as bad while it's set aside.
Rules 4 and 5 apply to an entry that's accepted, for any value that its dial could have shown.
README.md defines *fits* and *within reach*.

## Other rules
Readings
- When all nines and all zeros tie, the reading is all nines, which is the earlier of the two.
- A value can be read up to about an eighth of a count early, since a digit's sector is centered on
  it.

Movement
- The lowest wheel has moved if two or more of its sensors clearly see a slot at one look and solid
  disk at the other. The read is then refused as `moving`, with no suspects, ahead of any refusal of
  `decode`'s.
- Movement is let off if each look, decoded alone, reads from 1 to 7, and the second is no lower
  than the first. The value and the suspects then come from the first look.
- If a healthy meter that's creeping forward at some other value could have given the same levels,
  the read is refused as `ambiguous`, with the reading's suspects. It isn't refused as `moving`,
  since a still meter with one bad sensor can look the same.

Suspects
- If a read fails because a wheel shows no pattern or can't be sampled, all of that wheel's sensors
  are suspects. The second look counts as wheel 0.
- A sensor is left out, and is a suspect, if stray light leaves no room for its lamp or changes
  between its two dark samples.
- A half-lit sensor is a suspect unless the edge of a slot explains it. When distant readings tie,
  every half-lit sensor is one.
- Having suspects doesn't stop a reading from being billed.

Tallies
- After a meter runs backward, a tally bills nothing until the register passes the value that was
  last billed. A meter that's replaced needs a new tally.
- A tally's limit applies to the readings and not to the water. With one bad sensor, two readings
  can be up to three counts further apart than the water that passed between them.

Accounts
- A reading that doesn't fit is refused as `contradicted` even if it would add nothing.
- A value that's one count behind the last counts as accepted, so the sum of the allowances starts
  again after it.
- A visit learns from its first look, and only if its read gives a reading or `ambiguous`. It learns
  nothing if the lowest wheel moved, even where the read lets that off and the visit bills. Sensors
  that are set aside don't count toward movement.
- A sensor is set aside if no value fits, within reach or not; with it left out too, some value
  within reach fits, and that's true of no other sensor; and each such value ends in 1 to 7.
- A sensor is taken back when it clearly sees what it missed, a slot or solid disk, and with it
  counted again some value within reach fits. Several can be taken back at one visit, and each is
  judged with the others still left out.
- An entry is only refused as `half_a_turn` if there's no other reason to refuse it.
- A saved account is refused if a tally couldn't open with its numbers, which includes a total over
  2^56. So is one whose allowances are negative or over half a turn, where their sum stops, or that
  has a sensor which the meter lacks, or which missed both a slot and solid disk.
