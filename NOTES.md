# Notes

## Open questions about the spec
None.

## Rules that must always hold
1. With healthy sensors, my meter is always read while it stands still, as the value just before or
   just after where its wheels stand, even on the edge of a slot or in the middle of a carry across
   all of them. With water running steadily forward at up to eight counts in a burst, it's either
   refused or read as a value from just before where it started to just after where it ended.
2. If distant readings fit equally well, I'm billed for none of them. Readings are distant if
   they're more than one count apart, going round the register, so 999 and 000 are neighbors.
3. While my meter stands still, one bad sensor never puts my reading off by more than one count from
   the last value that the lowest wheel reached. So 125.85 can read as 124.
4. When my meter rolls over from all nines, I'm billed for exactly the water that passed.
5. I'm never billed twice for the same water, or for a whole turn because a wheel stood on an edge.
   This wins over rule 4: whatever the limit, a tally refuses a turn less two counts, and takes a
   turn less one count for no water at all.
6. A read takes one brief burst of power, is never retried, and leaves the lamps and the power off
   whether it gives a reading or a refusal. After a panic, switching off is the caller's job, since
   cleanups in `read` would break rule 7.
7. `read` builds into firmware that has no C library. So do opening a saved account, a visit, an
   entry, and saving it again.
8. If my meter stands still within reach, with at most one bad sensor besides those set aside, a
   visit sets no healthy sensor aside. A meter that's between two values is within reach if both
   are.
9. If every bad sensor is set aside, however many there are, my still meter is refused or read
   within one count, as in rule 3.
10. A refused read bills nothing, even when it shows which sensor is bad.
11. An entry that's refused changes nothing.
12. An entry adds to the total just what it returns, and never changes which sensors are set aside.
13. No entry adds half a turn or more.
14. A visit never bills a value that doesn't fit.
15. If my meter stands still within reach, with healthy sensors and none set aside, the visit is
    accepted.

Rules 1 to 7 apply to an account's visit too, where a sensor counts as bad while it's set aside.
Rules 4 and 5 apply to an entry that's accepted, for any value that its dial could have shown.

## Other rules
- Each wheel has seven sensors, though two bad ones can then give a wrong reading.
- If either look at the lowest wheel can't be decoded alone, its movement isn't clear of a carry.
- When two neighboring values fit equally well, the reading is the earlier one, in the resident's
  favor. At a rollover that's all nines.
- A value can be read up to about an eighth of a count early, since a digit's sector is centered on
  it.
- A wheel with no sensor that's clearly lit, or none that's clearly dark, makes the read fail, and
  all its sensors are suspects. So does a wheel that can't be sampled, and the second look counts as
  wheel 0.
- A sensor is left out, and is a suspect, if stray light leaves no room for its lamp or changes
  between its two dark samples.
- A half-lit sensor is a suspect unless the edge of a slot explains it. When distant readings tie,
  every half-lit sensor is one.
- A reading that has suspects can still be billed, but by a visit only if its value fits.
- A lower reading is a rollover, and not a meter that ran backward, if that means no more water than
  the caller's limit.
- After a meter runs backward, a tally bills nothing until the register passes the value that was
  last billed. A meter that's replaced needs a new tally.
- A tally's limit applies to the readings and not to the water. With one bad sensor, two readings
  can be up to three counts further apart than the water that passed between them.
- A tally can't see a whole turn of the register between two readings.
- Water that's too slow to count as movement, but could have misled a read, is refused as
  `ambiguous` and not as `moving`, since a still meter with one bad sensor can give the same levels.

## Accounts
- An account opens as a tally does, with no sensors set aside. It can be saved as plain numbers and
  opened again, and then behaves the same. Numbers out of range are refused.
- A visit's limit is three more than the sum of the allowances since the last accepted value, its
  own included, but never over half a turn. After an entry, the sum starts from what that could
  hide. A value is *within reach* if the tally, as the visit found it, would accept it with that
  limit.
- A visit makes one read, in which sensors that are set aside are treated as saturated at both
  looks. It records the reading with its limit, or fails with the read's refusal or the tally's
  error.
- A value *fits* if the gears allow it with no sensor contradicted in the first look, leaving out
  those that were already set aside. A reading that doesn't fit is refused as `contradicted`, with
  its suspects, ahead of `over_limit`. That goes for one that would add nothing too.
- A visit learns only if its read gives a reading or `ambiguous`. It judges the first look, without
  the sensors already set aside. What it learns counts from the next visit, even if this one fails.
- It neither sets a sensor aside nor takes one back if the lowest wheel moved between its two looks,
  even where the read lets that off. It can still bill. As in its read, sensors that are set aside
  don't count toward movement.
- A sensor is set aside if no value fits, within reach or not; with it left out too, some value
  within reach fits, and that's true of no other sensor; and each such value ends in 1 to 7.
- A sensor is taken back when it clearly sees what it missed, a slot or solid disk, and with it
  counted again some value within reach fits. Taking them all back by hand changes nothing else.
- A value that's one count behind the last is accepted, and adds nothing. So it's within reach, and
  the sum of the allowances starts again after it.
- A visit whose samples aren't answered still counts its allowance.
- Several sensors can be taken back at one visit. Each is judged with the others still left out.
- A saved account is refused if a tally couldn't open with its numbers, which includes a total over
  2^56. So is one whose allowances are negative or over half a turn, where their sum stops, or that
  has a sensor which the meter lacks, or which missed both a slot and solid disk.

## Entries
- An entry gives the digits that were read by eye, and how many of the lowest wheels were left off,
  which is none by default. Those wheels count as 0. It uses neither the lamps nor the power.
- It adds the counts from the last billed value up to the entered one, across a rollover too, and
  returns them. The allowances don't limit it. Visits go on from that value.
- The sum of the allowances starts again at the most that the wheels left off could hide: 0, 9, 99
  and so on.
- It's refused if either number is negative, if it leaves off every wheel or more, or if the
  remaining wheels can't show the digits.
- By rule 5, an entry adds nothing if its dial could have shown the last billed value, or one count
  less. The last billed value then stays, and the sum of the allowances starts again as above.
- Any other is refused if it would add half a turn or more, which comes after the other reasons. So
  232 with two left off adds nothing after 023,200 to 023,300, and is refused after 023,301. Water
  of half a turn or more has to be entered in steps.
