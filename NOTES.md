# Notes

## What must always hold
Some rules have known misreadings, which the owner has decided to leave. README.md lists them under "Known misreadings".

1. A temperature or a rate means the same in either scale, and a rate takes no offset.
2. Every hold lasts exactly the minutes that I wrote, at the temperature where I wrote it. A cone's hold is where the cone is set. (See the known misreadings in README.md.)
3. My pots are never fired hotter than the peak that I wrote, and they do get there. If that's a cone, they get to where it's set.
4. A step that I marked as a maximum rate never goes faster. (See the known misreadings in README.md.)
5. The settings fit my controller, or the schedule is refused. No step is dropped to make it fit.
6. I'm told of every step that will take a different time from what I wrote.
7. A schedule is read as I meant it or refused. No word of it is skipped or guessed at. (See the known misreadings in README.md.)
8. List numbers in sequence are never read as decimals. (See the known misreadings in README.md.)
9. A number in degrees alone is never a rate.
10. A schedule that can fit my controller isn't refused, however many slots it has, apart from the limits on a cone's slot that README.md gives.
11. A cone is set at the chart's temperature for its set rate, rounded down, however ramps are slowed or combined. That's never hotter than its written rate would give.
12. Cone 06 is never taken for cone 6, nor a cone for a temperature. (See the known misreadings in README.md.)
13. A cone is the peak: it's above every other temperature that I wrote, including the start, even where it's set lower.
14. My sheet never gives a rate that's below my controller's slowest, unless it takes times, and so has none.
15. A profile with no slowest rate, or one of 1, gets the sheets and refusals that it did before there was such a thing.
16. A maximum rate that's below my controller's slowest is refused, and so is a cone that the slowest rate would make hotter.
17. A plain number of 500 or more is never my hold's minutes.
18. A plain number that could be my cone's temperature is never its rate.
19. What I say about a soak never sets or limits the pace of its ramp. (See the known misreadings in README.md.)
20. A time of day such as 0600 is never a temperature, a rate or a length of time.

## Other rules
Reading:
- A schedule that names no scale is refused, since 1800F read as Celsius would melt the kiln.
- A time with a colon is always hours and minutes.
- The library doesn't cap a paste, which is the caller's job. Reading takes up to about 140 bytes of memory for each byte of text.
- A scale that's named anywhere in a ramp holds for all of it, and for its hold. After a step that uses both, even in its hold, the next has to name one.
- A bare number, which has no scale, degrees or unit of time, is a rate only straight after a ramp that had one. It has to come before the "to", with no brackets of its own, unless the step says "at" or "no faster". "Max" doesn't carry forward.
- A bare number is refused if it's within 1C or 1% of the kiln's temperature ("600 to 1000"), or of the distance in a step that says to heat or cool ("drop 50 to 550"). So is one that the kiln would cool through ("slow cool 1000 to 800").
- "In" and "over" need a length of time, so "to 900 in 2" and "over 100 an hour" are refused. "At" can't have one, so "to 900 at 6:30" is too.
- A ramp to a lower temperature cools, with or without the word. Heating needs a rate, a time or "full", and so does a step that says "fire down", "rate", "speed" or "ramp". "Cool slowly" needs a rate or a time. A step that lacks its pace is never taken for the end, so "drop the rate" and "ramp to room temperature" are refused.
- "Ramp", "rate" or "speed" with no ramp beside it isn't a step. So a heading, "ramp from 20C", "ramp hold 10" and "80C/h to 600, ramp, hold 10" are read as if the word weren't there.
- "Full", or a bound such as "max" or "at least", is refused where it runs into a hold, as in "to 1000 full soak 30" and "at 80C/h max 20 minute soak". A comma, a bracket or "with" between them keeps it for the ramp. So does following "at" or the ramp's pace, unless the hold's length is next, as in "at full hold 30" and "at 80C/h max hold 20". "Or less", "or more" and "no faster" are about the ramp.
- Any word that would set or limit the pace is refused between "with a" and a hold, as in "with a full heat soak of 30 minutes". So is "with a full" or "with at least" at the end of a line.
- "With" doesn't bring in a time that has a temperature or a rate between them, or a verb's own "in" or "over". So "with a slow cool over 4 hours" is a ramp, but "with over 4 hours" and "with a 4 hour cool" are refused.
- A target that could be a cone needs "cone", or else its C, F or degree sign. Those are 01 to 022, and 1 to 14 unless the step says to cool.
- A cone can only be a ramp's target or the place of its hold, so "from cone 6" is refused. So is a next step that gives the cone's temperature as its start. "Cone six" is cone 6.
- A bare number before or after a cone may be its temperature, if it's at least the lowest that the chart has for that cone. So "to cone 6 at 1222" and "1222 to cone 6" are refused. So is "up 120 to cone 6" if 120 degrees more would be about anywhere in that cone's row, though "up at 120" is a rate.
- A list's line may be indented, but one that begins with a bullet or a bracket has no list number. One that begins "0600." is refused as a time of day.
- After the temperature that follows "to" or "from", "and a half hour" is 30 minutes, whether or not that names its scale. After any other number the half is part of it, as in "hold 2 and a half hours".
- Holds in a row add up. A hold before any ramp is refused, and so is a ramp to where the kiln already is.
- Times are whole minutes, up to 999:59. Temperatures and hourly rates have up to two decimal places, aren't negative, and go up to 9999.
- These are refused, as they can be read in two ways: "hold 2.00", "to 90, soak 90", "to 900 for an hour", "1,5 hours", "600C.5 hours", "to 1 050", "0.5 hours (30 min)" and "10-15".
- A minimum rate or a maximum time is refused, since no controller can promise one.

Fitting:
- Rounding never raises the peak or a maximum rate, so a peak of 1945F (1062.8C) is set as 1062C.
- Other temperatures, rates and ramp times go to the nearest whole number. A ramp is never set below 1 degree an hour or 1 minute.
- A cone's rate is rounded down instead. Its time is that of the degrees that are keyed in, rounded up.
- The whole degree that a cone is set at is compared with the other temperatures as they're written. So a cone that's set at 2231F is refused after a step to 2231F. One that's set at 1231C is accepted after a step to 1230.6C, though that's set at 1231C too.
- A cone's temperature isn't "lower" if it was only rounded down into Fahrenheit. So after 1222C (2231.6F) is set as 2231F, a cooling rate that takes less time is "rounded for the controller".
- A ramp that's over the controller's top rate is slowed to it, and reported. Every controller is taken to have a full-speed setting, which that rate doesn't limit.
- A ramp that would be set below the controller's slowest rate is set at it, whether it heats or cools, and even if it's combined. If it has a slot to itself and its own rate is below that at all, it's reported as "sped up", whatever else changed its time. A time after a cone is measured from where the cone is set, so "at least 2 hours" is refused if it no longer allows the slowest rate.
- A cone is sped up to the slowest rate where the chart's temperature stays the same, as for "19.9C/h to cone 6" with a slowest rate of 20.
- A slowest rate of 0 or 1 is no slowest rate, and a controller that takes times ignores any. One that's above the top rate leaves only full speed, and any other ramp is refused as too slow, even a cone's.
- A temperature that would be set below 0 or above the kiln's maximum is refused. So is a hold or a ramp that's too long to key in, which isn't split over two slots, and a maximum rate that's below the slowest setting.
- Ramps are "similar" if the fastest exceeds the slowest by no more than the profile's percentage. That goes by how they were written, even where a cone is set lower or a ramp is sped up.
- Ramps are combined only if slots run out, and never across a hold or a turn. Full speed combines only with full speed.
- The widest spread of rates in any slot is kept as small as it can be, to a whole percent. At that spread, each slot in turn takes as many ramps as it can. Any slots that are left over part the most unlike neighbors, or the earlier in a tie.
- A combined ramp takes as long as its parts did, unless that would break the lowest maximum rate among them. All of it then goes at that rate.
- A cone's slot goes at its set rate instead, so it may take in ramps that would be too long to key in without it, but only when slots run out. A slot that's left over only parts it where all that comes before, in that slot, could be keyed in as one ramp.
- Each step's time is worked out to a whole millisecond, and times are compared to the nearest second. Ramps at full speed have no known time, and are left out of the totals.
