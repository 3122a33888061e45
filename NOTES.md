# Notes

## What must always hold
1. A temperature or a rate means the same in either scale, and a rate takes no offset.
2. Every hold lasts exactly the minutes that I wrote, at the temperature where I wrote it. A cone's hold is where the cone is set. (README.md has [known misreadings].)
3. My pots are never fired hotter than the peak that I wrote, and they do get there. If I wrote a cone, they get to where it's set. That's the peak, and is above every other temperature that I wrote, including the start, even where it's set lower.
4. A step that I marked as a maximum rate never goes faster, so one that's below my controller's slowest rate is refused. (README.md has a [known misreading][known misreadings].)
5. The settings fit my controller, or the schedule is refused. No step is dropped to make it fit, and my sheet never gives a rate below the controller's slowest, unless it takes times, and so has none.
6. I'm told of every step that will take a different time from what I wrote.
7. A schedule that can fit my controller isn't refused, however many slots it has, apart from the limits on a cone's slot that README.md gives.
8. A cone is set at the chart's temperature for its set rate, rounded down, however ramps are slowed or combined. That's never hotter than its written rate would give, so a cone that the slowest rate would make hotter is refused.
9. A schedule is read as I meant it or refused. No word of it is skipped or guessed at. (README.md has [known misreadings].)
10. List numbers in sequence are never read as decimals. (README.md has a [known misreading][known misreadings].)
11. A number in degrees alone is never a rate.
12. Cone 06 is never taken for cone 6, a cone for a temperature, or a plain number that could be my cone's temperature for its rate. (README.md has a [known misreading][known misreadings].)
13. A plain number of 500 or more is never my hold's minutes.
14. What I say about a soak never sets or limits the pace of its ramp. (README.md has a [known misreading][known misreadings].)
15. A time of day such as 0600 is never a temperature, a rate or a length of time.

[known misreadings]: README.md#known-misreadings

## Other rules
Reading:
- A scale that's named anywhere in a ramp holds for all of it, and for its hold. After a step that uses both, even in its hold, the next has to name one.
- A bare number, which has no scale, degrees or unit of time, is a rate only straight after a ramp that had one. It has to come before the "to", with no brackets of its own, unless the step says "at" or "no faster". "Max" doesn't carry forward.
- A bare number is refused if it's within 1C or 1% of the kiln's temperature ("600 to 1000"), or of the distance in a step that says to heat or cool ("drop 50 to 550"). So is one that the kiln would cool through ("slow cool 1000 to 800").
- "In" and "over" need a length of time, so "to 900 in 2" and "over 100 an hour" are refused. "At" can't have one, so "to 900 at 6:30" is too.
- A ramp to a lower temperature cools, with or without the word. Heating needs a rate, a time or "full", and "cool slowly" needs a rate or a time. A step that lacks its pace is never taken for the end, so "drop the rate" and "ramp to room temperature" are refused.
- "Ramp", "rate" or "speed" with no ramp beside it isn't a step. So a heading, "ramp from 20C", "ramp hold 10" and "80C/h to 600, ramp, hold 10" are read as if the word weren't there.
- "Full", or a bound such as "max" or "at least", is refused where it runs into a hold, as in "to 1000 full soak 30" and "at 80C/h max 20 minute soak". A comma, a bracket or "with" between them keeps it for the ramp. So does following "at", the ramp's pace or any number that's straight after "rate", "speed" or "ramp", unless the hold's length is next, as in "at full hold 30" and "at 80C/h max hold 20". "Or less", "or more" and "no faster" are about the ramp.
- Any word that would set or limit the pace is refused between "with a" and a hold, as in "with a full heat soak of 30 minutes". So is "with a full" or "with at least" at the end of a line.
- "With" doesn't bring in a time that has a temperature or a rate between them, or a verb's own "in" or "over". So "with a slow cool over 4 hours" is a ramp, but "with over 4 hours" and "with a 4 hour cool" are refused.
- A target that could be a cone needs "cone", or else its C, F or degree sign. Those are 01 to 022, and 1 to 14 unless the step says to cool.
- A cone can only be a ramp's target or the place of its hold, so "from cone 6" is refused. So is a next step that gives the cone's temperature as its start. "Cone six" is cone 6.
- "Up 120 to cone 6" is refused if 120 degrees more would be about anywhere in that cone's row, though "up at 120" is a rate.
- A list's line may be indented, but one that begins with a bullet or a bracket has no list number.
- After the temperature that follows "to" or "from", "and a half hour" is 30 minutes, whether or not that names its scale. After any other number the half is part of it, as in "hold 2 and a half hours".
- A hold before any ramp is refused, and so is a ramp to where the kiln already is.
- Times are whole minutes, up to 999:59. Temperatures and hourly rates have up to two decimal places, aren't negative, and go up to 9999.
- These are refused, as they can be read in two ways: "hold 2.00", "to 90, soak 90", "to 900 for an hour", "1,5 hours", "600C.5 hours", "to 1 050", "0.5 hours (30 min)" and "10-15".
- A minimum rate or a maximum time is refused, since no controller can promise one.

Fitting:
- Temperatures, rates and ramp times go to the nearest whole number, unless that would raise the peak or a maximum rate. So a peak of 1945F (1062.8C) is set as 1062C. A ramp is never set below 1 degree an hour or 1 minute.
- A cone's time is that of the degrees that are keyed in, and not of those that were written.
- The whole degree that a cone is set at is compared with the other temperatures as they're written. So a cone that's set at 2231F is refused after a step to 2231F. One that's set at 1231C is accepted after a step to 1230.6C, though that's set at 1231C too.
- A cone's temperature isn't "lower" if it was only rounded down into Fahrenheit. So after 1222C (2231.6F) is set as 2231F, a cooling rate that takes less time is "rounded for the controller".
- If a ramp has a slot to itself and its own rate is below the controller's slowest at all, it's reported as "sped up", whatever else changed its time. A time after a cone is measured from where the cone is set, so "at least 2 hours" is refused if it no longer allows the slowest rate.
- A temperature that would be set below 0 or above the kiln's maximum is refused. So is a hold or a ramp that's too long to key in, which isn't split over two slots, and a maximum rate that's below 1 degree an hour on a controller that takes rates.
- Whether ramps are similar goes by how they were written, even where a cone is set lower or a ramp is sped up.
- Ramps are never combined across a hold or a turn. Full speed combines only with full speed.
- The widest spread of rates in any slot is kept as small as it can be, to a whole percent. At that spread, each slot in turn takes as many ramps as it can. Any slots that are left over part the most unlike neighbors, or the earlier in a tie.
- A combined ramp that isn't a cone's takes as long as its parts did, unless that would break the lowest maximum rate among them. All of it then goes at that rate.
- A slot that's left over only parts a cone's slot where all that comes before, in that slot, could be keyed in as one ramp.
- Each step's time is worked out to a whole millisecond, and times are compared to the nearest second. Ramps at full speed have no known time, and are left out of the totals.
