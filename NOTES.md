# Notes

## Open questions about the spec
- **How alike are "similar" ramps?** The spec doesn't say, so each kiln's profile does, as the percentage by which the fastest ramp in a slot may exceed the slowest.
- **May rounding raise the peak?** The spec only forbids combining to. We forbid both, so a peak of 1945F (1062.8C) is set as 1062C. Likewise a maximum rate is rounded down.
- **Where does a firing start?** At 20C, unless the schedule says "from 100". A controller that takes ramps as times will run its first ramp faster than planned in a kiln that's colder than that.
- **What if a schedule names no scale?** It's refused, since 1800F read as Celsius would melt the kiln.

## What must always hold
1. A temperature or a rate means the same in either scale, and a rate takes no offset.
2. Every hold lasts exactly the minutes that I wrote, at the temperature where I wrote it.
3. My pots are never fired hotter than the peak that I wrote, and they do get there.
4. A step that I marked as a maximum rate never goes faster.
5. The settings fit my controller, or the schedule is refused. No step is dropped to make it fit.
6. I'm told of every step that will take a different time from what I wrote.
7. A schedule is read as I meant it or refused. No word of it is skipped or guessed at.
