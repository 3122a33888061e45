# Reviews

## 2027-01-09, of ccf46fb
I found four bugs, all in reading the text, and none in fitting. The first three give a wrong sheet with no warning. To see one, pipe its input into `booking KILN`, built as README.md says.

### Bugs, worst first
1. **The "full" of "a full 30 minute soak" sets the ramp to full speed.**
   - Input, on the front-loader: `100C/h to 600, then up to 1000 with a full 30 minute soak`
   - Right answer: refused with "give this step a rate or a time", as it is without "full". The word describes the soak, and nobody asked for full power, which cracks pots (NOTES.md, rule 7).
   - It gave `2. full speed to 1000C, hold 30 min`. Likewise, `100C/h to 1220, fire down to 900 with a full 30 minute soak` gave `2. full speed to 900C, hold 30 min`, though firing down needs a pace.
2. **"With an hour there" becomes the ramp's time, and the hold is lost.**
   - Input, on the front-loader: `100C/h to 1220, then drop to 950 with an hour there`
   - Right answer: `2. full speed to 950C, hold 60 min`, as for "with an hour hold", or a refusal, as for "and an hour there". The hour is spent at 950C (rules 2 and 7).
   - It gave `2. 60 min to 950C, hold 0 min`, and "The firing takes 13h, as written." `100C/h to 600, then up to 1000 with an hour there` gave `2. 60 min to 1000C, hold 0 min`, which is 400C an hour in a step that had no pace.
3. **A half cone without the word "cone" is taken for a temperature.**
   - Input, on the front-loader: `100C/h to 600, then fire to 5.5 at 60C/h, hold 10`
   - Right answer: refused, as both "to 5" and "to cone 5.5" are. Potters do fire to cone 5½. Rule 12 says that a cone is never taken for a temperature, and NOTES.md that a target of 1 to 14 needs "cone" or its scale unless the step says to cool.
   - It gave `2. 595 min to 6C, hold 10 min`, so the kiln cools from 600C and the glaze is never fired. "To 5 and a half" and "to 05.5" do the same.
4. **A bound on a soak marks the ramp as a maximum rate, so a schedule that fits is refused.**
   - Input, on the test-kiln: `8 hours to 100C with at least a 20 minute soak`, or `10C/h to 100 with a max 20 minute soak`
   - Right answer: `1. 20C/h to 100C, hold 20 min`, reported as sped up, as it is without "at least" or "max". Or the bound is refused as text, as in "hold at least 20". The ramp wasn't marked (rules 7 and 10).
   - It said "step 1's ramp is too slow for this controller", which sends the member to change the wrong thing.

### For the owner to decide
These follow README.md or NOTES.md, but could hurt a member. They're on the front-loader unless another kiln is named.
- **Should a bare hold that looks like a temperature be refused?** `to 1220, soak 1220` is, but `100C/h to 1222, soak 1220` holds the peak for over 20 hours. So does `100C/h to 2232F, soak 1222`, and `hold 15:00` is 15 hours. This is the likeliest way that I found to ruin a kiln load.
- **Should a bare number a little above the kiln's temperature be a rate?** `80C/h to 573, 600 to 1000` is set at 1080F/h on the top-loader.
- **Should a line break part "fire" or "ramp" from "down"?** If a wrapped email breaks `fire down to 900` there, the kiln cools at full speed. Unbroken, it's refused for having no pace. `drop to 60` (a rate) and `drop to 9` (a cone) also cool at full speed.
- **Should `cool to 900C 2 hours and 15 minute hold` be refused?** It's set at full speed with a 135 minute hold. With "in 2 hours" it's refused.
- **Should list numbers on one line be decimals?** `1.4 hours to 600C. 2.3 hours to 1000C` is read as 84 and 138 minutes, where 4 and 3 hours may have been meant.
- **Should the sheet warn of a cone that will be overfired?** `20C/h to 1200, 150C/h to cone 6` is set at 1243C, though the chart has that cone down at 1189C during the first step. A 10 hour hold at a cone changes nothing either. The chart itself is still unchecked against Orton's.
- **Should the sheet warn that a timed maximum needs a 20C start?** `max 80C/h to 600` is 435 minutes, which is 83C an hour in a kiln at 0C.
- **Should a slow maximum or cone be sped up?** This is NOTES.md's open question. The test-kiln refuses `15C/h to cone 06`, though the ticket speeds up any slow ramp and `20C/h to cone 06` is only 1C hotter. Its message doesn't say which rate would do.
- **Should more slots ever mean a refusal?** Take a controller that takes times of up to 599 minutes, with a similar percentage of 300. `50C/h to 600, 150C/h to cone 06` fits it with one slot, and is refused with two. README.md gives this as a limit, but rule 10 has no exception for it.

### What I tried
- About 300 wordings by hand: holds beside ramps, bounds, filler words, mixed scales, lists, wrapped lines, cones and a schedule pasted twice.
- 100,000 random schedules of up to 7 steps, with cones, maximum rates, slowest rates and both kinds of controller, against a separate model that weighs every way of combining them. They agreed on what fits (48,203, of which 10,777 were combined), on each setting's ramp, temperature and hold, and on the number of slots needed.
- Pastes of 4 MB took about a second at most, 130,000 steps took 0.3 s with up to 65,535 slots, and 1.6 million steps took 2.3 s. Nothing panicked. The worst paste, a run of "@", used about 130 bytes for each byte of text, where NOTES.md says about 100.
- Four threads each read, fitted and wrote a schedule 100,000 times. They all got the same sheet, and used under 2 MB in all.

## 2027-01-09, a second review, of 086df68
The code is as it was for the review above, so its four bugs are still open. I found five more, all in reading the text, and none in fitting or in the C interface. Each gives a wrong sheet. They're on the front-loader unless another kiln is named, and `\n` is a line break.

### Bugs, worst first
1. **A cone's temperature is taken for its rate if it comes before the cone.**
   - Input, on the top-loader: `180F/h to 1100, then fire at 2232 to cone 6`
   - Right answer: refused with "give a cone or a temperature, but not both", as `fire to cone 6 at 2232` is. 2232F is cone 6, and README.md says that a cone's step can't be given a temperature too.
   - It gave `2. 1799F/h to 2269F (cone 6), hold 0 min`, which is the kiln's top rate, to 37F above what the member wrote. The sheet only says that the ramp was slowed. On the front-loader, `100C/h to 600, 1222 to cone 6` gave `2. 97 min to 1243C (cone 6), hold 0 min`.
2. **A comma in "1 hour, 30 minute soak" moves the hour from the hold to the ramp.**
   - Input: `100C/h to 1220, then drop to 950 with a 1 hour, 30 minute soak`
   - Right answer: `2. full speed to 950C, hold 90 min`, as it is without the comma, or a refusal (rules 2 and 7).
   - It gave `2. 60 min to 950C, hold 30 min`, and "as written". So did "1 hr. 30 min soak", and a line break there has the same effect. `100C/h to 600, then up to 1000 with a 1 hour, 30 minute soak` heats at 400C an hour, where without the comma it's refused for having no pace.
3. **A time of day with no colon is taken for a temperature or a rate.**
   - Input: `Start at 0600 with max 100C/h to 1000`
   - Right answer: refused, as "Start at 06:00" is. Nobody writes 600 degrees as 0600 (rule 7).
   - It gave "Start at 600C" and `1. 240 min to 1000C, hold 0 min`. In a cold kiln that's 245C an hour, in a step with a maximum of 100 (rule 4). On the top-loader, `100C/h to 600, at 0900 heat to 1000` gave `2. 1620F/h to 1832F, hold 0 min`, "as written".
4. **List numbers in sequence are read as decimals if a line between them begins with "0.5".**
   - Input: `1.4 hours to 600C\n0.5 hour soak\n2.3 hours to 1000C`
   - Right answer: refused as a list number, as it is with "30 minute soak" for the middle line. The 1 and the 2 are in sequence (rule 8), and README.md says that 0 is never a list number. Its "one more than that of the last" can be read to allow this, but rule 8 has no exception.
   - It gave 87 and 138 minutes for ramps of 4 and 3 hours, the first at the kiln's top rate.
5. **A number that a wrapped line begins with is dropped if it ends a sentence.**
   - Input: `100C/h to 1220, soak 1 hour\n30. Then cool to 900`
   - Right answer: refused, as it is on one line, or a hold of 90 minutes. There's no list here, and no word may be skipped (rules 2 and 7).
   - It gave `1. 720 min to 1220C, hold 60 min`, and "as written".

### For the owner to decide
These follow README.md or NOTES.md, but could hurt a member.
- **Should a list number and a comma be read as thousands?** Rows from a spreadsheet, such as `1,100C/h to 600\n2,150C/h to 1000`, are read as 1100 and 2150C an hour, and both are set at the top rate.
- **Should a carried unit give any rate, however high?** In `1.5C/min to 600, 150 to 1000` the second ramp is 9000C an hour, and is set at the top rate. The sheet calls that "slowed".
- **Should a bare rate take the scale of its target?** In `150F/h to 1100, 150 to 1000C` the second 150 is Celsius, so it's 1.8 times as fast as the first.
- **Should a hold that's said twice be doubled?** `100C/h to 1220 with a 15 minute soak. Hold at 1220 for 15 minutes` holds the peak for 30 minutes.
- **Should "1.30 hrs" be 78 minutes?** "Hold 2.00" is refused because controllers show times that way, but with a unit it's a decimal.
- **Should a step's label be a rate?** On the top-loader, `100C/h to 600\nRamp 2 to 1000` is set at 4F an hour, for 180 hours.
- **Should a cone's slot slow down for an earlier maximum?** The test-kiln takes `max 80C/h to 600, 100C/h to 1000`, all at 80, but refuses it with "cone 06" for 1000. So raising a profile's top rate can also turn a fit into a refusal.

### What I tried
- About 100 wordings by hand, mostly ordinary text that looks like a quantity: clock times, labels, rows and restated holds.
- A line break, comma, full stop, "and" or nothing in place of each space in 1,281 good schedules, after their first ramp. Of those 88,000 texts, only the 27 of bug 2 were read differently without being refused.
- 200,000 random schedules and profiles, of which 107,198 fitted. Each total matched its own settings. Each refusal for slots fitted with the number that it asked for, and not with one fewer.
- Loosening one limit at a time turned 31 of those fits into refusals: 9 with more slots and 22 with a higher top rate. The six that I read were the limits on a cone's slot that README.md gives.
- Each sheet's settings, pasted back in without their brackets, gave the same settings. The exceptions were 10 with a step that rounding had left going nowhere, which were refused.
- From C, under the sanitizers: a million damaged or cut texts, with extreme profiles for those that were read; four threads with 128 KB stacks sharing one schedule; and 5,700 memory limits inside `firing_TRY`. Nothing crashed or leaked. README.md's example builds and runs, and `booking` reports an unreadable input and a full disk.
