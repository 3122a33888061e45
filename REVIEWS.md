# Reviews

## 2027-01-09, of ccf46fb
I found four bugs, all in reading the text, and none in fitting. The first three give a wrong sheet with no warning. To see one, pipe its input into `booking KILN`, built as README.md says.

### Bugs, worst first
1. **The "full" of "a full 30 minute soak" sets the ramp to full speed.**
   - Input, on the front-loader: `100C/h to 600, then up to 1000 with a full 30 minute soak`
   - Right answer: refused with "give this step a rate or a time", as it is without "full". The word describes the soak, and nobody asked for full power, which cracks pots (NOTES.md, rule 7).
   - It gave `2. full speed to 1000C, hold 30 min`. Likewise, `100C/h to 1220, fire down to 900 with a full 30 minute soak` gave `2. full speed to 900C, hold 30 min`, though firing down needs a pace.
2. **"With an hour there" becomes the ramp's time, and the hold is lost.**
   - Input, on the front-loader: `100C/h to 1220, then drop to 950 with an hour there`
   - Right answer: `2. full speed to 950C, hold 60 min`, as for "with an hour hold", or a refusal, as for "and an hour there". The hour is spent at 950C (rules 2 and 7).
   - It gave `2. 60 min to 950C, hold 0 min`, and "The firing takes 13h, as written." `100C/h to 600, then up to 1000 with an hour there` gave `2. 60 min to 1000C, hold 0 min`, which is 400C an hour in a step that had no pace.
3. **A half cone without the word "cone" is taken for a temperature.**
   - Input, on the front-loader: `100C/h to 600, then fire to 5.5 at 60C/h, hold 10`
   - Right answer: refused, as both "to 5" and "to cone 5.5" are. Potters do fire to cone 5½. Rule 12 says that a cone is never taken for a temperature, and NOTES.md that a target of 1 to 14 needs "cone" or its scale unless the step says to cool.
   - It gave `2. 595 min to 6C, hold 10 min`, so the kiln cools from 600C and the glaze is never fired. "To 5 and a half" and "to 05.5" do the same.
4. **A bound on a soak marks the ramp as a maximum rate, so a schedule that fits is refused.**
   - Input, on the test-kiln: `8 hours to 100C with at least a 20 minute soak`, or `10C/h to 100 with a max 20 minute soak`
   - Right answer: `1. 20C/h to 100C, hold 20 min`, reported as sped up, as it is without "at least" or "max". Or the bound is refused as text, as in "hold at least 20". The ramp wasn't marked (rules 7 and 10).
   - It said "step 1's ramp is too slow for this controller", which sends the member to change the wrong thing.

### For the owner to decide
These follow README.md or NOTES.md, but could hurt a member. They're on the front-loader unless another kiln is named.
- **Should a bare hold that looks like a temperature be refused?** `to 1220, soak 1220` is, but `100C/h to 1222, soak 1220` holds the peak for over 20 hours. So does `100C/h to 2232F, soak 1222`, and `hold 15:00` is 15 hours. This is the likeliest way that I found to ruin a kiln load.
- **Should a bare number a little above the kiln's temperature be a rate?** `80C/h to 573, 600 to 1000` is set at 1080F/h on the top-loader.
- **Should a line break part "fire" or "ramp" from "down"?** If a wrapped email breaks `fire down to 900` there, the kiln cools at full speed. Unbroken, it's refused for having no pace. `drop to 60` (a rate) and `drop to 9` (a cone) also cool at full speed.
- **Should `cool to 900C 2 hours and 15 minute hold` be refused?** It's set at full speed with a 135 minute hold. With "in 2 hours" it's refused.
- **Should list numbers on one line be decimals?** `1.4 hours to 600C. 2.3 hours to 1000C` is read as 84 and 138 minutes, where 4 and 3 hours may have been meant.
- **Should the sheet warn of a cone that will be overfired?** `20C/h to 1200, 150C/h to cone 6` is set at 1243C, though the chart has that cone down at 1189C during the first step. A 10 hour hold at a cone changes nothing either. The chart itself is still unchecked against Orton's.
- **Should the sheet warn that a timed maximum needs a 20C start?** `max 80C/h to 600` is 435 minutes, which is 83C an hour in a kiln at 0C.
- **Should a slow maximum or cone be sped up?** This is NOTES.md's open question. The test-kiln refuses `15C/h to cone 06`, though the ticket speeds up any slow ramp and `20C/h to cone 06` is only 1C hotter. Its message doesn't say which rate would do.
- **Should more slots ever mean a refusal?** Take a controller that takes times of up to 599 minutes, with a similar percentage of 300. `50C/h to 600, 150C/h to cone 06` fits it with one slot, and is refused with two. README.md gives this as a limit, but rule 10 has no exception for it.

### What I tried
- About 300 wordings by hand: holds beside ramps, bounds, filler words, mixed scales, lists, wrapped lines, cones and a schedule pasted twice.
- 100,000 random schedules of up to 7 steps, with cones, maximum rates, slowest rates and both kinds of controller, against a separate model that weighs every way of combining them. They agreed on what fits (48,203, of which 10,777 were combined), on each setting's ramp, temperature and hold, and on the number of slots needed.
- Pastes of 4 MB took about a second at most, 130,000 steps took 0.3 s with up to 65,535 slots, and 1.6 million steps took 2.3 s. Nothing panicked. The worst paste, a run of "@", used about 130 bytes for each byte of text, where NOTES.md says about 100.
- Four threads each read, fitted and wrote a schedule 100,000 times. They all got the same sheet, and used under 2 MB in all.
