# firing

Members of a pottery studio share firing schedules in their own words, such as "80C an hour to 600, then four hours to 1000, hold 15". But each kiln's controller has its own units, and only so many slots, each of which takes a ramp, a temperature and a hold.

This library, which a C program calls, reads such a schedule and rewrites it as a sheet of numbered settings for one controller. It converts the units, combines similar ramps if there are too few slots, and reports every step whose time changes. A schedule that can't be read, or can't fit, is refused with the reason. A few wordings are [known to be misread](#known-misreadings).

## Try it
You need `stet` and a C compiler. These commands, run from this folder, build the library and a small caller, hosts/c/booking.c. They then fit a schedule to the `test-kiln`, which has only one slot.
```sh
stet release firing.stet --lib c -o out
cc -O2 -iquote out hosts/c/booking.c out/libfiring.a -o out/booking
echo '80C an hour to 600, then four hours to 1000, hold 15' | out/booking test-kiln
```
```text
Start at 20C
1. 87C/h to 1000C, hold 15 min (steps 1 to 2)

Step 1's ramp takes 6h 40m instead of 7h 15m: combined with another step.
Step 2's ramp takes 4h 35m 52s instead of 4h: combined with another step.
The firing takes 11h 30m 52s instead of 11h 30m.
```
The caller also knows a `top-loader`, which takes rates in Fahrenheit, and a `front-loader`, which takes each ramp as a time.

## Call it from C
There are three calls. `firing_parse` reads the text, `firing_fit` fits it to a controller, and `firing_write_sheet` writes the result out. Save this as out/example.c:
```c
#include <stdio.h>
#include <string.h>
#include "firing.h"

int main(void) {
  const char *text = "max 80C an hour to 600, then four hours to 1000, hold 15";
  firing_Controller kiln = {
    .scale = firing_Scale_fahrenheit,
    .ramp_unit = firing_RampUnit_degrees_per_hour,  // Or minutes, if ramps are keyed in as times.
    .slots = 8,                                     // Each has a ramp, a temperature and a hold.
    .max_temperature = 2350,
    .max_rate = 1799,                               // In degrees an hour.
    .max_minutes = 5999,                            // The longest time that can be keyed in.
    .similar_percent = 50,                          // 100 and 150 an hour may share a slot.
    .min_rate = 30,                                 // The slowest rate, if it has one.
  };

  firing_ScheduleOrUnreadable schedule = firing_parse((firing_Bytes){(const uint8_t *)text, strlen(text)});
  if (schedule.kind != firing_ScheduleOrUnreadable_ok) return 1;  // See firing_Unreadable_message.

  firing_ProgramOrRefusal program = firing_fit(&schedule.ok, &kiln);
  firing_drop_Schedule(&schedule.ok);
  if (program.kind != firing_ProgramOrRefusal_ok) return 1;  // See firing_Refusal_message.

  firing_Text sheet = firing_write_sheet(&program.ok);
  fwrite(sheet.data, 1, sheet.size, stdout);  // A text has no zero byte after it.
  firing_drop_Text(&sheet);
  firing_drop_Program(&program.ok);
}
```
```sh
cc -O2 out/example.c out/libfiring.a -o out/example && out/example
```
```text
Start at 68F
1. 144F/h to 1112F, hold 0 min
2. 180F/h to 1832F, hold 15 min

The firing takes 11h 30m, as written.
```

### Describing a controller
A `firing_Controller` is a kiln's profile, and its degrees are whole ones of its own scale. A ramp that's faster than `max_rate`, the top rate, is slowed to it and reported. Every controller is taken to have a full-speed setting as well, which the top rate doesn't limit. Two ramps are similar if the faster exceeds the slower by no more than `similar_percent`. You can leave out `min_rate`, which [has its own section](#a-slowest-rate).

### Reading the results
You don't have to use the sheet, and out/firing.h describes all of the following.
- A program's `settings` and `differences` are lists of plain structs.
- `firing_Schedule_list_steps` gives the steps as they were read.
- A step and a setting each have an optional [`cone`](#firing-to-a-cone), such as `firing_Cone_cone_06`, and `firing_Cone_number` gives its "06". A program has a `lowered_cone` if the controller's rate lowered the cone's temperature.
- If a text can't be read, `firing_Unreadable_message` says why, and the failure's `span` says which bytes are at fault. If a schedule doesn't fit, `firing_Refusal_message` says why.
- `firing_convert_temperature` and `firing_convert_rate` convert hundredths of a degree between the scales.

### What the caller has to do
- Free each schedule, program and `firing_Text` with its `firing_drop_` function.
- Give an enum only one of its own constants. Any text, and any numbers in a profile, are safe to pass.
- Pass a program or a refusal back as it came, since a field that's outside its range ends the process.
- Limit the size of what members can paste, since the library doesn't. Reading takes up to about 140 bytes of memory for each byte of text. Running out of memory ends the process, unless the call is inside `firing_TRY`.

## Writing a schedule
A step is a ramp and any hold after it. Put a comma, a full stop, a new line, "then" or "and" between steps. Lines may be numbered.

| To say | Write |
|-|-|
| A rate | `80C an hour to 600`, `to 1,832F at 150/hr`, `1.5C a minute to 600` |
| A time | `four hours to 1000C`, `to 1000C in 2h30`, `an hour and a half to 200C` |
| A cone | `60C/h to cone 6`, `108F/h to cone06`, `to ^6 at 60C/h`, `60C/h to Δ6, hold at cone 6 for 10 minutes` |
| A hold | `hold 15` (minutes), `soak 1:30`, `with a 20 minute hold`, `and a half hour soak`, `hold at 600 for an hour` |
| A maximum rate | `max 80C/h to 600`, `no faster than 80C/h to 600`, `at least 4 hours to 600C` |
| Full speed | `full power to 1260C`, `AFAP to 1260C` |
| Cooling | `cool 50C/h to 800`, `down to 800C in 2 hours`, `cool to 900C` (as fast as the kiln cools) |
| The start, if it isn't 20C | `from 70F` |
| The end, if you like | `off`, `cool naturally` |

A schedule has to name its scale, since 1800F read as Celsius would melt the kiln. The scale and the temperature then carry forward, and so does a rate's unit, as in `80C an hour to 600, 150 to 1000`. A time with a colon is always hours and minutes, so `hold 15:00` is 15 hours. NOTES.md has the finer rules.

Where the text can't settle what was meant, a simple rule does, and each has its limit:
- **List numbers in sequence are never decimals.** Of the lines that begin with digits and a full stop, if one's number is one more than that of the last, both are list numbers, though 0 never is. A list number with a digit straight after its stop is refused. So `1.4 hours to 600C` above `2.3 hours to 1000C` is refused even if decimals were meant: write `1. 4 hours`, or a time like `1:24`. Any other is a decimal, so `1.4 hours to 600C` is 84 minutes if it's alone, on the same line as the next step, or in a list that skips 2.
- **A number in degrees alone is never a rate.** One that has a scale, "degrees" or a degree sign, and no unit of time, is refused in a rate's place, even after "at" or "no faster than". So `150C to 1000C` is refused even if a rate was meant. A plain number still carries the unit forward, so after `80C/h to 600`, `650 to 1000` is 650C an hour even if a start was meant.
- **A step that says "rate", "speed" or "ramp" needs a rate, a time or a word for full speed,** as "fire down" does. So `drop the rate to 60` is refused. The word has to be there, and not parted from its ramp by a comma or the like, so `drop to 60` cools to 60 degrees at full speed even if a rate was meant.
- **A hold's length needs a unit if it's 500 or more.** So `to 1222, soak 1220` and `soak for 950` are refused: write `hold 600 minutes` or `hold 10:00`. A smaller plain number is minutes, unless it's just what the ramp went to. So `to 460, soak 450` holds for 450 minutes even if a temperature was meant.
- **What describes a soak never sets or limits its ramp's pace.** So `with a full 30 minute soak` and `with at least a 20 minute soak` are refused, at "full" and "at least". A word that's tied to the ramp stays with it, so `to 1000 at full hold 30` is full speed, and `to 600 at 80C/h max hold 20` is a maximum rate even if the hold's limit was meant.
- **A length of time that "with" brings in is the ramp's only if it's called a ramp,** as in `with a 4 hour ramp` or `with a ramp of 4 hours`. If it's called a hold or a soak it's part of that, and any other is refused, such as `drop to 950 with an hour there` or `with a 1 hour, 30 minute soak`. The "with" has to be there, so `drop to 950 in 1 hour, 30 minute soak` gives the hour to the ramp even if a hold was meant.
- **A number of exactly four digits that begins with 0 is refused as a time of day,** wherever it stands, unless a scale, "degrees" or a degree sign follows it. So `start at 0600` and `hold 0130` are refused, and `start at 0600C` is 600C. No other number is known for a time of day, so after `100C/h to 600`, `at 1400 heat to 1000` is 1400C an hour even if two o'clock was meant. Likewise `06.00` is a decimal.

## Known misreadings
These wordings aren't refused, and give a sheet that may not be what the member meant. So do the limits of the simple rules above. Members should compare the sheet with what they wrote before they key it in.

| If you write | What happens | Write this instead |
|-|-|-|
| `fire to 5.5 at 60C/h`, for a half cone | The kiln goes to 5.5 degrees. | The chart has no half cones, so give the temperature, as in `fire to 1204C at 60C/h`. |
| `1.4 hours to 600C` and `2.3 hours to 1000C` in a list, with `0.5 hour soak` on a line between them | The list numbers are read as part of 1.4 and 2.3 hours. | Put a space after each list number, as in `1. 4 hours to 600C`. |
| `soak 1 hour`, above a line that begins `30. Then` | The 30 is dropped as a list number, so the hold is 60 minutes. | Keep the time on one line, as in `soak 1:30`. |
| `drop to 950 (2 hours there)` | The ramp takes 2 hours, and there's no hold. | Call it a hold, as in `drop to 950, hold 2 hours`. |
| `100C/h to 1200 max` | "Max" limits the rate, and not the temperature. | Write `100C/h to 1200`, since the peak is never exceeded anyway. |
| `1,100C/h to 600`, for a list's first line | The rate is 1100C an hour. | Number the line with a full stop and a space, as in `1. 100C/h to 600`. |
| `Ramp 2 to 1000`, after a step that has a rate | The 2 is the rate, such as 2C an hour. | Leave out the label and give the rate, as in `150C/h to 1000`. |
| `1.5C a minute to 600, 150 to 1000` | "A minute" carries forward, so the second rate is 9000C an hour. | Give the new unit, as in `150C/h to 1000`. |
| `with a 15 minute soak. Hold at 1220 for 15 minutes` | Holds in a row add up, so a hold that's said twice is doubled. | Say each hold once. |
| `fire`, above a line that begins `down to 900` | The line break parts the two words, so the kiln cools at full speed. | Give the rate, as in `fire down to 900 at 50C/h`. |
| `max 80C/h to 600`, on a controller that takes times | The maximum is keyed in as 435 minutes, which needs the kiln to start where the sheet says. A colder kiln heats faster. | Say where the kiln starts, as in `from 5C, max 80C/h to 600`. |
| `1.30 hrs`, for an hour and a half | It's a decimal, which is 78 minutes. | Use a colon, as in `1:30`. |
| `cool to 900C 2 hours and 15 minute hold` | The kiln cools at full speed, and holds for 135 minutes. | Put a comma before the hold, as in `cool to 900C in 2 hours, hold 15`. |

## Firing to a cone
A pyrometric cone is a small piece of clay that slumps once a firing has had enough heat, so potters often name a cone in place of a peak temperature. The slower the kiln climbs, the lower the temperature at which the cone falls, so the library looks that up in the chart below.

A leading zero matters: cone 06 is far cooler than cone 6. A cone names no scale, and leaves the carried one as it was. Its step needs a rate that's in the chart, and can't be given a temperature too, even in its hold. So a plain number before or after the cone that's at least the lowest in the cone's row of the chart, as in `fire at 2232 to cone 6`, is refused unless it's given a unit of time. The cone is the peak, so there can only be one, and every other temperature has to be below it, including the start.

**Its temperature** is read from the chart at its step's rate. Between columns that goes in a straight line, and is rounded down to a whole degree Celsius. Above 150C an hour it's the last column. The written times use this temperature.

**On a controller,** the cone's ramp goes at a *set rate*. That's the written rate, raised to the controller's slowest rate if it has one, cut to its top rate and rounded down to a whole degree an hour. The chart is read again at that rate, and rounded down into the controller's scale. The hold is there, the kiln's maximum applies there, and the next step starts from there with its written rate or time. A controller that takes times gets the time at the set rate, rounded up to a whole minute. The kiln is refused if the set rate is below the chart, if it would make the cone hotter than written, or if the cone is no longer above every other temperature.

If slots run out, similar ramps before the cone's may share its slot. All of it then goes at the set rate, so a step whose maximum is lower can't join. A ramp that's too long to key in only joins a cone's slot when slots run out. That's a limit: such a schedule can fit a controller that takes times and has few slots, and be refused by one that has more.

The sheet names the cone, and says if the set rate lowered it. This is `100C/h to 600, 100F/h to cone 6` on the `front-loader`:
```text
Start at 20C
1. 348 min to 600C, hold 0 min
2. 674 min to 1217C (cone 6), hold 0 min

Cone 6 is set at 1217C instead of 1218C: its ramp goes at 55C/h.
Step 2's ramp takes 11h 14m instead of 11h 7m 26s: rounded for the controller.
The firing takes 17h 2m instead of 16h 55m 26s.
```

The chart has its limits:
- **It follows Orton's self-supporting cones, but is from memory and hasn't been checked against theirs.** Compare the two, and fire a witness cone.
- Only the cone step's own rate counts, however short that step is.
- A hold adds heat that isn't allowed for.

It gives degrees Celsius, at 15, 60 and 150C an hour (27, 108 and 270F an hour). The first three cones have nothing below 60.

| Cone | 15 | 60 | 150 |
|-|-|-|-|
| 022 | none | 586 | 590 |
| 021 | none | 600 | 617 |
| 020 | none | 626 | 638 |
| 019 | 656 | 678 | 695 |
| 018 | 686 | 715 | 734 |
| 017 | 705 | 738 | 763 |
| 016 | 742 | 772 | 796 |
| 015 | 750 | 791 | 818 |
| 014 | 757 | 807 | 838 |
| 013 | 807 | 837 | 861 |
| 012 | 843 | 861 | 882 |
| 011 | 857 | 875 | 894 |
| 010 | 891 | 903 | 915 |
| 09 | 907 | 920 | 930 |
| 08 | 922 | 942 | 956 |
| 07 | 962 | 976 | 987 |
| 06 | 981 | 998 | 1013 |
| 05 | 1021 | 1031 | 1044 |
| 04 | 1046 | 1063 | 1077 |
| 03 | 1071 | 1086 | 1104 |
| 02 | 1078 | 1102 | 1122 |
| 01 | 1093 | 1119 | 1138 |
| 1 | 1109 | 1137 | 1154 |
| 2 | 1112 | 1142 | 1164 |
| 3 | 1115 | 1152 | 1170 |
| 4 | 1141 | 1162 | 1183 |
| 5 | 1159 | 1186 | 1207 |
| 6 | 1185 | 1222 | 1243 |
| 7 | 1201 | 1239 | 1257 |
| 8 | 1211 | 1249 | 1271 |
| 9 | 1224 | 1260 | 1280 |
| 10 | 1251 | 1285 | 1305 |
| 11 | 1272 | 1294 | 1315 |
| 12 | 1285 | 1306 | 1326 |
| 13 | 1310 | 1331 | 1348 |
| 14 | 1351 | 1365 | 1384 |

## A slowest rate
A profile's `min_rate` is the slowest rate that its controller takes, in whole degrees an hour of its own scale. A ramp that would be set below it is set at it, whether it heats or cools, was written as a rate or a time, or is combined. The `test-kiln` takes no rate below 20C an hour, so `10C/h to 100` gives this sheet:
```text
Start at 20C
1. 20C/h to 100C, hold 0 min

Step 1's ramp takes 4h instead of 8h: sped up to the controller's slowest rate.
The firing takes 4h instead of 8h.
```
In `differences`, that cause is `firing_Cause_under_min_rate`. A step that shares a slot is still "combined with another step".

A `min_rate` that's left out, 0 or 1 changes nothing, and a controller that takes times ignores it. Otherwise a ramp is refused as too slow in three cases:
- A maximum rate that's below it is never sped up, so the `test-kiln` refuses `max 10C/h to 100` and `at least 8 hours to 100C`.
- A cone is refused if the chart would put it hotter at the slowest rate than at its written one, as for `15C/h to cone 06`. It's sped up if the chart's temperature stays the same, as for `19.9C/h to cone 06`.
- If the slowest rate is above `max_rate`, every ramp but full speed is refused, even a cone's.

## What's proved
Stet's prover checks these statements for every input.

Temperatures and rates convert to the nearest hundredth of a degree, and rates take no offset.

The rules below begin at the steps that were read, and end at the program's structs. So "written" means "as the library read it": reading the text and writing the sheet are only tested, and some wordings are known to be misread. The proofs also take the chart's numbers on trust.

Whenever `firing_fit` gives a program:
- **No step is dropped.** The settings stand for all of the steps, in order.
- **It can be keyed in.** It's within the controller's slots, temperatures and times, and only full speed is above its top rate. On a controller that takes rates, no rate is below the slowest, even in `lowered_cone`. The starting temperature isn't keyed in, and may be outside the limits.
- **Holds keep their exact minutes.** Every hold and turning point, including the peak, is set less than a degree from where it was written, unless it's a cone's.
- **No setting is hotter than the written peak,** in either scale. The starting temperature counts toward the peak.
- **A maximum rate is never set faster,** whether it's rounded or combined. If ramps are keyed in as times, the kiln has to start where the sheet says.
- **Full speed is set where it was written,** and nowhere else.
- **A step that has a slot to itself keeps its pace.** It gets the nearest rate or minute that the controller and its own maximum allow. A cone's step has its own rules, below, and the step after it is measured from where the cone is set.
- **Only similar ramps are combined,** and only if there are more steps than slots. Those in one slot are all within `similar_percent` of each other. The slot goes no faster than the fastest of them, apart from rounding, unless it's at the controller's slowest rate. That it isn't set too slow is only tested.
- **Every timing difference is listed.** `differences` has just the steps whose ramps will take a different number of seconds, once each and in order, with both times and the cause.

These hold for a cone:
- A schedule has at most one. As written, it's at the chart's temperature for its rate, and is above every other temperature.
- It's set at the chart's temperature for its set rate, rounded down, which is never hotter than the written rate would give.
- It's still the peak as it's set. It's above every other written temperature, and no setting is above it.
- Its slot ends at the cone, and is the only one that names a cone. All of that slot goes at the set rate, or takes the time at that rate rounded up.
- `lowered_cone` is there just when the set rate lowered the cone, and gives both temperatures and that rate.

These hold for a refusal:
- A step that's refused for its temperature or its hold really is past that limit. A cone that's refused as too slow for the chart, or as no longer the peak, really is.
- If there's a slot for each step, a schedule that's within the controller's limits is accepted. A ramp that's below the slowest rate is within them, unless it's a maximum or only full speed is left. A cone has to be one that can be set, as "Firing to a cone" says. If ramps are keyed in as times, this asks for two degrees to spare in each ramp, since its ends are rounded.
- If there are more steps than slots, nothing proves that a refusal for too few slots or a slow ramp was needed, or that the number of slots it asks for is the fewest. Those are only tested.

Every call ends, and no text or profile can make an index, sum or division stop the calling program. One thing is checked on every call to `firing_fit` instead: that the firing lasts less than 290 million years. A bad enum, an altered struct or running out of memory can still end the process, as "What the caller has to do" says. No proof bounds time or memory.

## What's only tested
- **Reading the text is only tested.** That includes all of the rules under "Writing a schedule", and that cone 06 is never taken for cone 6, a cone for a temperature, or a cone's temperature for its rate. A wording that we didn't think of could still be misread.
  - Random firings are written in many wordings, and have to be read back exactly.
  - Wordings that aren't promised above, such as a cone's bare number, both scales or a list with no spaces, have to be read as they were meant or refused.
  - A step whose soak is described has to be refused or keep its own pace, and a time of day has to be refused in place of any number.
  - Jumbled schedules have to be refused, or keep each number and "max" in its step.
- **The choice of ramps to combine is only tested.** When there are more steps than slots, a slow, plain model weighs every way of combining them. The library has to agree with it on whether the schedule fits, which ramps are combined, and how long they then take.
  - The random schedules have up to 30 steps, or 16 with a cone, or 13 for a controller with a slowest rate. Their controllers have each number of slots up to 20, and limits that are often within one of what's needed.
  - Past that, only one pattern of schedule is tried, on up to 65,535 slots.
- **The same model checks some finer points.** A temperature has to go to the nearer degree, a timed ramp has to become too long at just the right minute, and the totals have to be right. A slowest rate of 0 or 1, or any on a controller that takes times, has to change nothing.
- **Writing the sheet is only tested.** Each random program's sheet is read back, and has to give the same program.
- **The chart is only compared with the numbers that its owner gave.** Nothing checks those against real cones.
- **The C callers are only tested,** by test/hosts.sh, which also checks that pastes of a megabyte or two are read promptly. Other tests check that a refusal's span is inside the text.

## Changing it
Run `stet prove --thorough` for the proofs, and `stet test --thorough --scripts` for the tests. NOTES.md has the rules that must always hold.

- **Reading** goes from src/tokens.stet through src/terms.stet and src/clause.stet to src/reader.stet.
- **Fitting** begins at `fit` in src/program.stet, whose claims are what's proved. They're stated in the terms of src/rules.stet.
- **Tests** of one module are beside it, and share src/fixtures.tests. The tests in tests/ go through the whole library, and tests/model.tests is the slow model. Keep that and src/rules.stet apart from the code that they check.
