#!/bin/sh
# Builds the library for C, and runs its callers. It runs in the package's folder.
set -eu

stet build --lib c firing.stet -o dist/c

# The sanitizers catch a result that's leaked, freed twice or read after it was freed.
compile() {
  cc -Wall -Wextra -Werror -fsanitize=address,undefined -iquote dist/c "hosts/c/$1.c" \
    dist/c/firing_rt.c dist/c/libfiring.a -pthread -o "dist/$1"
}

compile tests
dist/tests

compile booking

# Takes a kiln, a schedule, and the exit code and output that they should give.
check() {
  status=0
  output=$(printf '%s\n' "$2" | timeout 60 dist/booking "$1" 2>&1) || status=$?
  if [ "$status" != "$3" ] || [ "$output" != "$4" ]; then
    printf 'booking %s exited with %s, and printed:\n%s\n' "$1" "$status" "$output"
    exit 1
  fi
}

bisque='80C an hour to 600, then four hours to 1000, hold 15'

check top-loader "$bisque" 0 'Start at 68F
1. 144F/h to 1112F, hold 0 min
2. 180F/h to 1832F, hold 15 min

The firing takes 11h 30m, as written.'

check test-kiln "$bisque" 0 "Start at 20C
1. 87C/h to 1000C, hold 15 min (steps 1 to 2)

Step 1's ramp takes 6h 40m instead of 7h 15m: combined with another step.
Step 2's ramp takes 4h 35m 52s instead of 4h: combined with another step.
The firing takes 11h 30m 52s instead of 11h 30m."

check test-kiln "$bisque, cool to 900" 1 \
  "Can't use this kiln: the schedule needs 2 slots, which is more than this controller has."

check front-loader "$bisque
cool to 1100" 1 \
  "Can't read \"cool to 1100\" on line 2: this step says to cool, but its temperature is higher than the last."

check front-loader '1.4 hours to 600C
2.3 hours to 1000C' 1 \
  "Can't read \"1.4\" on line 1: this looks like a list number: put a space after its stop, or write a time like 1:30."

check front-loader '100C/h to 600, 100F/h to Δ6' 0 "Start at 20C
1. 348 min to 600C, hold 0 min
2. 674 min to 1217C (cone 6), hold 0 min

Cone 6 is set at 1217C instead of 1218C: its ramp goes at 55C/h.
Step 2's ramp takes 11h 14m instead of 11h 7m 26s: rounded for the controller.
The firing takes 17h 2m instead of 16h 55m 26s."

check front-loader '60C/h to 06' 1 \
  "Can't read \"06\" on line 1: write \"cone\" before a cone's number, or give a temperature with C or F."

check front-loader '100C/h to 1222, soak 1220' 1 \
  "Can't read \"1220\" on line 1: give this a unit, as in 80 an hour or 2 hours."

check top-loader '180F/h to 1100, then fire at 2232 to cone 6' 1 \
  "Can't read \"2232\" on line 1: give a cone or a temperature, but not both."

about_the_hold="Can't read \"full\" on line 1: this may be about the hold: leave it out, or begin the step with it if it's about the ramp."
check front-loader '100C/h to 600, then up to 1000 with a full 30 minute soak' 1 "$about_the_hold"

unnamed_time="Can't read \"an hour\" on line 1: say what this time is for, as in a 2 hour hold or a 2 hour ramp."
check front-loader '100C/h to 1220, then drop to 950 with an hour there' 1 "$unnamed_time"

check front-loader 'Start at 0600 with max 100C/h to 1000' 1 \
  "Can't read \"0600\" on line 1: this looks like a time of day: leave it out, or write the number with no 0 in front."

# Only the test-kiln has a slowest rate.
check test-kiln '10C/h to 100' 0 "Start at 20C
1. 20C/h to 100C, hold 0 min

Step 1's ramp takes 4h instead of 8h: sped up to the controller's slowest rate.
The firing takes 4h instead of 8h."

check top-loader '5C/h to 100' 0 'Start at 68F
1. 9F/h to 212F, hold 0 min

The firing takes 16h, as written.'

too_slow="Can't use this kiln: step 1's ramp is too slow for this controller."
check test-kiln 'max 10C/h to 100' 1 "$too_slow"
check test-kiln '15C/h to cone 06' 1 "$too_slow"

# No control character reaches the terminal, whether it's a lone byte or in UTF-8.
unknown="Can't read \" \" on line 1: this character isn't understood."
for code in $(seq 1 8) 11 12 $(seq 14 31) $(seq 127 159); do
  byte=$(printf '\\%o' "$code")
  check test-kiln "$(printf "$byte")" 1 "$unknown"
  if [ "$code" -ge 128 ]; then check test-kiln "$(printf "\\302$byte")" 1 "$unknown"; fi
done

check pit "$bisque" 2 'Usage: booking KILN < schedule.txt
Kilns: top-loader front-loader test-kiln'

# 100,000 steps are far more than any firing has, and would show work that's quadratic in them.
long=$(awk 'BEGIN { for (i = 1; i <= 100000; i++) printf "60C/h to %.2f\n", 20 + i / 100 }')
check test-kiln "$long" 0 'Start at 20C
1. 60C/h to 1020C, hold 0 min (steps 1 to 100000)

The firing takes 16h 40m, as written.'

check test-kiln "$long
60C/h to cone 04$(awk 'BEGIN { for (i = 0; i < 100000; i++) printf ", hold 0 at cone 04" }')" 0 'Start at 20C
1. 60C/h to 1063C (cone 04), hold 0 min (steps 1 to 100001)

The firing takes 17h 23m, as written.'

# Each of these steps is sped up, but still takes 2 seconds to the nearest one, so it isn't listed.
slow=$(printf '%s\n' "$long" | sed 's/^60C/19C/')
check test-kiln "$slow" 0 'Start at 20C
1. 20C/h to 1020C, hold 0 min (steps 1 to 100000)

The firing takes 50h instead of 52h 36m 40s.'

check test-kiln "$slow
max 19C/h to 1050" 1 "Can't use this kiln: step 100001's ramp is too slow for this controller."

# `parse` is proved to end, but not to end soon. Each paste repeats what one of its loops works
# through, often enough that quadratic work would run out of time.
many() { awk -v part="$1" 'BEGIN { for (i = 0; i < 300000; i++) printf "%s", part }'; }

hour="Start at 20C
1. 60C/h to 80C, hold 0 min

The firing takes 1h, as written."

check test-kiln "$(many ' (')1h to 80C" 0 "$hour"
check test-kiln "$(many '1. \n')1h to 80C" 0 "$hour"
check test-kiln "$(many '0000')1h to 80C" 0 "$hour"
check test-kiln "$(many 'ramp up ')1h to 80C" 0 "$hour"
check test-kiln "1h to 80C $(many 'hold ')0" 0 "$hour"
check test-kiln "1h to 80C$(many ', hold 0')" 0 "$hour"
check test-kiln "1h to 80C$(many ', hold 0 at 0080C')" 0 "$hour"
check test-kiln "to 80C with $(many 'up ')1h $(many 'up ')ramp" 0 "$hour"
check test-kiln "to 80C $(many 'with up ')an hour there" 1 "$unnamed_time"
check test-kiln "$(many 'up ')to 80C with a $(many 'slow ')full 30 minute soak" 1 "$about_the_hold"

cone="cone $(many '0000')6"
check test-kiln "60C/h to $cone" 1 \
  "Can't read \"$cone\" on line 1: the chart only has cones 022 to 01, and 1 to 14."

number=$(many '1,1.')1
check test-kiln "$number" 1 \
  "Can't read \"$number\" on line 1: write a number like 600, 1,200, 1.25 or 1:30, and a space after punctuation."
