// Takes members' schedules all the way to the sheets for the studio's kilns.

import /src/controller { Controller }
import /src/kilns { celsius_kiln, fahrenheit_kiln }
import /src/program { fit }
import /src/reader { parse }
import /src/sheet { write_sheet }

const stoneware_kiln = Controller { ..celsius_kiln, max_temperature: 1320 }
const top_loader = Controller { ..fahrenheit_kiln, max_rate: 1799 }

fn sheet(text: Str, kiln: Controller = stoneware_kiln) -> Text {
  write_sheet(fit(parse(text), kiln))
}

test "plain numbers carry a rate's unit forward" {
  expect sheet("60C/h to 100, 150 to 600C, to 1000 at 200") == """
    Start at 20C
    1. 60C/h to 100C, hold 0 min
    2. 150C/h to 600C, hold 0 min
    3. 200C/h to 1000C, hold 0 min

    The firing takes 6h 40m, as written.

    """
}

test "a half hour soak can follow a target that names no scale" {
  expect sheet("100C/h to 1000 and a half hour soak") == """
    Start at 20C
    1. 100C/h to 1000C, hold 30 min

    The firing takes 10h 18m, as written.

    """
}

test "nine steps fit the top-loader's eight slots" {
  text = "100F/h to 200, 110F/h to 400, 200F/h to 600, 300F/h to 900, 150F/h to 1100, 300F/h to 1700, 108F/h to 1945, hold 10, cool to 1500, cool 100F/h to 1200"
  expect sheet(text, top_loader) == """
    Start at 68F
    1. 106F/h to 400F, hold 0 min (steps 1 to 2)
    2. 200F/h to 600F, hold 0 min
    3. 300F/h to 900F, hold 0 min
    4. 150F/h to 1100F, hold 0 min
    5. 300F/h to 1700F, hold 0 min
    6. 108F/h to 1945F, hold 10 min
    7. full speed to 1500F, hold 0 min
    8. 100F/h to 1200F, hold 0 min

    Step 1's ramp takes 1h 14m 43s instead of 1h 19m 12s: combined with another step.
    Step 2's ramp takes 1h 53m 12s instead of 1h 49m 5s: combined with another step.
    The firing takes 13h 54m 2s instead of 13h 54m 24s, plus the time at full speed.

    """
}
