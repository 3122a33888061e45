// Takes members' schedules all the way to the sheets for the studio's kilns.

import /src/controller { Controller }
import /src/kilns { celsius_kiln }
import /src/program { fit }
import /src/reader { parse }
import /src/sheet { write_sheet }

const stoneware_kiln = Controller { ..celsius_kiln, max_temperature: 1320 }

fn sheet(text: Str, kiln: Controller = stoneware_kiln) -> Text {
  write_sheet(fit(parse(text), kiln))
}

test "plain numbers carry a rate's unit forward" {
  expect sheet("60C/h to 100, 150 to 600C, to 1000 at 200") == """
    Start at 20C
    1. 60C/h to 100C, hold 0 min
    2. 150C/h to 600C, hold 0 min
    3. 200C/h to 1000C, hold 0 min

    The firing takes 6h 40m, as written.

    """
}

test "a half hour soak can follow a target that names no scale" {
  expect sheet("100C/h to 1000 and a half hour soak") == """
    Start at 20C
    1. 100C/h to 1000C, hold 30 min

    The firing takes 10h 18m, as written.

    """
}
