import ./controller { Controller }
import ./fixtures { bisque, celsius_kiln, fahrenheit_kiln, timed_kiln }
import ./program { fit }
import ./reader { parse }

const glaze = "{bisque}, cool to 900, 70/h to 800"

test duration {
  0      => "0s"
  59     => "59s"
  3600   => "1h"
  3601   => "1h 1s"
  90_060 => "25h 1m"
}

test "a sheet numbers the settings, and lists the differences" {
  expect write_sheet(fit(parse(glaze), Controller { ..timed_kiln, slots: 3 })) == """
    Start at 20C
    1. 675 min to 1000C, hold 15 min (steps 1 to 2)
    2. full speed to 900C, hold 0 min
    3. 86 min to 800C, hold 0 min

    Step 1's ramp takes 6h 39m 29s instead of 7h 15m: combined with another step.
    Step 2's ramp takes 4h 35m 31s instead of 4h: combined with another step.
    Step 4's ramp takes 1h 26m instead of 1h 25m 43s: rounded for the controller.
    The firing takes 12h 56m instead of 12h 55m 43s, plus the time at full speed.

    """
}

test "a sheet says when nothing changed" {
  expect write_sheet(fit(parse("80C/h to 600"), fahrenheit_kiln))
    == "Start at 68F\n1. 144F/h to 1112F, hold 0 min\n\nThe firing takes 7h 15m, as written.\n"
}

test "settings that weren't combined can be read back as a schedule" {
  kiln = each(celsius_kiln, fahrenheit_kiln, timed_kiln)
  program = fit(parse(glaze), kiln)
  sheet = write_sheet(program)
  again = fit(parse(sheet.cut_text("\n\n").0), kiln)
  expect again.settings == program.settings and again.differences.is_empty()
}
