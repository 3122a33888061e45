// Takes members' schedules all the way to the sheets for the studio's kilns.

import /src/controller { Controller }
import /src/fixtures {
  front_loader, low_max_rate_kiln, min_rate_kiln, stoneware_kiln, test_kiln, top_loader,
}
import /src/program { fit }
import /src/reader { parse }
import /src/sheet { write_sheet }

fn sheet(text: Str, kiln: Controller = stoneware_kiln) -> Text {
  write_sheet(fit(parse(text), kiln))
}

const sped_up = "sped up to the controller's slowest rate"

// These return what follows the only setting on a sheet.
fn as_written(time: Str) -> Text { "\nThe firing takes {time}, as written.\n" }

fn changed(times: Str, cause: Str) -> Text {
  "\nStep 1's ramp takes {times}: {cause}.\nThe firing takes {times}.\n"
}

// Returns a sheet's last setting, without its number.
fn last_setting(text: Str, kiln: Controller = front_loader) -> Text {
  line = sheet(text, kiln).cut_text("\n\n").0.lines().last() else panic("a sheet has settings")
  line.cut(' ').1 else panic("a setting has a number")
}

// ---- Rates and temperatures ----

test "plain numbers carry a rate's unit forward" {
  expect sheet("60C/h to 100, 150 to 600C, to 1000 at 200") == """
    Start at 20C
    1. 60C/h to 100C, hold 0 min
    2. 150C/h to 600C, hold 0 min
    3. 200C/h to 1000C, hold 0 min

    The firing takes 6h 40m, as written.

    """
}

test "a number before a cone is its rate if it has a unit of time, or is below the cone's row" {
  text = "100C/h to 600, {each("1222C/h", "1184")} to cone 6"
  expect last_setting(text) == "97 min to 1243C (cone 6), hold 0 min"
  expect sheet(text, front_loader).contains(": slowed to the controller's top rate.")
  expect last_setting("180F/h to 1100, 108 to cone 6", top_loader)
    == "108F/h to 2231F (cone 6), hold 0 min"
}

test "a leading zero is read in degrees, and in a number of another size" {
  expect sheet("Start at 0600C, max 100C/h to 1000", front_loader)
    == "Start at 600C\n1. 240 min to 1000C, hold 0 min\n" + as_written("4h")
  expect last_setting("100C/h to 600, hold 05") == "348 min to 600C, hold 5 min"
}

// ---- Holds ----

test "a hold is read if its number is below 500, or has a unit" {
  (text, setting) = each(
    ("100C/h to 120, hold 499", "60 min to 120C, hold 499 min"),
    ("100C/h to 120, hold 600 minutes", "60 min to 120C, hold 600 min"),
    ("100C/h to 120, hold 10 hours", "60 min to 120C, hold 600 min"),
    ("100C/h to 120, hold 10:00", "60 min to 120C, hold 600 min"),
    ("100C/h to 120, hold 300, hold 300", "60 min to 120C, hold 600 min"),
    ("100C/h to 1220, soak at 1220 for 20", "720 min to 1220C, hold 20 min"),
    ("100C/h to 460, soak 450", "264 min to 460C, hold 450 min"),
  )

  expect last_setting(text) == setting
}

test "a half hour soak can follow a target that names no scale" {
  expect sheet("100C/h to 1000 and a half hour soak") == """
    Start at 20C
    1. 100C/h to 1000C, hold 30 min

    The firing takes 10h 18m, as written.

    """
}

test "a time that's called a hold or a ramp is read as one" {
  (words, setting) = each(
    ("with an hour hold", "full speed to 950C, hold 60 min"),
    ("with a 1 hour 30 minute soak", "full speed to 950C, hold 90 min"),
    ("with a 4 hour ramp", "240 min to 950C, hold 0 min"),
    ("in 1 hour, 30 minute soak", "60 min to 950C, hold 30 min"),
  )

  expect last_setting("100C/h to 1220, then drop to 950 {words}") == setting
}

test "full speed can still come before a soak" {
  step = each(
    "full power to 1000 with a 30 minute soak",
    "up to 1000 at full with a 30 minute soak",
    "up to 1000 with full power and a 30 minute soak",
  )

  expect last_setting("100C/h to 600, then {step}") == "full speed to 1000C, hold 30 min"
}

// ---- Cones ----

test "the sheet names a cone after its temperature" {
  end = each(
    "cone 6, hold 10",
    "Cone6, hold 10",
    "^6, hold 10",
    "Δ6, hold 10",
    "cone 6, hold at cone 6 for 10 minutes",
  )

  expect sheet("100C/h to 600, 150 to 1100, 60 to {end}") == """
    Start at 20C
    1. 100C/h to 600C, hold 0 min
    2. 150C/h to 1100C, hold 0 min
    3. 60C/h to 1222C (cone 6), hold 10 min

    The firing takes 11h 20m, as written.

    """
}

test "a cone's temperature depends on its rate" {
  (text, setting, time) = each(
    ("100C/h to cone 6", "100C/h to 1231C (cone 6)", "12h 6m 36s"),
    ("100C/h to cone 06", "100C/h to 1004C (cone 06)", "9h 50m 24s"),
    ("to cone 04 at 300C/h", "300C/h to 1077C (cone 04)", "3h 31m 24s"),
    ("30C/h to cone 10", "30C/h to 1262C (cone 10)", "41h 24m"),
    ("15C/h to cone 1", "15C/h to 1109C (cone 1)", "72h 36m"),
    ("60C/h to cone 022", "60C/h to 586C (cone 022)", "9h 26m"),
  )

  expect sheet(text)
    == "Start at 20C\n1. {setting}, hold 0 min\n\nThe firing takes {time}, as written.\n"
}

test "a cone is rounded down into Fahrenheit like any peak" {
  expect sheet("200F/h to 2000, 108 to cone 6, hold 10, cool to 2100, hold 30", top_loader) == """
    Start at 68F
    1. 200F/h to 2000F, hold 0 min
    2. 108F/h to 2231F (cone 6), hold 10 min
    3. full speed to 2100F, hold 30 min

    Step 2's ramp takes 2h 8m 20s instead of 2h 8m 40s: rounded for the controller.
    The firing takes 12h 27m 56s instead of 12h 28m 16s, plus the time at full speed.

    """
}

test "a low top rate lowers a cone, and the sheet says so" {
  text = "100C/h to 1000, 150C/h to cone 6, hold 10, cool 50C/h to 1100"
  expect sheet(text, low_max_rate_kiln) == """
    Start at 20C
    1. 100C/h to 1000C, hold 0 min
    2. 100C/h to 1231C (cone 6), hold 10 min
    3. 50C/h to 1100C, hold 0 min

    Cone 6 is set at 1231C instead of 1243C: its ramp goes at 100C/h.
    Step 2's ramp takes 2h 18m 36s instead of 1h 37m 12s: slowed to the controller's top rate.
    Step 3's ramp takes 2h 37m 12s instead of 2h 51m 36s: the cone's temperature is lower.
    The firing takes 14h 53m 48s instead of 14h 26m 48s.

    """

  expect sheet(text, Controller {
    ..low_max_rate_kiln,
    max_temperature: 1230,
  }) fails program.Refusal.temperature_out_of_range(2)
}

test "rounding a cone's rate may lower it, even if that's keyed in as a time" {
  expect sheet("100C/h to 600, 100F/h to cone 6", front_loader) == """
    Start at 20C
    1. 348 min to 600C, hold 0 min
    2. 674 min to 1217C (cone 6), hold 0 min

    Cone 6 is set at 1217C instead of 1218C: its ramp goes at 55C/h.
    Step 2's ramp takes 11h 14m instead of 11h 7m 26s: rounded for the controller.
    The firing takes 17h 2m instead of 16h 55m 26s.

    """
}

// ---- A slowest rate ----

test "a slow drying ramp is sped up, and the sheet says so" {
  drying = each("10C/h to 100", "8 hours to 100C")
  expect sheet("{drying}, hold 60, 100C/h to 600", min_rate_kiln) == """
    Start at 20C
    1. 20C/h to 100C, hold 60 min
    2. 100C/h to 600C, hold 0 min

    Step 1's ramp takes 4h instead of 8h: sped up to the controller's slowest rate.
    The firing takes 10h instead of 14h.

    """
}

test "slow cooling is sped up, and the sheet says so" {
  expect sheet("100C/h to 520, cool 5C/h to 480", min_rate_kiln) == """
    Start at 20C
    1. 100C/h to 520C, hold 0 min
    2. 20C/h to 480C, hold 0 min

    Step 2's ramp takes 2h instead of 8h: sped up to the controller's slowest rate.
    The firing takes 7h instead of 13h.

    """
}

test "a rate that rounds to the slowest is only sped up if it was below it" {
  (rate, to, times) = each(
    ("20", 100, as_written("4h")),
    ("19.6", 118, changed("4h 54m instead of 5h", sped_up)),
    ("20.4", 122, changed("5h 6m instead of 5h", "rounded for the controller")),
  )

  expect sheet("{rate}C/h to {to}", min_rate_kiln)
    == "Start at 20C\n1. 20C/h to {to}C, hold 0 min\n{times}"
}

test "a slowest rate is in its controller's own scale" {
  kiln = Controller { ..top_loader, min_rate: 30 }
  expect sheet("15C/h to 100", kiln)
    == "Start at 68F\n1. 30F/h to 212F, hold 0 min\n" + changed("4h 48m instead of 5h 20m", sped_up)
  expect sheet("20C/h to 100", kiln)
    == "Start at 68F\n1. 36F/h to 212F, hold 0 min\n" + as_written("4h")
}

test "a slowest rate changes nothing on the front-loader, or if it's 0 or 1" {
  expect sheet("10C/h to 100", Controller { ..front_loader, min_rate: 20 })
    == "Start at 20C\n1. 480 min to 100C, hold 0 min\n" + as_written("8h")
  expect sheet("0.5C/h to 30", Controller { ..min_rate_kiln, min_rate: each(0, 1) })
    == "Start at 20C\n1. 1C/h to 30C, hold 0 min\n"
      + changed("10h instead of 20h", "rounded for the controller")
}

test "a cone that's sped up isn't lowered, and isn't raised" {
  expect sheet("100C/h to 900, 19.9C/h to cone 06", min_rate_kiln) == """
    Start at 20C
    1. 100C/h to 900C, hold 0 min
    2. 20C/h to 982C (cone 06), hold 0 min

    Step 2's ramp takes 4h 6m instead of 4h 7m 14s: sped up to the controller's slowest rate.
    The firing takes 12h 54m instead of 12h 55m 14s.

    """

  expect sheet("15C/h to cone 06", test_kiln) fails program.Refusal.ramp_too_slow(1)
}

// ---- Sharing slots ----

test "nine steps fit the top-loader's eight slots" {
  text = "100F/h to 200, 110F/h to 400, 200F/h to 600, 300F/h to 900, 150F/h to 1100, 300F/h to 1700, 108F/h to 1945, hold 10, cool to 1500, cool 100F/h to 1200"
  expect sheet(text, top_loader) == """
    Start at 68F
    1. 106F/h to 400F, hold 0 min (steps 1 to 2)
    2. 200F/h to 600F, hold 0 min
    3. 300F/h to 900F, hold 0 min
    4. 150F/h to 1100F, hold 0 min
    5. 300F/h to 1700F, hold 0 min
    6. 108F/h to 1945F, hold 10 min
    7. full speed to 1500F, hold 0 min
    8. 100F/h to 1200F, hold 0 min

    Step 1's ramp takes 1h 14m 43s instead of 1h 19m 12s: combined with another step.
    Step 2's ramp takes 1h 53m 12s instead of 1h 49m 5s: combined with another step.
    The firing takes 13h 54m 2s instead of 13h 54m 24s, plus the time at full speed.

    """
}

test "the test-kiln's one slot goes at the cone's rate" {
  expect sheet("110C/h to 900, 75C/h to cone 06", test_kiln) == """
    Start at 20C
    1. 75C/h to 1000C (cone 06), hold 0 min (steps 1 to 2)

    Step 1's ramp takes 11h 44m instead of 8h: combined with another step.
    The firing takes 13h 4m instead of 9h 20m.

    """

  text = "80C/h to 600, 100C/h to cone 04, hold 15"
  expect sheet(text, test_kiln) == """
    Start at 20C
    1. 100C/h to 1069C (cone 04), hold 15 min (steps 1 to 2)

    Step 1's ramp takes 5h 48m instead of 7h 15m: combined with another step.
    The firing takes 10h 44m 24s instead of 12h 11m 24s.

    """

  expect sheet("max {text}", test_kiln) fails program.Refusal.too_few_slots(2)
}

test "ramps that cool from a lowered cone can share a slot" {
  text = "100C/h to 600, 150 to 1100, 100F/h to cone 6, hold 10, cool 80C/h to 1000, 60 to 800"
  expect sheet(text, front_loader) == """
    Start at 20C
    1. 348 min to 600C, hold 0 min
    2. 200 min to 1100C, hold 0 min
    3. 128 min to 1217C (cone 6), hold 10 min
    4. 363 min to 800C, hold 0 min (steps 4 to 5)

    Cone 6 is set at 1217C instead of 1218C: its ramp goes at 55C/h.
    Step 3's ramp takes 2h 8m instead of 2h 7m 26s: rounded for the controller.
    Step 4's ramp takes 3h 8m 54s instead of 2h 43m 30s: combined with another step.
    Step 5's ramp takes 2h 54m 6s instead of 3h 20m: combined with another step.
    The firing takes 17h 29m instead of 17h 28m 56s.

    """
}

test "steps that share a sped-up slot are still said to be combined" {
  expect sheet("10C/h to 60, 15C/h to 120", test_kiln) == """
    Start at 20C
    1. 20C/h to 120C, hold 0 min (steps 1 to 2)

    Step 1's ramp takes 2h instead of 4h: combined with another step.
    Step 2's ramp takes 3h instead of 4h: combined with another step.
    The firing takes 5h instead of 8h.

    """

  expect sheet("5C/h to 60, 15C/h to 120", test_kiln) fails program.Refusal.too_few_slots(2)
  text = "16C/h to 36, 24C/h to 180"
  expect sheet(text, test_kiln).contains("1. 23C/h to 180C, hold 0 min (steps 1 to 2)\n\n")
  expect sheet(text, test_kiln) == sheet(text, Controller { ..test_kiln, min_rate: 0 })
}

test "slow cooling ramps that share a slot go at the slowest rate" {
  expect sheet("from 1000C, cool 10C/h to 900, 12 to 800", test_kiln) == """
    Start at 1000C
    1. 20C/h to 800C, hold 0 min (steps 1 to 2)

    Step 1's ramp takes 5h instead of 10h: combined with another step.
    Step 2's ramp takes 5h instead of 8h 20m: combined with another step.
    The firing takes 10h instead of 18h 20m.

    """
}

// ---- Refusals ----

test "limits are checked in order: the cone, each step's temperature and hold, ramps, then slots" {
  (text, refusal) = each(
    ("100C/h to 600, hold 10 hours, 15C/h to cone 6", program.Refusal.ramp_too_slow(2)),
    ("max 10C/h to 100, hold 10 hours, 100C/h to 1200", program.Refusal.hold_too_long(1)),
    ("max 10C/h to 100, hold 9 hours, 100C/h to 1200", program.Refusal.temperature_out_of_range(2)),
    ("max 10C/h to 100, hold 9 hours, 100C/h to 1000", program.Refusal.ramp_too_slow(1)),
    ("10C/h to 100, hold 9 hours, 100C/h to 1000", program.Refusal.too_few_slots(2)),
  )

  _ = sheet(text, test_kiln) catch program.Refusal(found) {
    expect found == refusal
    return
  }

  panic("that was fitted")
}
