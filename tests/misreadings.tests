// README.md's known misreadings are read as it says, and so is what it says to write instead.

import /src/reader { parse }

// Each wording is paired with a plain one that has the same steps.
fn check_same_steps(wording: Str, plain: Str) {
  expect (wording, parse(wording).steps) == (wording, parse(plain).steps)
}

test "each known misreading is read as README.md says" {
  (wording, plain) = each(
    ("100C/h to 600, fire to 5.5 at 60C/h", "100C/h to 600, cool 60C/h to 5.5C"),
    (
      "1.4 hours to 600C\n0.5 hour soak\n2.3 hours to 1000C",
      "84 min to 600C, hold 30, 138 min to 1000",
    ),
    ("1h to 1220C, soak 1 hour\n30. Then cool to 900", "1h to 1220C, hold 60, cool to 900"),
    ("1h to 1220C, drop to 950 (2 hours there)", "1h to 1220C, 2h to 950"),
    ("100C/h to 1200 max", "no faster than 100C/h to 1200"),
    ("1,100C/h to 600", "1100C/h to 600"),
    ("100C/h to 600\nRamp 2 to 1000", "100C/h to 600, 2C/h to 1000"),
    ("1.5C a minute to 600, 150 to 1000", "90C/h to 600, 9000C/h to 1000"),
    ("1h to 1220C with a 15 minute soak. Hold at 1220 for 15 minutes", "1h to 1220C, hold 30"),
    ("1h to 1220C, fire\ndown to 900", "1h to 1220C, full speed to 900"),
    ("1.30 hrs to 600C", "78 min to 600C"),
    ("1h to 1220C, cool to 900C 2 hours and 15 minute hold", "1h to 1220C, AFAP to 900, hold 135"),
  )

  check_same_steps(wording, plain)
}

test "what README.md says to write in place of a misreading is read as it was meant" {
  (wording, plain) = each(
    ("100C/h to 600, fire to 1204C at 60C/h", "100C/h to 600, 60C/h to 1204"),
    ("1. 4 hours to 600C\n0.5 hour soak\n2. 3 hours to 1000C", "4h to 600C, hold 30, 3h to 1000"),
    ("1h to 1220C, soak 1:30. Then cool to 900", "1h to 1220C, hold 90, cool to 900"),
    ("1h to 1220C, drop to 950, hold 2 hours", "1h to 1220C, full speed to 950, hold 120"),
    ("1. 100C/h to 600", "100C/h to 600"),
    ("1.5C a minute to 600, 150C/h to 1000", "90C/h to 600, 150 to 1000"),
    ("1h to 1220C, fire\ndown to 900 at 50C/h", "1h to 1220C, 50/h to 900"),
    ("from 5C, max 80C/h to 600", "no faster than 80C/h from 5 to 600"),
    ("1h to 1220C, cool to 900C in 2 hours, hold 15", "1h to 1220C, 2h to 900, hold 15"),
  )

  check_same_steps(wording, plain)
}
