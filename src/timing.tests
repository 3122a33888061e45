import ./fixtures {
  bisque, celsius_kiln, fahrenheit_kiln, low_max_rate_kiln, min_rate_kiln, timed_kiln,
}
import ./program { fit }
import ./reader { parse }

fn differences(text: Str, controller: Controller) -> List<(Int, Int, Int, Cause)> {
  fit(parse(text), controller).differences
    .map(d => (Int(d.step), d.written_seconds, d.set_seconds, d.cause))
}

test "an exact rewrite has no differences" {
  kiln = each(celsius_kiln, fahrenheit_kiln, timed_kiln)
  expect differences("{bisque}, cool to 900", kiln).is_empty()
}

test "each combined step is reported, even when the total is the same" {
  expect differences(bisque, Controller { ..timed_kiln, slots: 1 })
    == [(1, 26_100, 23_969, :combined), (2, 14_400, 16_531, :combined)]
}

test "combining equal rates makes no difference" {
  expect differences("80C/h to 600, 80 to 900", Controller { ..celsius_kiln, slots: 1 }).is_empty()
}

test "a rounded rate, time or temperature is reported" {
  expect differences("7 hours to 600C", celsius_kiln) == [(1, 25_200, 25_157, :rounded)]
  expect differences("90C/h to 100", timed_kiln) == [(1, 3200, 3180, :rounded)]
  expect differences("60C/h to 80.9", celsius_kiln) == [(1, 3654, 3600, :rounded)]
}

test "a ramp that rounds to nothing is reported" {
  expect differences("60C/h to 80, 1h to 80.2", celsius_kiln) == [(2, 3600, 0, :rounded)]
}

test "a ramp that's slowed to the top rate is reported" {
  kiln = each(celsius_kiln, timed_kiln)
  expect differences("30 min to 1019C", kiln) == [(1, 1800, 3600, :over_max_rate)]
}

test "the totals count ramps and holds, but not time at full speed" {
  program = fit(parse("{bisque}, cool to 900, hold 5"), Controller { ..celsius_kiln, slots: 2 })
  expect program.written_seconds == (435 + 240 + 15 + 5) * 60
  expect program.set_seconds == 40_552 + (15 + 5) * 60
}

test "rounding to seconds doesn't build up in the totals" {
  // Each step takes 0.6 seconds.
  text = "60C/h to 20.01, 60 to 20.02, 60 to 20.03, 60 to 20.04, 60 to 20.05"
  expect fit(parse(text), celsius_kiln).written_seconds == 3
}

// Returns the causes for the steps that follow a cone, which is set at 1231C instead of 1243C.
fn causes_after_a_cone(cooling: Str) -> List<Cause> {
  kiln = Controller { ..low_max_rate_kiln, slots: 2 }
  differences("150C/h to cone 6, {cooling}", kiln)[1..].map(difference => difference.3)
}

test causes_after_a_cone {
  "50/h to 1100"               => [:cone_is_lower]
  "50/h to 1100, 50/h to 1000" => [:combined]
  "101/h to 1100"              => [:over_max_rate]
  "2.4/h to 1000"              => [:rounded]
  "2h to 1111"                 => []
  "2h to 1100"                 => [:rounded]
  "80 min to 1100"             => [:rounded]
  "cool to 1100"               => []
}

test "a cone that's only rounded down isn't said to be lower" {
  expect differences("108F/h to cone 6, 100 to 2131", fahrenheit_kiln)
    == [(1, 72_120, 72_100, :rounded), (2, 3622, 3600, :rounded)]
}

test "a step is sped up if its own rate is below the slowest, however slightly" {
  expect differences("19.99C/h to 100", min_rate_kiln) == [(1, 14_407, 14_400, :under_min_rate)]
  expect differences("4h 1m to 100C", min_rate_kiln) == [(1, 14_460, 14_400, :under_min_rate)]
  expect differences("20C/h to 100.4", min_rate_kiln) == [(1, 14_472, 14_400, :rounded)]
  expect differences("0.5C/h to 30", Controller { ..min_rate_kiln, min_rate: 2 })
    == [(1, 72_000, 18_000, :under_min_rate)]
}

test "a controller that takes times never says that a step was sped up" {
  expect differences("7C/h to 100", Controller { ..timed_kiln, min_rate: 20 })
    == [(1, 41_143, 41_160, :rounded)]
}

test "a step after a lowered cone is sped up by its rate from there" {
  (cooling, seconds) = each(("10/h to 1200", 15_480), ("2h to 1200", 7200))
  kiln = Controller { ..low_max_rate_kiln, min_rate: 20 }
  expect differences("150C/h to cone 6, {cooling}", kiln)[1] == (2, seconds, 5580, :under_min_rate)
}
