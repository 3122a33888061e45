import ./kilns { celsius_kiln, fahrenheit_kiln, timed_kiln }
import ./reader { parse }

// Writes each setting as "ramp to hold".
fn settings(text: Str, controller: Controller) -> Text {
  var lines = List<Text>()
  for setting in fit(parse(text), controller).settings {
    ramp = match setting.ramp {
      :degrees_per_hour(rate) => "{rate}/h"
      :minutes(minutes) => "{minutes}m"
      :full_speed => "full"
    }

    lines.push("{ramp} {setting.to} {setting.hold_minutes}")
  }

  lines.join("; ")
}

const bisque = "80C an hour to 600, then four hours to 1000, hold 15"

test "a schedule is rewritten in each controller's units" {
  expect settings(bisque, celsius_kiln) == "80/h 600 0; 100/h 1000 15"
  expect settings(bisque, fahrenheit_kiln) == "144/h 1112 0; 180/h 1832 15"
  expect settings(bisque, timed_kiln) == "435m 600 0; 240m 1000 15"
  expect settings("full to 1000C, cool to 900, 1h to 850", timed_kiln)
    == "full 1000 0; full 900 0; 60m 850 0"
}

test "temperatures go to the nearest degree, but never above the peak" {
  expect settings("108F/h to 1945", celsius_kiln) == "60/h 1062 0"
  expect settings("108F/h to 1945, 108 to 2000", celsius_kiln) == "60/h 1063 0; 60/h 1093 0"
  expect settings("from 1000F, 90/h to 500", celsius_kiln) == "50/h 260 0"
}

test "a maximum rate is rounded the slow way" {
  expect settings("100F/h to 212", celsius_kiln) == "56/h 100 0"
  expect settings("max 100F/h to 212", celsius_kiln) == "55/h 100 0"
  expect settings("90C/h to 100", timed_kiln) == "53m 100 0"
  expect settings("max 90C/h to 100", timed_kiln) == "54m 100 0"
  expect settings("at least 7 hours to 600C", timed_kiln) == "420m 600 0"
  expect settings("at least 1h to 99.6C, 1h to 200", timed_kiln) == "61m 100 0; 60m 200 0"
}

test "a ramp is kept within the controller's rates" {
  expect settings("9999C/h to 1019", celsius_kiln) == "999/h 1019 0"
  expect settings("9999C/h to 1019", timed_kiln) == "60m 1019 0"
  expect settings("24 hours to 30C", celsius_kiln) == "1/h 30 0"
  expect settings("900C/h to 21", timed_kiln) == "1m 21 0"
}

test "a schedule that's just within the limits fits" {
  expect settings("100C/h to 1300, hold 99:59", celsius_kiln) == "100/h 1300 5999"
  expect settings("99:59 to 100C", timed_kiln) == "5999m 100 0"
}

test "a schedule that's past a limit is refused" {
  expect fit(parse("1h to 600C, 9h to 1301"), celsius_kiln) fails :temperature_out_of_range(2)
  expect fit(parse("cool to 30F"), celsius_kiln) fails :temperature_out_of_range(1)
  expect fit(parse("1h to 600C, hold 100h"), celsius_kiln) fails :hold_too_long(1)
  expect fit(parse("100h to 600C"), timed_kiln) fails :ramp_too_slow(1)
  expect fit(parse("max 1F/h to 100"), celsius_kiln) fails :ramp_too_slow(1)
  expect fit(parse(bisque), Controller { ..timed_kiln, max_rate: 0 }) fails :ramp_too_slow(1)
  expect fit(parse("1h to 600C, 1h to 500"), Controller {
    ..celsius_kiln,
    slots: 1,
  }) fails :too_few_slots(2)
}
