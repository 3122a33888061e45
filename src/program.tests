import ./fixtures {
  bisque, celsius_kiln, fahrenheit_kiln, low_max_rate_kiln, min_rate_kiln, timed_kiln,
}
import ./reader { parse }

// Writes each setting as "ramp to hold".
fn settings(text: Str, controller: Controller) -> Text {
  var lines = List<Text>()
  for setting in fit(parse(text), controller).settings {
    ramp = match setting.ramp {
      :degrees_per_hour(rate) => "{rate}/h"
      :minutes(minutes) => "{minutes}m"
      :full_speed => "full"
    }

    lines.push("{ramp} {setting.to} {setting.hold_minutes}")
  }

  lines.join("; ")
}

test "a schedule is rewritten in each controller's units" {
  expect settings(bisque, celsius_kiln) == "80/h 600 0; 100/h 1000 15"
  expect settings(bisque, fahrenheit_kiln) == "144/h 1112 0; 180/h 1832 15"
  expect settings(bisque, timed_kiln) == "435m 600 0; 240m 1000 15"
  expect settings("full to 1000C, cool to 900, 1h to 850", timed_kiln)
    == "full 1000 0; full 900 0; 60m 850 0"
}

test "temperatures go to the nearest degree, but never above the peak" {
  expect settings("108F/h to 1945", celsius_kiln) == "60/h 1062 0"
  expect settings("108F/h to 1945, 108 to 2000", celsius_kiln) == "60/h 1063 0; 60/h 1093 0"
  expect settings("from 1000F, 90/h to 500", celsius_kiln) == "50/h 260 0"
}

test "a maximum rate is rounded the slow way" {
  expect settings("100F/h to 212", celsius_kiln) == "56/h 100 0"
  expect settings("max 100F/h to 212", celsius_kiln) == "55/h 100 0"
  expect settings("90C/h to 100", timed_kiln) == "53m 100 0"
  expect settings("max 90C/h to 100", timed_kiln) == "54m 100 0"
  expect settings("at least 7 hours to 600C", timed_kiln) == "420m 600 0"
  expect settings("at least 1h to 99.6C, 1h to 200", timed_kiln) == "61m 100 0; 60m 200 0"
}

test "a ramp is kept within the controller's rates" {
  expect settings("9999C/h to 1019", celsius_kiln) == "999/h 1019 0"
  expect settings("9999C/h to 1019", timed_kiln) == "60m 1019 0"
  expect settings("24 hours to 30C", celsius_kiln) == "1/h 30 0"
  expect settings("900C/h to 21", timed_kiln) == "1m 21 0"
}

test "a schedule that's just within the limits fits" {
  expect settings("100C/h to 1300, hold 99:59", celsius_kiln) == "100/h 1300 5999"
  expect settings("99:59 to 100C", timed_kiln) == "5999m 100 0"
}

test "a schedule that's past a limit is refused" {
  expect fit(parse("1h to 600C, 9h to 1301"), celsius_kiln) fails :temperature_out_of_range(2)
  expect fit(parse("cool to 30F"), celsius_kiln) fails :temperature_out_of_range(1)
  expect fit(parse("1h to 600C, hold 100h"), celsius_kiln) fails :hold_too_long(1)
  expect fit(parse("100h to 600C"), timed_kiln) fails :ramp_too_slow(1)
  expect fit(parse("max 1F/h to 100"), celsius_kiln) fails :ramp_too_slow(1)
  expect fit(parse(bisque), Controller { ..timed_kiln, max_rate: 0 }) fails :ramp_too_slow(1)
  expect fit(parse("1h to 600C, 1h to 500"), Controller {
    ..celsius_kiln,
    slots: 1,
  }) fails :too_few_slots(2)
}

fn in_slots(text: Str, slots: u16) -> Text { settings(text, Controller { ..celsius_kiln, slots }) }

test "ramps are combined only when slots run out, and take as long as they did" {
  expect in_slots(bisque, 2) == "80/h 600 0; 100/h 1000 15"
  expect in_slots(bisque, 1) == "87/h 1000 15"
  expect settings(bisque, Controller { ..timed_kiln, slots: 1 }) == "675m 1000 15"
  expect in_slots("full to 900C, full to 1000, 60/h to 900, 90 to 810", 2)
    == "full 1000 0; 71/h 810 0"
}

test "the most similar ramps are the ones combined" {
  expect in_slots("100C/h to 100, 140 to 200, 160 to 300", 2) == "100/h 100 0; 149/h 300 0"
  expect in_slots("100C/h to 100, 130 to 200, 300 to 300, 390 to 400, 200 to 500, 200 to 600", 4)
    == "100/h 100 0; 130/h 200 0; 339/h 400 0; 200/h 600 0"
}

test "the closest pair stays apart if joining it would leave no way to fit" {
  expect in_slots("100C/h to 120, 140 to 260, 150 to 410, 210 to 620", 2)
    == "120/h 260 0; 180/h 620 0"
}

test "a spare slot parts the most unlike neighbors, or the earlier in a tie" {
  expect in_slots("100C/h to 100, 102 to 200, 110 to 300, hold 5, 100 to 400, 110 to 500", 3)
    == "104/h 300 5; 100/h 400 0; 110/h 500 0"
  expect in_slots("100C/h to 200, 110 to 300, hold 5, 100 to 400, 110 to 500", 3)
    == "100/h 200 0; 110/h 300 5; 105/h 500 0"
}

test "a combined ramp keeps to the lowest maximum rate in it" {
  text = "100C/h to 200, max 90 to 400, max 80 to 600, 120 to 1000"
  expect in_slots(text, 1) == "80/h 1000 0"
  expect settings(text, Controller { ..timed_kiln, slots: 1 }) == "735m 1000 0"
  expect in_slots("80C/h to 600, max 100 to 1000", 1) == "87/h 1000 0"
}

test "a hold, a turn, full speed or unlike rates keep two ramps apart" {
  second = each("hold 1, 100 to 900", "100 to 500", "full to 900", "150.01 to 900", "66 to 900")
  expect in_slots("100C/h to 600, {second}", 1) fails :too_few_slots(2)
  expect in_slots("100C/h to 520, 150 to 670", 1) == "108/h 670 0"
}

test "ramps aren't combined into a time that's too long to key in" {
  kiln = Controller { ..timed_kiln, slots: 2, max_minutes: 600 }
  expect settings("6h to 620C, 5h to 1120, 1h to 1240", kiln) == "360m 620 0; 360m 1240 0"
}

test "a refusal says how many slots would do" {
  expect in_slots("80C/h to 600, 100 to 900, 300 to 1000, 50 to 900", 0) fails :too_few_slots(3)
}

test Refusal.message {
  :too_few_slots(1)            => "the schedule needs 1 slot, which is more than this controller has"
  :temperature_out_of_range(2) => "step 2's temperature is outside this kiln's range"
  :hold_too_long(3)            => "step 3's hold is too long for this controller"
  :ramp_too_slow(4)            => "step 4's ramp is too slow for this controller"
  :cone_too_slow(5)            => "step 5's rate on this controller is too slow for the chart of cones"
  :cone_not_the_peak(6)        => "step 6's cone, as this controller sets it, is no longer above every other temperature"
}

test "a schedule that can just fit isn't refused, however many slots it takes" {
  slots = each(2, 8, 21, 32, 100, 255, 256, 257, 32_768, 65_535)

  // Each climb and each fall has two similar ramps, and needs a slot of its own.
  var text = "from 100C"
  for at in 0..slots {
    text.add(", 100/h to 200, 150/h to {if at % 2 == 0 { 300 } else { 100 }}")
  }

  schedule = parse(text)

  program = fit(schedule, Controller { ..celsius_kiln, slots: u16(slots) })
  expect program.settings.size == slots
  expect program.settings.all(setting => setting.ramp == :degrees_per_hour(120))
  expect (program.written_seconds, program.set_seconds) == (slots * 6000, slots * 6000)
  expect fit(schedule, Controller { ..celsius_kiln, slots: u16(slots - 1) }) fails :too_few_slots(
    slots
  )
}

test "a cone is set at the chart's temperature for its set rate, rounded down" {
  expect settings("150C/h to cone 6, hold 10", celsius_kiln) == "150/h 1243 10"
  expect settings("150C/h to cone 6, hold 10", low_max_rate_kiln) == "100/h 1231 10"
  expect settings("107.9F/h to cone 6", celsius_kiln) == "59/h 1221 0"
  expect settings("60C/h to cone 6", fahrenheit_kiln) == "108/h 2231 0"
  expect settings("9999C/h to cone 6", Controller { ..fahrenheit_kiln, max_rate: 65_535 })
    == "17998/h 2269 0"
}

test "a cone's time is that of the degrees that are keyed in, rounded up" {
  expect settings("1h to 600C, 100F/h to cone 6", timed_kiln) == "60m 600 0; 674m 1217 0"
  expect settings("2h to 1169.5C, 15/h to cone 6", timed_kiln) == "120m 1170 0; 60m 1185 0"
  expect settings("2h to 1184.5C, 15/h to cone 6", timed_kiln) == "120m 1185 0; 1m 1185 0"
  expect fit(parse("15C/h to cone 6"), Controller {
    ..timed_kiln,
    max_minutes: 4659,
  }) fails :ramp_too_slow(1)
}

test "the kiln's maximum applies to a cone as it's set" {
  schedule = parse("100C/h to 1000, 150C/h to cone 6")
  expect fit(schedule, Controller { ..low_max_rate_kiln, max_temperature: 1231 }).settings[1].to
    == 1231
  expect fit(schedule, Controller {
    ..low_max_rate_kiln,
    max_temperature: 1230,
  }) fails :temperature_out_of_range(2)
}

test "a kiln is refused if its cone would no longer be the peak" {
  (text, step) = each(
    ("100C/h to 1231, 150C/h to cone 6", 2),
    ("150C/h to cone 6, cool to 1235", 1),
    ("from 1231C, cool to 900, 150/h to cone 6", 2),
  )

  expect fit(parse(text), celsius_kiln).settings[step - 1].to == 1243
  expect fit(parse(text), low_max_rate_kiln) fails :cone_not_the_peak(step)
}

test "rounding a cone down may be enough to stop it being the peak" {
  expect fit(parse("200F/h to 2231, 108 to cone 6"), fahrenheit_kiln) fails :cone_not_the_peak(2)
  expect settings("200F/h to 2230, 108 to cone 6", fahrenheit_kiln) == "200/h 2230 0; 108/h 2231 0"
}

test "a kiln is refused if its top rate is too slow for the chart" {
  (number, max_rate) = each(("022", 50), ("020", 59), ("6", 14), ("6", 0))
  kiln = Controller { ..celsius_kiln, max_rate: u16(max_rate) }
  expect fit(parse("60C/h to cone {number}"), kiln) fails :cone_too_slow(1)
}

test "the step after a cone starts where that's set, and keeps its rate or its time" {
  (cooling, set) =
    each(("50/h to 1111", "50/h"), ("2h to 1111", "60/h"), ("at least 119 min to 1111", "60/h"))
  expect settings("150C/h to cone 6, {cooling}", low_max_rate_kiln) == "100/h 1231 0; {set} 1111 0"
  expect settings("150C/h to cone 6, 60/h to 1111", Controller {
    ..low_max_rate_kiln,
    ramp_unit: :minutes,
  }) == "727m 1231 0; 120m 1111 0"
}

test "a cone's slot goes at its set rate, so a lower maximum can't join it" {
  expect in_slots("80C/h to 600, 100 to cone 04", 1) == "100/h 1069 0"
  expect in_slots("max 100C/h to 600, 100.9 to cone 04", 1) == "100/h 1069 0"
  expect in_slots("max 99.99C/h to 600, 100 to cone 04", 1) fails :too_few_slots(2)
  expect in_slots("max 90C/h to 300, 90 to 600, 100 to cone 04", 2) == "90/h 600 0; 100/h 1069 0"
  expect settings("80C/h to 600, 100 to cone 04", Controller { ..timed_kiln, slots: 1 })
    == "630m 1069 0"
}

test "ramps are judged by their written rates, however a cone is slowed" {
  (one_slot, two_slots) =
    (Controller { ..low_max_rate_kiln, slots: 1 }, Controller { ..low_max_rate_kiln, slots: 2 })
  expect settings("max 100C/h to 600, 150 to cone 6", one_slot) == "100/h 1231 0"
  expect settings("99C/h to 600, 150 to cone 6", one_slot) fails :too_few_slots(2)

  // The second step was written at 21.5C an hour, and now goes at 15.5.
  expect settings("150C/h to cone 6, 2h to 1200, 30/h to 1140", two_slots)
    == "100/h 1231 0; 23/h 1140 0"
}

test "a cone's slot can take ramps that would be too long to key in without it" {
  (text, slots, set) = each(
    ("100C/h to 520, 100 to 920, 150 to cone 06", 1, "398m 1013 0"),
    ("100C/h to 920, 150 to cone 06", 1, "398m 1013 0"),
    ("100C/h to 820, 140 to 900, 150 to cone 06", 2, "398m 1013 0"),
    (
      "110C/h to 420, 110 to 820, 150 to 900, 150 to cone 06",
      3,
      "218m 420 0; 218m 820 0; 78m 1013 0",
    ),
    ("150C/h to 100, 120 to 500, 120 to 900, 150 to cone 06", 2, "32m 100 0; 366m 1013 0"),
    ("140C/h to 100, 110 to 900, 150 to cone 06", 2, "34m 100 0; 366m 1013 0"),
  )

  expect settings(text, Controller { ..timed_kiln, slots: u16(slots), max_minutes: 399 }) == set
}

test "ramps after a cone can share a slot that they only fit once it's lowered" {
  kiln = Controller { ..low_max_rate_kiln, ramp_unit: :minutes, slots: 2, max_minutes: 727 }
  expect settings("150C/h to cone 6, 10/h to 1171, 10/h to 1111", kiln)
    == "727m 1231 0; 720m 1111 0"
}

test "a ramp that would be set below the slowest rate is set at it" {
  expect settings("10C/h to 100, 8h to 180, 21/h to 520, cool 5/h to 480", min_rate_kiln)
    == "20/h 100 0; 20/h 180 0; 21/h 520 0; 20/h 480 0"
  expect settings("15C/h to 100, 20C/h to 200", Controller { ..fahrenheit_kiln, min_rate: 30 })
    == "30/h 212 0; 36/h 392 0"
}

test "a combined ramp is raised to the slowest rate, but its parts are judged as written" {
  kiln = Controller { ..min_rate_kiln, slots: 1 }
  expect settings("10C/h to 60, 15C/h to 120", kiln) == "20/h 120 0"
  expect settings("16C/h to 180, max 24C/h to 200", kiln) == "20/h 200 0"
  expect settings("16C/h to 36, 24C/h to 180", kiln) == "23/h 180 0"
  expect settings("5C/h to 60, 15C/h to 120", kiln) fails :too_few_slots(2)
}

test "a maximum rate is never sped up, so one that's below the slowest is refused" {
  kiln = Controller { ..min_rate_kiln, slots: each(1, 2, 3) }
  slow = each("max 19.99C/h to 100", "at least 2h 1m to 100C", "max 35.99F/h to 100C")
  expect settings("21C/h to 60, {slow}, 21C/h to 200", kiln) fails :ramp_too_slow(2)
  expect settings("max 20C/h to 100", kiln) == "20/h 100 0"
}

test "a minimum time after a lowered cone may no longer allow the slowest rate" {
  kiln = Controller { ..low_max_rate_kiln, min_rate: 20 }
  expect settings("150C/h to cone 6, at least 93 min to 1200", kiln) == "100/h 1231 0; 20/h 1200 0"
  expect settings("150C/h to cone 6, at least 94 min to 1200", kiln) fails :ramp_too_slow(2)
}

test "a controller that takes times ignores its slowest rate" {
  kiln = Controller { ..timed_kiln, min_rate: each(20, 65_535) }
  expect settings("max 10C/h to 100, 15C/h to cone 6", kiln) == "480m 100 0; 4340m 1185 0"
}

test "a slowest rate above the top rate leaves only full speed" {
  kiln = Controller { ..min_rate_kiln, max_rate: 100, min_rate: each(101, 200, 65_535) }
  expect settings("{each(50, 100, 150, 250)}C/h to 600", kiln) fails :ramp_too_slow(1)
  expect settings("Full power to 600C", kiln) == "full 600 0"
  expect settings("50C/h to 600, 150 to 900", Controller { ..kiln, min_rate: 100 })
    == "100/h 600 0; 100/h 900 0"
}

test "a cone is only sped up if the chart has the same temperature for that" {
  expect settings("19.9C/h to cone 6", min_rate_kiln) == "20/h 1189 0"
  expect settings("19.8C/h to cone 6", min_rate_kiln) fails :ramp_too_slow(1)
  expect settings("100C/h to 600, 15C/h to cone 6", min_rate_kiln) fails :ramp_too_slow(2)
  expect settings("150C/h to cone 6", Controller { ..min_rate_kiln, min_rate: 200 })
    == "200/h 1243 0"

  kiln = Controller { ..fahrenheit_kiln, min_rate: 110 }
  expect settings("60C/h to cone 6", kiln) == "110/h 2231 0"
  expect settings("59.9C/h to cone 6", kiln) fails :ramp_too_slow(1)
}

test "a cone isn't sped up past a maximum rate" {
  kiln = Controller { ..min_rate_kiln, slots: 1 }
  expect settings("max 19.9C/h to cone 6", kiln) fails :ramp_too_slow(1)
  expect settings("max 19.9C/h to 600, 19.9 to cone 6", kiln) fails :ramp_too_slow(1)
  expect settings("max 20C/h to 600, 19.9 to cone 6", kiln) == "20/h 1189 0"
}

test "slow ramps can share a cone's slot, at its set rate" {
  expect settings("15C/h to 600, 22 to cone 6", Controller { ..min_rate_kiln, slots: 1 })
    == "22/h 1190 0"
}

test "a cone is too slow like any other ramp if only full speed is left" {
  kiln = Controller { ..min_rate_kiln, max_rate: each(0, 10, 100), min_rate: 200 }
  expect settings("{each(60, 150, 250)}C/h to cone 6", kiln) fails :ramp_too_slow(1)
  expect settings("full to 600C, 100/h to 1231, 150 to cone 6", kiln) fails :ramp_too_slow(2)
}
