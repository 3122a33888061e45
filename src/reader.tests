import ./problem { Problem }

fn degrees(hundredths: Int, scale: Scale) -> Text { "{F64(hundredths) / 100.0}{scale.symbol}" }

// Writes each step that was read as "from pace to hold".
fn steps(text: Str) -> Text {
  parse(text).steps
    .map(step => {
      pace = match step.pace {
        :rate(rate) => "{degrees(rate.hundredths_per_hour, rate.scale)}/h"
        :minutes(minutes) => "{minutes}m"
        :full_speed => "full"
      }

      from = degrees(step.from.hundredths, step.from.scale)
      cone = if step.cone is some(named) { " ^{named.number()}" } else { "" }
      "{from} {if step.is_maximum { "max " } else { "" }}{pace} {degrees(step.to.hundredths, step.to.scale)}{cone} {step.hold_minutes}"
    })
    .join("; ")
}

// Returns the problem, and the text that it's about.
fn refusal(text: Str) -> (Problem, Text) {
  _ = parse(text) catch e {
    return (e.problem, text.bytes[e.span.start..e.span.end].utf8_lossy())
  }

  panic("that was read")
}

expect steps("80C an hour to 600, then four hours to 1000, hold 15")
  == "20C 80C/h 600C 0; 600C 240m 1000C 15"

// ---- Steps in general ----

test "a ramp's parts can come in any order" {
  text = each("100F/h to 900", "to 900F at 100 an hour", "Ramp at 100/hr to 900°F.")
  expect steps(text) == "20C 100F/h 900F 0"
}

test "a step can be put in everyday words" {
  expect steps("2 hours to reach 600C, hold it there for 15, slow cool 50/h to 300")
    == "20C 120m 600C 15; 600C 50C/h 300C 0"
}

test steps {
  "to 600C in 2 hours hold 15"                    => "20C 120m 600C 15"
  "1.5C a minute to 99.5"                         => "20C 90C/h 99.5C 0"
  "start at 70F, 1h to 200"                       => "70F 60m 200F 0"
  "from 100C to 600 in 1h, from 600 to 700 in 2h" => "100C 60m 600C 0; 600C 120m 700C 0"
  "1h to 600C, 90/h to 1800F, 1h to 1900"         => "20C 60m 600C 0; 600C 90F/h 1800F 0; 1800F 60m 1900F 0"
  "100C/h to 1800F"                               => "20C 100C/h 1800F 0"
  "1. 1h to 600C\n2. 1h to 500\n"                 => "20C 60m 600C 0; 600C 60m 500C 0"
}

test refusal {
  ""                                  => (:no_steps, "")
  "from 100C"                         => (:no_steps, "from 100C")
  "80 an hour to 1800"                => (:no_scale, "1800")
  "100C/h to 1800F, 1h to 1900"       => (:no_scale, "1900")
  "80C an hour"                       => (:no_target, "80C an hour")
  "to 600C"                           => (:no_pace, "to 600C")
  "80C to 600"                        => (:no_unit, "80C")
  "1h to 600C, hold 2.00"             => (:no_unit, "2.00")
  "1h to 600C, hold"                  => (:no_hold_length, "hold")
  "1h to 600C, hold 0.33 hours"       => (:part_of_a_minute, "0.33 hours")
  "hold 30, 1h to 600C"               => (:hold_before_ramp, "hold 30")
  "1h to 600C, 1h to 1112F"           => (:already_there, "1112F")
  "1h to 600C, hold 5 at 700"         => (:not_there, "700")
  "1h to 600C, from 500 to 700 in 1h" => (:not_there, "500")
  "from 50C, from 60 to 700 in 1h"    => (:not_there, "60")
  "80C/h to 600 100/h to 900"         => (:said_twice, "100/h")
  "1h to 600C, hold 1000 for 15"      => (:said_twice, "15")
  "to 900C for an hour"               => (:out_of_place, "for")
  "1h to 600C, hold 5 to 700"         => (:out_of_place, "to")
  "1h to 600C, hold 5 an hour"        => (:out_of_place, "5 an hour")
  "1h to 2 hours"                     => (:out_of_place, "2 hours")
  "1h to 600C to"                     => (:out_of_place, "to")
  "0C/h to 600"                       => (:out_of_range, "0C/h")
  "200C/min to 600"                   => (:out_of_range, "200C/min")
  "0 min to 600C"                     => (:out_of_range, "0 min")
  "1h to 10000C"                      => (:out_of_range, "10000C")
  "1h to 600C, hold 999:59, hold 1"   => (:out_of_range, "1")
}

test "a step that contradicts itself or the end is refused" {
  expect refusal("1h to 600C, cool to 900") == (:not_cooling, "cool to 900")
  expect refusal("1h to 600C, up to 500 in 1h") == (:not_heating, "up to 500 in 1h")
  expect refusal("cool naturally at 50C/h to 10") == (:two_paces, "50C/h")
  expect refusal("1h to 600C, off, 1h to 500") == (:after_the_end, "1h to 500")
  expect refusal("1h to 600C, cool and hold 5") == (:after_the_end, "hold 5")
  expect refusal("1h to 600C off") == (:out_of_place, "1h to 600C off")
  expect refusal("1h to 600C, cool 50/h") == (:no_target, "cool 50/h")
  expect refusal("1h to 600C, heat from 600") == (:no_target, "heat from 600")
}

test "a ramp's own fault is reported first, then its hold's, and then a doubtful word" {
  (step, problem, words) = each(
    ("50C/h to 1000 with 2 hours", Problem.said_twice, "2 hours"),
    ("to 1000 max max soak", Problem.said_twice, "max"),
    ("up to 1000 with a full soak", Problem.no_hold_length, "soak"),
    ("up to 500 with 2 hours", Problem.unnamed_time, "2 hours"),
  )

  expect refusal("100C/h to 600, {step}") == (problem, words)
}

// ---- Numbers ----

test "a time with a colon is always hours and minutes" {
  expect steps("0:45 to 600C, hold 15:00") == "20C 45m 600C 900"
}

test "\"and a half\" is part of its number, unless it's a half hour after a temperature" {
  expect steps("100C/h to 1000, hold 2 and a half hours") == "20C 100C/h 1000C 150"
  expect steps("100C/h to 1000, hold 2 and a half hour") == "20C 100C/h 1000C 150"
  expect steps("to 600C in 2 and a half hour") == "20C 150m 600C 0"
  expect steps("to 600C at 80 and a half an hour") == "20C 80.5C/h 600C 0"
  expect steps("100C/h to 999 and a half hold 5") == "20C 100C/h 999.5C 5"
}

test "a space for thousands isn't taken to part a temperature from a rate" {
  number = each("1 050", "1\u{a0}050", "1 100C")
  expect refusal("80C/h to 1200, cool to {number}") == (:bad_number, number)
  expect steps("80C/h to 1200, cool to 5 at 50") == "20C 80C/h 1200C 0; 1200C 50C/h 5C 0"
}

test "a full stop with no space after it isn't taken for a decimal point" {
  expect refusal("Start at 20C.5 hours to 600") == (:bad_number, ".5")
  expect refusal("1h to 600C...5 hours to 1000") == (:bad_number, ".5")
  expect refusal("80C/h to {each("600C", "600°", "600 (max)")}.2 hour soak") == (:bad_number, ".2")
  expect refusal("max.80C/h to 600") == (:bad_number, ".80")
}

test "a time of day isn't taken for a temperature, a rate or a length of time" {
  (text, number) = each(
    ("Start at 0600 with max 100C/h to 1000", "0600"),
    ("100C/h to 600, at 0900 heat to 1000", "0900"),
    ("100C/h to 600, hold 0130", "0130"),
    ("100C/h to 600, 0900 hours to 1000", "0900"),
    ("100C/h to 600, 0100/h to 1000", "0100"),
    ("100C/h to 600, hold 1 hour 0030 minutes", "0030"),
    ("0600. 100C/h to 600", "0600"),
    ("100C/h to 600\n0900) hold 10", "0900"),
  )

  expect refusal(text) == (:time_of_day, number)
}

test "only four digits that begin with 0 are taken for a time of day" {
  expect steps("100C/h to 00600, hold 030, at 1400 heat to 1000, 01:30 to 0.25")
    == "20C 100C/h 600C 30; 600C 1400C/h 1000C 0; 1000C 90m 0.25C 0"
}

// ---- Lists ----

test "a list number with no space after it isn't taken for a decimal" {
  (text, number) = each(
    ("1.4 hours to 600C\n2.3 hours to 1000C", "1.4"),
    ("1. 4 hours to 600C\n2.3 hours to 1000C", "2.3"),
    ("1.80C/h to 600\nhold 20\n2.60C/h to 1000", "1.80"),
    ("1.4 hours to 600C\n2. 3 hours to 1000C", "1.4"),
    ("1.100C/h to 600\n2.150C/h to 1000", "1.100"),
    ("1.1:30 to 600C\n2.hold 5", "1.1:30"),
    ("\u{feff} 9.4 hours to 600C\r\n\r\n\t10.3 hours to 1000C", "9.4"),
    ("01.4 hours to 600C\r02.3 hours to 1000C", "01.4"),
    ("0.5 hours to 80C\n1.5 hours to 200C\n2.5 hours to 600C", "1.5"),
  )

  expect refusal(text) == (:list_number, number)
}

test "a decimal that begins a line is a decimal unless it's in a list's sequence" {
  text = each(
    "1. 1.5 hours to 200C\n2. 2.5 hours to 600C",
    "1.5 hours to 200C, 2.5 hours to 600C",
    "- 1.5 hours to 200C\n- 2.5 hours to 600C",
    "(1.5 hours) to 200C\n(2.5 hours) to 600C",
  )

  expect steps(text) == "20C 90m 200C 0; 200C 150m 600C 0"
  expect steps("1.5 hours to 200C\n4 hours to 600C") == "20C 90m 200C 0; 200C 240m 600C 0"
  expect steps("0.5 hours to 80C\n1.5 hours to 200C") == "20C 30m 80C 0; 80C 90m 200C 0"
}

test "a line's number is only compared with that of the last line that had one" {
  (between, minutes) = each(("0.5", 30), ("3.5", 210), ("99999999999999999999. 4", 240))
  expect steps("1.5 hours to 200C\n{between} hours to 300\n2.5 hours to 600")
    == "20C 90m 200C 0; 200C {minutes}m 300C 0; 300C 150m 600C 0"
}

test "a list number may have a bracket or leading zeros, but only a full stop starts a sequence" {
  expect steps("1) 1.5 hours to 200C\n2) 2.5 hours to 600") == "20C 90m 200C 0; 200C 150m 600C 0"
  expect steps("01. 4 hours to 600C\n002. 3 hours to 1000") == "20C 240m 600C 0; 600C 180m 1000C 0"
  expect steps("1) 4 hours to 600C\n2.5 hours to 1000") == "20C 240m 600C 0; 600C 150m 1000C 0"
  expect refusal("1. 4 hours to 600C\n2.5 hours to 1000") == (:list_number, "2.5")
}

// ---- Scales ----

test "a hold in the other scale doesn't change the scale of later steps" {
  expect refusal("100F/h to 212, hold 15 at 100C, 200/h to 1000") == (:no_scale, "1000")
  expect refusal("100C/h to 1832F, hold 15 at 1000C, 200/h to 1200") == (:no_scale, "1200")
  expect steps("1h to 212F, hold 15 at 212F, 1h to 300") == "20C 60m 212F 15; 212F 60m 300F 0"
}

test "a cone leaves the scale and a rate's unit as they were" {
  expect steps("200F/h to 2000, to cone 6 at 108, hold 5 at cone 6, cool 122 to 1100")
    == "20C 200F/h 2000F 0; 2000F 108F/h 1222C ^6 5; 1222C 122F/h 1100F 0"
  expect refusal("150 an hour to cone 6") == (:no_scale, "150 an hour")
  expect refusal("100C/h to 1800F, 60/h to cone 6") == (:no_scale, "60/h")
}

// ---- A ramp's time ----

test "what follows \"in\" or \"over\" is never read as a rate" {
  expect refusal("80C/h to 600, to 900 in 2") == (:not_a_time, "2")
  expect refusal("80C/h to 600, to 900 in no more than 4") == (:not_a_time, "4")
  expect refusal("80C/h to 600, over 100/h to 900") == (:not_a_time, "100/h")
}

test "what follows \"at\" is never read as a ramp's length" {
  expect refusal("80C/h to 1000, at 18:00 cool to 900") == (:out_of_place, "18:00")
  expect refusal("to 600C at 4h, to 1000 at 7h") == (:out_of_place, "4h")
  expect refusal("to 600C at 2 min") == (:out_of_place, "2 min")
}

test "full speed can't be given a time" {
  expect refusal("100C/h to 600, up to 1000 with a full 4 hour ramp") == (:two_paces, "4 hour")
  expect refusal("100C/h to 600, hold a full 30 minutes") == (:out_of_place, "full")
}

test "a time that \"with\" brings in isn't taken for the ramp's" {
  (words, time) = each(
    ("an hour there", "an hour"),
    ("2 hours", "2 hours"),
    ("a 1 hour, 30 minute soak", "1 hour"),
  )

  expect refusal("100C/h to 1220, then drop to 950 with {words}") == (:unnamed_time, time)
}

test "a ramp's time isn't taken for the length of a hold that has none" {
  expect refusal("1h to 1000C, cool to 900 in 2 hours hold") == (:out_of_place, "in")
  expect steps("to 600C in at least 2 hours") == "20C max 120m 600C 0"
}

// ---- A bare number as a rate ----

test "a rate's unit carries forward to the next ramp" {
  expect steps("2C a minute to 600, hold 5, 3 to 900, down to 800 at 1")
    == "20C 120C/h 600C 5; 600C 180C/h 900C 0; 900C 60C/h 800C 0"
}

test "a bare rate may follow its temperature if a word says what it is" {
  rate = each("at max 50", "(at 50 or less)", "no faster than 50")
  expect steps("80C/h to 600, to 900 {rate}") == "20C 80C/h 600C 0; 600C max 50C/h 900C 0"
}

test "a bare number that's clear of its step's start and distance is a rate" {
  expect refusal("80C/h to 50, 51 to 600") == (:no_unit, "51")
  expect refusal("80C/h to 300, 297 to 600") == (:no_unit, "297")
  expect steps("80C/h to 50, 52 to 300, 296 to 600")
    == "20C 80C/h 50C 0; 50C 52C/h 300C 0; 300C 296C/h 600C 0"
  expect steps("80C/h to 600, cool to 100 at 150") == "20C 80C/h 600C 0; 600C 150C/h 100C 0"
  expect steps("80C/h to 600, max 150 to 100") == "20C 80C/h 600C 0; 600C max 150C/h 100C 0"
}

test "a plain number is still a rate, even if it could be a temperature" {
  expect steps("80C/h to 600, 650 to 1000") == "20C 80C/h 600C 0; 600C 650C/h 1000C 0"
}

test "a number in degrees alone is never a rate" {
  (text, number) = each(
    ("100C/h to 573, 600C to 1000C", "600C"),
    ("80C/h to 600, 400 degrees to 1000", "400 degrees"),
    ("100C/h to 1000C, drop 50 degrees to 900", "50 degrees"),
    ("80C/h to 600, to 1000 at 150C", "150C"),
    ("80C/h to 600, 150C to 1000C", "150C"),
    ("80C/h to 600, no faster than 150° to 1000", "150°"),
    ("2F a minute to 600, max 3℉ to 1000", "3℉"),
  )

  expect refusal(text) == (:no_unit, number)
}

test "a bare number that may not be a rate is refused" {
  expect refusal("80C an hour to 600, drop 50 to 550") == (:no_unit, "50")
  expect refusal("80F an hour to 600, up 100 degrees to 700") == (:no_unit, "100 degrees")
  expect refusal("80C an hour to 600, 600 to 1000") == (:no_unit, "600")
  expect refusal("80C an hour to 600, 4 hours to 900, 2 to 1000") == (:no_unit, "2")
}

test "a start or a distance isn't read as a rate for being rounded, or in the other scale" {
  expect refusal("80C/h to 600, 600 to 1800F") == (:no_unit, "600")
  expect refusal("80C/h to 600, 601 to 1000") == (:no_unit, "601")
  expect refusal("108F/h to 1000, 538C to 1000C") == (:no_unit, "538C")
  expect refusal("108F/h to 1000, 540C to 1000C") == (:no_unit, "540C")
  expect refusal("80C/h to 600, drop 50 to 1022F") == (:no_unit, "50")
  expect refusal("100F/h to 1000, drop 38C to 500C") == (:no_unit, "38C")
}

test "a temperature that the kiln cools through isn't read as a rate" {
  expect refusal("80C/h to 1220, slow cool 1000 to 800") == (:no_unit, "1000")
  expect refusal("80C/h to 1220, at 1000C slow cool to 800") == (:no_unit, "1000C")
}

test "a number that's only beside a step isn't taken for its rate" {
  expect refusal("80C/h to 600, then up to 1000C (1832F)") == (:no_unit, "1832F")
  expect refusal("80C/h to 600, up to 1000, max 1020") == (:no_pace, "up to 1000")
  expect refusal("80C/h to 600, up to 1000 max 1020") == (:no_unit, "1020")
  expect refusal("80C/h to 1220, cool to nine fifty") == (:no_unit, "fifty")
  expect refusal("80C/h to 1220, cool to 900 with one 15 minute hold") == (:no_unit, "one")
  expect refusal("1) 80C/h to 1000, 2) cool to 900") == (:no_unit, "2")
  expect refusal("1) 1h to 100C, 2) an hour to 200") == (:out_of_place, "2) an hour")
}

test "the kiln's temperature isn't taken for a rate to or from a cone" {
  expect refusal("108F/h to cone 6, 2232 to 1000C") == (:no_unit, "2232")
  expect refusal("100C/h to 600, 600 to cone 6") == (:no_unit, "600")
}

test "a distance to anywhere in a cone's row isn't taken for its rate" {
  distance = each("84", "122", "144")
  expect refusal("100C/h to 1100, climb {distance} to cone 6") == (:no_unit, distance)
  expect refusal("390C/h to 1046, climb 91 to cone 1") == (:no_unit, "91")
}

test "a number that can't be the distance to a cone is its rate" {
  ramp = each(
    "up 150 to cone 6",
    "up 80 to cone 6",
    "100 to cone 6",
    "heat at 100 to cone 6",
    "up to cone 6 at 100",
  )
  expect parse("100C/h to 1100, {ramp}").steps[1].cone == :cone_6
}

test "a cone's temperature isn't taken for its rate when it comes first" {
  (text, number) = each(
    ("180F/h to 1100, then fire at 2232 to cone 6", "2232"),
    ("100C/h to 600, 1222 to cone 6", "1222"),
    ("100C/h to 600, no faster than 1185 to cone 6", "1185"),
    ("100C/h to 600, 999 to cone 06", "999"),
  )

  expect refusal(text) == (:cone_and_temperature, number)
}

test "a number after a cone is judged at once, and one before it only if nothing else is wrong" {
  (step, problem, words) = each(
    ("to cone 6 at 1222C", Problem.cone_and_temperature, "1222C"),
    ("to cone 6 at 60 (1222)", Problem.cone_and_temperature, "1222"),
    ("to cone 6 at 1222 for", Problem.cone_and_temperature, "1222"),
    ("1222C to cone 6", Problem.no_unit, "1222C"),
    ("60 (1222) to cone 6", Problem.said_twice, "1222"),
    ("1222 to cone 6 at 60", Problem.said_twice, "60"),
    ("1222 to cone 6 for", Problem.out_of_place, "for"),
    ("1222 to cone 6 hold", Problem.cone_and_temperature, "1222"),
  )

  expect refusal("100C/h to 600, {step}") == (problem, words)
}

// ---- Maximum rates ----

test "a maximum rate can be marked in many ways, and only marks its own step" {
  ramp = each(
    "max 80C/h to 600",
    "80C/h to 600 (maximum)",
    "to 600 at no more than 80C an hour",
    "no faster than 80C/h to 600",
    "to 600 at 80C/h or slower",
    "80C/h (no faster) to 600",
    "to 600 at a max rate of 80C/h",
  )

  expect steps("{ramp}, 100 to 700") == "20C max 80C/h 600C 0; 600C 100C/h 700C 0"
}

test "a minimum time is a maximum rate" {
  ramp = each("at least 4 hours to 600C", "to 600C in 4 hours or more", "no faster than 4h to 600C")
  expect steps(ramp) == "20C max 240m 600C 0"
}

test "a bound is refused if it doesn't mark a maximum rate, or is cut off from its step" {
  text = each("max 4 hours to 600C", "at least 80C/h to 600", "max full speed to 600C")
  expect refusal(text) == (:not_a_maximum, text)
  expect refusal("80C/h to 600, max") == (:no_target, "max")
  expect refusal("max to 600C") == (:no_pace, "max to 600C")
  expect refusal("1h to 600C, hold at least 5") == (:out_of_place, "at least")
}

// ---- Cooling, full speed and the end ----

test "a cooling step has a rate, a time or neither" {
  expect steps("full power to 1200C, cool to 1000, down to 900 in 2h, cool at 50/h to 800, hold 5")
    == "20C full 1200C 0; 1200C full 1000C 0; 1000C 120m 900C 0; 900C 50C/h 800C 5"

  cooling = each(
    "crash cool to 900",
    "naturally to 900",
    "natural cool to 900",
    "AFAP to 900",
    "to 900 at full speed",
  )
  expect steps("1h to 1000C, {cooling}") == "20C 60m 1000C 0; 1000C full 900C 0"
}

test "cooling slowly is never taken for cooling freely" {
  expect refusal("1h to 600C, cool slowly to 300") == (:no_pace, "cool slowly to 300")
  expect refusal("1h to 600C, cool slowly") == (:no_target, "cool slowly")
}

test "firing down is only at full speed if the step says so" {
  verb = each("fire down", "fire it down", "down-fire", "ramp down", "ramp it down")
  expect refusal("1h to 1220C, {verb} to 900") == (:no_pace, "{verb} to 900")
  expect refusal("1h to 1220C, {verb}") == (:no_target, verb)
  expect refusal("1h to 600C, {verb} to 900 in 1h").0 == :not_cooling
  expect steps("1h to 1220C, {verb} AFAP to 1000, {verb} to 900 at 50/h, {verb} naturally")
    == "20C 60m 1220C 0; 1220C full 1000C 0; 1000C 50C/h 900C 0"
}

test "a step that says rate, speed or ramp is only at full speed if it says so" {
  (step, words) = each(
    ("drop the rate to 60", "drop the rate to 60"),
    ("speed down to 60", "down to 60"),
    ("drop the ramp to 60", "drop the ramp to 60"),
    ("cool to 60 rate", "cool to 60"),
    ("cool to 60 with a 10 minute hold ramp", "cool to 60"),
  )

  expect refusal("100C/h to 1000, {step}") == (:no_pace, words)
}

test "rate, speed and ramp change nothing in a step that has its pace" {
  (step, read) = each(
    ("drop to 60", "full 60C 0"),
    ("cool at full speed to 60", "full 60C 0"),
    ("ramp naturally to 60", "full 60C 0"),
    ("rate 60 to 1200", "60C/h 1200C 0"),
    ("cool to 900 at a rate of 60", "60C/h 900C 0"),
    ("2 hour ramp to 900, ramp hold 5", "120m 900C 5"),
  )

  expect steps("100C/h to 1000, {step}") == "20C 100C/h 1000C 0; 1000C {read}"
}

test "the word ramp changes nothing in a heading or a start, which aren't steps" {
  expect steps("Ramp\nramp from 50C\n100/h to 1000") == "50C 100C/h 1000C 0"
}

test "a step that says rate, speed or ramp isn't taken for the end of the firing" {
  expect refusal("100C/h to 1000, drop the {each("rate", "speed", "ramp")}") == (:no_target, "drop")
  expect refusal("100C/h to 1000, ramp to room temperature").0 == :out_of_place
}

test "switching off at the end adds no step" {
  end = each("off", "then cool naturally", "cool to room temperature", "switch off and cool. End.")
  expect steps("1h to 1000C, {end}") == "20C 60m 1000C 0"
}

// ---- Holds and their lengths ----

test "a hold can be written in many ways" {
  hold = each(
    ", hold 90",
    " hold 1:30",
    " and soak for an hour and a half",
    " with a 90 minute hold",
    ". Hold at 600 for 1.5 hours",
    "\nhold 90 at 1112F",
    "; hold 1 hour; hold 30",
    ", 90 min hold at 600",
    ", hold 600C 90",
  )

  expect steps("2 hours to 600C{hold}") == "20C 120m 600C 90"
}

test "a cone's hold may be at that cone" {
  hold = each(
    ", hold 30",
    ", hold at cone 10 for 30 minutes",
    " hold 30 at ^10",
    " and a half hour soak",
    ", hold 10, hold Δ10 for 20",
  )

  expect steps("60C/h to cone 10{hold}") == "20C 60C/h 1285C ^10 30"
}

test "a hold that's given once may have brackets" {
  hold = each("hold (15 min)", "(hold 15)", "(15 min hold)", "hold 15 (min)")
  expect steps("to 600C in 2 hours {hold}") == "20C 120m 600C 15"
}

test "a hold that's given again in brackets isn't counted twice" {
  expect refusal("1h to 1000C, hold 0.5 hours (30 min)") == (:said_twice, "30 min")
  expect refusal("1h to 1000C, cool to 900 with a 1.5 hour soak (90 min)")
    == (:said_twice, "90 min")
  expect refusal("1h to 1000C, cool to 900 with a 1.5 hour (90 min) soak")
    == (:said_twice, "90 min")
}

test "a hold's temperature isn't taken for its length" {
  expect refusal("80C/h to 1220, soak 1220") == (:no_unit, "1220")
  expect refusal("80C/h to 1220, soak 1220, hold 15") == (:no_unit, "1220")

  hold = each("hold 90 min", "hold for 90", "hold 90 at 90")
  expect steps("1h to 90C, {hold}") == "20C 60m 90C 90"
}

test "a cone's temperature isn't taken for its hold's length" {
  expect refusal("60C/h to cone 6, soak 1220") == (:no_unit, "1220")
  expect refusal("108F/h to cone 6, soak 2232 at cone 6") == (:no_unit, "2232")
  expect steps("100C/h to 600, to cone 6 at 1184, hold for 1243 min, hold 1184 min")
    == "20C 100C/h 600C 0; 600C 1184C/h 1243C ^6 2427"
}

test "a hold's plain number of 500 or more needs a unit" {
  (text, number) = each(
    ("100C/h to 1222, soak", "1220"),
    ("100C/h to 2232F, soak for", "1222"),
    ("100C/h to 600, 60C/h to cone 6, soak", "950"),
    ("100C/h to 1220, hold 10, hold", "950"),
    ("100C/h to 120, hold", "500"),
    ("100C/h to 120, hold at 120 for", "500"),
  )

  expect refusal("{text} {number}") == (:no_unit, number)
}

// ---- Words that may be the ramp's or the hold's ----

test "a full soak doesn't turn on full power" {
  text = each("100C/h to 600, then up to 1000", "100C/h to 1220, fire down to 900")
  expect refusal("{text} with a full 30 minute soak") == (:may_be_about_the_hold, "full")
}

test "a bound on a soak doesn't make its ramp a maximum" {
  (text, bound) = each(
    ("8 hours to 100C with at least a 20 minute soak", "at least"),
    ("10C/h to 100 with a max 20 minute soak", "max"),
    ("10C/h to 100 max soak 20", "max"),
  )

  expect refusal(text) == (:may_be_about_the_hold, bound)
}

test "\"rate\" ties a bound to its ramp, even beside a hold" {
  step = each("to 1000 at a rate of 80 max hold 20", "to 1000 at 80C/h max rate 20 minute soak")
  expect steps("100C/h to 600, {step}") == "20C 100C/h 600C 0; 600C max 80C/h 1000C 20"
  expect refusal("100C/h to 600, to 1000 at 80C/h max 20 minute soak")
    == (:may_be_about_the_hold, "max")
}

test "a word that follows any number straight after \"rate\" or \"ramp\" is left to the ramp" {
  expect steps("80C/h to rate 600 max hold 20") == "20C max 80C/h 600C 20"
  expect refusal("80C/h to 600 max hold 20") == (:may_be_about_the_hold, "max")
  expect refusal("1h to 600C, to ramp 300 with a cool soak 30").0 == :no_pace
  expect refusal("1h to 600C, to 300 with a cool soak 30") == (:may_be_about_the_hold, "cool")
}

// ---- Cones ----

test "a cone can be written in many ways, and is at the chart's temperature for its rate" {
  sign = each("cone ", "Cone", "^", "Δ", "Δ ")
  (number, read) =
    each(("6", "1231C ^6"), ("06", "1004C ^06"), ("10", "1293C ^10"), ("010", "908C ^010"))
  expect steps("100C/h to {sign}{number}") == "20C 100C/h {read} 0"
  expect steps("max 180F/h to cone six") == "20C max 180F/h 1231C ^6 0"
}

test "a cone's number isn't taken for a temperature" {
  cone = each("04", "06", "010", "022", "1", "6", "ten", "14")
  expect refusal("80C/h to 600, fire to {cone} at 150/h, hold 10") == (:may_be_a_cone, cone)
  expect refusal("80C/h to 1220, cool to 04") == (:may_be_a_cone, "04")
}

test "a low temperature that can't be a cone is read" {
  expect steps("from 20C, cool to 14, 1h to 6C, 1h to 04°, 1h to 0, 1h to 15, 1h to 023")
    == "20C full 14C 0; 14C 60m 6C 0; 6C 60m 4C 0; 4C 60m 0C 0; 0C 60m 15C 0; 15C 60m 23C 0"
}

test "a cone that isn't in the chart is refused" {
  cone = each(
    "cone 15",
    "cone 006",
    "cone 5.5",
    "cone 5 and a half",
    "cone 6.0",
    "^0",
    "Δ023",
    "cone 22",
    "cone 0:06",
    "cone",
  )
  expect refusal("60C/h to {cone}, hold 5") == (:not_in_the_chart, cone)
}

test "a cone's step needs a rate that's in the chart" {
  (step, problem, words) = each(
    ("4 hours to cone 04", Problem.cone_needs_a_rate, "4 hours"),
    ("full power to cone 6", Problem.cone_needs_a_rate, "full power to cone 6"),
    ("to cone 6", Problem.cone_needs_a_rate, "to cone 6"),
    ("cool to cone 6", Problem.cone_needs_a_rate, "cool to cone 6"),
    ("14C/h to cone 6", Problem.too_slow_for_the_cone, "14C/h"),
    ("26.99F/h to cone 6", Problem.too_slow_for_the_cone, "26.99F/h"),
    ("59C/h to cone 022", Problem.too_slow_for_the_cone, "59C/h"),
    ("14 to cone 6", Problem.too_slow_for_the_cone, "14"),
  )

  expect refusal("100C/h to 500, {step}") == (problem, words)
}

test "a cone can't be given a temperature too" {
  (text, words) = each(
    ("108F/h to 2232F (cone 6)", "cone 6"),
    ("60C/h to 1222 to cone 6", "cone 6"),
    ("60C/h to cone 6 (1222C)", "1222C"),
    ("to cone 6 (1222) at 60C/h", "1222"),
    ("100C/h to 600, to cone 6 at 1185", "1185"),
    ("60C/h to cone 6, hold at 1222 for 10 minutes", "1222"),
    ("60C/h to cone 6, hold at cone 6 (1222C) for 10", "1222C"),
    ("60C/h to 1222, hold at cone 6 for 10", "cone 6"),
    ("60C/h to cone 6, from 1222 to 900 at 50/h", "1222"),
  )

  expect refusal(text) == (:cone_and_temperature, words)
}

test "a cone is the one peak" {
  expect refusal("100C/h to 1222, 60C/h to cone 6") == (:cone_not_the_peak, "cone 6")
  expect refusal("1h to 1222C, cool to 900, 60/h to ^6") == (:cone_not_the_peak, "^6")
  expect refusal("from 1222C, cool to 900, 60/h to ^6") == (:cone_not_the_peak, "^6")
  expect refusal("60C/h to cone 04, 100C/h to 1100") == (:cone_not_the_peak, "1100")
  expect refusal("60C/h to cone 04, cool to 900, 1h to 1063") == (:cone_not_the_peak, "1063")
  expect refusal("100C/h to cone 04, 60C/h to cone 6") == (:second_cone, "cone 6")
  expect refusal("100C/h to cone 6, cool 60C/h to cone 04") == (:second_cone, "cone 04")
  expect refusal("60C/h to cone 6, hold 5 at cone 06") == (:second_cone, "cone 06")
  expect steps("1h to 1221.99C, 60/h to ^6, cool to 1221.99")
    == "20C 60m 1221.99C 0; 1221.99C 60C/h 1222C ^6 0; 1222C full 1221.99C 0"
}

test "a cone is refused anywhere but as a ramp's target or the place of its hold" {
  text = each(
    "from cone 6, cool to 900C",
    "cone 6\n60C/h to 900",
    "60C/h to cone 6, cool from cone 6 to 900",
  )
  expect refusal(text) == (:out_of_place, "cone 6")
  expect refusal("60C/h to cone 6, cool to 900, hold 5 at cone 6") == (:not_there, "cone 6")
  expect refusal("60C/h to cone 6, hold at cone 6") == (:no_hold_length, "hold at cone 6")
}
