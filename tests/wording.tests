// However a plan is worded, it's read back with every number just as it was meant.

import random
import /src/problem { Span, Unreadable }
import /src/reader { parse }
import /src/schedule { Minutes, Pace, Step }
import /src/units { Scale, Temperature }
import ./chart
import ./plans { Plan, celsius_of, is_same, random_cone_plan, random_plan }
import ./writer { Habit, write }

fn check_reading(plan: Plan, seed: u64) {
  text = write(plan, seed)
  schedule = parse(text) catch e { panic("{e.message()}, at byte {e.span.start} of: {text}") }
  expect (text, schedule.start, schedule.steps) == (text, plan.start, plan.steps)
}

test "a likely firing is read as it was meant" (seed: u32) {
  var rng = random.new(seed)
  for _ in 0..20 {
    plan = random_plan(edit rng)
    check_reading(plan, rng.next())
  }
}

test "a firing to a cone is read as it was meant" (seed: u32) {
  var rng = random.new(seed)
  for _ in 0..20 {
    plan = random_cone_plan(edit rng)
    check_reading(plan, rng.next())
  }
}

data Wish { to: Temperature, pace: Pace, is_maximum: Bool, hold_minutes: Minutes }

test "a firing with any numbers that a step can have is read as it was meant" (
  start: Temperature,
  wishes: List<Wish>,
  seed: u64,
) {
  var steps = List<Step>(), from = start
  for Wish { to, pace, is_maximum, hold_minutes } in wishes {
    if is_same(celsius_of(to), celsius_of(from)) { continue }
    steps.push(Step {
      from,
      to,
      pace,
      is_maximum: is_maximum and pace is not :full_speed,
      hold_minutes,
    })

    from = to
  }

  if not steps.is_empty() { check_reading(Plan { start, steps }, seed) }
}

test "a wording that isn't promised is read as it was meant, or refused" (seed: u32) {
  var rng = random.new(seed)
  for habit in Habit.all {
    for count in 0..250 {
      plan = if count < 200 { random_plan(edit rng) } else { random_cone_plan(edit rng) }
      text = write(plan, rng.next(), habit)
      schedule = parse(text) catch _ { continue }
      expect (habit, text, schedule.start, schedule.steps) == (habit, text, plan.start, plan.steps)
    }
  }
}

type Degrees = Int where 21 <= it <= 9999

// Each of these ends with a temperature that names no scale.
fn ramps_to(degrees: Degrees) -> List<Text> {
  [
    "100/h to {degrees}",
    "2h to reach {degrees.with_commas()}",
    "full → the {degrees}",
    "1h to ninety-five",
    "ramp to {degrees} in 2h from 20",
  ]
}

const half_hours: List<Text> = [
  "half hour", "half-hour", "half an hour", "30 minute", "0.5 hour", "0:30",
]

// Returns the steps, which have to be the same whether or not the ramp's end names its scale.
fn steps_with_or_without_scale(ramp: Str, rest: Str) -> List<Step> {
  steps = parse("from 20C, {ramp}{rest}").steps
  expect steps == parse("from 20C, {ramp} C{rest}").steps
  steps
}

test "a soak's time after a temperature is read the same whether or not that names its scale" (
  degrees: Degrees,
) {
  (ramp, time) = (each(ramps_to(degrees)), each(half_hours))
  joint = each(" and a ", " and ", ", with a ", ", then a ", " and the ")
  soak = each("{joint}{time} soak", "({joint}{time} hold)")
  expect steps_with_or_without_scale(ramp, soak).last()?.hold_minutes == 30
}

test "a ramp's time after a temperature is read the same whether or not that names its scale" (
  degrees: Degrees,
) {
  (ramp, time) = (each(ramps_to(degrees)), each(half_hours))
  joint = each(" and a ", " and ", ", then a ", " and the ")
  expect steps_with_or_without_scale(ramp, "{joint}{time} to 15").last()?.pace == :minutes(30)
}

test "a ramp's time that only \"with\" brings in is refused after any temperature" (
  degrees: Degrees,
) {
  (ramp, scale, time) = (each(ramps_to(degrees)), each("", " C"), each(half_hours))
  expect parse("from 20C, {ramp}{scale}, with a {time} to 15") fails Unreadable {
    problem: :unnamed_time,
    ..,
  }
}

test "a number that could be a cone's temperature is only its rate if it has a unit of time" (
  seed: u32,
) {
  var rng = random.new(seed)
  for cone in chart.numbers() {
    (coolest, hottest) = chart.ends(cone)
    lowest = plans.whole(coolest)
    highest = plans.whole(plans.from_celsius(hottest, :fahrenheit))
    degrees = plans.one_of(edit rng, [lowest, rng.between(lowest, highest)])
    number = plans.one_of(edit rng, ["{degrees}", degrees.with_commas(), "{degrees}.5"])
    lead = plans.one_of(edit rng, ["", "at", "fire at", "up", "max", "no faster than", "rate"])
    before = "100{plans.one_of(edit rng, Scale.all).symbol}/h to 100"
    for (head, tail) in [("", " to cone {cone}"), ("to cone {cone} ", ""), ("(", ") →^{cone}")] {
      start = "{before}, {head}{lead} "
      span = Span { start: start.size, end: start.size + number.size }
      expect parse("{start}{number}{tail}") fails Unreadable {
        problem: :cone_and_temperature,
        span,
      }

      expect parse("{start}{degrees}/h{tail}").steps[1].cone_rate()?.hundredths_per_hour
        == 100 * degrees
    }
  }
}

const digits = ascii_set("0123456789")

// Whether a text begins with a scale, "degrees" or a degree sign.
fn begins_with_degrees(text: Str) -> Bool {
  rest = text.lower_ascii().trim_chars(" ")
  word = rest[..rest.bytes.skip(0, ascii_set_where(byte => byte.is_letter()))]
  ["c", "celsius", "f", "fahrenheit"].has(word)
    or ["deg", "°", "º", "℃", "℉"].any(sign => rest.starts_with(sign))
}

test "a time of day in place of any number is refused, unless it's given in degrees" (seed: u32) {
  var rng = random.new(seed)
  for plan in [random_plan(edit rng), random_cone_plan(edit rng)] {
    text = write(plan, rng.next())
    for start, byte in text.bytes {
      // Only whole numbers are replaced, and not the parts of 1.5, 1:30 or 1,200.
      end = text.bytes.skip(start, digits)
      if not byte.is_digit() or text.get(start - 1) is some('0'..='9' | '.' | ':' | ',') {
        continue
      }

      if text.bytes[end..] is ['.' | ':' | ',', '0'..='9', ..] { continue }
      if begins_with_degrees(text[end..]) { continue }

      time = (100 * rng.below(10) + rng.below(60)).zero_pad(4)
      timed = "{text[..start]}{time}{text[end..]}"
      _ = parse(timed) catch e {
        expect (timed, e.span) == (timed, Span { start, end: start + 4 })
        continue
      }

      panic("this was read: {timed}")
    }
  }
}

test "four digits that begin with 0 are read as any others if they're in degrees" (seed: u32) {
  var rng = random.new(seed)
  degrees = rng.between(100, 999)
  unit = each("C", " f", " Celsius", "°", "℉", " degrees", " deg", " degC")
  for (before, after) in [("from 20C, 1h to ", ""), ("from 20C, ", "/h to 1000C")] {
    padded = parse("{before}{degrees.zero_pad(4)}{unit}{after}")
    expect padded.steps == parse("{before}{degrees}{unit}{after}").steps
  }
}
