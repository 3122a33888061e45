// Draws what a potter might mean a firing to be, before it's put into words.

import random { Rng }
import /src/cone { Cone }
import /src/schedule { Pace, Step }
import /src/units { Rate, Scale, Temperature }
import ./chart

pub data Plan { start: Temperature, steps: List<Step> }

pub const room_temperature = Temperature { hundredths: 2000, scale: :celsius }

// Covers the error of floating point, and nothing more.
pub const slack = 0.000001

// The size of one degree, in Celsius.
pub fn degree_of(scale: Scale) -> F64 {
  if scale is :fahrenheit { 1.0 / 1.8 } else { 1.0 }
}

pub fn celsius(degrees: F64, scale: Scale) -> F64 {
  if scale is :fahrenheit { (degrees - 32.0) / 1.8 } else { degrees }
}

pub fn from_celsius(degrees: F64, scale: Scale) -> F64 {
  if scale is :fahrenheit { degrees * 1.8 + 32.0 } else { degrees }
}

pub fn celsius_of(temperature: Temperature) -> F64 {
  celsius(F64(temperature.hundredths) / 100.0, temperature.scale)
}

pub fn is_same(a: F64, b: F64) -> Bool { (a - b).abs() < slack }

pub fn whole(number: F64) -> Int { number.to_int() else panic("a drawn number is finite") }

pub fn one_in(edit rng: Rng, count: Int) -> Bool { rng.below(count) == 0 }

pub fn one_of<T: Copy>(edit rng: Rng, choices: [T]) -> T { choices[rng.below(choices.size)] }

// Most steps are alike enough to share a slot, and the rest are near some limit. Only one in
// `run_size` is drawn afresh, and the others carry on much as the step before them did.
pub fn random_plan(edit rng: Rng, most_steps: Int = 7, run_size: Int = 1) -> Plan {
  var scale = one_of(edit rng, Scale.all)
  start = if one_in(edit rng, 3) {
    temperature_near(edit rng, rng.float() * one_of(edit rng, [5.0, 1000.0]), scale)
  } else {
    room_temperature
  }

  var steps = List<Step>(), from = start
  count = 1 + rng.below(most_steps)
  while steps.size < count {
    if steps.last() is some(last) and not one_in(edit rng, run_size) {
      step = similar_step(edit rng, last) else continue
      steps[steps.size - 1].hold_minutes = 0
      steps.push(step)
      from = step.to
      continue
    }

    if one_in(edit rng, 4) { scale = one_of(edit rng, Scale.all) }
    is_cooling = one_in(edit rng, if celsius_of(from) > 300.0 { 4 } else { 20 })
    distance = rng.float() * if one_in(edit rng, 12) { 2.0 } else { 172.0 }
    moved = celsius_of(from) + if is_cooling { -distance } else { distance }
    to = temperature_near(edit rng, moved, scale)
    if is_same(celsius_of(to), celsius_of(from)) { continue }

    pace = random_pace(edit rng, scale)
    is_maximum = pace is not :full_speed and one_in(edit rng, 4)
    longest_hold = one_of(edit rng, [30, 200, 2000])
    hold_minutes = if one_in(edit rng, 6) { 1 + rng.below(longest_hold) } else { 0 }
    steps.push(Step { from, to, pace, is_maximum, hold_minutes })
    from = to
  }

  Plan { start, steps }
}

// Like `random_plan`, but all of its temperatures are moved so that the hottest is a cone's.
pub fn random_cone_plan(edit rng: Rng, most_steps: Int = 7, run_size: Int = 1) -> Plan {
  loop {
    plan = random_plan(edit rng, most_steps, run_size)
    if move_to_a_cone(edit rng, plan) is some(moved) { return moved }
  }
}

// Returns none if the hottest step can't be a cone's.
fn move_to_a_cone(edit rng: Rng, plan: Plan) -> Plan? {
  cone_at = try plan.steps.find_max_by(step => celsius_of(step.to))
  :rate(rate) = plan.steps[cone_at].pace else return none
  number = one_of(edit rng, chart.numbers())
  peak = try chart.reading(number, F64(rate.hundredths_per_hour) / 100.0 * degree_of(rate.scale))
  rise = peak - celsius_of(plan.steps[cone_at].to)
  start = temperature_near(edit rng, celsius_of(plan.start) + rise, plan.start.scale)
  var steps = List<Step>(), from = start
  for at, step in plan.steps {
    var to = Temperature { hundredths: 100 * whole(peak), scale: :celsius }
    if at != cone_at {
      to = temperature_near(edit rng, celsius_of(step.to) + rise, step.to.scale)
    }

    if at != cone_at and celsius_of(to) + slack > peak or celsius_of(start) + slack > peak {
      return none
    }

    if is_same(celsius_of(to), celsius_of(from)) { return none }
    cone = if at == cone_at { Cone.from_name("cone_{number}") } else { none }
    steps.push(Step { ..step, from, to, cone })
    from = to
  }

  Plan { start, steps }
}

// Ends a firing with a ramp down by 30C, unless it's too cool for that.
pub fn add_slow_cooling(edit rng: Rng, edit plan: Plan) {
  from = plan.steps[plan.steps.size - 1].to
  if celsius_of(from) < 40.0 { return }
  to = temperature_near(edit rng, celsius_of(from) - 30.0, from.scale)
  pace: Pace = if one_in(edit rng, 2) {
    :minutes(15 + rng.below(120))
  } else {
    :rate(Rate { hundredths_per_hour: 100 + rng.below(10_000), scale: from.scale })
  }

  plan.steps.push(Step { from, to, pace, is_maximum: one_in(edit rng, 4), hold_minutes: 0 })
}

pub fn number_of(cone: Cone) -> Text { cone.name.trim_prefix("cone_") }

// Goes on the same way, and takes over the hold. Its rate is one of a few, so that ties are common.
fn similar_step(edit rng: Rng, last: Step) -> Step? {
  (from, scale) = (celsius_of(last.to), last.to.scale)
  distance = 2.0 + rng.float() * 80.0
  moved = from + if from < celsius_of(last.from) { -distance } else { distance }
  to = temperature_near(edit rng, moved, scale)
  if is_same(celsius_of(to), from) { return none }
  if last.pace is :full_speed { return Step { ..last, from: last.to, to } }

  per_hour = 100 + 5 * rng.below(12)
  pace: Pace = if one_in(edit rng, 5) {
    :minutes(whole((distance / degree_of(scale) * 60.0 / F64(per_hour)).ceil()))
  } else {
    :rate(Rate { hundredths_per_hour: 100 * per_hour, scale })
  }

  Step { ..last, from: last.to, to, pace, is_maximum: one_in(edit rng, 8) }
}

fn temperature_near(edit rng: Rng, degrees: F64, scale: Scale) -> Temperature {
  unit = one_of(edit rng, [100, 50, 10, 1])
  hundredths = whole((from_celsius(degrees, scale) * 100.0).round()) / unit * unit
  Temperature { hundredths: max(hundredths, 0), scale }
}

fn random_pace(edit rng: Rng, usual_scale: Scale) -> Pace {
  scale = if one_in(edit rng, 10) { one_of(edit rng, Scale.all) } else { usual_scale }
  hundredths_per_hour = match rng.below(40) {
    0..=3 => return :full_speed
    4..=11 => return :minutes(60 + rng.below(120))
    12..=14 => return :minutes(15 * (1 + rng.below(12)))
    15 => return :minutes(1 + rng.below(3000))
    16 => 30 + rng.below(200)
    17..=19 => 6000 + rng.below(40_000)
    20..=27 => 600 * (10 + rng.below(20))  // A tenth of a degree a minute is 6 an hour.
    else => 100 * (60 + rng.below(120))
  }

  :rate(Rate { hundredths_per_hour, scale })
}
