// Writes random schedules as text, and checks what's made of them against a slow, plain model. The
// model works in floating-point Celsius, and shares no code with the library.

import random
import /src/controller { Controller }
import /src/program { Program, Refusal, fit }
import /src/reader { parse }

// A rate is in degrees an hour, and is none at full speed.
data Leg { from: F64, to: F64, rate: F64?, is_maximum: Bool, hold: Int }
data Firing { text: Text, legs: List<Leg> }

// Covers the error of floating point, and nothing more.
const slack = 0.000001

fn celsius(degrees: F64, is_fahrenheit: Bool) -> F64 {
  if is_fahrenheit { (degrees - 32.0) / 1.8 } else { degrees }
}

fn Leg.seconds(self) -> F64 {
  if @rate is some(rate) { (@to - @from).abs() / rate * 3600.0 } else { 0.0 }
}

fn random_firing(edit rng: random.Rng) -> Firing {
  var text = "", legs = List<Leg>(), from = 20.0, is_fahrenheit = false
  for at in 0..1 + rng.below(7) {
    names_scale = at == 0 or rng.below(4) == 0
    if names_scale { is_fahrenheit = rng.below(2) == 0 }
    degree = if is_fahrenheit { 1.0 / 1.8 } else { 1.0 }
    is_cooling = from > 300.0 and rng.below(4) == 0
    moved = from + F64(2 + rng.below(170)) * if is_cooling { -1.0 } else { 1.0 }
    target = ((if is_fahrenheit { moved * 1.8 + 32.0 } else { moved }) * 10.0).round() / 10.0
    var leg = Leg {
      from,
      to: celsius(target, is_fahrenheit),
      rate: none,
      is_maximum: false,
      hold: 0,
    }

    pace = rng.below(10)
    if pace == 0 {
      text.add("full speed")
    } else {
      leg.is_maximum = rng.below(4) == 0
      if leg.is_maximum { text.add("no faster than ") }
      number = 60 + rng.below(120)
      text.add("{number} {if pace <= 3 { "minutes" } else { "an hour" }}")
      leg.rate = if pace <= 3 {
        (leg.to - from).abs() * 60.0 / F64(number)
      } else {
        F64(number) * degree
      }
    }

    text.add(" to {target.to_fixed(1)}")
    if names_scale {
      text.add(if is_fahrenheit { "F" } else { "C" })
    }

    if rng.below(6) == 0 {
      leg.hold = 1 + rng.below(200)
      text.add(", hold {leg.hold}")
    }

    text.add(", then ")
    from = leg.to
    legs.push(leg)
  }

  Firing { text: text + "off", legs }
}

fn random_controller(edit rng: random.Rng) -> Controller {
  Controller {
    scale: if rng.below(2) == 0 { :celsius } else { :fahrenheit },
    ramp_unit: if rng.below(2) == 0 { :degrees_per_hour } else { :minutes },
    slots: u16(1 + rng.below(6)),
    max_temperature: 2400,
    max_rate: u16(100 + rng.below(300)),
    max_minutes: 59_999,
    similar_percent: u16(rng.below(150)),
  }
}

// Returns the percent by which these legs' rates differ, or none if they can't be one ramp.
fn spread(legs: [Leg]) -> F64? {
  if legs[..legs.size - 1].any(leg => leg.hold > 0) { return none }
  if legs.any(leg => leg.to > leg.from) and legs.any(leg => leg.to < leg.from) { return none }
  rates = legs.filter_map(leg => leg.rate)
  if rates.is_empty() { return 0.0 }
  if rates.size < legs.size { return none }
  (
    (try rates.max_by(rate => rate)) / (try rates.min_by(rate => rate)) * 100.0 - 100.0 - slack
  ).ceil()
}

// Tries every way to cut the legs up, and returns the slots and the widest spread of each.
fn every_division(legs: [Leg]) -> List<(Int, F64)> {
  if legs.is_empty() { return [(0, 0.0)] }
  var divisions = List<(Int, F64)>()
  for size in 1..=legs.size {
    first = spread(legs[..size]) else continue
    for (slots, widest) in every_division(legs[size..]) {
      divisions.push((slots + 1, max(first, widest)))
    }
  }

  divisions
}

fn check_combining(legs: [Leg], controller: Controller, program: Program) {
  expect program.settings.size == min(legs.size, controller.slots)
  for setting in program.settings {
    own = spread(legs[setting.first_step - 1..setting.last_step])
      else panic("these can't be one ramp")
    expect own <= F64(controller.similar_percent)
    expect every_division(legs).all(((slots, widest)) => slots > controller.slots or widest >= own)
  }
}

// Fires the settings as a controller would.
fn check_firing(legs: [Leg], controller: Controller, program: Program) {
  is_fahrenheit = controller.scale is :fahrenheit
  degree = if is_fahrenheit { 1.0 / 1.8 } else { 1.0 }
  peak = legs.map(leg => leg.to).max_by(to => to) else panic("there's a leg")
  var temperature = 20.0, total = 0.0, next_step = 1, reported = 0
  for setting in program.settings {
    expect setting.first_step == next_step
    next_step = setting.last_step + 1
    own = legs[setting.first_step - 1..setting.last_step]
    (first, last) = (own[0], own[own.size - 1])
    to = celsius(F64(setting.to), is_fahrenheit)
    expect to <= peak + slack and setting.hold_minutes == last.hold
    expect (to - last.to).abs() <= degree * (if to + degree > peak { 1.0 } else { 0.5 }) + slack

    distance = (to - temperature).abs()
    hours = match setting.ramp {
      :degrees_per_hour(rate) => distance / (F64(rate) * degree)
      :minutes(minutes) => F64(minutes) / 60.0
      :full_speed => 0.0
    }

    expect (setting.ramp is :full_speed) == (first.rate is none)
    if first.rate is not none { check_pace(own, controller, degree, distance, hours) }
    for at, leg in own {
      seconds = hours * 3600.0 * (leg.to - leg.from) / (last.to - first.from)
      if program.differences.first_where(each => each.step == setting.first_step + at)
          is some(found) {
        reported += 1
        expect found.set_seconds != found.written_seconds
        expect (F64(found.written_seconds) - leg.seconds()).abs() <= 0.5 + slack
        expect (F64(found.set_seconds) - seconds).abs() <= 0.5 + slack
      } else {
        expect (seconds - leg.seconds()).abs() < 1.0
      }
    }

    temperature = to
    total += hours * 3600.0 + F64(setting.hold_minutes * 60)
  }

  expect next_step == legs.size + 1 and reported == program.differences.size

  // Each of the seven steps may lose a millisecond.
  expect (F64(program.set_seconds) - total).abs() <= 0.507
  expect (F64(program.written_seconds) - legs.sum(leg => leg.seconds() + F64(leg.hold * 60))).abs()
    <= 0.507
}

// A ramp keeps to every limit, and is otherwise as near to the written pace as it can be.
fn check_pace(legs: [Leg], controller: Controller, degree: F64, distance: F64, hours: F64) {
  var limit = F64(controller.max_rate) * degree
  for leg in legs {
    if leg.is_maximum and leg.rate is some(rate) { limit = min(limit, rate) }
  }

  rate = distance / hours
  expect rate <= limit + slack

  written_hours = legs.sum(leg => leg.seconds()) / 3600.0
  if controller.ramp_unit is :minutes {
    is_held_back = hours > written_hours and distance > limit * (hours - 1.0 / 60.0)
    expect is_held_back or (hours - written_hours).abs() * 60.0 <= 0.501
  } else {
    written_rate = (legs[legs.size - 1].to - legs[0].from).abs() / written_hours
    is_held_back = rate < written_rate and rate + degree > limit
    expect is_held_back or (rate - written_rate).abs() / degree <= 0.51
  }
}

fn check_refusal(legs: [Leg], controller: Controller, refusal: Refusal) {
  // No controller that takes rates can keep to a maximum of less than one degree an hour.
  degree = if controller.scale is :fahrenheit { 1.0 / 1.8 } else { 1.0 }
  too_slow =
    legs.find_where(leg => leg.is_maximum and leg.rate is some(rate) and rate < degree - slack)
  if controller.ramp_unit is :degrees_per_hour and too_slow is some(at) {
    expect refusal == :ramp_too_slow(at + 1)
    return
  }

  allowed = every_division(legs).filter(((_, widest)) => widest <= F64(controller.similar_percent))
  fewest = allowed.map(((slots, _)) => slots).min() else panic("each leg can have a slot")
  expect fewest > controller.slots and refusal == :too_few_slots(fewest)
}

test "a written schedule is fitted as the model says, or can't be" (seed: u32) {
  var rng = random.new(seed)
  for _ in 0..40 {
    firing = random_firing(edit rng)
    controller = random_controller(edit rng)
    program = fit(parse(firing.text), controller) catch Refusal(refusal) {
      check_refusal(firing.legs, controller, refusal)
      continue
    }

    check_combining(firing.legs, controller, program)
    check_firing(firing.legs, controller, program)
  }
}
