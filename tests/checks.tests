// Writes a plan as text, and checks what the library makes of it, as far as the sheet, against the
// model.

import random { Rng }
import /src/peak { LoweredCone }
import /src/program { Program, Refusal, fit }
import /src/reader { parse }
import /src/sheet { write_sheet }
import ./chart
import ./member
import ./model { Divisions, Kiln, Leg, cause, first_legs, legs_of, refusal, spread }
import ./plans { Plan, celsius, slack }
import ./writer

// Whether the legs that share a cone's slot couldn't be keyed in without it.
pub fn needs_its_cone(legs: [Leg], kiln: Kiln, program: Program) -> Bool {
  program.settings.any(
    each => each.cone is not none
      and each.first_step < each.last_step
      and kiln.ramp(legs[each.first_step - 1..each.last_step - 1]) is none
  )
}

fn check_combining(legs: [Leg], kiln: Kiln, program: Program) {
  controller = kiln.controller
  divisions = Divisions.of(legs, kiln)
  expect program.settings.size == min(legs.size, controller.slots)
    or needs_its_cone(legs, kiln, program)
  for setting in program.settings {
    own = spread(legs[setting.first_step - 1..setting.last_step])
      else panic("these can't be one ramp")
    expect own <= F64(controller.similar_percent)
    expect divisions.narrowest.all(
      (key, widest) => key.0 > 0 or key.1 > controller.slots or widest >= own
    )
  }

  expect program.settings.map(setting => setting.first_step - 1)
    == first_legs(legs, kiln, divisions)
}

// Fires the settings as a controller would.
fn check_firing(legs: [Leg], kiln: Kiln, program: Program) {
  (scale, degree, peak) = (kiln.controller.scale, kiln.degree(), kiln.peak)
  var degrees = kiln.degrees(legs[0].from), total = 0.0, next_step = 1, reported = List<Int>()
  expect program.scale == scale
  for setting in program.settings {
    expect setting.first_step == next_step
    next_step = setting.last_step + 1
    own = legs[setting.first_step - 1..setting.last_step]
    (first, last) = (own[0], own[own.size - 1])
    expect (setting.from, setting.to) == (degrees, kiln.degrees(last.to))
    to = celsius(F64(setting.to), scale)
    expect to <= peak + slack and setting.hold_minutes == last.hold
    expect setting.cone.map(plans.number_of) == last.cone
    expect (to - last.to).abs() <= degree * (if to + degree > peak { 1.0 } else { 0.5 }) + slack

    distance = F64((setting.to - degrees).abs()) * degree
    hours = match setting.ramp {
      :degrees_per_hour(rate) => distance / (F64(rate) * degree)
      :minutes(minutes) => F64(minutes) / 60.0
      :full_speed => 0.0
    }

    expect setting.ramp == kiln.ramp(own)
    if setting.ramp is :degrees_per_hour(rate) { expect rate >= kiln.controller.min_rate }
    expect distance <= kiln.rate_limit(own) * hours + slack or setting.ramp is :full_speed
    for at, leg in own {
      seconds = hours * 3600.0 * (leg.to - leg.from) / (last.to - first.from)
      if program.differences.first_where(each => each.step == setting.first_step + at)
          is some(found) {
        reported.push(found.step)
        expect found.cause == cause(own, kiln, seconds)
        expect found.set_seconds != found.written_seconds
        expect (F64(found.written_seconds) - leg.written_seconds).abs() <= 0.5 + slack
        expect (F64(found.set_seconds) - seconds).abs() <= 0.5 + slack
      } else {
        expect (seconds - leg.written_seconds).abs() < 1.0
      }
    }

    degrees = setting.to
    total += hours * 3600.0 + F64(setting.hold_minutes * 60)
  }

  expect next_step == legs.size + 1 and reported == program.differences.map(each => Int(each.step))

  // Each step may lose a millisecond.
  leeway = 0.5 + 0.001 * F64(legs.size)
  expect (F64(program.set_seconds) - total).abs() <= leeway
  expect (
    F64(program.written_seconds) - legs.sum(leg => leg.written_seconds + F64(leg.hold * 60))
  ).abs() <= leeway
}

// Goes by the settings themselves as far as it can, and not by how the model set the cone.
fn check_cone(written: [Leg], kiln: Kiln, program: Program) {
  leg = written.first_where(each => each.cone is not none) else {
    expect program.lowered_cone is none
    return
  }

  [setting] = program.settings.filter(each => each.cone is not none) else panic("one has the cone")
  cone = setting.cone else panic("that one has it")
  rate = if setting.ramp is :degrees_per_hour(set) { Int(set) } else { kiln.set_rate(leg) }
  reading = chart.reading(plans.number_of(cone), F64(rate) * kiln.degree())
  expect reading.map(degrees => kiln.rounded_down(degrees)) == setting.to
  expect program.settings.all(each => each.to <= setting.to)

  written_degrees = kiln.rounded_down(leg.to)
  expect setting.to <= written_degrees
  expect program.lowered_cone
    == if setting.to < written_degrees {
      some(LoweredCone {
        cone,
        written_degrees,
        set_degrees: setting.to,
        degrees_per_hour: u16(rate),
      })
    } else {
      none
    }
}

// Returns the program, or none if the plan was rightly refused.
pub fn check_fit(edit rng: Rng, plan: Plan, kiln: Kiln) -> Program? {
  schedule = parse(writer.write(plan, rng.next()))
  legs = kiln.set_cone(legs_of(plan)) catch reason {
    _ = fit(schedule, kiln.controller) catch Refusal(found) {
      expect found == reason
      return none
    }

    panic("the cone should have been refused: {reason.message()}")
  }

  program = fit(schedule, kiln.controller) catch Refusal(reason) {
    expect reason == refusal(legs, kiln)
    return none
  }

  expect refusal(legs, kiln) is none
  check_combining(legs, kiln, program)
  check_firing(legs, kiln, program)
  check_cone(legs_of(plan), kiln, program)
  expect member.read_sheet(write_sheet(program)) == program
  program
}
