// The drawn firings have to reach each of fitting's rules. Otherwise the model could agree with the
// library only because it was never asked.

import random
import /src/program { Refusal, fit }
import /src/reader { parse }
import ./checks { check_fit, needs_its_cone }
import ./firings {
  most_slots, most_steps, random_cone_firing, random_kiln, random_long_firing, random_slow_firing,
}
import ./model { legs_of }
import ./plans
import ./writer

test "the draws reach every refusal, every cause, and a fit that's right at each limit" {
  var rng = random.new(1), seen = Map<Text, Int>()
  for _ in 0..3000 {
    plan = plans.random_plan(edit rng)
    controller = random_kiln(edit rng, legs_of(plan)).controller
    program = fit(parse(writer.write(plan, 0)), controller) catch Refusal(reason) {
      seen.increment(match reason {
        :temperature_out_of_range(_) => "temperature"
        :hold_too_long(_) => "long hold"
        :ramp_too_slow(_) => "slow ramp in {controller.ramp_unit}"
        :too_few_slots(_) => "slots"
        :cone_too_slow(_) => "slow cone"
        :cone_not_the_peak(_) => "low cone"
      })

      continue
    }

    for difference in program.differences { seen.increment(difference.cause.name) }
    for setting in program.settings {
      if setting.to == controller.max_temperature { seen.increment("top temperature") }
      if setting.hold_minutes == controller.max_minutes > 0 { seen.increment("longest hold") }
      if setting.ramp == :minutes(controller.max_minutes) { seen.increment("longest ramp") }
    }
  }

  expect seen.size == 11 and seen.all((_, count) => count >= 10)
}

test "the long draws are combined and refused with each number of slots, and have every size" {
  var rng = random.new(1), seen = Map<Text, Int>()
  for _ in 0..1000 {
    var (plan, kiln) = random_long_firing(edit rng)
    schedule = parse(writer.write(plan, 0))
    for slots in 1..=min(most_slots, plan.steps.size - 1) {
      kiln.controller.slots = u16(slots)
      program = fit(schedule, kiln.controller) catch Refusal(reason) {
        if reason == :too_few_slots(slots + 1) { seen.increment("{slots} slots are one too few") }
        continue
      }

      seen.increment("{slots} slots of {kiln.controller.ramp_unit}")
      seen.increment("{plan.steps.size} steps")
      if program.settings.any(each => each.last_step - each.first_step >= 20) {
        seen.increment("a long run")
      }
    }
  }

  expect seen.size == 3 * most_slots + (most_steps - 1) + 1
  expect seen.filter((_, count) => count < 3).is_empty()
}

test "the cone's draws reach each of its rules" {
  var rng = random.new(1), seen = Map<Text, Int>()
  for _ in 0..10_000 {
    var (plan, kiln) = random_cone_firing(edit rng)
    kiln.controller.slots = u16(1 + rng.below(plan.steps.size))
    legs = kiln.set_cone(legs_of(plan)) catch reason {
      seen.increment(if reason is :cone_too_slow(_) { "too slow" } else { "not the peak" })
      continue
    }

    program = check_fit(edit rng, plan, kiln) else continue
    (scale, unit) = (kiln.controller.scale, kiln.controller.ramp_unit)
    if program.differences.any(each => each.cause is :cone_is_lower) { seen.increment("lower") }
    if needs_its_cone(legs, kiln, program) { seen.increment("needs its cone") }
    if program.lowered_cone is none { continue }
    for setting in program.settings {
      if setting.first_step == setting.last_step { continue }
      if setting.cone is not none { seen.increment("shared in {scale} and {unit}") }
      if legs[setting.first_step - 1].follows_a_lowered_cone { seen.increment("shared after") }
    }
  }

  expect seen.size == 9 and seen.filter((_, count) => count < 5).is_empty()
}

test "the slowest rate's draws reach each of its rules" {
  var rng = random.new(1), seen = Map<Text, Int>()
  for _ in 0..10_000 {
    var (plan, kiln) = random_slow_firing(edit rng)
    kiln.controller.slots = u16(1 + rng.below(plan.steps.size))
    (legs, controller) = (legs_of(plan), kiln.controller)
    has_only_full_speed = controller.min_rate > controller.max_rate > 0
    program = fit(parse(writer.write(plan, 0)), controller) catch Refusal(reason) {
      if reason is :ramp_too_slow(step) and controller.ramp_unit is :degrees_per_hour {
        leg = legs[step - 1]
        if has_only_full_speed {
          seen.increment("only full speed")
          continue
        }

        if leg.is_maximum { seen.increment("slow maximum") }
        if leg.cone is not none and not leg.is_maximum { seen.increment("hotter cone") }
      }

      continue
    }

    if has_only_full_speed and controller.ramp_unit is :minutes { seen.increment("ignored") }
    for difference in program.differences {
      if difference.cause is not :under_min_rate { continue }
      (leg, before) = (legs[difference.step - 1], legs.get(difference.step - 2))
      seen.increment(
        "{if leg.to > leg.from { "heating" } else { "cooling" }} in {controller.scale}"
      )
      if leg.is_timed { seen.increment("timed") }
      if leg.cone is not none { seen.increment("cone") }
      if before?.cone is not none and program.lowered_cone is not none {
        seen.increment("after a cone")
      }
    }

    for setting in program.settings {
      if setting.first_step < setting.last_step
          and setting.ramp == :degrees_per_hour(controller.min_rate) {
        seen.increment(if setting.cone is none { "combined" } else { "combined with a cone" })
      }
    }
  }

  expect seen.size == 13 and seen.filter((_, count) => count < 5).is_empty()
}
