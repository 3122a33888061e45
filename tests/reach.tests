// The drawn firings have to reach each of fitting's rules. Otherwise the model could agree with the
// library only because it was never asked.

import random
import /src/program { Refusal, fit }
import /src/reader { parse }
import ./checks { check_fit, needs_its_cone }
import ./firings {
  most_slots, most_steps, random_cone_firing, random_kiln, random_long_firing, random_slow_firing,
}
import ./model { legs_of }
import ./plans
import ./writer

// The draws have to reach just these cases, and each of them at least this many times.
fn expect_reached(seen: Map<Text, Int>, cases: [Text], times: Int) {
  expect cases.filter(case => (seen.get(case) else 0) < times) == []
  expect seen.keys().filter(case => not cases.has(case)) == []
}

test "the plain draws reach each refusal and cause that they can, and fit right at each limit" {
  var rng = random.new(1), seen = Map<Text, Int>()
  for _ in 0..3000 {
    plan = plans.random_plan(edit rng)
    controller = random_kiln(edit rng, legs_of(plan)).controller
    program = fit(parse(writer.write(plan, 0)), controller) catch Refusal(reason) {
      seen.increment(match reason {
        :temperature_out_of_range(_) => "refused for a temperature"
        :hold_too_long(_) => "refused for a long hold"
        :ramp_too_slow(_) => "refused for a slow ramp in {controller.ramp_unit}"
        :too_few_slots(_) => "refused for too few slots"
        :cone_too_slow(_) => "refused for a slow cone"
        :cone_not_the_peak(_) => "refused for a low cone"
      })

      continue
    }

    for difference in program.differences {
      seen.increment("a difference that's {difference.cause.name}")
    }

    for setting in program.settings {
      if setting.to == controller.max_temperature { seen.increment("the top temperature") }
      if setting.hold_minutes == controller.max_minutes > 0 { seen.increment("the longest hold") }
      if setting.ramp == :minutes(controller.max_minutes) { seen.increment("the longest ramp") }
    }
  }

  cases: List<Text> = [
    "refused for a temperature",
    "refused for a long hold",
    "refused for a slow ramp in degrees_per_hour",
    "refused for a slow ramp in minutes",
    "refused for too few slots",
    "a difference that's rounded",
    "a difference that's over_max_rate",
    "a difference that's combined",
    "the top temperature",
    "the longest hold",
    "the longest ramp",
  ]

  expect_reached(seen, cases, 10)
}

test "the long draws are combined and refused with each number of slots, and have every size" {
  var rng = random.new(1), seen = Map<Text, Int>()
  for _ in 0..1000 {
    var (plan, kiln) = random_long_firing(edit rng)
    schedule = parse(writer.write(plan, 0))
    for slots in 1..=min(most_slots, plan.steps.size - 1) {
      kiln.controller.slots = u16(slots)
      program = fit(schedule, kiln.controller) catch Refusal(reason) {
        if reason == :too_few_slots(slots + 1) { seen.increment("{slots} slots are one too few") }
        continue
      }

      seen.increment("{slots} slots of {kiln.controller.ramp_unit}")
      seen.increment("{plan.steps.size} steps")
      if program.settings.any(each => each.last_step - each.first_step >= 20) {
        seen.increment("a long run")
      }
    }
  }

  var cases: List<Text> = ["a long run"]
  for steps in 2..=most_steps { cases.push("{steps} steps") }
  for slots in 1..=most_slots {
    cases.push("{slots} slots of degrees_per_hour")
    cases.push("{slots} slots of minutes")
    cases.push("{slots} slots are one too few")
  }

  expect_reached(seen, cases, 3)
}

test "the cone's draws reach each of its rules" {
  var rng = random.new(1), seen = Map<Text, Int>()
  for _ in 0..10_000 {
    var (plan, kiln) = random_cone_firing(edit rng)
    kiln.controller.slots = u16(1 + rng.below(plan.steps.size))
    legs = kiln.set_cone(legs_of(plan)) catch reason {
      seen.increment(
        if reason is :cone_too_slow(_) { "too slow for the chart" } else { "no longer the peak" }
      )
      continue
    }

    program = check_fit(edit rng, plan, kiln) else continue
    (scale, unit) = (kiln.controller.scale, kiln.controller.ramp_unit)
    if program.differences.any(each => each.cause is :cone_is_lower) {
      seen.increment("a step that's shorter for a lowered cone")
    }

    if needs_its_cone(legs, kiln, program) {
      seen.increment("ramps that only fit in the cone's slot")
    }

    if program.lowered_cone is none { continue }
    for setting in program.settings {
      if setting.first_step == setting.last_step { continue }
      if setting.cone is not none {
        seen.increment("a lowered cone's slot shared in {scale} and {unit}")
      }

      if legs[setting.first_step - 1].follows_a_lowered_cone {
        seen.increment("a shared slot after a lowered cone")
      }
    }
  }

  cases: List<Text> = [
    "too slow for the chart",
    "no longer the peak",
    "a step that's shorter for a lowered cone",
    "ramps that only fit in the cone's slot",
    "a lowered cone's slot shared in celsius and degrees_per_hour",
    "a lowered cone's slot shared in celsius and minutes",
    "a lowered cone's slot shared in fahrenheit and degrees_per_hour",
    "a lowered cone's slot shared in fahrenheit and minutes",
    "a shared slot after a lowered cone",
  ]

  expect_reached(seen, cases, 5)
}

test "the slowest rate's draws reach each of its rules" {
  var rng = random.new(1), seen = Map<Text, Int>()
  for _ in 0..10_000 {
    var (plan, kiln) = random_slow_firing(edit rng)
    kiln.controller.slots = u16(1 + rng.below(plan.steps.size))
    (legs, controller) = (legs_of(plan), kiln.controller)
    has_only_full_speed = controller.min_rate > controller.max_rate > 0
    program = fit(parse(writer.write(plan, 0)), controller) catch Refusal(reason) {
      if reason is :ramp_too_slow(step) and controller.ramp_unit is :degrees_per_hour {
        leg = legs[step - 1]
        if has_only_full_speed {
          seen.increment("refused as only full speed is left")
          continue
        }

        if leg.is_maximum { seen.increment("refused for a slow maximum") }
        if leg.cone is not none and not leg.is_maximum {
          seen.increment("refused for a hotter cone")
        }
      }

      continue
    }

    if has_only_full_speed and controller.ramp_unit is :minutes {
      seen.increment("ignored by a controller that takes times")
    }

    for difference in program.differences {
      if difference.cause is not :under_min_rate { continue }
      (leg, before) = (legs[difference.step - 1], legs.get(difference.step - 2))
      direction = if leg.to > leg.from { "heating" } else { "cooling" }
      seen.increment("{direction} sped up in {controller.scale}")
      if leg.is_timed { seen.increment("a time sped up") }
      if leg.cone is not none { seen.increment("a cone sped up") }
      if before?.cone is not none and program.lowered_cone is not none {
        seen.increment("sped up after a lowered cone")
      }
    }

    for setting in program.settings {
      if setting.first_step < setting.last_step
          and setting.ramp == :degrees_per_hour(controller.min_rate) {
        slot = if setting.cone is none { "a shared slot" } else { "a cone's shared slot" }
        seen.increment("{slot} at the slowest rate")
      }
    }
  }

  cases: List<Text> = [
    "refused as only full speed is left",
    "refused for a slow maximum",
    "refused for a hotter cone",
    "ignored by a controller that takes times",
    "heating sped up in celsius",
    "heating sped up in fahrenheit",
    "cooling sped up in celsius",
    "cooling sped up in fahrenheit",
    "a time sped up",
    "a cone sped up",
    "sped up after a lowered cone",
    "a shared slot at the slowest rate",
    "a cone's shared slot at the slowest rate",
  ]

  expect_reached(seen, cases, 5)
}
