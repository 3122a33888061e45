// Draws a plan and a kiln to fit it to, whose limits are often close to what the plan needs.

import random { Rng }
import /src/controller { Controller }
import /src/units { Scale }
import ./model { Kiln, Leg, legs_of, rounded }
import ./plans { Plan, one_in, one_of }

pub const most_steps = 30
pub const most_slots = 20

pub fn random_long_firing(edit rng: Rng) -> (Plan, Kiln) {
  run_size = one_of(edit rng, [1, 1, 2, 4, most_steps])
  plan = plans.random_plan(edit rng, most_steps, run_size)
  (plan, random_kiln(edit rng, legs_of(plan)))
}

// A third of the kilns take times, and have only just long enough for a run that ends at the cone.
pub fn random_cone_firing(edit rng: Rng) -> (Plan, Kiln) {
  plan = plans.random_cone_plan(edit rng, one_of(edit rng, [4, 8, 16]), one_of(edit rng, [1, 2, 8]))
  var kiln = random_kiln(edit rng, legs_of(plan))
  if one_in(edit rng, 3) {
    legs = kiln.set_cone(legs_of(plan)) catch _ { return (plan, kiln) }
    end = (legs.find_where(leg => leg.cone is not none) else panic("there's a cone")) + 1
    kiln.controller.ramp_unit = :minutes
    kiln.controller.max_minutes = near(edit rng, kiln.minutes(legs[rng.below(end)..end]))
  }

  (plan, kiln)
}

// The slowest rate is often within one of a leg's rate.
pub fn random_slow_firing(edit rng: Rng) -> (Plan, Kiln) {
  var plan = if one_in(edit rng, 2) {
    plans.random_cone_plan(edit rng, 7, one_of(edit rng, [1, 4]))
  } else {
    plans.random_plan(edit rng, 12, one_of(edit rng, [1, 4]))
  }

  if one_in(edit rng, 2) { plans.add_slow_cooling(edit rng, edit plan) }
  legs = legs_of(plan)
  var kiln = random_kiln(edit rng, legs)
  rates = legs.filter_map(leg => leg.rate.map(rate => rounded(rate / kiln.degree())))
  kiln.controller.min_rate = near(edit rng, one_of(edit rng, rates + [1, rng.below(200)]))
  if not one_in(edit rng, 4) { kiln.controller.ramp_unit = :degrees_per_hour }

  // A top rate that's just as slow may lower a cone.
  if one_in(edit rng, 4) {
    kiln.controller.max_rate = near(edit rng, kiln.controller.min_rate)
  }

  (plan, kiln)
}

// Each limit either has room to spare, or is within one of what some of the legs need.
pub fn random_kiln(edit rng: Rng, written: [Leg]) -> Kiln {
  var peak = written[0].from
  for leg in written { peak = max(peak, leg.to) }
  var kiln = Kiln {
    peak,
    controller: Controller {
      scale: one_of(edit rng, Scale.all),
      ramp_unit: if one_in(edit rng, 2) { :degrees_per_hour } else { :minutes },
      slots: u16(if one_in(edit rng, 40) { 0 } else { 1 + rng.below(7) }),
      max_temperature: 9999,
      max_rate: u16(if one_in(edit rng, 20) { 1 + rng.below(100) } else { 100 + rng.below(300) }),
      max_minutes: 59_999,
      similar_percent: u16(rng.below(one_of(edit rng, [150, 150, 1000]))),
    },
  }

  legs = kiln.set_cone(copy written) catch _ { return kiln }
  if one_in(edit rng, 4) {
    hottest = legs.first_where(leg => leg.cone is not none)?.to else peak
    kiln.controller.max_temperature = near(edit rng, kiln.degrees(hottest))
  }

  if one_in(edit rng, 3) {
    times = legs.flat_map(leg => [leg.hold, kiln.minutes([leg])]).sorted()
    first = rng.below(legs.size)
    some_legs = kiln.minutes(legs[first..rng.between(first + 1, legs.size)])
    longest_hold = legs.map(leg => leg.hold).max() else panic("there's a leg")
    needed = one_of(edit rng, [times[times.size - 1], some_legs, longest_hold])
    kiln.controller.max_minutes = near(edit rng, needed)
  }

  if one_in(edit rng, 40) { kiln.controller.max_rate = 0 }
  kiln
}

fn near(edit rng: Rng, limit: Int) -> u16 { u16((limit + rng.between(-1, 1)).clamp(0, 65_535)) }
