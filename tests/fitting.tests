// Drawn firings are fitted just as the model says, or refused for the same reason.

import random { Rng }
import ./checks { check_fit }
import ./firings {
  most_slots, random_cone_firing, random_kiln, random_long_firing, random_slow_firing,
}
import ./model { Kiln, legs_of }
import ./plans { Plan }

test "a written schedule is fitted as the model says, or can't be" (seed: u32) {
  var rng = random.new(seed)
  for _ in 0..60 {
    plan = plans.random_plan(edit rng)
    kiln = random_kiln(edit rng, legs_of(plan))
    _ = check_fit(edit rng, plan, kiln)
  }
}

// Tries each drawn firing with every number of slots up to `most`, or else up to one for each step.
fn check_with_any_slots(
  seed: u32,
  count: Int,
  draw: fn(edit Rng) -> (Plan, Kiln),
  most: Int? = none,
) {
  var rng = random.new(seed)
  for _ in 0..count {
    var (plan, kiln) = draw(edit rng)
    for slots in 0..=(most else plan.steps.size) {
      kiln.controller.slots = u16(slots)
      _ = check_fit(edit rng, plan, kiln)
    }
  }
}

test "a firing of up to 30 steps is fitted as the model says, in up to 20 slots" (seed: u32) {
  check_with_any_slots(seed, 10, random_long_firing, most_slots)
}

test "a firing to a cone is fitted as the model says, in any number of slots" (seed: u32) {
  check_with_any_slots(seed, 30, random_cone_firing)
}

test "a slowest rate is kept to as the model says, in any number of slots" (seed: u32) {
  check_with_any_slots(seed, 30, random_slow_firing)
}
