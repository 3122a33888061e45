// Drawn firings are fitted just as the model says, or refused for the same reason.

import random
import ./checks { check_fit }
import ./firings {
  most_slots, random_cone_firing, random_kiln, random_long_firing, random_slow_firing,
}
import ./model { legs_of }
import ./plans

test "a written schedule is fitted as the model says, or can't be" (seed: u32) {
  var rng = random.new(seed)
  for _ in 0..60 {
    plan = plans.random_plan(edit rng)
    kiln = random_kiln(edit rng, legs_of(plan))
    _ = check_fit(edit rng, plan, kiln)
  }
}

test "so is one of up to 30 steps, with any number of slots up to 20" (seed: u32) {
  var rng = random.new(seed)
  for _ in 0..10 {
    var (plan, kiln) = random_long_firing(edit rng)
    for slots in 0..=most_slots {
      kiln.controller.slots = u16(slots)
      _ = check_fit(edit rng, plan, kiln)
    }
  }
}

test "so is one that fires to a cone, with any number of slots" (seed: u32) {
  var rng = random.new(seed)
  for _ in 0..30 {
    var (plan, kiln) = random_cone_firing(edit rng)
    for slots in 0..=plan.steps.size {
      kiln.controller.slots = u16(slots)
      _ = check_fit(edit rng, plan, kiln)
    }
  }
}

test "a controller with a slowest rate is set as the model says, with any number of slots" (
  seed: u32,
) {
  var rng = random.new(seed)
  for _ in 0..30 {
    var (plan, kiln) = random_slow_firing(edit rng)
    for slots in 0..=plan.steps.size {
      kiln.controller.slots = u16(slots)
      _ = check_fit(edit rng, plan, kiln)
    }
  }
}
