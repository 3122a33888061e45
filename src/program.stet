// Rewrites a schedule as the numbered settings of one controller.

import ./combine
import ./controller { Controller, Degrees, Dial, Ramp }
import ./run { Run }
import ./schedule { Minutes, Schedule, Step }
import ./units { Scale }

// What to key into one slot. Settings and steps are both numbered from 1.
pub data Setting {
  number: Size,

  // The written steps that it stands for.
  first_step: Size,
  last_step: Size,

  // Where the kiln is when it begins, which isn't keyed in.
  from: Degrees,
  ramp: Ramp,
  to: Degrees,
  hold_minutes: Minutes,
}

pub data Program { scale: Scale, settings: List<Setting> }

// Why a schedule doesn't fit a controller.
pub type Refusal =
  | too_few_slots(Size)             // The fewest that would do.
  | temperature_out_of_range(Size)  // This and the rest have the number of a step.
  | hold_too_long(Size)
  | ramp_too_slow(Size)

// Says what's wrong, in words for the member who wrote the schedule.
export fn Refusal.message(self) -> Text {
  match self {
    :too_few_slots(needed) => "the schedule needs {needed.with_noun("slot", "slots")}, which is more than this controller has"
    :temperature_out_of_range(step) => "step {step}'s temperature is outside this kiln's range"
    :hold_too_long(step) => "step {step}'s hold is too long for this controller"
    :ramp_too_slow(step) => "step {step}'s ramp is too slow for this controller"
  }
}

// Rewrites a schedule in a controller's units and within its slots.
export fn fit(schedule: Schedule, controller: Controller) -> Program fails Refusal {
  dial = Dial.new(controller, schedule)
  steps = schedule.steps[..]
  for at, step in steps {
    if not 0 <= dial.degrees(step.to) <= controller.max_temperature {
      fail Refusal.temperature_out_of_range(at + 1)
    }

    if step.hold_minutes > controller.max_minutes { fail Refusal.hold_too_long(at + 1) }
  }

  joins = combine.choose_joins(steps, dial)
  var settings = List<Setting>(), first = 0
  for end in 1..steps.size + 1 {
    if end < steps.size and joins[end] { continue }
    settings.push(setting_for(dial, steps, first, end, settings.size + 1))
    first = end
  }

  if settings.size > controller.slots { fail Refusal.too_few_slots(settings.size) }
  Program { scale: controller.scale, settings }
}

// Returns the one setting that stands for steps[first..end].
fn setting_for(dial: Dial, steps: [Step], first: Size, end: Size, number: Size) -> Setting {
  require first < end <= steps.size

  run = Run.of_all(steps[first..end])
  Setting {
    number,
    first_step: first + 1,
    last_step: end,
    from: dial.degrees(run.from),
    ramp: dial.ramp(run) else fail Refusal.ramp_too_slow(first + 1),
    to: dial.degrees(run.to),
    hold_minutes: steps[end - 1].hold_minutes,
  }
}
