// Sets a cone's temperature for the rate at which a controller will really heat it.

import ./cone { Cone }
import ./controller { Controller, Degrees }
import ./program { Refusal }
import ./schedule { Schedule, Step }
import ./units { Temperature }

// A cone that's set cooler than it was written, because its ramp is slower. Both temperatures are
// rounded down into the controller's scale.
pub data LoweredCone {
  cone: Cone,
  written_degrees: Degrees,
  set_degrees: Degrees,
  degrees_per_hour: u16,
}

pub fn LoweredCone.of(schedule: Schedule, controller: Controller) -> LoweredCone? {
  step = schedule.steps[try schedule.cone_at]
  written_degrees = step.to.degrees_at_most(controller.scale)
  set_degrees = (try set_temperature(step, controller)).degrees_at_most(controller.scale)
  if set_degrees == written_degrees { return none }
  degrees_per_hour = controller.cone_rate(try step.cone_rate())
  LoweredCone { cone: try step.cone, written_degrees, set_degrees, degrees_per_hour }
}

// Returns the steps as this controller will fire them. A cone's step ends at the whole degree that
// it's set to, and the next step starts from there. Nothing else changes.
pub fn steps_as_fired(schedule: Schedule, controller: Controller) -> List<Step> fails Refusal {
  var steps = copy schedule.steps
  at = schedule.cone_at else return steps
  peak = set_temperature(steps[at], controller) else fail Refusal.cone_too_slow(at + 1)
  if not schedule.is_all_below(peak) { fail Refusal.cone_not_the_peak(at + 1) }
  steps[at].to = peak
  if at + 1 < steps.size { steps[at + 1].from = peak }
  steps
}

// Returns none if the set rate is too slow for the chart.
fn set_temperature(step: Step, controller: Controller) -> Temperature? {
  scale = controller.scale
  rate = Int(controller.cone_rate(try step.cone_rate()))
  reading = try (try step.cone).temperature(rate * scale.ticks_per_degree())
  Temperature { hundredths: 100 * reading.degrees_at_most(scale), scale }
}
