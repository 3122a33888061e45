// Sets a cone's temperature for the rate at which a controller will really heat it.

import ./cone { Cone, slower_is_never_hotter }
import ./controller { Controller, Degrees }
import ./program { Refusal }
import ./rules
import ./schedule { Schedule, Step }
import ./units { Temperature }

// A cone that's set cooler than it was written, because its ramp is slower. Both temperatures are
// rounded down into the controller's scale.
pub data LoweredCone {
  cone: Cone,
  written_degrees: Degrees,
  set_degrees: Degrees,
  degrees_per_hour: u16,
}

pub fn LoweredCone.of(schedule: Schedule, controller: Controller) -> LoweredCone? {
  claim if schedule.cone_at is some(at) {
    if rules.can_set_cone(schedule.steps[at], schedule, controller) {
      rules.tells_of_cone(result, schedule.steps[at], controller)
    }
  } else {
    result is none
  }

  step = schedule.steps[try schedule.cone_at]
  written_degrees = step.to.degrees_at_most(controller.scale)
  set_degrees = (try set_temperature(step, controller)).degrees_at_most(controller.scale)
  if set_degrees == written_degrees { return none }
  degrees_per_hour = controller.cone_rate(try step.cone_rate())
  LoweredCone { cone: try step.cone, written_degrees, set_degrees, degrees_per_hour }
}

// Returns the steps as this controller will fire them. A cone's step ends at the whole degree that
// it's set to, and the next step starts from there. Nothing else changes.
pub fn steps_as_fired(schedule: Schedule, controller: Controller) -> List<Step> fails Refusal {
  claim if schedule.cone_at is some(at) {
    succeeds == rules.can_set_cone(schedule.steps[at], schedule, controller)
  } else {
    succeeds and result == schedule.steps
  }

  claim if fails Refusal(refusal) { rules.is_due_to_the_cone(refusal, schedule, controller) }
  claim if succeeds { rules.are_fired_as(schedule.steps, result, controller) }

  // No step gets hotter, or goes further than it did.
  claim if succeeds {
    every at in 0..result.size {
      rules.written_heat(result[at].to) <= rules.written_heat(schedule.steps[at].to)
        and rules.written_heat(result[at].from) <= rules.written_heat(schedule.steps[at].from)
        and rules.pace_rise(result[at]) <= rules.pace_rise(schedule.steps[at])
    }
  }

  var fired = copy schedule.steps
  at = schedule.cone_at else return fired

  // If only full speed is left, the cone has no set rate to read the chart at.
  if controller.slowest_rate() > controller.max_rate {
    first_ramp = fired[..at].find_where(step => step.pace is not :full_speed) else at
    fail Refusal.ramp_too_slow(first_ramp + 1)
  }

  peak = set_temperature(fired[at], controller) else fail Refusal.cone_too_slow(at + 1)

  // A cone that's sped up may need more heat than was written.
  if peak.ticks() > fired[at].to.ticks() { fail Refusal.ramp_too_slow(at + 1) }
  if not schedule.is_all_below(peak) { fail Refusal.cone_not_the_peak(at + 1) }
  fired[at].to = peak
  if at + 1 < fired.size { fired[at + 1].from = peak }
  fired
}

// Returns none if the set rate is too slow for the chart.
fn set_temperature(step: Step, controller: Controller) -> Temperature? {
  proved require rules.is_read_from_chart(step)
  claim (result is not none) == rules.has_a_set_temperature(step, controller)
  claim if result is some(set) {
    set.scale == controller.scale
      and set.hundredths == 100 * rules.set_degrees(step, controller)
      and (rules.is_under_slowest(step, controller)
        or rules.written_heat(set) <= rules.written_heat(step.to))
  }

  scale = controller.scale
  rate = Int(controller.cone_rate(try step.cone_rate()))
  cone = try step.cone
  reading = try cone.temperature(rate * scale.ticks_per_degree())
  spec (set, written) = (rate * scale.ticks_per_degree(), rules.pace_rise(step))
  proof slower_is_never_hotter(cone, min(set, written), max(set, written))
  Temperature { hundredths: 100 * reading.degrees_at_most(scale), scale }
}
