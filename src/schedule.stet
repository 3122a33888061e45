// A firing schedule, in the units that its author used.

import ./cone { Cone }
import ./rules
import ./units { Rate, Temperature }

// This is 999 hours and 59 minutes, the most that a controller with five digits for a time can
// show.
pub const max_minutes = 59_999

pub type Minutes = Int where 0 <= it <= max_minutes
pub type RampMinutes = Int where 1 <= it <= max_minutes

// How quickly a step gets to its temperature. Full speed is as fast as the kiln can heat, or as it
// cools by itself, and takes a time that nobody knows.
pub type Pace = rate(Rate) | minutes(RampMinutes) | full_speed

// A ramp up or down to a temperature, and then a hold there, which may be of no minutes.
pub data Step {
  from: Temperature,
  to: Temperature,
  pace: Pace,

  // Whether the pace is a maximum rate, which the kiln must never exceed.
  is_maximum: Bool,
  hold_minutes: Minutes,

  // If the step fires to a cone, `to` is the chart's temperature at the step's rate.
  cone: Cone? = none,
}
  where from.ticks() != to.ticks() and not (is_maximum and pace is :full_speed),
    cone is none or pace is :rate(_)

pub fn Step.is_heating(self) -> Bool { @to.ticks() > @from.ticks() }

// Returns the rate that's written for a cone, or none if this step doesn't fire to one.
pub fn Step.cone_rate(self) -> Rate? {
  if @cone is not none and @pace is :rate(rate) { rate } else { none }
}

pub type Schedule {
  pub readonly start: Temperature,
  pub readonly steps: List<Step>,

  // The index of the step that fires to a cone, if any does.
  pub readonly cone_at: Size? = none,
}
  // Each step carries on from the temperature that the last one reached.
  claim if @steps.size > 0 { @steps[0].from == @start }
  claim every at in 1..@steps.size { @steps[at].from == @steps[at - 1].to }
  claim if @cone_at is some(at) { at < @steps.size }
  claim every at in 0..@steps.size { (@steps[at].cone is not none) == (@cone_at == at) }

  // A cone is at the chart's temperature for its rate, and that's the peak.
  claim every step in @steps { rules.is_read_from_chart(step) }
  claim if @cone_at is some(at) {
    rules.is_above_the_rest(rules.written_heat(@steps[at].to), @start, @steps)
  }

// Returns the steps in order. They belong to the schedule, and last as long as it does.
export fn Schedule.list_steps(self) -> [Step] { @steps }

pub fn Schedule.starting_at(start: Temperature) -> Schedule { Schedule { start, steps: [] } }

// Returns the temperature that the steps so far have reached.
pub fn Schedule.temperature(self) -> Temperature { @steps.last()?.to else @start }

// Whether this is hotter than the start, and than every step that isn't to a cone.
pub fn Schedule.is_all_below(self, peak: Temperature) -> Bool {
  claim result == rules.is_above_the_rest(rules.written_heat(peak), @start, @steps)

  @start.ticks() < peak.ticks()
    and @steps.all(step => step.cone is not none or step.to.ticks() < peak.ticks())
}

// Whether any cone would be the one peak, once there's a ramp to here.
pub fn Schedule.keeps_cone_the_peak(self, to: Temperature, cone: Cone?) -> Bool {
  if @cone_at is some(at) { return cone is none and to.ticks() < @steps[at].to.ticks() }
  cone is none or @is_all_below(to)
}

pub fn Schedule.add_ramp(edit self, to: Temperature, pace: Pace, is_maximum: Bool, cone: Cone?) {
  require to.ticks() != @temperature().ticks(), not (is_maximum and pace is :full_speed)
  require @keeps_cone_the_peak(to, cone)
  require if cone is some(named) {
    pace is :rate(rate) and named.temperature(rate.ticks_per_hour()) == to
  }

  @steps.push(Step { from: @temperature(), to, pace, is_maximum, hold_minutes: 0, cone })
  if cone is not none { @cone_at = @steps.size - 1 }
}

// Sets the hold that follows the last ramp.
pub fn Schedule.set_hold(edit self, minutes: Minutes) {
  require @steps.size > 0

  @steps[@steps.size - 1].hold_minutes = minutes
}
