// A kiln's controller, and how temperatures and ramps are rounded to what it can be set to.

import ./rules
import ./run { Run, Pacing }
import ./schedule { Schedule }
import ./units { Rate, Scale, Temperature, nearest }

// Whether a ramp is keyed in as a rate, or as the time to reach its temperature.
pub type RampUnit = degrees_per_hour | minutes

// A kiln's profile. Its degrees are whole ones of its own scale.
pub data Controller {
  scale: Scale,
  ramp_unit: RampUnit,

  // How many segments a program may have. Each has a ramp, a temperature and a hold.
  slots: u16,
  max_temperature: u16,

  // In degrees an hour. A faster ramp is slowed to this, unless it's written as full speed.
  max_rate: u16,

  // The longest time that can be keyed in, for a hold or a ramp.
  max_minutes: u16,

  // Ramps may share a slot if the fastest is at most this many percent faster than the slowest.
  similar_percent: u16,

  // In degrees an hour. A slower ramp is sped up to this, or refused if it mustn't be. It makes no
  // difference if it's 0 or 1, or if ramps are keyed in as times.
  min_rate: u16 = 0,
}

// Returns the rate that slower ramps are sped up to, or 0 if there's none.
pub fn Controller.slowest_rate(self) -> Int {
  if @ramp_unit is :degrees_per_hour and @min_rate > 1 { @min_rate } else { 0 }
}

// Returns a cone's set rate, in degrees an hour. It's rounded down, so that the cone is never set
// hotter than its written rate would give, unless that's below the slowest rate.
pub fn Controller.cone_rate(self, written: Rate) -> u16 {
  rate = max(written.ticks_per_hour() / @scale.ticks_per_degree(), @slowest_rate())
  u16(min(rate, Int(@max_rate)))
}

pub type Ramp = degrees_per_hour(u16) | minutes(u16) | full_speed

// A controller that's being set for one schedule.
pub type Dial {
  pub readonly controller: Controller,

  // The highest whole degree that isn't above the schedule's peak.
  pub readonly ceiling: Degrees,
}

// The whole degrees that a temperature can come to in either scale.
pub type Degrees = Int where -18 <= it <= 18_031

pub fn Dial.new(controller: Controller, schedule: Schedule) -> Dial {
  claim result.controller == controller
  claim rules.is_not_above_peak(result.ceiling, controller.scale, schedule)
  claim result.reaches(schedule.start) and every step in schedule.steps { result.reaches(step.to) }

  var ceiling = schedule.start.degrees_at_most(controller.scale)
  for step in schedule.steps {
    ceiling = max(ceiling, step.to.degrees_at_most(controller.scale))
  }

  Dial { controller, ceiling }
}

pub spec fn Dial.reaches(self, temperature: Temperature) -> Bool {
  rules.written_heat(temperature) < rules.heat(100 * (@ceiling + 1), @controller.scale)
}

pub fn Dial.degrees(self, temperature: Temperature) -> Degrees {
  claim result <= @ceiling
  claim if @reaches(temperature) {
    rules.is_within_a_degree(result, @controller.scale, temperature)
  }

  min(temperature.nearest_degrees(@controller.scale), @ceiling)
}

// Returns none if the controller can't go slowly enough.
pub fn Dial.ramp(self, run: Run) -> Ramp? {
  spec across = (@degrees(run.to) - @degrees(run.from)).abs()
  claim if result is some(ramp) { rules.ramp_can_be_keyed_in(ramp, across, @controller) }
  claim if result is some(ramp) and run.pacing is some(pacing) and pacing.limit is some(limit) {
    rules.is_no_faster(ramp, across, @controller.scale, limit.ticks, limit.minutes)
  }

  claim if result is some(ramp) and run.pacing is not none and run.cone_rate is some(written) {
    rules.goes_at(ramp, across, @controller.cone_rate(written))
  }

  pacing = run.pacing else return :full_speed
  if @controller.max_rate == 0 { return none }
  degrees = (@degrees(run.to) - @degrees(run.from)).abs()
  if run.cone_rate is some(written) { return @cone_ramp(written, pacing, degrees) }
  match @controller.ramp_unit {
    :degrees_per_hour => :degrees_per_hour(try @rate(run, pacing))
    :minutes => :minutes(try @minutes(pacing, degrees))
  }
}

// The cone's temperature is only right for its set rate, so that can't give way to an average or to
// another step's maximum.
fn Dial.cone_ramp(self, written: Rate, pacing: Pacing, degrees: Int) -> Ramp? {
  require 0 <= degrees <= 20_000

  rate = @controller.cone_rate(written)
  if rate == 0 or rate < @controller.slowest_rate() { return none }
  ticks = Int(rate) * @controller.scale.ticks_per_degree()
  if pacing.limit is some(limit) and limit.ticks * 60 < ticks * limit.minutes { return none }
  if @controller.ramp_unit is :degrees_per_hour { return :degrees_per_hour(rate) }
  minutes = max((degrees * 60).ceil_div(rate), 1)
  if minutes <= @controller.max_minutes { :minutes(u16(minutes)) } else { none }
}

fn Dial.rate(self, run: Run, pacing: Pacing) -> u16? {
  spec least = max(rules.slowest_rate(@controller), 1)
  claim if result is none {
    least > @controller.max_rate
      or pacing.limit is some(limit)
        and limit.ticks * 60 < rules.rise(100 * least, @controller.scale) * limit.minutes
  }

  degree = @controller.scale.ticks_per_degree()

  // Unlike rates are averaged so that the run takes as long as it did.
  wanted = if pacing.slowest.is_slower_than(pacing.fastest) {
    nearest(run.ticks() * 3_600_000 / degree, pacing.milliseconds)
  } else {
    nearest(pacing.slowest.ticks * 60, pacing.slowest.minutes * degree)
  }

  lowest = max(@controller.slowest_rate(), 1)
  var rate = min(max(wanted, lowest), Int(@controller.max_rate))
  if pacing.limit is some(limit) {
    rate = min(rate, limit.ticks * 60 / (limit.minutes * degree))
  }

  if rate >= lowest { u16(rate) } else { none }
}

// The limits apply to the degrees that are really set, which rounding may have moved apart.
fn Dial.minutes(self, pacing: Pacing, degrees: Int) -> u16? {
  require 0 <= degrees <= 20_000, @controller.max_rate > 0
  spec longest = @controller.max_minutes
  claim if result is none {
    longest == 0
      or pacing.milliseconds > longest * 60_000
      or degrees * 60 > longest * @controller.max_rate
      or pacing.limit is some(limit)
        and rules.rise(100 * degrees, @controller.scale) * limit.minutes > longest * limit.ticks
  }

  wanted = nearest(pacing.milliseconds, 60_000)
  var minutes = max(max(wanted, 1), (degrees * 60).ceil_div(@controller.max_rate))
  if pacing.limit is some(limit) {
    ticks = degrees * @controller.scale.ticks_per_degree()
    minutes = max(minutes, (ticks * limit.minutes).ceil_div(limit.ticks))
  }

  if minutes <= @controller.max_minutes { u16(minutes) } else { none }
}
