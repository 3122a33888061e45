// The terms that `fit`'s claims are stated in. They only read fields, and call none of the code, so
// that a slip there can't change them too.
//
// Here and in the rest of fitting, `written` is a schedule's own steps, and `fired` is the same
// steps with any cone at the temperature that it's set to. A list that's called `steps` may be
// either.

import ./cone { Cone }
import ./controller { Controller, Ramp }
import ./peak { LoweredCone }
import ./program { Refusal }
import ./schedule { Schedule, Step }
import ./setting { Setting }
import ./timing { Difference }
import ./units { Scale, Temperature }

// Heat is measured in 500ths of a Fahrenheit degree, from 0F. F = 9/5 C + 32.
pub spec fn heat(hundredths: Int, scale: Scale) -> Int {
  rise(hundredths, scale) + if scale is :celsius { 32 * 500 } else { 0 }
}

// A difference in heat has no offset.
pub spec fn rise(hundredths: Int, scale: Scale) -> Int {
  if scale is :celsius { 9 * hundredths } else { 5 * hundredths }
}

pub spec fn written_heat(temperature: Temperature) -> Int {
  heat(temperature.hundredths, temperature.scale)
}

pub spec fn written_rise(step: Step) -> Int { written_heat(step.to) - written_heat(step.from) }

pub spec fn is_within_a_degree(degrees: Int, scale: Scale, temperature: Temperature) -> Bool {
  heat(100 * (degrees - 1), scale) < written_heat(temperature) < heat(100 * (degrees + 1), scale)
}

pub spec fn is_not_above_peak(degrees: Int, scale: Scale, schedule: Schedule) -> Bool {
  heat(100 * degrees, scale) <= written_heat(schedule.start)
    or any step in schedule.steps { heat(100 * degrees, scale) <= written_heat(step.to) }
}

// Whether the chart has a temperature for a cone that rises by this much heat in an hour.
pub spec fn is_in_chart(cone: Cone, per_hour: Int) -> Bool {
  per_hour >= rise(if cone.at_15 is none { 6000 } else { 1500 }, :celsius)
}

// The chart's degrees Celsius, in a straight line between its columns and rounded down.
pub spec fn chart_degrees(cone: Cone, per_hour: Int) -> Int {
  (slow, usual, fast) = (rise(1500, :celsius), rise(6000, :celsius), rise(15_000, :celsius))
  if per_hour < usual and cone.at_15 is some(at_15) {
    return (at_15 * (usual - per_hour) + cone.at_60 * (per_hour - slow)) / (usual - slow)
  }

  rate = min(per_hour, fast)
  (cone.at_60 * (fast - rate) + cone.at_150 * (rate - usual)) / (fast - usual)
}

// A cone's step is written to the chart's temperature at its own rate.
pub spec fn is_read_from_chart(step: Step) -> Bool {
  cone = step.cone else return true
  is_in_chart(cone, pace_rise(step))
    and written_heat(step.to) == heat(100 * chart_degrees(cone, pace_rise(step)), :celsius)
}

// Whether some heat is above the start, and above every step that isn't to a cone.
pub spec fn is_above_the_rest(peak: Int, start: Temperature, written: [Step]) -> Bool {
  written_heat(start) < peak
    and every step in written { step.cone is not none or written_heat(step.to) < peak }
}

// In degrees an hour, or 0 if the profile gives none that counts.
pub spec fn slowest_rate(controller: Controller) -> Int {
  if controller.ramp_unit is :minutes or controller.min_rate <= 1 { 0 } else { controller.min_rate }
}

// Whether a step's own rate is below the slowest, however slightly.
pub spec fn is_under_slowest(step: Step, controller: Controller) -> Bool {
  step.pace is not :full_speed
    and pace_rise(step) * 60
      < rise(100 * slowest_rate(controller), controller.scale) * pace_minutes(step)
}

// A cone's written rate, raised to the slowest rate, cut to the top rate and rounded down into the
// controller's scale.
pub spec fn set_rate(step: Step, controller: Controller) -> Int {
  raised = max(pace_rise(step), rise(100 * slowest_rate(controller), controller.scale))
  min(raised, rise(100 * controller.max_rate, controller.scale)) / rise(100, controller.scale)
}

pub spec fn has_a_set_temperature(step: Step, controller: Controller) -> Bool {
  step.cone is some(cone)
    and is_in_chart(cone, rise(100 * set_rate(step, controller), controller.scale))
}

// The chart's temperature for a cone's set rate, rounded down into the controller's scale.
pub spec fn set_degrees(step: Step, controller: Controller) -> Int {
  cone = step.cone else return 0
  reading = chart_degrees(cone, rise(100 * set_rate(step, controller), controller.scale))
  rounded_down(heat(100 * reading, :celsius), controller.scale)
}

pub spec fn rounded_down(warmth: Int, scale: Scale) -> Int {
  (warmth - heat(0, scale)) / rise(100, scale)
}

// Whether the slowest rate leaves only full speed, or would have this cone hotter than written.
pub spec fn cannot_speed_cone_up(step: Step, controller: Controller) -> Bool {
  slowest_rate(controller) > controller.max_rate
    or is_under_slowest(step, controller)
      and heat(100 * set_degrees(step, controller), controller.scale) > written_heat(step.to)
}

// Whether a cone can be set by the chart, and is still the peak there.
pub spec fn can_set_cone(step: Step, schedule: Schedule, controller: Controller) -> Bool {
  peak = heat(100 * set_degrees(step, controller), controller.scale)
  has_a_set_temperature(step, controller)
    and not cannot_speed_cone_up(step, controller)
    and is_above_the_rest(peak, schedule.start, schedule.steps)
}

// The fired steps are the written ones, except that a cone's ends where it's set, and the next
// starts from there.
pub spec fn are_fired_as(written: [Step], fired: [Step], controller: Controller) -> Bool {
  are_alike(written, fired) and every at in 0..written.size {
    fired[at].from == (if at == 0 { written[0].from } else { fired[at - 1].to })
      and if written[at].cone is none {
        fired[at].to == written[at].to
      } else {
        fired[at].to.scale == controller.scale
          and fired[at].to.hundredths == 100 * set_degrees(written[at], controller)
      }
  }
}

// Whether two lists of steps differ in nothing but how far each goes.
pub spec fn are_alike(written: [Step], fired: [Step]) -> Bool {
  fired.size == written.size and every at in 0..written.size {
    fired[at].pace == written[at].pace
      and fired[at].is_maximum == written[at].is_maximum
      and fired[at].hold_minutes == written[at].hold_minutes
      and fired[at].cone == written[at].cone
      and (written_rise(fired[at]) > 0) == (written_rise(written[at]) > 0)
  }
}

// A setting ends at any cone among its steps, names it, and has the temperature for its set rate.
pub spec fn keeps_cone(setting: Setting, written: [Step], controller: Controller) -> Bool {
  every at in 0..written.size {
    if at + 1 == setting.last_step {
      setting.cone == written[at].cone
        and if written[at].cone is not none {
          setting.to == set_degrees(written[at], controller)
            and goes_at(
              setting.ramp,
              (setting.to - setting.from).abs(),
              set_rate(written[at], controller),
            )
        }
    } else if stands_for(setting, at) {
      written[at].cone is none
    }
  }
}

// Whether a ramp is this rate, or the time at this rate rounded up to a whole minute.
pub spec fn goes_at(ramp: Ramp, degrees: Int, rate: Int) -> Bool {
  match ramp {
    :degrees_per_hour(set) => set == rate
    :minutes(set) => degrees * 60 <= set * rate and (set == 1 or (set - 1) * rate < degrees * 60)
    :full_speed => false
  }
}

// A cone is said to be lowered just when it is, with the right numbers.
pub spec fn tells_of_cone(lowered: LoweredCone?, step: Step, controller: Controller) -> Bool {
  (written, set) =
    (rounded_down(written_heat(step.to), controller.scale), set_degrees(step, controller))
  told = lowered else return set == written
  step.cone == told.cone
    and told.set_degrees == set < written == told.written_degrees
    and told.degrees_per_hour == set_rate(step, controller)
}

// The settings are numbered from 1, and stand for steps 1 to `count` in order, once each.
pub spec fn covers(settings: [Setting], count: Int) -> Bool {
  count == (if settings.size == 0 { 0 } else { settings[settings.size - 1].last_step })
    and every at in 0..settings.size {
      settings[at].number == at + 1
        and 1 <= settings[at].first_step <= settings[at].last_step <= count
        and settings[at].first_step == (if at == 0 { 1 } else { settings[at - 1].last_step + 1 })
    }
}

// Whether the step at this index is one of those that a setting stands for.
pub spec fn stands_for(setting: Setting, at: Int) -> Bool {
  setting.first_step <= at + 1 <= setting.last_step
}

// A setting ends with its last step's temperature and hold, and passes over no hold or turn.
pub spec fn keeps_shape(setting: Setting, scale: Scale, fired: [Step]) -> Bool {
  every at in 0..fired.size {
    if at + 1 == setting.last_step {
      setting.hold_minutes == fired[at].hold_minutes
        and is_within_a_degree(setting.to, scale, fired[at].to)
    } else if stands_for(setting, at) and at + 1 < fired.size {
      fired[at].hold_minutes == 0
        and (written_rise(fired[at]) > 0) == (written_rise(fired[at + 1]) > 0)
    }
  }
}

pub spec fn keeps_maximum_rates(setting: Setting, scale: Scale, steps: [Step]) -> Bool {
  every at in 0..steps.size {
    if stands_for(setting, at) and steps[at].is_maximum {
      is_no_faster(
        setting.ramp,
        (setting.to - setting.from).abs(),
        scale,
        pace_rise(steps[at]),
        pace_minutes(steps[at]),
      )
    }
  }
}

// A step that has a rate or a time was written to move by `pace_rise` in `pace_minutes`.
pub spec fn pace_rise(step: Step) -> Int {
  if step.pace is :rate(rate) {
    rise(rate.hundredths_per_hour, rate.scale)
  } else {
    written_rise(step).abs()
  }
}

pub spec fn pace_minutes(step: Step) -> Int {
  if step.pace is :minutes(minutes) { minutes } else { 60 }
}

// Whether a ramp across these degrees moves by no more than `most` in `minutes`.
pub spec fn is_no_faster(ramp: Ramp, degrees: Int, scale: Scale, most: Int, minutes: Int) -> Bool {
  match ramp {
    :degrees_per_hour(rate) => rise(100 * rate, scale) * minutes <= most * 60
    :minutes(set) => rise(100 * degrees, scale) * minutes <= most * set
    :full_speed => false
  }
}

// Full speed is set where it was written and nowhere else, and a step that has a slot to itself is
// set as near to its pace as it can be. A cone's step goes at its set rate, even if it shares one.
pub spec fn keeps_pace(setting: Setting, fired: [Step], controller: Controller) -> Bool {
  every at in 0..fired.size {
    if stands_for(setting, at) {
      (setting.ramp is :full_speed) == (fired[at].pace is :full_speed)
        and if fired[at].cone is not none {
          goes_at(setting.ramp, (setting.to - setting.from).abs(), set_rate(fired[at], controller))
        } else {
          setting.first_step < setting.last_step
            or is_nearest(setting.ramp, (setting.to - setting.from).abs(), fired[at], controller)
        }
    }
  }
}

// A ramp is within half a unit of the written pace, unless the next unit toward it isn't allowed.
pub spec fn is_nearest(ramp: Ramp, degrees: Int, step: Step, controller: Controller) -> Bool {
  (written, minutes, scale) = (pace_rise(step), pace_minutes(step), controller.scale)
  match ramp {
    :degrees_per_hour(rate) => {
      is_too_fast = rise(100 * rate - 50, scale) * minutes > written * 60
      is_too_slow = rise(100 * rate + 50, scale) * minutes < written * 60
      is_held_back = rate == controller.max_rate
        or step.is_maximum and rise(100 * rate + 100, scale) * minutes > written * 60
      (not is_too_fast or rate == max(slowest_rate(controller), 1))
        and (not is_too_slow or is_held_back)
    }
    :minutes(set) => {
      // The written time is taken up to a whole millisecond.
      distance = written_rise(step).abs()
      is_too_fast = (set * 60_000 + 30_000) * written < distance * minutes * 60_000
      is_too_slow = (set * 60_000 - 30_001) * written > distance * minutes * 60_000
      is_held_back = set == 1
        or degrees * 60 > controller.max_rate * (set - 1)
        or step.is_maximum and rise(100 * degrees, scale) * minutes > written * (set - 1)
      not is_too_fast and (not is_too_slow or is_held_back)
    }
    :full_speed => true
  }
}

// A setting is no faster than the fastest of its steps, apart from rounding. A cone's is no faster
// than was written for the cone. Either may go at the slowest rate, as there's nothing below it.
pub spec fn is_not_rushed(setting: Setting, controller: Controller, fired: [Step]) -> Bool {
  scale = controller.scale
  first = fired.get(setting.first_step - 1) else return false
  last = fired.get(setting.last_step - 1) else return false
  if is_at_slowest(setting.ramp, controller) { return true }
  if last.cone is not none {
    return is_no_faster(setting.ramp, (setting.to - setting.from).abs(), scale, pace_rise(last), 60)
  }

  distance = (written_heat(last.to) - written_heat(first.from)).abs()
  setting.ramp is :full_speed or any at in 0..fired.size {
    stands_for(setting, at)
      and rounds_to_no_faster(
        setting.ramp,
        distance,
        scale,
        pace_rise(fired[at]),
        pace_minutes(fired[at]),
      )
  }
}

pub spec fn is_at_slowest(ramp: Ramp, controller: Controller) -> Bool {
  ramp is :degrees_per_hour(rate) and rate == slowest_rate(controller) > 0
}

// Like `is_no_faster`, but it allows half a unit, and a rate of 1.
pub spec fn rounds_to_no_faster(
  ramp: Ramp,
  distance: Int,
  scale: Scale,
  most: Int,
  minutes: Int,
) -> Bool {
  match ramp {
    :degrees_per_hour(rate) => rate == 1 or rise(100 * rate - 50, scale) * minutes <= most * 60
    :minutes(set) => 2 * distance * minutes <= most * (2 * set + 1)
    :full_speed => false
  }
}

pub spec fn combines_similar_ramps(setting: Setting, written: [Step], percent: Int) -> Bool {
  every a in 0..written.size {
    every b in a + 1..written.size {
      if stands_for(setting, a) and stands_for(setting, b) {
        are_similar(written[a], written[b], percent)
      }
    }
  }
}

// Neither ramp is more than this many percent faster than the other.
pub spec fn are_similar(a: Step, b: Step, percent: Int) -> Bool {
  if a.pace is :full_speed or b.pace is :full_speed { return a.pace == b.pace }
  (rate_a, rate_b) = (pace_rise(a) * pace_minutes(b), pace_rise(b) * pace_minutes(a))
  100 * rate_a <= (100 + percent) * rate_b and 100 * rate_b <= (100 + percent) * rate_a
}

pub spec fn can_be_keyed_in(setting: Setting, controller: Controller) -> Bool {
  0 <= setting.to <= controller.max_temperature
    and setting.hold_minutes <= controller.max_minutes
    and ramp_can_be_keyed_in(setting.ramp, (setting.to - setting.from).abs(), controller)
}

pub spec fn ramp_can_be_keyed_in(ramp: Ramp, degrees: Int, controller: Controller) -> Bool {
  match ramp {
    :degrees_per_hour(rate) => controller.ramp_unit is :degrees_per_hour
      and max(controller.min_rate, 1) <= rate <= controller.max_rate
    :minutes(minutes) => controller.ramp_unit is :minutes
      and 1 <= minutes <= controller.max_minutes
      and degrees * 60 <= controller.max_rate * minutes
    :full_speed => true
  }
}

// A step may only be refused for its temperature if that's below 0, or rounds to above the maximum.
pub spec fn is_out_of_range(step: Step, controller: Controller) -> Bool {
  written_heat(step.to) < heat(0, controller.scale)
    or written_heat(step.to) >= heat(100 * controller.max_temperature + 50, controller.scale)
}

// Whether a step that has a slot to itself may be refused for its ramp.
pub spec fn is_too_slow(step: Step, controller: Controller) -> Bool {
  if step.pace is :full_speed { return false }
  if controller.max_rate == 0 or slowest_rate(controller) > controller.max_rate { return true }
  if step.is_maximum and is_under_slowest(step, controller) { return true }
  degree = rise(100, controller.scale)
  if step.cone is not none {
    rate = set_rate(step, controller)
    return rate == 0
      or controller.ramp_unit is :minutes
        and (written_rise(step).abs() + 2 * degree) * 60 > controller.max_minutes * rate * degree
  }

  if controller.ramp_unit is :degrees_per_hour {
    return step.is_maximum and pace_rise(step) * 60 < degree * pace_minutes(step)
  }

  // Rounding its two ends may add up to two degrees, which the limits on its rate apply to.
  written = written_rise(step).abs()
  widened = written + 2 * degree
  longest = controller.max_minutes
  longest == 0
    or (if step.is_maximum { widened } else { written }) * pace_minutes(step)
      > longest * pace_rise(step)
    or widened * 60 > longest * controller.max_rate * degree
}

pub spec fn is_within_limits(step: Step, controller: Controller) -> Bool {
  not is_out_of_range(step, controller)
    and step.hold_minutes <= controller.max_minutes
    and not is_too_slow(step, controller)
}

// Each of a setting's steps whose ramp takes a different number of seconds is listed, with both.
pub spec fn is_reported(
  setting: Setting,
  written: [Step],
  fired: [Step],
  differences: [Difference],
) -> Bool {
  every at in setting.first_step - 1..setting.last_step {
    step_is_reported(setting, written, fired, at, differences)
  }
}

pub spec fn step_is_reported(
  setting: Setting,
  written: [Step],
  fired: [Step],
  at: Int,
  differences: [Difference],
) -> Bool {
  written_time = written_seconds(written, at)
  set_time = set_seconds(setting, fired, at)
  written_time == set_time or any each in differences {
    each.step == at + 1 and each.written_seconds == written_time and each.set_seconds == set_time
  }
}

// A difference is about one of this setting's steps, whose time does change, and gives the reason.
pub spec fn is_true_of(
  difference: Difference,
  setting: Setting,
  written: [Step],
  fired: [Step],
  controller: Controller,
) -> Bool {
  at = difference.step - 1
  written_from = written.get(at)?.from else return false
  step = fired.get(at) else return false
  is_combined = setting.first_step < setting.last_step
  is_over =
    pace_rise(step) * 60 > rise(100 * controller.max_rate, controller.scale) * pace_minutes(step)
  is_under = is_under_slowest(step, controller)
  is_after_lower_cone = step.pace is :rate(_)
    and heat(100 * (setting.from + 1), controller.scale) <= written_heat(written_from)
    and difference.set_seconds < difference.written_seconds
  stands_for(setting, at)
    and difference.written_seconds == written_seconds(written, at)
    and difference.set_seconds == set_seconds(setting, fired, at)
    and difference.set_seconds != difference.written_seconds
    and match difference.cause {
      :combined => is_combined
      :over_max_rate => not is_combined and is_over
      :under_min_rate => not is_combined and is_under
      :cone_is_lower => not is_combined and not is_over and not is_under and is_after_lower_cone
      :rounded => not is_combined
        and (step.pace is :full_speed or not is_over)
        and not is_under
        and not is_after_lower_cone
    }
}

pub spec fn are_in_order(differences: [Difference]) -> Bool {
  every at in 1..differences.size { differences[at - 1].step < differences[at].step }
}

pub spec fn written_seconds(written: [Step], at: Int) -> Int {
  step = written.get(at) else return 0
  if step.pace is :full_speed { return 0 }
  to_seconds(written_rise(step).abs() * pace_minutes(step) * 60_000, pace_rise(step))
}

// A step gets the same share of its setting's time as it has of the setting's rise.
pub spec fn set_seconds(setting: Setting, fired: [Step], at: Int) -> Int {
  first = fired.get(setting.first_step - 1) else return 0
  last = fired.get(setting.last_step - 1) else return 0
  step = fired.get(at) else return 0
  part = written_rise(step).abs()
  whole = (written_heat(last.to) - written_heat(first.from)).abs()
  match setting.ramp {
    :degrees_per_hour(rate) =>
      to_seconds((setting.to - setting.from).abs() * 3_600_000 * part, rate * whole)
    :minutes(minutes) => to_seconds(minutes * 60_000 * part, whole)
    :full_speed => 0
  }
}

// Rounds a fraction of milliseconds to the nearest second.
spec fn to_seconds(dividend: Int, divisor: Int) -> Int {
  if divisor > 0 { (dividend / divisor + 500) / 1000 } else { 0 }
}

// Whether a refusal gives a true reason why this controller can't set the schedule's cone.
pub spec fn is_due_to_the_cone(
  refusal: Refusal,
  schedule: Schedule,
  controller: Controller,
) -> Bool {
  at = schedule.cone_at else return false
  step = schedule.steps[at]
  match refusal {
    :ramp_too_slow(number) => if number == at + 1 {
      cannot_speed_cone_up(step, controller)
    } else {
      schedule.steps.get(number - 1) is some(other)
        and other.pace is not :full_speed
        and slowest_rate(controller) > controller.max_rate
    }
    :cone_too_slow(number) => number == at + 1 and not has_a_set_temperature(step, controller)
    :cone_not_the_peak(number) => number == at + 1
      and has_a_set_temperature(step, controller)
      and not cannot_speed_cone_up(step, controller)
      and not can_set_cone(step, schedule, controller)
    else => false
  }
}

// Whether the steps are past the limit that a refusal gives. Where there are more steps than slots,
// this doesn't say that no way of combining them would fit.
pub spec fn is_due_to_a_limit(refusal: Refusal, fired: [Step], controller: Controller) -> Bool {
  match refusal {
    :too_few_slots(needed) => controller.slots < needed <= fired.size
    :temperature_out_of_range(number) =>
      fired.get(number - 1) is some(step) and is_out_of_range(step, controller)
    :hold_too_long(number) =>
      fired.get(number - 1) is some(step) and step.hold_minutes > controller.max_minutes
    :ramp_too_slow(number) => fired.get(number - 1) is some(step)
      and (fired.size > controller.slots or is_too_slow(step, controller))
    :cone_too_slow(_) | :cone_not_the_peak(_) => false
  }
}
