// Rewrites a schedule as the numbered settings of one controller.

import ./combine
import ./controller { Controller, Dial }
import ./peak { LoweredCone }
import ./rules
import ./run { can_follow }
import ./schedule { Schedule, Step }
import ./setting { Setting }
import ./speed
import ./timing { Difference }
import ./units { Scale }

pub data Program {
  scale: Scale,
  settings: List<Setting>,
  differences: List<Difference>,

  // The length of the whole firing, apart from any ramps at full speed.
  written_seconds: Int,
  set_seconds: Int,
  lowered_cone: LoweredCone? = none,
}

// Why a schedule doesn't fit a controller.
pub type Refusal =
  | too_few_slots(Size)             // The fewest that would do.
  | temperature_out_of_range(Size)  // This and the rest have the number of a step.
  | hold_too_long(Size)
  | ramp_too_slow(Size)
  | cone_too_slow(Size)
  | cone_not_the_peak(Size)

// Says what's wrong, in words for the member who wrote the schedule.
export fn Refusal.message(self) -> Text {
  match self {
    :too_few_slots(needed) => "the schedule needs {needed.with_noun("slot", "slots")}, which is more than this controller has"
    :temperature_out_of_range(step) => "step {step}'s temperature is outside this kiln's range"
    :hold_too_long(step) => "step {step}'s hold is too long for this controller"
    :ramp_too_slow(step) => "step {step}'s ramp is too slow for this controller"
    :cone_too_slow(step) =>
      "step {step}'s rate on this controller is too slow for the chart of cones"
    :cone_not_the_peak(step) =>
      "step {step}'s cone, as this controller sets it, is no longer above every other temperature"
  }
}

// Rewrites a schedule in a controller's units and within its slots, and reports each step that will
// take a different time.
export fn fit(schedule: Schedule, controller: Controller) -> Program fails Refusal {
  spec scale = controller.scale

  spec has_enough_slots = schedule.steps.size <= controller.slots

  // These are the written steps, unless there's a cone to set.
  spec as_fired = peak.steps_as_fired(schedule, controller)

  claim never panics except [speed.add_milliseconds]
  claim if succeeds { rules.are_fired_as(schedule.steps, as_fired, controller) }

  // A schedule that's within the limits and has a slot for each step is accepted, and not combined.
  claim if has_enough_slots
      and as_fired succeeds
      and every step in as_fired { rules.is_within_limits(step, controller) } {
    succeeds
  }

  claim if succeeds and has_enough_slots { result.settings.size == schedule.steps.size }

  // A refusal gives a true reason.
  claim if fails Refusal(refusal) {
    rules.is_due_to_the_cone(refusal, schedule, controller)
      or rules.is_due_to_a_limit(refusal, as_fired, controller)
  }

  // No step is dropped, and the controller can take every setting.
  claim if succeeds {
    result.scale == scale and rules.covers(result.settings, schedule.steps.size)
  }

  claim if succeeds { result.settings.size <= controller.slots }
  claim if succeeds {
    every setting in result.settings { rules.can_be_keyed_in(setting, controller) }
  }

  // The rate in the cone's line is one that the keypad takes, too.
  claim if succeeds
      and controller.ramp_unit is :degrees_per_hour
      and result.lowered_cone is some(lowered) {
    lowered.degrees_per_hour >= controller.min_rate
  }

  // Holds keep their exact minutes, and every hold and turning point keeps its temperature.
  claim if succeeds {
    every setting in result.settings { rules.keeps_shape(setting, scale, as_fired) }
  }

  // The kiln is never set hotter than the written peak.
  claim if succeeds {
    every setting in result.settings { rules.is_not_above_peak(setting.to, scale, schedule) }
  }

  // A cone is set at the chart's temperature for its set rate, and its whole slot goes at that
  // rate.
  claim if succeeds {
    every setting in result.settings { rules.keeps_cone(setting, schedule.steps, controller) }
  }

  // That's still the peak, and no setting is hotter than it, or than the written rate would give.
  claim if succeeds and schedule.cone_at is some(at) and schedule.steps[at].cone is some(cone) {
    step = schedule.steps[at]
    written_peak = rules.heat(100 * rules.chart_degrees(cone, rules.pace_rise(step)), :celsius)
    rules.can_set_cone(step, schedule, controller) and every setting in result.settings {
      setting.to <= rules.set_degrees(step, controller)
        and rules.heat(100 * setting.to, scale) <= written_peak
    }
  }

  claim if succeeds {
    if schedule.cone_at is some(at) {
      rules.tells_of_cone(result.lowered_cone, schedule.steps[at], controller)
    } else {
      result.lowered_cone is none
    }
  }

  // A maximum rate is never exceeded. It's measured from where the setting before left off.
  claim if succeeds {
    every setting in result.settings { rules.keeps_maximum_rates(setting, scale, schedule.steps) }
  }

  // A step that starts from a lowered cone still gets its minimum time.
  claim if succeeds {
    every setting in result.settings { rules.keeps_maximum_rates(setting, scale, as_fired) }
  }

  claim if succeeds {
    every at in 1..result.settings.size { result.settings[at].from == result.settings[at - 1].to }
  }

  claim if succeeds and result.settings.size > 0 {
    rules.is_within_a_degree(result.settings[0].from, scale, schedule.start)
  }

  // A ramp is set at the pace that was written, as nearly as the controller allows.
  claim if succeeds {
    every setting in result.settings { rules.keeps_pace(setting, as_fired, controller) }
  }

  // Combining never hurries the pots more than the fastest of its steps, or the slowest rate,
  // would.
  claim if succeeds {
    every setting in result.settings { rules.is_not_rushed(setting, controller, as_fired) }
  }

  // Only similar ramps are combined.
  claim if succeeds {
    every setting in result.settings {
      rules.combines_similar_ramps(setting, schedule.steps, controller.similar_percent)
    }
  }

  // Every timing difference is reported.
  claim if succeeds {
    every setting in result.settings {
      rules.is_reported(setting, schedule.steps, as_fired, result.differences)
    }
  }

  // Nothing else is reported, and nothing twice.
  claim if succeeds {
    rules.are_in_order(result.differences) and every difference in result.differences {
      any setting in result.settings {
        rules.is_true_of(difference, setting, schedule.steps, as_fired, controller)
      }
    }
  }

  dial = Dial.new(controller, schedule)
  written = schedule.steps[..]
  fired = peak.steps_as_fired(schedule, controller)
  prove every at in 0..fired.size { dial.reaches(written[at].to) and dial.reaches(fired[at].to) }
  for at, step in fired {
    if not 0 <= dial.degrees(step.to) <= controller.max_temperature {
      prove rules.is_out_of_range(fired[at], controller)
      fail Refusal.temperature_out_of_range(at + 1)
    }

    if step.hold_minutes > controller.max_minutes { fail Refusal.hold_too_long(at + 1) }
  }

  // Without this step and the last, proving that a schedule is accepted takes a long search.
  prove as_fired succeeds and as_fired == fired
  settings = settings_for(written, fired, dial)
  if settings.size > controller.slots { fail Refusal.too_few_slots(settings.size) }

  // Without this step the proof of the holds only just passes.
  prove every setting in settings { rules.keeps_shape(setting, scale, fired) } by {
    a_sound_setting_keeps_shape(setting, fired, dial)
  }

  prove every setting in settings { rules.keeps_cone(setting, written, controller) } by {
    a_sound_setting_keeps_its_cone(setting, written, fired, dial)
  }

  prove every setting in settings { rules.keeps_maximum_rates(setting, scale, written) } by {
    a_lower_start_keeps_maximum_rates(setting, scale, written, fired)
  }

  prove every setting in settings {
    if schedule.cone_at is some(at) { setting.to <= rules.set_degrees(written[at], controller) }
  } by {
    no_setting_is_above_the_cone(setting, schedule, fired, controller)
  }

  proof sound_settings_carry_on(settings, fired, dial)
  comparison = timing.compare(written, fired, settings, controller)
  Program {
    scale: controller.scale,
    settings,
    differences: comparison.differences,
    written_seconds: timing.seconds(comparison.written_milliseconds),
    set_seconds: timing.seconds(comparison.set_milliseconds),
    lowered_cone: LoweredCone.of(schedule, controller),
  }
}

fn settings_for(written: [Step], fired: [Step], dial: Dial) -> List<Setting> {
  proved require rules.are_alike(written, fired)
  proved require every at in 1..fired.size { fired[at].from == fired[at - 1].to }
  proved require every step in fired { dial.reaches(step.from) and dial.reaches(step.to) }
  claim if fails Refusal(refusal) { rules.is_due_to_a_limit(refusal, fired, dial.controller) }
  claim if succeeds { result.size <= fired.size }
  claim if succeeds and fired.size <= dial.controller.slots { result.size == fired.size }
  claim if succeeds { rules.covers(result, fired.size) }
  claim if succeeds {
    every setting in result { is_sound(setting, fired, dial) }
  }

  claim if succeeds {
    every setting in result {
      rules.combines_similar_ramps(setting, written, dial.controller.similar_percent)
    }
  }

  joins = combine.choose_joins(written, fired, dial)
  var settings = List<Setting>(), first = 0
  for end in 1..fired.size + 1 {
    invariant every at in first + 1..end { at < fired.size and joins[at] }
    invariant if fired.size <= dial.controller.slots { settings.size == first == end - 1 }

    // The settings so far stand for the steps before `first`.
    invariant rules.covers(settings, first) and settings.size <= first

    // All of `fit`'s claims about a single setting follow from this.
    invariant every setting in settings { is_sound(setting, fired, dial) }

    // That's apart from their being similar, which goes by how they were written.
    invariant every setting in settings {
      rules.combines_similar_ramps(setting, written, dial.controller.similar_percent)
    }

    if end < fired.size and joins[end] { continue }
    setting = Setting.of(dial, fired, first, end, settings.size + 1)
      else fail Refusal.ramp_too_slow(first + 1)
    prove every a in first..end {
      every b in a + 1..end { combine.share_a_slot(joins, a, b) }
    }

    prove rules.combines_similar_ramps(setting, written, dial.controller.similar_percent)
    proof run.goes_one_way(fired, first, end)
    settings.push(setting)
    first = end
  }

  settings
}

spec fn is_sound(setting: Setting, fired: [Step], dial: Dial) -> Bool {
  setting.is_made_from(fired, dial)
    and fired[setting.first_step - 1].from.ticks() != fired[setting.last_step - 1].to.ticks()
    and every at in setting.first_step..setting.last_step { can_follow(fired[at - 1], fired[at]) }
}

proof fn a_sound_setting_keeps_shape(setting: Setting, fired: [Step], dial: Dial) {
  require is_sound(setting, fired, dial), every step in fired { dial.reaches(step.to) }
  claim rules.keeps_shape(setting, dial.controller.scale, fired)
}

proof fn a_sound_setting_keeps_its_cone(
  setting: Setting,
  written: [Step],
  fired: [Step],
  dial: Dial,
) {
  require is_sound(setting, fired, dial), every step in fired { dial.reaches(step.to) }
  require rules.are_fired_as(written, fired, dial.controller)
  claim rules.keeps_cone(setting, written, dial.controller)
}

proof fn a_lower_start_keeps_maximum_rates(
  setting: Setting,
  scale: Scale,
  written: [Step],
  fired: [Step],
) {
  require rules.are_alike(written, fired), rules.keeps_maximum_rates(setting, scale, fired)
  require every at in 0..written.size { rules.pace_rise(fired[at]) <= rules.pace_rise(written[at]) }
  claim rules.keeps_maximum_rates(setting, scale, written)
}

proof fn no_setting_is_above_the_cone(
  setting: Setting,
  schedule: Schedule,
  fired: [Step],
  controller: Controller,
) {
  require 1 <= setting.last_step <= fired.size, rules.keeps_shape(setting, controller.scale, fired)
  require rules.are_fired_as(schedule.steps, fired, controller)
  claim if schedule.cone_at is some(at)
      and rules.can_set_cone(schedule.steps[at], schedule, controller) {
    setting.to <= rules.set_degrees(schedule.steps[at], controller)
  }

  last = setting.last_step - 1
  prove rules.is_within_a_degree(setting.to, controller.scale, fired[last].to)
  prove (schedule.steps[last].cone is not none) == (schedule.cone_at == last)
}

proof fn sound_settings_carry_on(settings: [Setting], fired: [Step], dial: Dial) {
  require rules.covers(settings, fired.size),
    every setting in settings { is_sound(setting, fired, dial) }
  require every at in 1..fired.size { fired[at].from == fired[at - 1].to }
  claim every at in 1..settings.size { settings[at].from == settings[at - 1].to }
}
