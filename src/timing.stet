// Compares how long each ramp will take as it's set with how long it took as it was written.

import ./controller { Controller }
import ./rules
import ./schedule { Step }
import ./setting { Setting }
import ./speed { Distance, Speed, add_milliseconds, distance_of }
import ./units { nearest }

pub table Cause  | phrase: Str {
  rounded        | "rounded for the controller"
  over_max_rate  | "slowed to the controller's top rate"
  combined       | "combined with another step"
  cone_is_lower  | "the cone's temperature is lower"
  under_min_rate | "sped up to the controller's slowest rate"
}

// A step whose ramp won't take the time that was written, to the nearest second.
pub data Difference { step: Size, written_seconds: Int, set_seconds: Int, cause: Cause }

// The totals are finer than the differences, so that rounding doesn't build up over many steps.
pub data Comparison {
  differences: List<Difference> = [],
  written_milliseconds: Int = 0,
  set_milliseconds: Int = 0,
}

// `fired` has the `written` steps, with any cone at the temperature that it's set to.
pub fn compare(
  written: [Step],
  fired: [Step],
  settings: [Setting],
  controller: Controller,
) -> Comparison {
  proved require rules.covers(settings, written.size), rules.are_alike(written, fired)
  proved require every setting in settings {
    1 <= setting.first_step <= setting.last_step <= written.size
      and fired[setting.first_step - 1].from.ticks() != fired[setting.last_step - 1].to.ticks()
      and setting.ramp != :degrees_per_hour(0)
  }

  claim every setting in settings {
    rules.is_reported(setting, written, fired, result.differences)
  }

  claim rules.are_in_order(result.differences)
  claim every difference in result.differences {
    any setting in settings {
      rules.is_true_of(difference, setting, written, fired, controller)
    }
  }

  var comparison = Comparison {}
  for done, setting in settings {
    first = setting.first_step - 1
    whole = Distance((fired[setting.last_step - 1].to.ticks() - fired[first].from.ticks()).abs())
    for at in first..setting.last_step {
      // The earlier settings are reported.
      invariant every earlier in settings[..done] {
        rules.is_reported(earlier, written, fired, comparison.differences)
      }

      // So are this setting's steps so far.
      invariant every before in first..at {
        rules.step_is_reported(setting, written, fired, before, comparison.differences)
      }

      invariant rules.are_in_order(comparison.differences)
      invariant every difference in comparison.differences { difference.step <= at }
      invariant every difference in comparison.differences {
        any each in settings {
          rules.is_true_of(difference, each, written, fired, controller)
        }
      }

      written_time = written_milliseconds(written[at])
      set_time = share_of_milliseconds(setting, distance_of(fired[at]), whole)
      prove seconds(written_time) == rules.written_seconds(written, at)
      prove seconds(set_time) == rules.set_seconds(setting, fired, at)
      comparison.add_time(written_time + written[at].hold_minutes * 60_000, set_time)
      if seconds(set_time) != seconds(written_time) {
        comparison.differences.push(Difference {
          step: at + 1,
          written_seconds: seconds(written_time),
          set_seconds: seconds(set_time),
          cause: cause(setting, written[at], fired[at], set_time < written_time, controller),
        })
      }
    }

    comparison.add_time(0, setting.hold_minutes * 60_000)
  }

  comparison
}

fn Comparison.add_time(edit self, written: Int, set: Int) {
  @written_milliseconds = add_milliseconds(@written_milliseconds, written)
  @set_milliseconds = add_milliseconds(@set_milliseconds, set)
}

pub fn seconds(milliseconds: Int) -> Int { nearest(milliseconds, 1000) }

// A ramp at full speed is set just as it was written, so its unknown time is left out of both
// sides.
fn written_milliseconds(step: Step) -> Int {
  speed = Speed.of(step) else return 0
  distance_of(step) * speed.minutes * 60_000 / speed.ticks
}

// A setting's ramp is steady, so each step gets the same share of its time as of its degrees.
fn share_of_milliseconds(setting: Setting, part: Distance, whole: Distance) -> Int {
  require setting.ramp != :degrees_per_hour(0)

  match setting.ramp {
    :degrees_per_hour(rate) => (setting.to - setting.from).abs() * 3_600_000 * part / (rate * whole)
    :minutes(minutes) => Int(minutes) * 60_000 * part / whole
    :full_speed => 0
  }
}

fn cause(
  setting: Setting,
  written: Step,
  fired: Step,
  is_shorter: Bool,
  controller: Controller,
) -> Cause {
  if setting.first_step < setting.last_step { return :combined }
  top_rate = Int(controller.max_rate) * controller.scale.ticks_per_degree()
  is_over = Speed.of(fired) is some(speed) and speed.ticks * 60 > top_rate * speed.minutes
  if is_over { return :over_max_rate }
  slowest_rate = controller.slowest_rate() * controller.scale.ticks_per_degree()
  is_under = Speed.of(fired) is some(speed) and speed.ticks * 60 < slowest_rate * speed.minutes
  if is_under { return :under_min_rate }

  // Only a cone's set rate can have a step start lower than rounding down would.
  starts_lower = setting.from < written.from.degrees_at_most(controller.scale)
  if starts_lower and written.pace is :rate(_) and is_shorter { :cone_is_lower } else { :rounded }
}
