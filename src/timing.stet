// Compares how long each ramp will take as it's set with how long it took as it was written.

import ./controller { Controller }
import ./schedule { Step }
import ./setting { Setting }
import ./speed { Speed, distance_of }
import ./units { nearest }

pub table Cause | phrase: Str {
  rounded       | "rounded for the controller"
  over_max_rate | "slowed to the controller's top rate"
  combined      | "combined with another step"
}

// A step whose ramp won't take the time that was written, to the nearest second.
pub data Difference { step: Size, written_seconds: Int, set_seconds: Int, cause: Cause }

// Adds a difference for each of a setting's steps that has one. A ramp at full speed has none, as
// it's set just as it was written.
pub fn add_differences(
  edit differences: List<Difference>,
  setting: Setting,
  steps: [Step],
  controller: Controller,
) {
  require 1 <= setting.first_step <= setting.last_step <= steps.size

  whole =
    (steps[setting.last_step - 1].to.ticks() - steps[setting.first_step - 1].from.ticks()).abs()
  for at in setting.first_step - 1..setting.last_step {
    step = steps[at]
    written = written_seconds(step) else continue
    set = seconds_for_share(setting, distance_of(step), whole) else continue
    if set != written {
      differences.push(Difference {
        step: at + 1,
        written_seconds: written,
        set_seconds: set,
        cause: cause(setting, step, controller),
      })
    }
  }
}

// Returns none for a ramp at full speed.
pub fn written_seconds(step: Step) -> Int? {
  speed = try Speed.of(step)
  nearest(distance_of(step) * speed.minutes * 60, speed.ticks)
}

// A setting's ramp is steady, so each of its steps gets the same share of its time as of its
// degrees.
fn seconds_for_share(setting: Setting, part: Int, whole: Int) -> Int? {
  match setting.ramp {
    :degrees_per_hour(rate) =>
      nearest((setting.to - setting.from).abs() * 3600 * part, rate * whole)
    :minutes(minutes) => nearest(Int(minutes) * 60 * part, whole)
    :full_speed => none
  }
}

fn cause(setting: Setting, step: Step, controller: Controller) -> Cause {
  if setting.first_step < setting.last_step { return :combined }
  top_rate = Int(controller.max_rate) * controller.scale.ticks_per_degree()
  is_over = Speed.of(step) is some(speed) and speed.ticks * 60 > top_rate * speed.minutes
  if is_over { :over_max_rate } else { :rounded }
}
