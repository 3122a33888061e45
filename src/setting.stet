// What to key into one of a controller's slots.

import ./controller { Degrees, Dial, Ramp }
import ./run { Run }
import ./schedule { Minutes, Step }

// Settings and steps are both numbered from 1.
pub data Setting {
  number: Size,

  // The written steps that it stands for.
  first_step: Size,
  last_step: Size,

  // Where the kiln is when it begins, which isn't keyed in.
  from: Degrees,
  ramp: Ramp,
  to: Degrees,
  hold_minutes: Minutes,
}

// Returns the one setting that stands for steps[first..end], or none if its ramp is too slow.
pub fn Setting.of(dial: Dial, steps: [Step], first: Size, end: Size, number: Size) -> Setting? {
  require first < end <= steps.size

  run = Run.of_all(steps[first..end])
  Setting {
    number,
    first_step: first + 1,
    last_step: end,
    from: dial.degrees(run.from),
    ramp: try dial.ramp(run),
    to: dial.degrees(run.to),
    hold_minutes: steps[end - 1].hold_minutes,
  }
}
