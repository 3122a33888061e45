// Sums up the ramp of the steps that share one slot.

import ./schedule { Step }
import ./speed { Speed }
import ./units { Temperature }

pub data Timing {
  slowest: Speed,

  // The lowest of the steps' maximum rates.
  limit: Speed?,
  milliseconds: Int,
}

// A run at full speed has no timing.
pub data Run { from: Temperature, to: Temperature, timing: Timing? }

pub fn Run.of(step: Step) -> Run {
  timing = Speed.of(step).map(pace => Timing {
    slowest: pace,
    limit: if step.is_maximum { pace } else { none },
    milliseconds: pace.milliseconds_for(speed.distance_of(step)),
  })

  Run { from: step.from, to: step.to, timing }
}
