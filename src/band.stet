// The range of rates among some steps, which says how similar their ramps are.

import ./rules
import ./schedule { Step }
import ./speed { Speed }

// The slowest speed and the fastest. Steps at full speed have neither, and are all alike.
pub type Band = between(Speed, Speed) | full_speed

pub fn Band.of(step: Step) -> Band {
  speed = Speed.of(step) else return :full_speed
  :between(speed, speed)
}

pub fn Band.including(self, step: Step) -> Band {
  require (self is :full_speed) == (step.pace is :full_speed)

  (:between(slowest, fastest), some(speed)) = (self, Speed.of(step)) else return :full_speed
  :between(slowest.or_slower(speed), fastest.or_faster(speed))
}

// Returns how much faster the fastest step is than the slowest, in percent, rounded up.
pub fn Band.spread(self) -> Int {
  :between(slowest, fastest) = self else return 0
  fastest.percent_of(slowest) - 100
}

// Whether the spread is at most this, which takes no division to tell.
pub fn Band.is_within(self, percent: u16) -> Bool {
  :between(slowest, fastest) = self else return true
  100 * fastest.ticks * slowest.minutes <= (100 + Int(percent)) * slowest.ticks * fastest.minutes
}

// Whether a step's rate is in this band.
pub spec fn Band.spans(self, step: Step) -> Bool {
  :between(slowest, fastest) = self else return step.pace is :full_speed
  step.pace is not :full_speed
    and slowest.ticks * rules.pace_minutes(step) <= rules.pace_rise(step) * slowest.minutes
    and fastest.ticks * rules.pace_minutes(step) >= rules.pace_rise(step) * fastest.minutes
}

pub proof fn a_wider_band_spans(band: Band, next: Step, step: Step) {
  require (band is :full_speed) == (next.pace is :full_speed)
  claim if band.including(next) returns wider {
    wider.spans(next) and if band.spans(step) { wider.spans(step) }
  }
}

pub proof fn a_narrow_band_is_similar(band: Band, a: Step, b: Step, spread: u16, percent: Size) {
  claim if band.spans(a) and band.spans(b) and band.is_within(spread) and spread <= percent {
    rules.are_similar(a, b, percent)
  }

  // Without this step the proof takes a long search.
  if band is :between(slowest, fastest) and band.is_within(spread) and spread <= percent {
    prove 100 * fastest.ticks * slowest.minutes <= (100 + percent) * slowest.ticks * fastest.minutes
  }
}
