// How fast a ramp goes, as an exact fraction, whether it was written as a rate or as a time.

import ./schedule { RampMinutes, Step }

// More than the distance between any two temperatures, and than any rate in an hour.
pub const max_ticks = 10_000_000

pub type Distance = Int where 1 <= it <= max_ticks

pub data Speed { ticks: Distance, minutes: RampMinutes }

pub fn distance_of(step: Step) -> Distance { (step.to.ticks() - step.from.ticks()).abs() }

// Returns none for a step at full speed.
pub fn Speed.of(step: Step) -> Speed? {
  match step.pace {
    :rate(rate) => Speed { ticks: rate.ticks_per_hour(), minutes: 60 }
    :minutes(minutes) => Speed { ticks: distance_of(step), minutes }
    :full_speed => none
  }
}

// Returns how long it takes to go this far, rounded up so that it's never zero.
pub fn Speed.milliseconds_for(self, distance: Distance) -> Int {
  claim result > 0
  claim (result - 1) * @ticks < distance * @minutes * 60_000 <= result * @ticks

  (distance * @minutes * 60_000).ceil_div(@ticks)
}

pub fn Speed.is_slower_than(self, other: Speed) -> Bool {
  @ticks * other.minutes < other.ticks * @minutes
}

pub fn Speed.or_slower(self, other: Speed) -> Speed {
  if other.is_slower_than(self) { other } else { self }
}

pub fn Speed.or_faster(self, other: Speed) -> Speed {
  if @is_slower_than(other) { other } else { self }
}

// This is rounded up.
pub fn Speed.percent_of(self, other: Speed) -> Int {
  (100 * @ticks * other.minutes).ceil_div(other.ticks * @minutes)
}

pub fn add_milliseconds(a: Int, b: Int) -> Int {
  a.checked_add(b) else panic("a firing can't last 290 million years with under a billion steps")
}
