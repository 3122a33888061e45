// Sums up the ramps of the steps that share one slot.

import ./rules
import ./schedule { Step }
import ./speed { Speed, add_milliseconds, distance_of }
import ./units { Rate, Temperature }

// How fast a run's steps go, and how long they take in all.
pub data Pacing {
  slowest: Speed,
  fastest: Speed,

  // The lowest of the steps' maximum rates.
  limit: Speed?,
  milliseconds: Int,
} where milliseconds > 0

// A run at full speed has no pacing. One that ends at a cone has the rate that was written for it.
pub data Run { from: Temperature, to: Temperature, pacing: Pacing?, cone_rate: Rate? }

pub fn Run.of(step: Step) -> Run {
  pacing = Speed.of(step).map(speed => Pacing {
    slowest: speed,
    fastest: speed,
    limit: if step.is_maximum { speed } else { none },
    milliseconds: speed.milliseconds_for(distance_of(step)),
  })

  Run { from: step.from, to: step.to, pacing, cone_rate: step.cone_rate() }
}

// Whether one ramp could stand for both steps, however unlike their rates are. It would lose a hold
// or a turning point between them, such as a cone, and full speed has no rate to average.
pub fn can_follow(step: Step, next: Step) -> Bool {
  step.hold_minutes == 0
    and step.cone is none
    and step.is_heating() == next.is_heating()
    and (step.pace is :full_speed) == (next.pace is :full_speed)
}

pub fn Run.of_all(steps: [Step]) -> Run {
  proved require steps.size > 0, every at in 1..steps.size { can_follow(steps[at - 1], steps[at]) }
  proved require every at in 1..steps.size { steps[at].from == steps[at - 1].to }
  claim result.takes_long_enough() and any step in steps { result.is_as_fast_as(step) }
  claim result.from == steps[0].from and result.to == steps[steps.size - 1].to
  claim result.cone_rate == steps[steps.size - 1].cone_rate()
  claim every step in steps { result.keeps_limit_of(step) }
  claim every step in steps { (result.pacing is none) == (step.pace is :full_speed) }
  claim if steps.size == 1 { result == Run.of(steps[0]) }

  var run = Run.of(steps[0])
  spec var fastest = 0
  for at in 1..steps.size {
    invariant run.from == steps[0].from and run.to == steps[at - 1].to
    invariant run.cone_rate == steps[at - 1].cone_rate()
    invariant every before in 0..at { run.keeps_limit_of(steps[before]) }
    invariant 0 <= fastest < at and run.is_as_fast_as(steps[fastest])

    proof a_longer_run_takes_long_enough(run, steps[at])
    spec shorter = run
    run = run.then(steps[at])
    prove every each in 0..at + 1 { run.keeps_limit_of(steps[each]) } by {
      a_longer_run_keeps_limits(shorter, steps[at], steps[each])
    }

    spec fastest = if run.is_as_fast_as(steps[at]) { at } else { fastest }
  }

  run
}

pub spec fn Run.keeps_limit_of(self, step: Step) -> Bool {
  not step.is_maximum
    or @pacing is some(pacing)
      and pacing.limit is some(limit)
      and limit.ticks * rules.pace_minutes(step) <= rules.pace_rise(step) * limit.minutes
}

// Whether this step is the run's fastest.
pub spec fn Run.is_as_fast_as(self, step: Step) -> Bool {
  pacing = @pacing else return true
  pacing.fastest.ticks == rules.pace_rise(step)
    and pacing.fastest.minutes == rules.pace_minutes(step)
}

// Whether the run takes at least as long as it would at its fastest step's rate.
pub spec fn Run.takes_long_enough(self) -> Bool {
  pacing = @pacing else return true
  @ticks() * 60_000 * pacing.fastest.minutes <= pacing.milliseconds * pacing.fastest.ticks
    and not pacing.fastest.is_slower_than(pacing.slowest)
}

pub fn Run.then(self, step: Step) -> Run {
  require (@pacing is none) == (step.pace is :full_speed)

  pacing = if (@pacing, Run.of(step).pacing) is (some(a), some(b)) { a.plus(b) } else { none }
  Run { from: @from, to: step.to, pacing, cone_rate: step.cone_rate() }
}

// Like `then`, but it adds a step at the start.
pub fn Run.after(self, step: Step) -> Run {
  require (@pacing is none) == (step.pace is :full_speed)

  Run { ..@then(step), from: step.from, to: @to, cone_rate: @cone_rate }
}

fn Pacing.plus(self, other: Pacing) -> Pacing {
  Pacing {
    slowest: @slowest.or_slower(other.slowest),
    fastest: @fastest.or_faster(other.fastest),
    limit: if (@limit, other.limit) is (some(a), some(b)) {
      a.or_slower(b)
    } else {
      @limit else other.limit
    },
    milliseconds: add_milliseconds(@milliseconds, other.milliseconds),
  }
}

pub fn Run.ticks(self) -> Int { (@to.ticks() - @from.ticks()).abs() }

// Steps that share a slot never end up where they began.
pub proof fn goes_one_way(steps: [Step], first: Size, end: Size) {
  require first < end <= steps.size
  require every at in first + 1..end {
    steps[at].from == steps[at - 1].to and can_follow(steps[at - 1], steps[at])
  }

  spec rise = steps[end - 1].to.ticks() - steps[first].from.ticks()
  claim if steps[end - 1].is_heating() { rise > 0 } else { rise < 0 }

  if first + 1 < end { goes_one_way(steps, first, end - 1) }
}

proof fn a_longer_run_takes_long_enough(run: Run, next: Step) {
  require (run.pacing is none) == (next.pace is :full_speed)
  require run.takes_long_enough(), next.from == run.to
  claim if run.then(next) returns longer { longer.takes_long_enough() }

  if run.pacing is some(a) and Run.of(next).pacing is some(b) {
    fastest = a.fastest.or_faster(b.fastest)
    faster_takes_no_longer(run.ticks() * 60_000, a.milliseconds, a.fastest, fastest)
    faster_takes_no_longer(distance_of(next) * 60_000, b.milliseconds, b.fastest, fastest)
    if run.then(next) returns longer and longer.pacing is some(both) {
      prove both.fastest == fastest and both.milliseconds == a.milliseconds + b.milliseconds
      prove longer.ticks() <= run.ticks() + distance_of(next)
      times_add_up(
        run.ticks(),
        distance_of(next),
        longer.ticks(),
        a.milliseconds,
        b.milliseconds,
        fastest,
      )
    }
  }
}

proof fn faster_takes_no_longer(distance: Int, time: Int, slow: Speed, fast: Speed) {
  require time > 0, not fast.is_slower_than(slow), distance * slow.minutes <= time * slow.ticks
  claim distance * fast.minutes <= time * fast.ticks
}

proof fn times_add_up(a: Int, b: Int, whole: Int, time_a: Int, time_b: Int, speed: Speed) {
  require a * 60_000 * speed.minutes <= time_a * speed.ticks
  require b * 60_000 * speed.minutes <= time_b * speed.ticks
  require whole <= a + b
  claim whole * 60_000 * speed.minutes <= (time_a + time_b) * speed.ticks
}

proof fn a_longer_run_keeps_limits(run: Run, next: Step, step: Step) {
  require (run.pacing is none) == (next.pace is :full_speed)
  claim if run.then(next) returns longer {
    longer.keeps_limit_of(next) and if run.keeps_limit_of(step) { longer.keeps_limit_of(step) }
  }
}
