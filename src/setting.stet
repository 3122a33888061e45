// What to key into one of a controller's slots.

import ./cone { Cone }
import ./controller { Controller, Degrees, Dial, Ramp }
import ./rules
import ./run { Run, can_follow }
import ./schedule { Minutes, Step }
import ./speed { Speed }
import ./units { Scale }

// Settings and steps are both numbered from 1.
pub data Setting {
  number: Size,

  // The written steps that it stands for.
  first_step: Size,
  last_step: Size,

  // Where the kiln is when it begins, which isn't keyed in.
  from: Degrees,
  ramp: Ramp,
  to: Degrees,
  hold_minutes: Minutes,

  // The cone that it fires to, if any.
  cone: Cone? = none,
}

// Returns the one setting that stands for fired[first..end], or none if its ramp is too slow.
pub fn Setting.of(dial: Dial, fired: [Step], first: Size, end: Size, number: Size) -> Setting? {
  proved require first < end <= fired.size
  proved require every at in first + 1..end { can_follow(fired[at - 1], fired[at]) }
  proved require every at in 1..fired.size { fired[at].from == fired[at - 1].to }
  claim if result is some(setting) {
    (setting.number, setting.first_step, setting.last_step) == (number, first + 1, end)
      and setting.is_made_from(fired, dial)
  }

  claim if result is none
      and end == first + 1
      and dial.reaches(fired[first].from)
      and dial.reaches(fired[first].to) {
    rules.is_too_slow(fired[first], dial.controller)
  }

  run = Run.of_all(fired[first..end])
  proof only_a_slow_step_is_refused(dial, fired[first])
  ramp = try dial.ramp(run)
  (from, to) = (dial.degrees(run.from), dial.degrees(run.to))
  proof a_lone_step_keeps_its_pace(dial, fired[first])
  proof a_run_is_not_rushed(dial, run)
  proof a_cone_is_not_rushed(ramp, (to - from).abs(), fired[end - 1], dial.controller)

  // Only the last step can be a cone's, and then the whole slot goes at its set rate.
  prove every at in first..end {
    (ramp is :full_speed) == (fired[at].pace is :full_speed)
      and if fired[at].cone is not none {
        at == end - 1
          and rules.goes_at(ramp, (to - from).abs(), rules.set_rate(fired[at], dial.controller))
      }
  }

  prove every at in first..end {
    if fired[at].is_maximum {
      rules.is_no_faster(
        ramp,
        (to - from).abs(),
        dial.controller.scale,
        rules.pace_rise(fired[at]),
        rules.pace_minutes(fired[at]),
      )
    }
  } by {
    if run.pacing is some(pacing) and pacing.limit is some(limit) {
      lower_limit_is_enough(
        ramp,
        (to - from).abs(),
        dial.controller.scale,
        limit,
        rules.pace_rise(fired[at]),
        rules.pace_minutes(fired[at]),
      )
    }
  }

  Setting {
    number,
    first_step: first + 1,
    last_step: end,
    from,
    ramp,
    to,
    hold_minutes: fired[end - 1].hold_minutes,
    cone: fired[end - 1].cone,
  }
}

pub spec fn Setting.is_made_from(self, fired: [Step], dial: Dial) -> Bool {
  1 <= @first_step <= @last_step <= fired.size
    and @from == dial.degrees(fired[@first_step - 1].from)
    and @to == dial.degrees(fired[@last_step - 1].to)
    and @hold_minutes == fired[@last_step - 1].hold_minutes
    and @cone == fired[@last_step - 1].cone
    and rules.ramp_can_be_keyed_in(@ramp, (@to - @from).abs(), dial.controller)
    and rules.keeps_maximum_rates(self, dial.controller.scale, fired)
    and rules.keeps_pace(self, fired, dial.controller)
    and rules.is_not_rushed(self, dial.controller, fired)
}

proof fn lower_limit_is_enough(
  ramp: Ramp,
  degrees: Int,
  scale: Scale,
  limit: Speed,
  most: Int,
  minutes: Int,
) {
  require minutes > 0
  claim if rules.is_no_faster(ramp, degrees, scale, limit.ticks, limit.minutes)
      and limit.ticks * minutes <= most * limit.minutes {
    rules.is_no_faster(ramp, degrees, scale, most, minutes)
  }
}

proof fn only_a_slow_step_is_refused(dial: Dial, step: Step) {
  claim if dial.reaches(step.from) and dial.reaches(step.to) and dial.ramp(Run.of(step)) is none {
    rules.is_too_slow(step, dial.controller)
  }

  if step.cone is not none { only_a_slow_cone_is_refused(dial, step) }
  controller = dial.controller
  degree = rules.rise(100, controller.scale)
  across = (dial.degrees(step.to) - dial.degrees(step.from)).abs()
  written = rules.written_rise(step).abs()
  if step.cone is none
      and dial.reaches(step.from)
      and dial.reaches(step.to)
      and Run.of(step).pacing is some(pacing) {
    prove across * degree <= written + 2 * degree
    prove pacing.slowest.ticks == rules.pace_rise(step)
      and pacing.slowest.minutes == rules.pace_minutes(step)
    lowest = max(rules.slowest_rate(controller), 1)
    prove if rules.pace_rise(step) * 60 / (rules.pace_minutes(step) * degree) < lowest {
      rules.pace_rise(step) * 60 < lowest * degree * rules.pace_minutes(step)
    }

    prove if pacing.milliseconds > controller.max_minutes * 60_000 {
      written * rules.pace_minutes(step) > controller.max_minutes * rules.pace_rise(step)
    }

    prove across * degree * rules.pace_minutes(step)
      <= (written + 2 * degree) * rules.pace_minutes(step)
    prove if across * 60 > controller.max_minutes * controller.max_rate {
      (written + 2 * degree) * 60 > controller.max_minutes * controller.max_rate * degree
    }
  }
}

proof fn only_a_slow_cone_is_refused(dial: Dial, step: Step) {
  require step.cone is not none
  claim if dial.reaches(step.from) and dial.reaches(step.to) and dial.ramp(Run.of(step)) is none {
    rules.is_too_slow(step, dial.controller)
  }
}

proof fn a_lone_step_keeps_its_pace(dial: Dial, step: Step) {
  spec across = (dial.degrees(step.to) - dial.degrees(step.from)).abs()
  claim if step.cone is none and dial.ramp(Run.of(step)) is some(ramp) {
    rules.is_nearest(ramp, across, step, dial.controller)
  }

  written = rules.pace_rise(step)
  minutes = rules.pace_minutes(step)
  if step.cone is none
      and Run.of(step).pacing is some(pacing)
      and dial.ramp(Run.of(step)) is some(ramp) {
    prove pacing.slowest.ticks == written and pacing.slowest.minutes == minutes
    if ramp is :minutes(set) {
      prove (set * 60_000 + 30_000) * written >= pacing.milliseconds * written
      prove if set * 60_000 - 30_000 <= pacing.milliseconds {
        (set * 60_000 - 30_001) * written <= (pacing.milliseconds - 1) * written
      }
    }
  }
}

proof fn a_run_is_not_rushed(dial: Dial, run: Run) {
  require run.takes_long_enough()
  claim if run.cone_rate is none and run.pacing is some(pacing) and dial.ramp(run) is some(ramp) {
    rules.is_at_slowest(ramp, dial.controller)
      or rules.rounds_to_no_faster(
        ramp,
        run.ticks(),
        dial.controller.scale,
        pacing.fastest.ticks,
        pacing.fastest.minutes,
      )
  }

  if run.cone_rate is none and run.pacing is some(pacing) and dial.ramp(run) is some(ramp) {
    match ramp {
      :degrees_per_hour(rate) if rate > max(rules.slowest_rate(dial.controller), 1) => {
        least = rules.rise(100 * rate - 50, dial.controller.scale)
        if pacing.slowest.is_slower_than(pacing.fastest) {
          rates_are_ordered(least, run.ticks() * 60_000, pacing.milliseconds, pacing.fastest)
        } else {
          rates_are_ordered(least, pacing.slowest.ticks, pacing.slowest.minutes, pacing.fastest)
        }
      }
      :minutes(set) => { prove pacing.milliseconds <= 30_000 * (2 * set + 1) }
      else => {}
    }
  }
}

proof fn a_cone_is_not_rushed(ramp: Ramp, degrees: Int, step: Step, controller: Controller) {
  claim if step.cone_rate() is some(written) {
    controller.cone_rate(written) == rules.set_rate(step, controller)
  }

  claim if step.cone is not none
      and not rules.is_under_slowest(step, controller)
      and rules.goes_at(ramp, degrees, rules.set_rate(step, controller)) {
    rules.is_no_faster(ramp, degrees, controller.scale, rules.pace_rise(step), 60)
  }
}

proof fn rates_are_ordered(per_hour: Int, ticks: Int, minutes: Int, fastest: Speed) {
  require minutes > 0, per_hour * minutes <= 60 * ticks
  require ticks * fastest.minutes <= minutes * fastest.ticks
  claim per_hour * fastest.minutes <= fastest.ticks * 60
}
