// Chooses which steps share a slot, when a schedule has more steps than its controller has slots.

import ./controller { Dial }
import ./rules
import ./run { Run, a_longer_run_spans, a_narrow_run_is_similar, can_follow }
import ./schedule { Step }

// Says for each step whether it shares the slot of the one before. It joins no more steps than it
// has to, and keeps the widest spread of rates in any slot as small as it can. If the steps can't
// fit, it joins as many as possible.
//
// Rates are compared as they were written, but it's the `fired` steps that have to be keyed in.
pub fn choose_joins(steps: [Step], fired: [Step], dial: Dial) -> List<Bool> {
  claim are_allowed(result, steps)
  claim are_similar(result, steps, dial.controller.similar_percent)
  claim if steps.size <= dial.controller.slots {
    every is_joined in result { not is_joined }
  }

  slots = Int(dial.controller.slots)
  if steps.size <= slots { return List.filled(steps.size, false) }

  // A wider spread never needs more slots, so halving finds the narrowest that fits.
  var narrowest = 0, widest = Int(dial.controller.similar_percent)
  while narrowest < widest {
    spread = (narrowest + widest) / 2
    if slots_used(join_within(steps, fired, dial, spread)) <= slots {
      widest = spread
    } else {
      narrowest = spread + 1
    }
  }

  var joins = join_within(steps, fired, dial, widest)
  spec before = joins
  use_spare_slots(edit joins, steps, slots)
  prove every a in 0..steps.size {
    every b in a + 1..steps.size {
      if share_a_slot(joins, a, b) { share_a_slot(before, a, b) }
    }
  }

  joins
}

pub spec fn are_allowed(joins: [Bool], steps: [Step]) -> Bool {
  joins.size == steps.size and every at in 1..steps.size {
    if joins[at] { can_follow(steps[at - 1], steps[at]) }
  }
}

pub spec fn share_a_slot(joins: [Bool], first: Int, last: Int) -> Bool {
  every at in 0..joins.size {
    if first < at <= last { joins[at] }
  }
}

pub spec fn are_similar(joins: [Bool], steps: [Step], percent: Int) -> Bool {
  every a in 0..steps.size {
    every b in a + 1..steps.size {
      if share_a_slot(joins, a, b) { rules.are_similar(steps[a], steps[b], percent) }
    }
  }
}

// Makes each run as long as it can be. Any part of a run could be a run itself, so no other choice
// uses fewer slots.
fn join_within(steps: [Step], fired: [Step], dial: Dial, spread: Int) -> List<Bool> {
  spec percent = dial.controller.similar_percent
  proved require spread <= percent
  claim are_allowed(result, steps)
  claim are_similar(result, steps, percent)

  var joins = List.filled(steps.size, false)
  var run = Run.of(steps.first() else return joins), fired_run = Run.of(fired[0])
  spec var first = 0  // Where the run began.
  for at in 1..steps.size {
    invariant 0 <= first < at and joins.size == steps.size and not joins[first]
    invariant every later in at..steps.size { not joins[later] }
    invariant every each in first..at { run.spans(steps[each]) }
    invariant every a in 0..at {
      every b in a + 1..at {
        if share_a_slot(joins, a, b) { rules.are_similar(steps[a], steps[b], percent) }
      }
    }

    if can_follow(steps[at - 1], steps[at]) {
      spec shorter = run
      (run, fired_run) = (run.then(steps[at]), fired_run.then(fired[at]))
      prove every each in first..at + 1 { run.spans(steps[each]) } by {
        a_longer_run_spans(shorter, steps[at], steps[each])
      }

      joins[at] = run.spread() <= spread and dial.ramp(fired_run) is not none
      prove every a in first..at {
        if joins[at] { rules.are_similar(steps[a], steps[at], percent) }
      } by {
        a_narrow_run_is_similar(run, steps[a], steps[at], percent)
      }
    }

    if not joins[at] {
      (run, fired_run) = (Run.of(steps[at]), Run.of(fired[at]))
      spec first = at
    }
  }

  joins
}

data Join { at: Size, spread: Int }

// Parts the neighbors whose rates differ most, until every slot or every step is used. In a tie the
// earlier are parted, since pots are most fragile early in a firing.
fn use_spare_slots(edit joins: List<Bool>, steps: [Step], slots: Size) {
  proved require are_allowed(joins, steps)
  claim are_allowed(joins, steps)
  claim every at in 0..joins.size {
    if joins[at] { (old joins)[at] }
  }

  var joined = List<Join>()
  for at in 1..joins.size {
    if joins[at] {
      joined.push(Join { at, spread: Run.of(steps[at - 1]).then(steps[at]).spread() })
    }
  }

  joined.sort_with((a, b) => a.spread > b.spread)
  for join in joined.first_items(max(slots - slots_used(joins), 0)) { joins[join.at] = false }
}

fn slots_used(joins: [Bool]) -> Size { joins.count(is_joined => not is_joined) }
