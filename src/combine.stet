// Chooses which steps share a slot, when a schedule has more steps than its controller has slots.

import ./controller { Dial }
import ./run { Run, can_follow }
import ./schedule { Step }

// Says for each step whether it shares the slot of the one before. It joins no more steps than it
// has to, and keeps the widest spread of rates in any slot as small as it can. If the steps can't
// fit, it joins as many as possible.
pub fn choose_joins(steps: [Step], dial: Dial) -> List<Bool> {
  claim are_allowed(result, steps)
  claim if steps.size <= dial.controller.slots {
    every is_joined in result { not is_joined }
  }

  slots = Int(dial.controller.slots)
  if steps.size <= slots { return List.filled(steps.size, false) }

  // A wider spread never needs more slots, so halving finds the narrowest that fits.
  var narrowest = 0, widest = Int(dial.controller.similar_percent)
  while narrowest < widest {
    spread = (narrowest + widest) / 2
    if slots_used(join_within(steps, dial, spread)) <= slots {
      widest = spread
    } else {
      narrowest = spread + 1
    }
  }

  var joins = join_within(steps, dial, widest)
  use_spare_slots(edit joins, steps, slots)
  joins
}

pub spec fn are_allowed(joins: [Bool], steps: [Step]) -> Bool {
  joins.size == steps.size and every at in 1..steps.size {
    if joins[at] { can_follow(steps[at - 1], steps[at]) }
  }
}

// Makes each run as long as it can be. Any part of a run could be a run itself, so no other choice
// uses fewer slots.
fn join_within(steps: [Step], dial: Dial, spread: Int) -> List<Bool> {
  claim are_allowed(result, steps)

  var joins = List.filled(steps.size, false)
  var run = Run.of(steps.first() else return joins)
  for at in 1..steps.size {
    if can_follow(steps[at - 1], steps[at]) {
      run = run.then(steps[at])
      joins[at] = run.spread() <= spread and dial.ramp(run) is not none
    }

    if not joins[at] { run = Run.of(steps[at]) }
  }

  joins
}

data Join { at: Size, spread: Int }

// Parts the neighbors whose rates differ most, until every slot or every step is used. In a tie the
// earlier are parted, since pots are most fragile early in a firing.
fn use_spare_slots(edit joins: List<Bool>, steps: [Step], slots: Size) {
  proved require are_allowed(joins, steps)
  claim are_allowed(joins, steps)

  var joined = List<Join>()
  for at in 1..joins.size {
    if joins[at] {
      joined.push(Join { at, spread: Run.of(steps[at - 1]).then(steps[at]).spread() })
    }
  }

  joined.sort_with((a, b) => a.spread > b.spread)
  for join in joined.first_items(max(slots - slots_used(joins), 0)) { joins[join.at] = false }
}

fn slots_used(joins: [Bool]) -> Size { joins.count(is_joined => not is_joined) }
