// Chooses which steps share a slot, when a schedule has more steps than its controller has slots.

import ./band { Band, a_narrow_band_is_similar, a_wider_band_spans }
import ./controller { Dial }
import ./rules
import ./run { Run, can_follow }
import ./schedule { Step }

// Says for each step whether it shares the slot of the one before. It joins no more steps than it
// has to, and keeps the widest spread of rates in any slot as small as it can. If the steps can't
// fit, it joins as many as possible.
//
// The `written` steps' rates are compared, but it's the `fired` steps that have to be keyed in.
pub fn choose_joins(written: [Step], fired: [Step], dial: Dial) -> List<Bool> {
  proved require rules.are_alike(written, fired)
  claim are_allowed(result, written)
  claim are_similar(result, written, dial.controller.similar_percent)
  claim if written.size <= dial.controller.slots {
    every is_joined in result { not is_joined }
  }

  slots = Int(dial.controller.slots)
  if written.size <= slots { return List.filled(written.size, false) }

  // A ramp that's too slow for a slot of its own can only fit by going at a cone's rate.
  too_slow = fired.find_where(step => dial.ramp(Run.of(step)) is none)

  // A wider spread never needs more slots, so halving finds the narrowest that fits.
  var narrowest = 0, widest = Int(dial.controller.similar_percent)
  while narrowest < widest {
    spread = (narrowest + widest) / 2
    tried = join_within(written, fired, dial, u16(spread))
    is_left_alone = too_slow is some(at) and tried.get(at + 1) is not some(true)
    if slots_used(tried) <= slots and not is_left_alone {
      widest = spread
    } else {
      narrowest = spread + 1
    }
  }

  var joins = join_within(written, fired, dial, u16(widest))
  spec before = joins
  use_spare_slots(edit joins, written, fired, dial)
  prove every a in 0..written.size {
    every b in a + 1..written.size {
      if share_a_slot(joins, a, b) { share_a_slot(before, a, b) }
    }
  }

  joins
}

pub spec fn are_allowed(joins: [Bool], written: [Step]) -> Bool {
  joins.size == written.size and every at in 1..written.size {
    if joins[at] { can_follow(written[at - 1], written[at]) }
  }
}

pub spec fn share_a_slot(joins: [Bool], first: Int, last: Int) -> Bool {
  every at in 0..joins.size {
    if first < at <= last { joins[at] }
  }
}

pub spec fn are_similar(joins: [Bool], written: [Step], percent: Int) -> Bool {
  every a in 0..written.size {
    every b in a + 1..written.size {
      if share_a_slot(joins, a, b) { rules.are_similar(written[a], written[b], percent) }
    }
  }
}

// Makes each run as long as it can be. Any part of a run could be a run itself, so no other choice
// uses fewer slots. But the start of a cone's run may be too slow without the cone, so a run that
// can reach the cone carries on to it.
fn join_within(written: [Step], fired: [Step], dial: Dial, spread: u16) -> List<Bool> {
  spec percent = dial.controller.similar_percent
  proved require spread <= percent, rules.are_alike(written, fired)
  claim are_allowed(result, written)
  claim are_similar(result, written, percent)

  var joins = List.filled(written.size, false)

  // The band says whether a slot's steps are similar, and the run whether they can be keyed in.
  var band = Band.of(written.first() else return joins), run = Run.of(fired[0])
  var first = 0  // Where the slot began.
  cone_run = longest_cone_run(written, fired, dial, spread)
  for at in 1..written.size {
    invariant 0 <= first < at and joins.size == written.size and not joins[first]
    invariant every later in at..written.size { not joins[later] }
    invariant (run.pacing is none) == (written[at - 1].pace is :full_speed)
    invariant every each in first..at { band.spans(written[each]) }

    // The steps that have been joined so far are similar.
    invariant every a in 0..at {
      every b in a + 1..at {
        if share_a_slot(joins, a, b) { rules.are_similar(written[a], written[b], percent) }
      }
    }

    if can_follow(written[at - 1], written[at]) {
      spec narrower = band
      (band, run) = (band.including(written[at]), run.then(fired[at]))
      prove every each in first..at + 1 { band.spans(written[each]) } by {
        a_wider_band_spans(narrower, written[at], written[each])
      }

      reaches_cone = cone_run is some(cone) and cone.first <= first and at <= cone.last
      joins[at] = band.is_within(spread) and (reaches_cone or dial.ramp(run) is not none)
      prove every a in first..at {
        if joins[at] { rules.are_similar(written[a], written[at], percent) }
      } by {
        a_narrow_band_is_similar(band, written[a], written[at], spread, percent)
      }
    }

    if not joins[at] {
      (band, run) = (Band.of(written[at]), Run.of(fired[at]))
      first = at
    }
  }

  joins
}

data ConeRun { first: Size, last: Size }

// Returns the indexes of the steps that could share a cone's slot, if there's a cone.
fn longest_cone_run(written: [Step], fired: [Step], dial: Dial, spread: u16) -> ConeRun? {
  proved require rules.are_alike(written, fired)

  last = try fired.find_where(step => step.cone is not none)
  var band = Band.of(written[last]), run = Run.of(fired[last]), first = last
  while first > 0 and can_follow(fired[first - 1], fired[first]) {
    invariant (band is :full_speed) == (run.pacing is none)
    invariant (run.pacing is none) == (fired[first].pace is :full_speed)

    (band, run) = (band.including(written[first - 1]), run.after(fired[first - 1]))
    if not band.is_within(spread) or dial.ramp(run) is none { break }
    first -= 1
  }

  ConeRun { first, last }
}

data Join { at: Size, spread: Int }

// Parts the neighbors whose rates differ most, until every slot or every step is used. In a tie the
// earlier are parted, since pots are most fragile early in a firing.
fn use_spare_slots(edit joins: List<Bool>, written: [Step], fired: [Step], dial: Dial) {
  proved require are_allowed(joins, written), rules.are_alike(written, fired)
  claim are_allowed(joins, written)
  claim every at in 0..joins.size {
    if joins[at] { (old joins)[at] }
  }

  var joined = List<Join>()
  var run = Run.of(fired.first() else return)
  for at in 1..joins.size {
    invariant (run.pacing is none) == (written[at - 1].pace is :full_speed)

    // Without this, proving the index below takes a long search.
    invariant every join in joined { join.at < joins.size }

    // The start of a cone's run may be too slow to have a slot of its own.
    if joins[at] and dial.ramp(run) is not none {
      joined.push(Join { at, spread: Band.of(written[at - 1]).including(written[at]).spread() })
    }

    run = if joins[at] { run.then(fired[at]) } else { Run.of(fired[at]) }
  }

  joined.sort_with((a, b) => a.spread > b.spread)
  spare = max(Int(dial.controller.slots) - slots_used(joins), 0)
  for join in joined.first_items(spare) { joins[join.at] = false }
}

fn slots_used(joins: [Bool]) -> Size { joins.count(is_joined => not is_joined) }
