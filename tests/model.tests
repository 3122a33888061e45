// A slow, plain model of fitting. It works in floating-point Celsius, and shares no code with the
// library.

import /src/controller { Controller, Ramp }
import /src/program { Refusal }
import /src/timing { Cause }
import ./chart
import ./plans { Plan, celsius, celsius_of, degree_of, from_celsius, slack, whole }

// A rate is in degrees an hour, and is none at full speed.
pub data Leg {
  from: F64,
  to: F64,
  rate: F64?,
  is_maximum: Bool,
  hold: Int,
  cone: Text?,
  is_timed: Bool,

  // These stay as they are when a cone's temperature is changed for a kiln.
  written_rate: F64?,
  written_seconds: F64 = 0.0,
  follows_a_lowered_cone: Bool = false,
}

// A controller, and the hottest that the firing was written to be.
pub data Kiln { controller: Controller, peak: F64 }

fn Leg.seconds(self) -> F64 {
  if @rate is some(rate) { (@to - @from).abs() / rate * 3600.0 } else { 0.0 }
}

pub fn legs_of(plan: Plan) -> List<Leg> {
  plan.steps.map(step => {
    (from, to) = (celsius_of(step.from), celsius_of(step.to))
    rate: F64? = match step.pace {
      :rate(written) => F64(written.hundredths_per_hour) / 100.0 * degree_of(written.scale)
      :minutes(minutes) => (to - from).abs() * 60.0 / F64(minutes)
      :full_speed => none
    }

    leg = Leg {
      from,
      to,
      rate,
      is_maximum: step.is_maximum,
      hold: step.hold_minutes,
      cone: step.cone.map(plans.number_of),
      is_timed: step.pace is :minutes(_),
      written_rate: rate,
    }

    Leg { ..leg, written_seconds: leg.seconds() }
  })
}

// A half goes up.
pub fn rounded(number: F64) -> Int { whole((number + 0.5 + slack).floor()) }

pub fn Kiln.degree(self) -> F64 { degree_of(@controller.scale) }

pub fn Kiln.rounded_down(self, temperature: F64) -> Int {
  whole((from_celsius(temperature, @controller.scale) + slack).floor())
}

pub fn Kiln.degrees(self, temperature: F64) -> Int {
  min(rounded(from_celsius(temperature, @controller.scale)), @rounded_down(@peak))
}

// Returns the degrees an hour that no ramp may be set below, if the profile gives any that count.
fn Kiln.slowest(self) -> Int? {
  if @controller.ramp_unit is :minutes or @controller.min_rate is 0 | 1 { return none }
  Int(@controller.min_rate)
}

fn Kiln.sped_up(self, rate: Int) -> Int {
  if @slowest() is some(slowest) and rate < slowest { slowest } else { rate }
}

// Returns the degrees an hour that a cone's leg is set to, in the controller's scale.
pub fn Kiln.set_rate(self, leg: Leg) -> Int {
  written = (leg.rate else panic("a cone has a rate")) / @degree()
  @sped_up(whole((min(written, F64(@controller.max_rate)) + slack).floor()))
}

// Moves any cone to where this kiln sets it, and starts the next leg from there.
pub fn Kiln.set_cone(self, take legs: List<Leg>) -> List<Leg> fails Refusal {
  at = legs.find_where(leg => leg.cone is not none) else return legs
  number = legs[at].cone else panic("that leg has a cone")
  if @slowest() is some(slowest) and slowest > @controller.max_rate {
    fail :ramp_too_slow(
      1 + (legs.find_where(leg => leg.rate is not none) else panic("a cone has a rate"))
    )
  }

  reading =
    chart.reading(number, F64(@set_rate(legs[at])) * @degree()) else fail :cone_too_slow(at + 1)
  if reading > legs[at].to + slack { fail :ramp_too_slow(at + 1) }
  peak = celsius(F64(@rounded_down(reading)), @controller.scale)
  others = [legs[0].from] + legs.filter(leg => leg.cone is none).map(leg => leg.to)
  if others.any(other => other + slack > peak) { fail :cone_not_the_peak(at + 1) }
  if edit legs.get(at + 1) is some(next) {
    next.follows_a_lowered_cone = reading < next.from
    next.from = peak
    if next.is_timed { next.rate = (peak - next.to) / next.written_seconds * 3600.0 }
  }

  legs[at].to = peak
  legs
}

// Returns the lowest of the controller's top rate and the legs' maximum rates.
pub fn Kiln.rate_limit(self, legs: [Leg]) -> F64 {
  var limit = F64(@controller.max_rate) * @degree()
  for leg in legs {
    if leg.is_maximum and leg.rate is some(rate) { limit = min(limit, rate) }
  }

  limit
}

// Each leg's time is taken up to a whole millisecond.
fn hours_of(legs: [Leg]) -> F64 {
  legs.sum(leg => (leg.seconds() * 1000.0 - 0.001).ceil()) / 3_600_000.0
}

// Returns the minutes that are nearest to the legs' time, and not too fast.
pub fn Kiln.minutes(self, legs: [Leg]) -> Int {
  degrees = (@degrees(legs[legs.size - 1].to) - @degrees(legs[0].from)).abs()
  if legs[legs.size - 1].cone is not none {
    hours = F64(degrees) / F64(@set_rate(legs[legs.size - 1]))
    return max(whole((hours * 60.0 - slack).ceil()), 1)
  }

  fewest = whole((F64(degrees) * @degree() / @rate_limit(legs) * 60.0 - slack).ceil())
  max(max(rounded(hours_of(legs) * 60.0), fewest), 1)
}

// Returns the one ramp for these legs, or none if the controller can't go slowly enough.
pub fn Kiln.ramp(self, legs: [Leg]) -> Ramp? {
  first_rate = legs[0].rate else return :full_speed
  if @controller.max_rate == 0 { return none }
  last = legs[legs.size - 1]
  if last.cone is not none {
    if F64(@set_rate(last)) * @degree() > @rate_limit(legs) + slack { return none }
    if @controller.ramp_unit is :degrees_per_hour { return :degrees_per_hour(u16(@set_rate(last))) }
  }

  if @controller.ramp_unit is :minutes {
    minutes = @minutes(legs)
    return if minutes <= @controller.max_minutes { :minutes(u16(minutes)) } else { none }
  }

  is_steady = legs.all(leg => leg.rate is some(rate) and plans.is_same(rate, first_rate))
  average = (legs[legs.size - 1].to - legs[0].from).abs() / hours_of(legs)
  nearest = rounded((if is_steady { first_rate } else { average }) / @degree())
  fastest = whole((@rate_limit(legs) / @degree() + slack).floor())
  if fastest == 0 { return none }
  rate = @sped_up(nearest.clamp(1, fastest))
  if rate > fastest { none } else { :degrees_per_hour(u16(rate)) }
}

// Returns the percent by which these legs' rates differ, or none if they can't be one ramp.
pub fn spread(legs: [Leg]) -> F64? {
  if legs[..legs.size - 1].any(leg => leg.hold > 0) { return none }
  if legs.any(leg => leg.to > leg.from) and legs.any(leg => leg.to < leg.from) { return none }
  rates = legs.filter_map(leg => leg.written_rate)
  if rates.is_empty() { return 0.0 }
  if rates.size < legs.size { return none }
  (
    (try rates.max_by(rate => rate)) / (try rates.min_by(rate => rate)) * 100.0 - 100.0 - slack
  ).ceil()
}

// Every way to cut the legs up into similar ramps that can be keyed in.
pub data Divisions {
  // The spread of legs[first..end] by (first, end), if they can be one ramp.
  spreads: Map<(Int, Int), F64>,

  // The least that the widest spread can be by (first, slots), if legs[first..] can fill just that
  // many slots.
  narrowest: Map<(Int, Int), F64>,
}

pub fn Divisions.of(legs: [Leg], kiln: Kiln) -> Divisions {
  var spreads = Map<(Int, Int), F64>(), narrowest = Map<(Int, Int), F64>()
  narrowest[(legs.size, 0)] = 0.0
  for first in reverse 0..legs.size {
    for end in first + 1..=legs.size {
      own = spread(legs[first..end]) else continue
      if own > F64(kiln.controller.similar_percent) { continue }
      if kiln.ramp(legs[first..end]) is none { continue }
      spreads[(first, end)] = own
      for slots in 0..=legs.size - end {
        widest = max(own, narrowest.get((end, slots)) else continue)
        narrowest[(first, slots + 1)] = min(widest, narrowest.get((first, slots + 1)) else widest)
      }
    }
  }

  Divisions { spreads, narrowest }
}

// Returns the fewest slots that legs[first..] can have, with no wider a spread in any.
fn Divisions.fewest_slots(self, first: Int, widest: F64 = F64.infinity()) -> Int? {
  @narrowest
    .filter_map((key, least) => if key.0 == first and least <= widest { key.1 } else { none })
    .min()
}

// Returns the first leg of each slot, as NOTES.md chooses them.
pub fn first_legs(legs: [Leg], kiln: Kiln, divisions: Divisions) -> List<Int> {
  slots = min(legs.size, Int(kiln.controller.slots))
  widest = divisions.narrowest
      .filter_map((key, least) => if key.0 == 0 and key.1 <= slots { least } else { none })
      .min_by(least => least)
    else panic("the legs fit")

  // They begin in the fewest slots at that spread, with the earlier slots as full as they can be.
  var firsts = List<Int>(), first = 0
  while first < legs.size {
    firsts.push(first)
    left = (divisions.fewest_slots(first, widest) else panic("the rest fit")) - 1
    var end = legs.size
    while not (divisions.spreads.get((first, end)) is some(own) and own <= widest)
        or divisions.fewest_slots(end, widest) != left {
      end -= 1
    }

    first = end
  }

  // Each spare slot parts the most unlike neighbors, or the earlier in a tie. What comes before
  // them in their slot has to be a ramp, which it always is unless that slot is a cone's.
  var partable = List<Int>(), start = 0
  for at in 1..legs.size {
    if firsts.has(at) { start = at }
    if divisions.spreads.has((start, at)) { partable.push(at) }
  }

  while firsts.size < slots {
    var parted: Int? = none, most = -1.0
    for at in partable {
      if not firsts.has(at) and spread(legs[at - 1..at + 1]) is some(own) and own > most {
        (parted, most) = (at, own)
      }
    }

    firsts.push(parted else break)
  }

  firsts.sorted()
}

pub fn cause(legs: [Leg], kiln: Kiln, set_seconds: F64) -> Cause {
  [leg] = legs else return :combined
  top_rate = F64(kiln.controller.max_rate) * kiln.degree()
  if leg.rate is some(rate) and rate > top_rate + slack { return :over_max_rate }
  if leg.rate is some(rate)
      and kiln.slowest() is some(slowest)
      and rate + slack < F64(slowest) * kiln.degree() {
    return :under_min_rate
  }

  is_shorter = not leg.is_timed and set_seconds < leg.written_seconds
  if leg.follows_a_lowered_cone and is_shorter { :cone_is_lower } else { :rounded }
}

// Returns none if there's any way for the legs to fit.
pub fn refusal(legs: [Leg], kiln: Kiln) -> Refusal? {
  controller = kiln.controller
  for at, leg in legs {
    if not 0 <= kiln.degrees(leg.to) <= controller.max_temperature {
      return :temperature_out_of_range(at + 1)
    }

    if leg.hold > controller.max_minutes { return :hold_too_long(at + 1) }
  }

  // A leg that's too slow by itself may still share a cone's slot, if slots run out.
  divisions = Divisions.of(legs, kiln)
  for at, leg in legs {
    if kiln.ramp([leg]) is not none { continue }
    can_share =
      divisions.spreads.any((key, _) => key.0 <= at < key.1 and legs[key.1 - 1].cone is not none)
    if legs.size <= controller.slots or not can_share { return :ramp_too_slow(at + 1) }
  }

  fewest = divisions.fewest_slots(0) else panic("each leg can have a slot")
  if fewest > controller.slots { :too_few_slots(fewest) } else { none }
}
