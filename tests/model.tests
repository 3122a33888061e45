// Writes random schedules as text, and checks what's made of them, as far as the sheet, against a
// slow, plain model. The model works in floating-point Celsius, and shares no code with the
// library.

import random { Rng }
import /src/controller { Controller, Ramp }
import /src/peak { LoweredCone }
import /src/program { Program, Refusal, fit }
import /src/reader { parse }
import /src/sheet { write_sheet }
import /src/timing { Cause }
import /src/units { Scale }
import ./chart
import ./member
import ./plans { Plan, celsius, celsius_of, degree_of, from_celsius, one_in, one_of, slack, whole }
import ./writer

// A rate is in degrees an hour, and is none at full speed.
data Leg {
  from: F64,
  to: F64,
  rate: F64?,
  is_maximum: Bool,
  hold: Int,
  cone: Text?,
  is_timed: Bool,

  // These stay as they are when a cone's temperature is changed for a kiln.
  written_rate: F64?,
  written_seconds: F64 = 0.0,
  follows_a_lowered_cone: Bool = false,
}

// A controller, and the hottest that the firing was written to be.
data Kiln { controller: Controller, peak: F64 }

fn Leg.seconds(self) -> F64 {
  if @rate is some(rate) { (@to - @from).abs() / rate * 3600.0 } else { 0.0 }
}

fn legs_of(plan: Plan) -> List<Leg> {
  plan.steps.map(step => {
    (from, to) = (celsius_of(step.from), celsius_of(step.to))
    rate: F64? = match step.pace {
      :rate(written) => F64(written.hundredths_per_hour) / 100.0 * degree_of(written.scale)
      :minutes(minutes) => (to - from).abs() * 60.0 / F64(minutes)
      :full_speed => none
    }

    leg = Leg {
      from,
      to,
      rate,
      is_maximum: step.is_maximum,
      hold: step.hold_minutes,
      cone: step.cone.map(plans.number_of),
      is_timed: step.pace is :minutes(_),
      written_rate: rate,
    }

    Leg { ..leg, written_seconds: leg.seconds() }
  })
}

// A half goes up.
fn rounded(number: F64) -> Int { whole((number + 0.5 + slack).floor()) }

fn Kiln.degree(self) -> F64 { degree_of(@controller.scale) }

fn Kiln.rounded_down(self, temperature: F64) -> Int {
  whole((from_celsius(temperature, @controller.scale) + slack).floor())
}

fn Kiln.degrees(self, temperature: F64) -> Int {
  min(rounded(from_celsius(temperature, @controller.scale)), @rounded_down(@peak))
}

// Returns the degrees an hour that no ramp may be set below, if the profile gives any that count.
fn Kiln.slowest(self) -> Int? {
  if @controller.ramp_unit is :minutes or @controller.min_rate is 0 | 1 { return none }
  Int(@controller.min_rate)
}

fn Kiln.sped_up(self, rate: Int) -> Int {
  if @slowest() is some(slowest) and rate < slowest { slowest } else { rate }
}

// Returns the degrees an hour that a cone's leg is set to, in the controller's scale.
fn Kiln.set_rate(self, leg: Leg) -> Int {
  written = (leg.rate else panic("a cone has a rate")) / @degree()
  @sped_up(whole((min(written, F64(@controller.max_rate)) + slack).floor()))
}

// Moves any cone to where this kiln sets it, and starts the next leg from there.
fn Kiln.set_cone(self, take legs: List<Leg>) -> List<Leg> fails Refusal {
  at = legs.find_where(leg => leg.cone is not none) else return legs
  number = legs[at].cone else panic("that leg has a cone")
  if @slowest() is some(slowest) and slowest > @controller.max_rate {
    fail :ramp_too_slow(
      1 + (legs.find_where(leg => leg.rate is not none) else panic("a cone has a rate"))
    )
  }

  reading =
    chart.reading(number, F64(@set_rate(legs[at])) * @degree()) else fail :cone_too_slow(at + 1)
  if reading > legs[at].to + slack { fail :ramp_too_slow(at + 1) }
  peak = celsius(F64(@rounded_down(reading)), @controller.scale)
  others = [legs[0].from] + legs.filter(leg => leg.cone is none).map(leg => leg.to)
  if others.any(other => other + slack > peak) { fail :cone_not_the_peak(at + 1) }
  if edit legs.get(at + 1) is some(next) {
    next.follows_a_lowered_cone = reading < next.from
    next.from = peak
    if next.is_timed { next.rate = (peak - next.to) / next.written_seconds * 3600.0 }
  }

  legs[at].to = peak
  legs
}

// Returns the lowest of the controller's top rate and the legs' maximum rates.
fn Kiln.rate_limit(self, legs: [Leg]) -> F64 {
  var limit = F64(@controller.max_rate) * @degree()
  for leg in legs {
    if leg.is_maximum and leg.rate is some(rate) { limit = min(limit, rate) }
  }

  limit
}

// Each leg's time is taken up to a whole millisecond.
fn hours_of(legs: [Leg]) -> F64 {
  legs.sum(leg => (leg.seconds() * 1000.0 - 0.001).ceil()) / 3_600_000.0
}

// Returns the minutes that are nearest to the legs' time, and not too fast.
fn Kiln.minutes(self, legs: [Leg]) -> Int {
  degrees = (@degrees(legs[legs.size - 1].to) - @degrees(legs[0].from)).abs()
  if legs[legs.size - 1].cone is not none {
    hours = F64(degrees) / F64(@set_rate(legs[legs.size - 1]))
    return max(whole((hours * 60.0 - slack).ceil()), 1)
  }

  fewest = whole((F64(degrees) * @degree() / @rate_limit(legs) * 60.0 - slack).ceil())
  max(max(rounded(hours_of(legs) * 60.0), fewest), 1)
}

// Returns the one ramp for these legs, or none if the controller can't go slowly enough.
fn Kiln.ramp(self, legs: [Leg]) -> Ramp? {
  first_rate = legs[0].rate else return :full_speed
  if @controller.max_rate == 0 { return none }
  last = legs[legs.size - 1]
  if last.cone is not none {
    if F64(@set_rate(last)) * @degree() > @rate_limit(legs) + slack { return none }
    if @controller.ramp_unit is :degrees_per_hour { return :degrees_per_hour(u16(@set_rate(last))) }
  }

  if @controller.ramp_unit is :minutes {
    minutes = @minutes(legs)
    return if minutes <= @controller.max_minutes { :minutes(u16(minutes)) } else { none }
  }

  is_steady = legs.all(leg => leg.rate is some(rate) and plans.is_same(rate, first_rate))
  average = (legs[legs.size - 1].to - legs[0].from).abs() / hours_of(legs)
  nearest = rounded((if is_steady { first_rate } else { average }) / @degree())
  fastest = whole((@rate_limit(legs) / @degree() + slack).floor())
  if fastest == 0 { return none }
  rate = @sped_up(nearest.clamp(1, fastest))
  if rate > fastest { none } else { :degrees_per_hour(u16(rate)) }
}

// Each limit either has room to spare, or is within one of what some of the legs need.
fn random_kiln(edit rng: Rng, written: [Leg]) -> Kiln {
  var peak = written[0].from
  for leg in written { peak = max(peak, leg.to) }
  var kiln = Kiln {
    peak,
    controller: Controller {
      scale: one_of(edit rng, Scale.all),
      ramp_unit: if one_in(edit rng, 2) { :degrees_per_hour } else { :minutes },
      slots: u16(if one_in(edit rng, 40) { 0 } else { 1 + rng.below(7) }),
      max_temperature: 9999,
      max_rate: u16(if one_in(edit rng, 20) { 1 + rng.below(100) } else { 100 + rng.below(300) }),
      max_minutes: 59_999,
      similar_percent: u16(rng.below(one_of(edit rng, [150, 150, 1000]))),
    },
  }

  legs = kiln.set_cone(copy written) catch _ { return kiln }
  if one_in(edit rng, 4) {
    hottest = legs.first_where(leg => leg.cone is not none)?.to else peak
    kiln.controller.max_temperature = near(edit rng, kiln.degrees(hottest))
  }

  if one_in(edit rng, 3) {
    times = legs.flat_map(leg => [leg.hold, kiln.minutes([leg])]).sorted()
    first = rng.below(legs.size)
    some_legs = kiln.minutes(legs[first..rng.between(first + 1, legs.size)])
    longest_hold = legs.map(leg => leg.hold).max() else panic("there's a leg")
    needed = one_of(edit rng, [times[times.size - 1], some_legs, longest_hold])
    kiln.controller.max_minutes = near(edit rng, needed)
  }

  if one_in(edit rng, 40) { kiln.controller.max_rate = 0 }
  kiln
}

fn near(edit rng: Rng, limit: Int) -> u16 { u16((limit + rng.between(-1, 1)).clamp(0, 65_535)) }

// Returns the percent by which these legs' rates differ, or none if they can't be one ramp.
fn spread(legs: [Leg]) -> F64? {
  if legs[..legs.size - 1].any(leg => leg.hold > 0) { return none }
  if legs.any(leg => leg.to > leg.from) and legs.any(leg => leg.to < leg.from) { return none }
  rates = legs.filter_map(leg => leg.written_rate)
  if rates.is_empty() { return 0.0 }
  if rates.size < legs.size { return none }
  (
    (try rates.max_by(rate => rate)) / (try rates.min_by(rate => rate)) * 100.0 - 100.0 - slack
  ).ceil()
}

// Every way to cut the legs up into similar ramps that can be keyed in.
data Divisions {
  // The spread of legs[first..end] by (first, end), if they can be one ramp.
  spreads: Map<(Int, Int), F64>,

  // The least that the widest spread can be by (first, slots), if legs[first..] can fill just that
  // many slots.
  narrowest: Map<(Int, Int), F64>,
}

fn Divisions.of(legs: [Leg], kiln: Kiln) -> Divisions {
  var spreads = Map<(Int, Int), F64>(), narrowest = Map<(Int, Int), F64>()
  narrowest[(legs.size, 0)] = 0.0
  for first in reverse 0..legs.size {
    for end in first + 1..=legs.size {
      own = spread(legs[first..end]) else continue
      if own > F64(kiln.controller.similar_percent) { continue }
      if kiln.ramp(legs[first..end]) is none { continue }
      spreads[(first, end)] = own
      for slots in 0..=legs.size - end {
        widest = max(own, narrowest.get((end, slots)) else continue)
        narrowest[(first, slots + 1)] = min(widest, narrowest.get((first, slots + 1)) else widest)
      }
    }
  }

  Divisions { spreads, narrowest }
}

// Returns the fewest slots that legs[first..] can have, with no wider a spread in any.
fn Divisions.fewest_slots(self, first: Int, widest: F64 = F64.infinity()) -> Int? {
  @narrowest
    .filter_map((key, least) => if key.0 == first and least <= widest { key.1 } else { none })
    .min()
}

// Returns the first leg of each slot, as NOTES.md chooses them.
fn first_legs(legs: [Leg], kiln: Kiln, divisions: Divisions) -> List<Int> {
  slots = min(legs.size, Int(kiln.controller.slots))
  widest = divisions.narrowest
      .filter_map((key, least) => if key.0 == 0 and key.1 <= slots { least } else { none })
      .min_by(least => least)
    else panic("the legs fit")

  // They begin in the fewest slots at that spread, with the earlier slots as full as they can be.
  var firsts = List<Int>(), first = 0
  while first < legs.size {
    firsts.push(first)
    left = (divisions.fewest_slots(first, widest) else panic("the rest fit")) - 1
    var end = legs.size
    while not (divisions.spreads.get((first, end)) is some(own) and own <= widest)
        or divisions.fewest_slots(end, widest) != left {
      end -= 1
    }

    first = end
  }

  // Each spare slot parts the most unlike neighbors, or the earlier in a tie. What comes before
  // them in their slot has to be a ramp, which it always is unless that slot is a cone's.
  var partable = List<Int>(), start = 0
  for at in 1..legs.size {
    if firsts.has(at) { start = at }
    if divisions.spreads.has((start, at)) { partable.push(at) }
  }

  while firsts.size < slots {
    var parted: Int? = none, most = -1.0
    for at in partable {
      if not firsts.has(at) and spread(legs[at - 1..at + 1]) is some(own) and own > most {
        (parted, most) = (at, own)
      }
    }

    firsts.push(parted else break)
  }

  firsts.sorted()
}

// Whether the legs that share a cone's slot couldn't be keyed in without it.
fn needs_its_cone(legs: [Leg], kiln: Kiln, program: Program) -> Bool {
  program.settings.any(
    each => each.cone is not none
      and each.first_step < each.last_step
      and kiln.ramp(legs[each.first_step - 1..each.last_step - 1]) is none
  )
}

fn check_combining(legs: [Leg], kiln: Kiln, program: Program) {
  controller = kiln.controller
  divisions = Divisions.of(legs, kiln)
  expect program.settings.size == min(legs.size, controller.slots)
    or needs_its_cone(legs, kiln, program)
  for setting in program.settings {
    own = spread(legs[setting.first_step - 1..setting.last_step])
      else panic("these can't be one ramp")
    expect own <= F64(controller.similar_percent)
    expect divisions.narrowest.all(
      (key, widest) => key.0 > 0 or key.1 > controller.slots or widest >= own
    )
  }

  expect program.settings.map(setting => setting.first_step - 1)
    == first_legs(legs, kiln, divisions)
}

// Fires the settings as a controller would.
fn check_firing(legs: [Leg], kiln: Kiln, program: Program) {
  (scale, degree, peak) = (kiln.controller.scale, kiln.degree(), kiln.peak)
  var degrees = kiln.degrees(legs[0].from), total = 0.0, next_step = 1, reported = List<Int>()
  expect program.scale == scale
  for setting in program.settings {
    expect setting.first_step == next_step
    next_step = setting.last_step + 1
    own = legs[setting.first_step - 1..setting.last_step]
    (first, last) = (own[0], own[own.size - 1])
    expect (setting.from, setting.to) == (degrees, kiln.degrees(last.to))
    to = celsius(F64(setting.to), scale)
    expect to <= peak + slack and setting.hold_minutes == last.hold
    expect setting.cone.map(plans.number_of) == last.cone
    expect (to - last.to).abs() <= degree * (if to + degree > peak { 1.0 } else { 0.5 }) + slack

    distance = F64((setting.to - degrees).abs()) * degree
    hours = match setting.ramp {
      :degrees_per_hour(rate) => distance / (F64(rate) * degree)
      :minutes(minutes) => F64(minutes) / 60.0
      :full_speed => 0.0
    }

    expect setting.ramp == kiln.ramp(own)
    if setting.ramp is :degrees_per_hour(rate) { expect rate >= kiln.controller.min_rate }
    expect distance <= kiln.rate_limit(own) * hours + slack or setting.ramp is :full_speed
    for at, leg in own {
      seconds = hours * 3600.0 * (leg.to - leg.from) / (last.to - first.from)
      if program.differences.first_where(each => each.step == setting.first_step + at)
          is some(found) {
        reported.push(found.step)
        expect found.cause == cause(own, kiln, seconds)
        expect found.set_seconds != found.written_seconds
        expect (F64(found.written_seconds) - leg.written_seconds).abs() <= 0.5 + slack
        expect (F64(found.set_seconds) - seconds).abs() <= 0.5 + slack
      } else {
        expect (seconds - leg.written_seconds).abs() < 1.0
      }
    }

    degrees = setting.to
    total += hours * 3600.0 + F64(setting.hold_minutes * 60)
  }

  expect next_step == legs.size + 1 and reported == program.differences.map(each => Int(each.step))

  // Each step may lose a millisecond.
  leeway = 0.5 + 0.001 * F64(legs.size)
  expect (F64(program.set_seconds) - total).abs() <= leeway
  expect (
    F64(program.written_seconds) - legs.sum(leg => leg.written_seconds + F64(leg.hold * 60))
  ).abs() <= leeway
}

// Goes by the settings themselves as far as it can, and not by how the model set the cone.
fn check_cone(written: [Leg], kiln: Kiln, program: Program) {
  leg = written.first_where(each => each.cone is not none) else {
    expect program.lowered_cone is none
    return
  }

  [setting] = program.settings.filter(each => each.cone is not none) else panic("one has the cone")
  cone = setting.cone else panic("that one has it")
  rate = if setting.ramp is :degrees_per_hour(set) { Int(set) } else { kiln.set_rate(leg) }
  reading = chart.reading(plans.number_of(cone), F64(rate) * kiln.degree())
  expect reading.map(degrees => kiln.rounded_down(degrees)) == setting.to
  expect program.settings.all(each => each.to <= setting.to)

  written_degrees = kiln.rounded_down(leg.to)
  expect setting.to <= written_degrees
  expect program.lowered_cone
    == if setting.to < written_degrees {
      some(LoweredCone {
        cone,
        written_degrees,
        set_degrees: setting.to,
        degrees_per_hour: u16(rate),
      })
    } else {
      none
    }
}

fn cause(legs: [Leg], kiln: Kiln, set_seconds: F64) -> Cause {
  [leg] = legs else return :combined
  top_rate = F64(kiln.controller.max_rate) * kiln.degree()
  if leg.rate is some(rate) and rate > top_rate + slack { return :over_max_rate }
  if leg.rate is some(rate)
      and kiln.slowest() is some(slowest)
      and rate + slack < F64(slowest) * kiln.degree() {
    return :under_min_rate
  }

  is_shorter = not leg.is_timed and set_seconds < leg.written_seconds
  if leg.follows_a_lowered_cone and is_shorter { :cone_is_lower } else { :rounded }
}

// Returns none if there's any way for the legs to fit.
fn refusal(legs: [Leg], kiln: Kiln) -> Refusal? {
  controller = kiln.controller
  for at, leg in legs {
    if not 0 <= kiln.degrees(leg.to) <= controller.max_temperature {
      return :temperature_out_of_range(at + 1)
    }

    if leg.hold > controller.max_minutes { return :hold_too_long(at + 1) }
  }

  // A leg that's too slow by itself may still share a cone's slot, if slots run out.
  divisions = Divisions.of(legs, kiln)
  for at, leg in legs {
    if kiln.ramp([leg]) is not none { continue }
    can_share =
      divisions.spreads.any((key, _) => key.0 <= at < key.1 and legs[key.1 - 1].cone is not none)
    if legs.size <= controller.slots or not can_share { return :ramp_too_slow(at + 1) }
  }

  fewest = divisions.fewest_slots(0) else panic("each leg can have a slot")
  if fewest > controller.slots { :too_few_slots(fewest) } else { none }
}

// Returns the program, or none if the plan was rightly refused.
fn check_fit(edit rng: Rng, plan: Plan, kiln: Kiln) -> Program? {
  schedule = parse(writer.write(plan, rng.next()))
  legs = kiln.set_cone(legs_of(plan)) catch reason {
    _ = fit(schedule, kiln.controller) catch Refusal(found) {
      expect found == reason
      return none
    }

    panic("the cone should have been refused: {reason.message()}")
  }

  program = fit(schedule, kiln.controller) catch Refusal(reason) {
    expect reason == refusal(legs, kiln)
    return none
  }

  expect refusal(legs, kiln) is none
  check_combining(legs, kiln, program)
  check_firing(legs, kiln, program)
  check_cone(legs_of(plan), kiln, program)
  expect member.read_sheet(write_sheet(program)) == program
  program
}

test "a written schedule is fitted as the model says, or can't be" (seed: u32) {
  var rng = random.new(seed)
  for _ in 0..60 {
    plan = plans.random_plan(edit rng)
    kiln = random_kiln(edit rng, legs_of(plan))
    _ = check_fit(edit rng, plan, kiln)
  }
}

const most_steps = 30
const most_slots = 20

fn random_long_firing(edit rng: Rng) -> (Plan, Kiln) {
  run_size = one_of(edit rng, [1, 1, 2, 4, most_steps])
  plan = plans.random_plan(edit rng, most_steps, run_size)
  (plan, random_kiln(edit rng, legs_of(plan)))
}

test "so is one of up to 30 steps, with any number of slots up to 20" (seed: u32) {
  var rng = random.new(seed)
  for _ in 0..10 {
    var (plan, kiln) = random_long_firing(edit rng)
    for slots in 0..=most_slots {
      kiln.controller.slots = u16(slots)
      _ = check_fit(edit rng, plan, kiln)
    }
  }
}

// Otherwise the model could agree with the library only because it was never asked.
test "the draws reach every refusal, every cause, and a fit that's right at each limit" {
  var rng = random.new(1), seen = Map<Text, Int>()
  for _ in 0..3000 {
    plan = plans.random_plan(edit rng)
    controller = random_kiln(edit rng, legs_of(plan)).controller
    program = fit(parse(writer.write(plan, 0)), controller) catch Refusal(reason) {
      seen.increment(match reason {
        :temperature_out_of_range(_) => "temperature"
        :hold_too_long(_) => "long hold"
        :ramp_too_slow(_) => "slow ramp in {controller.ramp_unit}"
        :too_few_slots(_) => "slots"
        :cone_too_slow(_) => "slow cone"
        :cone_not_the_peak(_) => "low cone"
      })

      continue
    }

    for difference in program.differences { seen.increment(difference.cause.name) }
    for setting in program.settings {
      if setting.to == controller.max_temperature { seen.increment("top temperature") }
      if setting.hold_minutes == controller.max_minutes > 0 { seen.increment("longest hold") }
      if setting.ramp == :minutes(controller.max_minutes) { seen.increment("longest ramp") }
    }
  }

  expect seen.size == 11 and seen.all((_, count) => count >= 10)
}

test "the long draws are combined and refused with each number of slots, and have every size" {
  var rng = random.new(1), seen = Map<Text, Int>()
  for _ in 0..1000 {
    var (plan, kiln) = random_long_firing(edit rng)
    schedule = parse(writer.write(plan, 0))
    for slots in 1..=min(most_slots, plan.steps.size - 1) {
      kiln.controller.slots = u16(slots)
      program = fit(schedule, kiln.controller) catch Refusal(reason) {
        if reason == :too_few_slots(slots + 1) { seen.increment("{slots} slots are one too few") }
        continue
      }

      seen.increment("{slots} slots of {kiln.controller.ramp_unit}")
      seen.increment("{plan.steps.size} steps")
      if program.settings.any(each => each.last_step - each.first_step >= 20) {
        seen.increment("a long run")
      }
    }
  }

  expect seen.size == 3 * most_slots + (most_steps - 1) + 1
  expect seen.filter((_, count) => count < 3).is_empty()
}

// A third of the kilns take times, and have only just long enough for a run that ends at the cone.
fn random_cone_firing(edit rng: Rng) -> (Plan, Kiln) {
  plan = plans.random_cone_plan(edit rng, one_of(edit rng, [4, 8, 16]), one_of(edit rng, [1, 2, 8]))
  var kiln = random_kiln(edit rng, legs_of(plan))
  if one_in(edit rng, 3) {
    legs = kiln.set_cone(legs_of(plan)) catch _ { return (plan, kiln) }
    end = (legs.find_where(leg => leg.cone is not none) else panic("there's a cone")) + 1
    kiln.controller.ramp_unit = :minutes
    kiln.controller.max_minutes = near(edit rng, kiln.minutes(legs[rng.below(end)..end]))
  }

  (plan, kiln)
}

test "so is one that fires to a cone, with any number of slots" (seed: u32) {
  var rng = random.new(seed)
  for _ in 0..30 {
    var (plan, kiln) = random_cone_firing(edit rng)
    for slots in 0..=plan.steps.size {
      kiln.controller.slots = u16(slots)
      _ = check_fit(edit rng, plan, kiln)
    }
  }
}

test "the cone's draws reach each of its rules" {
  var rng = random.new(1), seen = Map<Text, Int>()
  for _ in 0..10_000 {
    var (plan, kiln) = random_cone_firing(edit rng)
    kiln.controller.slots = u16(1 + rng.below(plan.steps.size))
    legs = kiln.set_cone(legs_of(plan)) catch reason {
      seen.increment(if reason is :cone_too_slow(_) { "too slow" } else { "not the peak" })
      continue
    }

    program = check_fit(edit rng, plan, kiln) else continue
    (scale, unit) = (kiln.controller.scale, kiln.controller.ramp_unit)
    if program.differences.any(each => each.cause is :cone_is_lower) { seen.increment("lower") }
    if needs_its_cone(legs, kiln, program) { seen.increment("needs its cone") }
    if program.lowered_cone is none { continue }
    for setting in program.settings {
      if setting.first_step == setting.last_step { continue }
      if setting.cone is not none { seen.increment("shared in {scale} and {unit}") }
      if legs[setting.first_step - 1].follows_a_lowered_cone { seen.increment("shared after") }
    }
  }

  expect seen.size == 9 and seen.filter((_, count) => count < 5).is_empty()
}

// The slowest rate is often within one of a leg's rate.
fn random_slow_firing(edit rng: Rng) -> (Plan, Kiln) {
  var plan = if one_in(edit rng, 2) {
    plans.random_cone_plan(edit rng, 7, one_of(edit rng, [1, 4]))
  } else {
    plans.random_plan(edit rng, 12, one_of(edit rng, [1, 4]))
  }

  if one_in(edit rng, 2) { plans.add_slow_cooling(edit rng, edit plan) }
  legs = legs_of(plan)
  var kiln = random_kiln(edit rng, legs)
  rates = legs.filter_map(leg => leg.rate.map(rate => rounded(rate / kiln.degree())))
  kiln.controller.min_rate = near(edit rng, one_of(edit rng, rates + [1, rng.below(200)]))
  if not one_in(edit rng, 4) { kiln.controller.ramp_unit = :degrees_per_hour }

  // A top rate that's just as slow may lower a cone.
  if one_in(edit rng, 4) {
    kiln.controller.max_rate = near(edit rng, kiln.controller.min_rate)
  }

  (plan, kiln)
}

test "a controller with a slowest rate is set as the model says, with any number of slots" (
  seed: u32,
) {
  var rng = random.new(seed)
  for _ in 0..30 {
    var (plan, kiln) = random_slow_firing(edit rng)
    for slots in 0..=plan.steps.size {
      kiln.controller.slots = u16(slots)
      _ = check_fit(edit rng, plan, kiln)
    }
  }
}

test "the slowest rate's draws reach each of its rules" {
  var rng = random.new(1), seen = Map<Text, Int>()
  for _ in 0..10_000 {
    var (plan, kiln) = random_slow_firing(edit rng)
    kiln.controller.slots = u16(1 + rng.below(plan.steps.size))
    (legs, controller) = (legs_of(plan), kiln.controller)
    has_only_full_speed = controller.min_rate > controller.max_rate > 0
    program = fit(parse(writer.write(plan, 0)), controller) catch Refusal(reason) {
      if reason is :ramp_too_slow(step) and controller.ramp_unit is :degrees_per_hour {
        leg = legs[step - 1]
        if has_only_full_speed {
          seen.increment("only full speed")
          continue
        }

        if leg.is_maximum { seen.increment("slow maximum") }
        if leg.cone is not none and not leg.is_maximum { seen.increment("hotter cone") }
      }

      continue
    }

    if has_only_full_speed and controller.ramp_unit is :minutes { seen.increment("ignored") }
    for difference in program.differences {
      if difference.cause is not :under_min_rate { continue }
      (leg, before) = (legs[difference.step - 1], legs.get(difference.step - 2))
      seen.increment(
        "{if leg.to > leg.from { "heating" } else { "cooling" }} in {controller.scale}"
      )
      if leg.is_timed { seen.increment("timed") }
      if leg.cone is not none { seen.increment("cone") }
      if before?.cone is not none and program.lowered_cone is not none {
        seen.increment("after a cone")
      }
    }

    for setting in program.settings {
      if setting.first_step < setting.last_step
          and setting.ramp == :degrees_per_hour(controller.min_rate) {
        seen.increment(if setting.cone is none { "combined" } else { "combined with a cone" })
      }
    }
  }

  expect seen.size == 13 and seen.filter((_, count) => count < 5).is_empty()
}
