// Writes random schedules as text, and checks what's made of them, as far as the sheet, against a
// slow, plain model. The model works in floating-point Celsius, and shares no code with the
// library.

import random { Rng }
import /src/controller { Controller, Ramp }
import /src/program { Program, Refusal, fit }
import /src/reader { parse }
import /src/sheet { write_sheet }
import /src/timing { Cause }
import /src/units { Scale }
import ./member
import ./plans { Plan, celsius, celsius_of, degree_of, from_celsius, one_in, one_of, slack, whole }
import ./writer

// A rate is in degrees an hour, and is none at full speed.
data Leg { from: F64, to: F64, rate: F64?, is_maximum: Bool, hold: Int }

// A controller, and the hottest that the firing was written to be.
data Kiln { controller: Controller, peak: F64 }

fn Leg.seconds(self) -> F64 {
  if @rate is some(rate) { (@to - @from).abs() / rate * 3600.0 } else { 0.0 }
}

fn legs_of(plan: Plan) -> List<Leg> {
  plan.steps.map(step => {
    (from, to) = (celsius_of(step.from), celsius_of(step.to))
    rate: F64? = match step.pace {
      :rate(written) => F64(written.hundredths_per_hour) / 100.0 * degree_of(written.scale)
      :minutes(minutes) => (to - from).abs() * 60.0 / F64(minutes)
      :full_speed => none
    }

    Leg { from, to, rate, is_maximum: step.is_maximum, hold: step.hold_minutes }
  })
}

// A half goes up.
fn rounded(number: F64) -> Int { whole((number + 0.5 + slack).floor()) }

fn Kiln.degree(self) -> F64 { degree_of(@controller.scale) }

fn Kiln.degrees(self, temperature: F64) -> Int {
  highest = whole((from_celsius(@peak, @controller.scale) + slack).floor())
  min(rounded(from_celsius(temperature, @controller.scale)), highest)
}

// Returns the lowest of the controller's top rate and the legs' maximum rates.
fn Kiln.rate_limit(self, legs: [Leg]) -> F64 {
  var limit = F64(@controller.max_rate) * @degree()
  for leg in legs {
    if leg.is_maximum and leg.rate is some(rate) { limit = min(limit, rate) }
  }

  limit
}

// Each leg's time is taken up to a whole millisecond.
fn hours_of(legs: [Leg]) -> F64 {
  legs.sum(leg => (leg.seconds() * 1000.0 - 0.001).ceil()) / 3_600_000.0
}

// Returns the minutes that are nearest to the legs' time, and not too fast.
fn Kiln.minutes(self, legs: [Leg]) -> Int {
  degrees = (@degrees(legs[legs.size - 1].to) - @degrees(legs[0].from)).abs()
  fewest = whole((F64(degrees) * @degree() / @rate_limit(legs) * 60.0 - slack).ceil())
  max(max(rounded(hours_of(legs) * 60.0), fewest), 1)
}

// Returns the one ramp for these legs, or none if the controller can't go slowly enough.
fn Kiln.ramp(self, legs: [Leg]) -> Ramp? {
  first_rate = legs[0].rate else return :full_speed
  if @controller.max_rate == 0 { return none }
  if @controller.ramp_unit is :minutes {
    minutes = @minutes(legs)
    return if minutes <= @controller.max_minutes { :minutes(u16(minutes)) } else { none }
  }

  is_steady = legs.all(leg => leg.rate is some(rate) and plans.is_same(rate, first_rate))
  average = (legs[legs.size - 1].to - legs[0].from).abs() / hours_of(legs)
  nearest = rounded((if is_steady { first_rate } else { average }) / @degree())
  fastest = whole((@rate_limit(legs) / @degree() + slack).floor())
  if fastest == 0 { none } else { :degrees_per_hour(u16(nearest.clamp(1, fastest))) }
}

// Each limit either has room to spare, or is within one of what some of the legs need.
fn random_kiln(edit rng: Rng, legs: [Leg]) -> Kiln {
  var peak = legs[0].from
  for leg in legs { peak = max(peak, leg.to) }
  var kiln = Kiln {
    peak,
    controller: Controller {
      scale: one_of(edit rng, Scale.all),
      ramp_unit: if one_in(edit rng, 2) { :degrees_per_hour } else { :minutes },
      slots: u16(if one_in(edit rng, 40) { 0 } else { 1 + rng.below(7) }),
      max_temperature: 9999,
      max_rate: u16(if one_in(edit rng, 20) { 1 + rng.below(100) } else { 100 + rng.below(300) }),
      max_minutes: 59_999,
      similar_percent: u16(rng.below(one_of(edit rng, [150, 150, 1000]))),
    },
  }

  if one_in(edit rng, 4) {
    kiln.controller.max_temperature = near(edit rng, kiln.degrees(peak))
  }

  if one_in(edit rng, 3) {
    times = legs.flat_map(leg => [leg.hold, kiln.minutes([leg])]).sorted()
    first = rng.below(legs.size)
    some_legs = kiln.minutes(legs[first..rng.between(first + 1, legs.size)])
    longest_hold = legs.map(leg => leg.hold).max() else panic("there's a leg")
    needed = one_of(edit rng, [times[times.size - 1], some_legs, longest_hold])
    kiln.controller.max_minutes = near(edit rng, needed)
  }

  if one_in(edit rng, 40) { kiln.controller.max_rate = 0 }
  kiln
}

fn near(edit rng: Rng, limit: Int) -> u16 { u16((limit + rng.between(-1, 1)).clamp(0, 65_535)) }

// Returns the percent by which these legs' rates differ, or none if they can't be one ramp.
fn spread(legs: [Leg]) -> F64? {
  if legs[..legs.size - 1].any(leg => leg.hold > 0) { return none }
  if legs.any(leg => leg.to > leg.from) and legs.any(leg => leg.to < leg.from) { return none }
  rates = legs.filter_map(leg => leg.rate)
  if rates.is_empty() { return 0.0 }
  if rates.size < legs.size { return none }
  (
    (try rates.max_by(rate => rate)) / (try rates.min_by(rate => rate)) * 100.0 - 100.0 - slack
  ).ceil()
}

// Every way to cut the legs up into similar ramps that can be keyed in.
data Divisions {
  // The spread of legs[first..end] by (first, end), if they can be one ramp.
  spreads: Map<(Int, Int), F64>,

  // The least that the widest spread can be by (first, slots), if legs[first..] can fill just that
  // many slots.
  narrowest: Map<(Int, Int), F64>,
}

fn Divisions.of(legs: [Leg], kiln: Kiln) -> Divisions {
  var spreads = Map<(Int, Int), F64>(), narrowest = Map<(Int, Int), F64>()
  narrowest[(legs.size, 0)] = 0.0
  for first in reverse 0..legs.size {
    for end in first + 1..=legs.size {
      own = spread(legs[first..end]) else continue
      if own > F64(kiln.controller.similar_percent) { continue }
      if kiln.ramp(legs[first..end]) is none { continue }
      spreads[(first, end)] = own
      for slots in 0..=legs.size - end {
        widest = max(own, narrowest.get((end, slots)) else continue)
        narrowest[(first, slots + 1)] = min(widest, narrowest.get((first, slots + 1)) else widest)
      }
    }
  }

  Divisions { spreads, narrowest }
}

// Returns the fewest slots that legs[first..] can have, with no wider a spread in any.
fn Divisions.fewest_slots(self, first: Int, widest: F64 = F64.infinity()) -> Int? {
  @narrowest
    .filter_map((key, least) => if key.0 == first and least <= widest { key.1 } else { none })
    .min()
}

// Returns the first leg of each slot, as NOTES.md chooses them.
fn first_legs(legs: [Leg], kiln: Kiln, divisions: Divisions) -> List<Int> {
  slots = min(legs.size, Int(kiln.controller.slots))
  widest = divisions.narrowest
      .filter_map((key, least) => if key.0 == 0 and key.1 <= slots { least } else { none })
      .min_by(least => least)
    else panic("the legs fit")

  // They begin in the fewest slots at that spread, with the earlier slots as full as they can be.
  var firsts = List<Int>(), first = 0
  while first < legs.size {
    firsts.push(first)
    left = (divisions.fewest_slots(first, widest) else panic("the rest fit")) - 1
    var end = legs.size
    while not (divisions.spreads.get((first, end)) is some(own) and own <= widest)
        or divisions.fewest_slots(end, widest) != left {
      end -= 1
    }

    first = end
  }

  // Each spare slot parts the most unlike neighbors, or the earlier in a tie.
  while firsts.size < slots {
    var parted = 0, most = -1.0
    for at in 1..legs.size {
      if not firsts.has(at) and spread(legs[at - 1..at + 1]) is some(own) and own > most {
        (parted, most) = (at, own)
      }
    }

    firsts.push(parted)
  }

  firsts.sorted()
}

fn check_combining(legs: [Leg], kiln: Kiln, program: Program) {
  controller = kiln.controller
  divisions = Divisions.of(legs, kiln)
  expect program.settings.size == min(legs.size, controller.slots)
  for setting in program.settings {
    own = spread(legs[setting.first_step - 1..setting.last_step])
      else panic("these can't be one ramp")
    expect own <= F64(controller.similar_percent)
    expect divisions.narrowest.all(
      (key, widest) => key.0 > 0 or key.1 > controller.slots or widest >= own
    )
  }

  expect program.settings.map(setting => setting.first_step - 1)
    == first_legs(legs, kiln, divisions)
}

// Fires the settings as a controller would.
fn check_firing(legs: [Leg], kiln: Kiln, program: Program) {
  (scale, degree, peak) = (kiln.controller.scale, kiln.degree(), kiln.peak)
  var degrees = kiln.degrees(legs[0].from), total = 0.0, next_step = 1, reported = List<Int>()
  expect program.scale == scale
  for setting in program.settings {
    expect setting.first_step == next_step
    next_step = setting.last_step + 1
    own = legs[setting.first_step - 1..setting.last_step]
    (first, last) = (own[0], own[own.size - 1])
    expect (setting.from, setting.to) == (degrees, kiln.degrees(last.to))
    to = celsius(F64(setting.to), scale)
    expect to <= peak + slack and setting.hold_minutes == last.hold
    expect (to - last.to).abs() <= degree * (if to + degree > peak { 1.0 } else { 0.5 }) + slack

    distance = F64((setting.to - degrees).abs()) * degree
    hours = match setting.ramp {
      :degrees_per_hour(rate) => distance / (F64(rate) * degree)
      :minutes(minutes) => F64(minutes) / 60.0
      :full_speed => 0.0
    }

    expect setting.ramp == kiln.ramp(own)
    expect distance <= kiln.rate_limit(own) * hours + slack or setting.ramp is :full_speed
    for at, leg in own {
      seconds = hours * 3600.0 * (leg.to - leg.from) / (last.to - first.from)
      if program.differences.first_where(each => each.step == setting.first_step + at)
          is some(found) {
        reported.push(found.step)
        expect found.cause == cause(own, kiln)
        expect found.set_seconds != found.written_seconds
        expect (F64(found.written_seconds) - leg.seconds()).abs() <= 0.5 + slack
        expect (F64(found.set_seconds) - seconds).abs() <= 0.5 + slack
      } else {
        expect (seconds - leg.seconds()).abs() < 1.0
      }
    }

    degrees = setting.to
    total += hours * 3600.0 + F64(setting.hold_minutes * 60)
  }

  expect next_step == legs.size + 1 and reported == program.differences.map(each => Int(each.step))

  // Each step may lose a millisecond.
  leeway = 0.5 + 0.001 * F64(legs.size)
  expect (F64(program.set_seconds) - total).abs() <= leeway
  expect (F64(program.written_seconds) - legs.sum(leg => leg.seconds() + F64(leg.hold * 60))).abs()
    <= leeway
}

fn cause(legs: [Leg], kiln: Kiln) -> Cause {
  [leg] = legs else return :combined
  top_rate = F64(kiln.controller.max_rate) * kiln.degree()
  if leg.rate is some(rate) and rate > top_rate + slack { :over_max_rate } else { :rounded }
}

// Returns none if there's any way for the legs to fit.
fn refusal(legs: [Leg], kiln: Kiln) -> Refusal? {
  controller = kiln.controller
  for at, leg in legs {
    if not 0 <= kiln.degrees(leg.to) <= controller.max_temperature {
      return :temperature_out_of_range(at + 1)
    }

    if leg.hold > controller.max_minutes { return :hold_too_long(at + 1) }
  }

  if legs.find_where(leg => kiln.ramp([leg]) is none) is some(at) { return :ramp_too_slow(at + 1) }
  fewest = Divisions.of(legs, kiln).fewest_slots(0) else panic("each leg can have a slot")
  if fewest > controller.slots { :too_few_slots(fewest) } else { none }
}

// Returns the program, or none if the plan was rightly refused.
fn check_fit(edit rng: Rng, plan: Plan, kiln: Kiln) -> Program? {
  legs = legs_of(plan)
  program = fit(parse(writer.write(plan, rng.next())), kiln.controller) catch Refusal(reason) {
    expect reason == refusal(legs, kiln)
    return none
  }

  expect refusal(legs, kiln) is none
  check_combining(legs, kiln, program)
  check_firing(legs, kiln, program)
  expect member.read_sheet(write_sheet(program)) == program
  program
}

test "a written schedule is fitted as the model says, or can't be" (seed: u32) {
  var rng = random.new(seed)
  for _ in 0..60 {
    plan = plans.random_plan(edit rng)
    kiln = random_kiln(edit rng, legs_of(plan))
    _ = check_fit(edit rng, plan, kiln)
  }
}

const most_steps = 30
const most_slots = 20

fn random_long_firing(edit rng: Rng) -> (Plan, Kiln) {
  run_size = one_of(edit rng, [1, 1, 2, 4, most_steps])
  plan = plans.random_plan(edit rng, most_steps, run_size)
  (plan, random_kiln(edit rng, legs_of(plan)))
}

test "so is one of up to 30 steps, with any number of slots up to 20" (seed: u32) {
  var rng = random.new(seed)
  for _ in 0..10 {
    var (plan, kiln) = random_long_firing(edit rng)
    for slots in 0..=most_slots {
      kiln.controller.slots = u16(slots)
      _ = check_fit(edit rng, plan, kiln)
    }
  }
}

// Otherwise the model could agree with the library only because it was never asked.
test "the draws reach every refusal, every cause, and a fit that's right at each limit" {
  var rng = random.new(1), seen = Map<Text, Int>()
  for _ in 0..3000 {
    plan = plans.random_plan(edit rng)
    controller = random_kiln(edit rng, legs_of(plan)).controller
    program = fit(parse(writer.write(plan, 0)), controller) catch Refusal(reason) {
      seen.increment(match reason {
        :temperature_out_of_range(_) => "temperature"
        :hold_too_long(_) => "long hold"
        :ramp_too_slow(_) => "slow ramp in {controller.ramp_unit}"
        :too_few_slots(_) => "slots"
        :cone_too_slow(_) => "slow cone"
        :cone_not_the_peak(_) => "low cone"
      })

      continue
    }

    for difference in program.differences { seen.increment(difference.cause.name) }
    for setting in program.settings {
      if setting.to == controller.max_temperature { seen.increment("top temperature") }
      if setting.hold_minutes == controller.max_minutes > 0 { seen.increment("longest hold") }
      if setting.ramp == :minutes(controller.max_minutes) { seen.increment("longest ramp") }
    }
  }

  expect seen.size == 11 and seen.all((_, count) => count >= 10)
}

test "the long draws are combined and refused with each number of slots, and have every size" {
  var rng = random.new(1), seen = Map<Text, Int>()
  for _ in 0..1000 {
    var (plan, kiln) = random_long_firing(edit rng)
    schedule = parse(writer.write(plan, 0))
    for slots in 1..=min(most_slots, plan.steps.size - 1) {
      kiln.controller.slots = u16(slots)
      program = fit(schedule, kiln.controller) catch Refusal(reason) {
        if reason == :too_few_slots(slots + 1) { seen.increment("{slots} slots are one too few") }
        continue
      }

      seen.increment("{slots} slots of {kiln.controller.ramp_unit}")
      seen.increment("{plan.steps.size} steps")
      if program.settings.any(each => each.last_step - each.first_step >= 20) {
        seen.increment("a long run")
      }
    }
  }

  expect seen.size == 3 * most_slots + (most_steps - 1) + 1
  expect seen.filter((_, count) => count < 3).is_empty()
}
