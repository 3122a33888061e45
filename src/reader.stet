// Reads a written schedule, carrying its scale and its temperature from each step to the next.

import ./clause { HoldWords, RampWords, Written }
import ./cone { Cone }
import ./problem { Span, Unreadable }
import ./schedule { Minutes, Pace, RampMinutes, Schedule, Step }
import ./terms { Bound, Quantity, TimeUnit }
import ./units { Hundredths, Rate, Scale, Temperature }

const room_temperature = Temperature { hundredths: 2000, scale: :celsius }

// The most minutes that a hold can have without a unit. Every cone's temperature is above this.
const max_plain_hold = 499

// Reads a schedule such as "80C an hour to 600, then four hours to 1000, hold 15". The text may be
// any bytes, and is refused unless all of it is understood.
export fn parse(text: [u8]) -> Schedule fails Unreadable {
  claim never panics
  claim if succeeds { result.steps.size > 0 }

  var reader = Reader { schedule: Schedule.starting_at(room_temperature) }
  for part in terms.read(text).split_where(term => term.meaning is :keyword(:separator)) {
    words = clause.read(part)
    if words.ramp is some(ramp) { reader.follow_ramp(ramp) }
    if words.hold is some(hold) { reader.add_hold(hold) }
  }

  if reader.schedule.steps.is_empty() {
    fail Span { start: 0, end: text.size }.unreadable(:no_steps)
  }

  reader.schedule
}

type Reader {
  schedule: Schedule,

  // The scale of a number that doesn't name one.
  scale: Scale? = none,

  // The unit of the last ramp's rate, if it was written as one.
  rate_unit: TimeUnit? = none,
  is_start_written: Bool = false,
  is_off: Bool = false,
}

// A ramp's words may end the firing, or only say where it starts, and then they add no step.
fn Reader.follow_ramp(edit self, ramp: RampWords) {
  if ends_the_firing(ramp) {
    @is_off = true
    return
  }

  if @is_off { fail ramp.span.unreadable(:after_the_end) }
  if ramp.says_off { fail ramp.span.unreadable(:out_of_place) }
  @note_scales([ramp.from, ramp.pace, ramp.to])
  if ramp.from is some(from) { @begin_at(from) }
  if not is_only_a_start(ramp) { @add_step(ramp) }
}

// A start by itself isn't a step, even as "ramp from 20C".
fn is_only_a_start(ramp: RampWords) -> Bool {
  from = ramp.from else return false
  ramp == (RampWords { span: ramp.span, from, implies_a_pace: ramp.implies_a_pace })
}

fn Reader.add_step(edit self, ramp: RampWords) {
  target = ramp.to else fail ramp.span.unreadable(:no_target)
  (to, pace) = if target.cone() is some(cone) {
    @ramp_to_cone(cone, ramp, target)
  } else {
    @ramp_to_temperature(ramp, target)
  }

  if ramp.bound is some(bound) and not marks_a_maximum_rate(bound, pace) {
    fail ramp.span.unreadable(:not_a_maximum)
  }

  @schedule.add_ramp(to, pace, ramp.bound is not none, target.cone())
  @note_rate_unit(ramp, pace)
}

fn Reader.ramp_to_temperature(self, ramp: RampWords, target: Written) -> (Temperature, Pace) {
  if may_be_a_cone(target.quantity, ramp) { fail target.span.unreadable(:may_be_a_cone) }
  to = @temperature(target)
  @expect_reachable(to, ramp, target)
  (to, @pace(ramp, target))
}

// A cone's temperature depends on its rate, so here the pace is read first.
fn Reader.ramp_to_cone(self, cone: Cone, ramp: RampWords, target: Written) -> (Temperature, Pace) {
  if @schedule.cone_at is not none { fail target.span.unreadable(:second_cone) }
  written = ramp.pace else fail ramp.span.unreadable(:cone_needs_a_rate)
  :rate(rate) = @pace(ramp, target) else fail written.span.unreadable(:cone_needs_a_rate)
  to = cone.temperature(rate.ticks_per_hour())
    else fail written.span.unreadable(:too_slow_for_the_cone)
  @expect_reachable(to, ramp, target)
  (to, :rate(rate))
}

// Refuses a temperature that this ramp can't go to from where the kiln is.
fn Reader.expect_reachable(self, to: Temperature, ramp: RampWords, target: Written) {
  if not @schedule.keeps_cone_the_peak(to, target.cone()) {
    fail target.span.unreadable(:cone_not_the_peak)
  }

  now = @schedule.temperature().ticks()

  // It's more likely a slip for another temperature than a way to write a hold.
  if to.ticks() == now { fail target.span.unreadable(:already_there) }
  if ramp.says_heat and to.ticks() < now { fail ramp.span.unreadable(:not_heating) }
  if ramp.says_cool and to.ticks() > now { fail ramp.span.unreadable(:not_cooling) }
}

// A rate's unit carries forward until a ramp has another, or has no rate.
fn Reader.note_rate_unit(edit self, ramp: RampWords, pace: Pace) {
  if ramp.pace?.quantity.unit is some(:degrees_per(unit)) { @rate_unit = unit }
  if pace is not :rate(_) { @rate_unit = none }
}

// Potters' cones run from 022 to 01, and then from 1 to 14. But "cool to 10" means a cold studio.
fn may_be_a_cone(target: Quantity, ramp: RampWords) -> Bool {
  number = target.hundredths / 100
  target.unit is :whole_number
    and if target.has_leading_zero {
      1 <= number <= 22
    } else {
      1 <= number <= 14 and not ramp.says_cool
    }
}

// The other bounds ask for a step never to be slower, which no controller can promise.
table marks_a_maximum_rate(bound: Bound, pace: Pace) -> Bool {
  :at_most or :no_faster  | :rate(_)    => true
  :at_least or :no_faster | :minutes(_) => true
  _                       | _           => false
}

// "Off" and "cool naturally" need no setting, since that's what a kiln does after its last one.
fn ends_the_firing(ramp: RampWords) -> Bool {
  (ramp.says_off or ramp.says_cool)
    and not ramp.says_heat
    and not needs_a_pace(ramp)
    and ramp.from is none
    and ramp.to is none
    and ramp.pace is none
    and ramp.bound is none
}

// To fire down is to cool with the elements on, and "drop the rate to 60" may not mean cooling at
// all. So neither is left to the kiln unless the step says so.
fn needs_a_pace(ramp: RampWords) -> Bool {
  ramp.says_slowly or ramp.implies_a_pace and not ramp.says_full_speed
}

fn Reader.add_hold(edit self, hold: HoldWords) {
  if @is_off { fail hold.span.unreadable(:after_the_end) }
  last = @schedule.steps.last() else fail hold.span.unreadable(:hold_before_ramp)
  if may_have_no_length(hold, last) { fail hold.length.span.unreadable(:no_unit) }
  total = last.hold_minutes + hold_minutes(hold.length)
  minutes = Minutes.of(total) else fail hold.length.span.unreadable(:out_of_range)
  if hold.at is some(at) {
    if at.cone() is some(cone) { @expect_cone(cone, at, last) } else { @expect_kiln_at(at) }

    // A hold is part of its ramp's step, which has now been given in both scales.
    if at.quantity.scale is some(named) and @scale != named { @scale = none }
  }

  @schedule.set_hold(minutes)
}

// A scale that's named anywhere in a step holds for all of that step, and for later ones. After a
// step that names both there's no telling which is meant, so neither holds.
fn Reader.note_scales(edit self, parts: [Written?]) {
  named = parts.filter_map(part => try (try part).quantity.scale)
  first = named.first() else return
  @scale = if named.all(scale => scale == first) { first } else { none }
}

fn Reader.begin_at(edit self, from: Written) {
  if @is_start_written or not @schedule.steps.is_empty() { return @expect_kiln_at(from) }
  @schedule = Schedule.starting_at(@temperature(from))
  @is_start_written = true
}

fn Reader.expect_kiln_at(self, written: Written) {
  expected = @temperature(written)

  // Not even the chart's own temperature will do, since a controller may change it.
  if @schedule.steps.last()?.cone is not none {
    fail written.span.unreadable(:cone_and_temperature)
  }

  if expected.ticks() != @schedule.temperature().ticks() {
    fail written.span.unreadable(:not_there)
  }
}

fn Reader.expect_cone(self, cone: Cone, written: Written, last: Step) {
  at = @schedule.cone_at else fail written.span.unreadable(:cone_and_temperature)
  if @schedule.steps[at].cone != cone { fail written.span.unreadable(:second_cone) }
  if last.cone is none { fail written.span.unreadable(:not_there) }
}

fn Reader.temperature(self, written: Written) -> Temperature {
  if written.quantity.unit is :minutes | :degrees_per(_) | :cone(_) {
    fail written.span.unreadable(:out_of_place)
  }

  hundredths =
    Hundredths.of(written.quantity.hundredths) else fail written.span.unreadable(:out_of_range)
  Temperature { hundredths, scale: @scale_of(written) }
}

fn Reader.pace(self, ramp: RampWords, target: Written) -> Pace {
  written = ramp.pace else {
    // A kiln can be left to cool, but full power cracks pots, so it has to be asked for.
    if (ramp.says_full_speed or ramp.says_cool) and not needs_a_pace(ramp) { return :full_speed }
    fail ramp.span.unreadable(:no_pace)
  }

  if ramp.says_full_speed { fail written.span.unreadable(:two_paces) }

  // "In 2" has left out its hours, and "over 100 an hour" is a minimum rate.
  if ramp.says_taking and written.quantity.unit is not :minutes {
    fail written.span.unreadable(:not_a_time)
  }

  // "At 18:00" and "at 4 hours" say when, and not for how long.
  if ramp.says_at and written.quantity.unit is :minutes {
    fail written.span.unreadable(:out_of_place)
  }

  match written.quantity.unit {
    :minutes => :minutes(
      RampMinutes.of(whole_minutes(written)) else fail written.span.unreadable(:out_of_range)
    )
    :degrees_per(unit) => :rate(@rate(written, unit))
    :whole_number | :decimal_number | :degrees => :rate(@carried_rate(ramp, written, target))
    :cone(_) => fail written.span.unreadable(:out_of_place)
  }
}

// Reads the 150 of "80C an hour to 600, 150 to 1000".
fn Reader.carried_rate(self, ramp: RampWords, number: Written, target: Written) -> Rate {
  if may_be_thousands(target, number) {
    fail Span { start: target.span.start, end: number.span.end }.unreadable(:bad_number)
  }

  // "600C to 1000C" says where the step begins, and "drop 50 degrees" how far it goes.
  if number.quantity.unit is :degrees { fail number.span.unreadable(:no_unit) }
  unit = @rate_unit else fail number.span.unreadable(:no_unit)
  if not is_placed_as_a_rate(ramp, number, target) or @may_be_degrees(ramp, number, target) {
    fail number.span.unreadable(:no_unit)
  }

  @rate(number, unit)
}

// Whether two numbers may be one that has a space for its thousands, as in "cool to 1 050".
fn may_be_thousands(first: Written, second: Written) -> Bool {
  // A no-break space takes two bytes.
  first.span.end - first.span.start == 1 and 1 <= second.span.start - first.span.end <= 2
}

// A bare number has to lead its step, as in "150 to 1000", or have a word that makes it a rate. Any
// other may be a label or an aside, as in "2) cool to 900" or "up to 1000C (1832F)".
fn is_placed_as_a_rate(ramp: RampWords, number: Written, target: Written) -> Bool {
  ramp.says_at
    or ramp.bound is some(:no_faster)
    or number.span.start < target.span.start and number.depth == target.depth
}

// Whether a bare number may say where its step begins or how far it goes, and not how fast.
fn Reader.may_be_degrees(self, ramp: RampWords, number: Written, target: Written) -> Bool {
  from = @schedule.temperature()
  readings = @readings(number)

  // "600 to 1000"
  if readings.any(degrees => is_about(degrees.ticks(), from.ticks())) { return true }

  is_like_a_range = number.span.start < target.span.start and ramp.bound is none
  if target.cone() is some(cone) {
    is_like_a_climb = is_like_a_range and ramp.says_heat and not ramp.says_at
    return is_like_a_climb and readings.any(degrees => may_be_the_way_to(cone, from, degrees))
  }

  is_like_a_distance = ramp.says_heat or ramp.says_cool
  for to in @readings(target) {
    distance = (to.ticks() - from.ticks()).abs()
    for degrees in readings {
      // "Slow cool 1000 to 800" may begin once a hotter kiln has cooled to 1000 by itself.
      if is_like_a_range and to.ticks() < degrees.ticks() < from.ticks() { return true }

      // "Drop 50 to 550"
      if is_like_a_distance and is_about(as_distance(degrees), distance) { return true }
    }
  }

  false
}

// "Up 120 to cone 6" has no rate if it's a distance, so it may be to anywhere in the cone's row.
fn may_be_the_way_to(cone: Cone, from: Temperature, degrees: Temperature) -> Bool {
  (distance, degree) = (as_distance(degrees), Scale.celsius.ticks_per_degree())
  shortest = cone.coolest() * degree - from.ticks()
  longest = cone.hottest() * degree - from.ticks()
  is_about(distance, min(max(distance, shortest), longest))
}

// Returns the ticks in this many degrees, with no offset.
fn as_distance(degrees: Temperature) -> Int {
  degrees.hundredths * degrees.scale.ticks_per_hundredth
}

// The 600 of "600 to 1800F" may be in its own step's scale, or still in that of the step before.
fn Reader.readings(self, written: Written) -> [Temperature; 2] {
  own = @temperature(written)
  [own, Temperature { ..own, scale: written.quantity.scale else @last_scale() }]
}

// A cone names no scale, so its step was written in its rate's, and not in the chart's.
fn Reader.last_scale(self) -> Scale {
  last = @schedule.steps.last() else return @schedule.start.scale
  last.cone_rate()?.scale else last.to.scale
}

// People round, most of all between scales, so this allows a Celsius degree or one percent.
fn is_about(ticks: Int, exact: Int) -> Bool {
  (ticks - exact).abs() <= max(Scale.celsius.ticks_per_degree(), exact / 100)
}

fn Reader.rate(self, written: Written, per: TimeUnit) -> Rate {
  per_hour = written.quantity.hundredths * 60 / per.minutes
  if not 0 < per_hour <= units.max_degrees * 100 { fail written.span.unreadable(:out_of_range) }
  Rate { hundredths_per_hour: per_hour, scale: @scale_of(written) }
}

fn Reader.scale_of(self, written: Written) -> Scale {
  written.quantity.scale else @scale else fail written.span.unreadable(:no_scale)
}

// "To 1222, soak 1220" and "to 90, soak 90" may say where the hold is, and not how long.
fn may_have_no_length(hold: HoldWords, last: Step) -> Bool {
  number = hold.length.quantity
  if number.unit is not :whole_number { return false }
  number.hundredths > 100 * max_plain_hold
    or number.hundredths == last.to.hundredths and hold.at is none and not hold.says_lasting
}

fn hold_minutes(length: Written) -> Int {
  match length.quantity.unit {
    :minutes | :whole_number => whole_minutes(length)
    // Some controllers show two hours as 2.00, so that isn't read as two minutes.
    :decimal_number => fail length.span.unreadable(:no_unit)
    :degrees | :degrees_per(_) | :cone(_) => fail length.span.unreadable(:out_of_place)
  }
}

fn whole_minutes(written: Written) -> Int {
  claim if succeeds { result * 100 == written.quantity.hundredths }

  if written.quantity.hundredths % 100 != 0 { fail written.span.unreadable(:part_of_a_minute) }
  written.quantity.hundredths / 100
}
