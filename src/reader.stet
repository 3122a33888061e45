// Reads a written schedule, carrying its scale and its temperature from each step to the next.

import ./clause { HoldWords, RampWords, Written }
import ./problem { Span, Unreadable }
import ./schedule { Minutes, Pace, RampMinutes, Schedule }
import ./terms
import ./units { Hundredths, Rate, Scale, Temperature }

const room_temperature = Temperature { hundredths: 2000, scale: :celsius }

// Reads a schedule such as "80C an hour to 600, then four hours to 1000, hold 15". The text may be
// any bytes, and is refused unless all of it is understood.
export fn parse(text: [u8]) -> Schedule fails Unreadable {
  claim if succeeds { result.steps.size > 0 }

  var reader = Reader { schedule: Schedule.starting_at(room_temperature) }
  for part in terms.read(text).split_where(term => term.meaning is :keyword(:separator)) {
    words = clause.read(part)
    if words.ramp is some(ramp) { reader.add_ramp(ramp) }
    if words.hold is some(hold) { reader.add_hold(hold) }
  }

  if reader.schedule.steps.is_empty() {
    fail Span { start: 0, end: text.size }.unreadable(:no_steps)
  }

  reader.schedule
}

type Reader {
  schedule: Schedule,

  // The scale of a number that doesn't name one.
  scale: Scale? = none,
  is_start_written: Bool = false,
}

fn Reader.add_ramp(edit self, ramp: RampWords) {
  @note_scales([ramp.from, ramp.pace, ramp.to])
  if ramp.from is some(from) {
    @begin_at(from)
    if ramp.to is none and ramp.pace is none { return }
  }

  target = ramp.to else fail ramp.span.unreadable(:no_target)
  to = @temperature(target)
  pace = @pace(ramp.pace else fail ramp.span.unreadable(:no_pace))

  // It's more likely a slip for another temperature than a way to write a hold.
  if to.ticks() == @schedule.temperature().ticks() { fail target.span.unreadable(:already_there) }
  @schedule.add_ramp(to, pace)
}

fn Reader.add_hold(edit self, hold: HoldWords) {
  last = @schedule.steps.last() else fail hold.span.unreadable(:hold_before_ramp)
  total = last.hold_minutes + hold_minutes(hold.length)
  minutes = Minutes.of(total) else fail hold.length.span.unreadable(:out_of_range)
  @note_scales([hold.at])
  if hold.at is some(at) { @expect_kiln_at(at) }
  @schedule.set_hold(minutes)
}

// A scale that's named anywhere in a step holds for all of that step, and for later ones. After a
// step that names both there's no telling which is meant, so neither holds.
fn Reader.note_scales(edit self, parts: [Written?]) {
  named = parts.filter_map(part => try (try part).quantity.scale)
  first = named.first() else return
  @scale = if named.all(scale => scale == first) { first } else { none }
}

fn Reader.begin_at(edit self, from: Written) {
  if @is_start_written or not @schedule.steps.is_empty() { return @expect_kiln_at(from) }
  @schedule = Schedule.starting_at(@temperature(from))
  @is_start_written = true
}

fn Reader.expect_kiln_at(self, written: Written) {
  if @temperature(written).ticks() != @schedule.temperature().ticks() {
    fail written.span.unreadable(:not_there)
  }
}

fn Reader.temperature(self, written: Written) -> Temperature {
  if written.quantity.unit is :minutes | :degrees_per(_) {
    fail written.span.unreadable(:out_of_place)
  }

  hundredths =
    Hundredths.of(written.quantity.hundredths) else fail written.span.unreadable(:out_of_range)
  Temperature { hundredths, scale: @scale_of(written) }
}

fn Reader.pace(self, written: Written) -> Pace {
  match written.quantity.unit {
    :minutes => :minutes(
      RampMinutes.of(whole_minutes(written)) else fail written.span.unreadable(:out_of_range)
    )
    :degrees_per(unit) => :rate(@rate(written, unit))
    :whole_number | :decimal_number | :degrees => fail written.span.unreadable(:no_unit)
  }
}

fn Reader.rate(self, written: Written, per: terms.TimeUnit) -> Rate {
  per_hour = written.quantity.hundredths * 60 / per.minutes
  if not 0 < per_hour <= units.max_degrees * 100 { fail written.span.unreadable(:out_of_range) }
  Rate { hundredths_per_hour: per_hour, scale: @scale_of(written) }
}

fn Reader.scale_of(self, written: Written) -> Scale {
  written.quantity.scale else @scale else fail written.span.unreadable(:no_scale)
}

fn hold_minutes(length: Written) -> Int {
  match length.quantity.unit {
    :minutes | :whole_number => whole_minutes(length)
    // Some controllers show two hours as 2.00, so that isn't read as two minutes.
    :decimal_number => fail length.span.unreadable(:no_unit)
    :degrees | :degrees_per(_) => fail length.span.unreadable(:out_of_place)
  }
}

fn whole_minutes(written: Written) -> Int {
  claim if succeeds { result * 100 == written.quantity.hundredths }

  if written.quantity.hundredths % 100 != 0 { fail written.span.unreadable(:part_of_a_minute) }
  written.quantity.hundredths / 100
}
