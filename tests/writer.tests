// Puts a plan into words, drawing each choice that README.md and NOTES.md give its author.

import random { Rng }
import /src/schedule { Step }
import /src/units { Rate, Scale, Temperature }
import ./chart
import ./plans { Plan, celsius, celsius_of, degree_of, is_same, one_in, room_temperature }

type Per = hour | minute

// Things that potters write, which the library doesn't promise to read.
pub type Habit =
  | gives_both_scales
  | speaks_hundreds
  | numbers_steps_anywhere
  | gives_a_range_for_a_pace
  | gives_a_distance_for_a_pace
  | gives_a_time_twice
  | leaves_out_a_space
  | gives_a_cone_as_a_bare_number
  | gives_a_hold_no_length
  | says_when_for_a_pace
  | gives_a_slow_cool_no_pace
  | crowds_a_list
  | gives_any_degrees_for_a_rate
  | only_mentions_a_pace
  | gives_a_cone_its_temperature
  | gives_a_hold_any_temperature

// The scale and the rate's unit are those that a reader can carry forward by now.
type Writer {
  rng: Rng,
  habit: Habit?,
  scale: Scale? = none,
  per: Per? = none,

  // The scale that the last step was written in, which for a cone is its rate's.
  last_scale: Scale,
}

pub fn write(plan: Plan, seed: u64, habit: Habit? = none) -> Text {
  var writer = Writer { rng: random.new(seed), habit, last_scale: plan.start.scale }
  writer.plan(plan)
}

fn Writer.one_in(edit self, count: Int) -> Bool { one_in(edit @rng, count) }

// A habit shows at most once in a text, so that one refusal can't hide a misreading elsewhere.
fn Writer.shows(edit self, habit: Habit) -> Bool {
  if @habit != habit or not @one_in(3) { return false }
  @habit = none
  true
}

// Draws one of the wordings that are between the bars.
fn Writer.say(edit self, wordings: Str) -> Text {
  choices = wordings.split('|').list()
  choices[@rng.below(choices.size)]
}

fn Writer.plan(edit self, plan: Plan) -> Text {
  var lines = List<Text>(), is_start_owed = plan.start != room_temperature
  if @one_in(if is_start_owed { 2 } else { 10 }) {
    from = @say("from|start at|start from|starting at|starting from")
    lines.push("{from} {@temperature(plan.start, true)}")
    (@scale, is_start_owed) = (plan.start.scale, false)
  }

  for at, step in plan.steps {
    follows_a_cone = plan.steps.get(at - 1)?.cone is not none
    says_from = at == 0 and is_start_owed or @one_in(8) and not follows_a_cone
    ramp = @ramp(step, says_from)
    @last_scale = scale_of(step)
    label = if @shows(:numbers_steps_anywhere) {
      @say("{at + 1}) |{at + 1})|({at + 1}) ")
    } else {
      ""
    }

    lines.push(label + ramp + @holds(step))
  }

  if @one_in(2) {
    lines.push(@say("off|switch off|turn off|end|cool naturally|cool to room temperature"))
  }

  // One line by itself can't be told from a decimal.
  if lines.size > 1 and @shows(:crowds_a_list) { return @crowded_list(lines) }

  var text = ""
  is_list = @one_in(4)
  for at, line in lines {
    if not is_list and continues_a_list(text, line) { text.add("then ") }
    text.add(
      if is_list {
        @say("{at + 1}. |{at + 1}) |- |* |• ") + line + @say("\n|\r\n|.\n")
      } else if @shows(:leaves_out_a_space) {
        line + @say(",|.|;|...")
      } else {
        line + @say(", |. |; |\n| then |, then | and then ")
      }
    )
  }

  if @one_in(8) { text.upper_ascii() } else { text }
}

// Whether a line's decimal would be taken for a list number if it came next.
fn continues_a_list(text: Str, line: Str) -> Bool {
  last = text.lines().filter_map(number_before_stop).last() else return false
  text.ends_with("\n") and last > 0 and number_before_stop(line) == last + 1
}

fn number_before_stop(line: Str) -> Int? { line.cut('.').0.parse_digits(10) }

// A numbered list, which may begin at any number and leave out the space after any of them.
fn Writer.crowded_list(edit self, lines: [Text]) -> Text {
  var text = ""
  first = @rng.between(1, 12)
  for at, line in lines {
    space = if line[0].is_digit() or @one_in(20) { @say("|| ") } else { " " }
    text.add("{@say("|| |\t")}{first + at}.{space}{line}{@say("\n|\r\n|\r|\n\n")}")
  }

  text
}

fn scale_of(step: Step) -> Scale {
  if step.cone is not none and step.pace is :rate(rate) { rate.scale } else { step.to.scale }
}

fn Writer.ramp(edit self, step: Step, says_from: Bool) -> Text {
  // Either every part names its scale, or they all have the same one and it's known.
  scale = scale_of(step)
  is_mixed =
    says_from and step.from.scale != scale or step.pace is :rate(rate) and rate.scale != scale
  from_names = says_from and (is_mixed or @one_in(2))
  is_left_to_the_rate = step.cone is not none and @scale != scale and not from_names
  rate_names = step.pace is :rate(_) and (is_mixed or is_left_to_the_rate or @one_in(3))
  is_like_a_cone = step.to.hundredths % 100 == 0 and 100 <= step.to.hundredths <= 1400
  to_names = is_mixed
    or is_like_a_cone
    or @scale != scale and not from_names and not rate_names
    or @one_in(4)
  @scale = if is_mixed { none } else { scale }

  from = if says_from { "from {@temperature(step.from, from_names)} " } else { "" }
  is_cooling = celsius_of(step.to) < celsius_of(step.from)
  is_a_bare_cone =
    not is_cooling and celsius_of(step.to) > 580.0 and @shows(:gives_a_cone_as_a_bare_number)
  target = if is_a_bare_cone { @bare_cone_number() } else { @place(step, to_names) }
  span = "{from}{@say("to |to |to reach |to get to |-> |→")}{target}"
  verb = @say(if is_cooling { "||cool |down |drop |cooling " } else { "|||heat |up |climb |ramp " })

  if @degrees_for_a_pace(step, verb, is_cooling) is some(degrees) {
    // There's no rate now to name a change of scale.
    return "{degrees} {from}to {@place(step, to_names or scale != @last_scale)}"
  }

  if @shows(:says_when_for_a_pace) {
    when = "{@say("at|@")} {@time(@rng.below(24 * 60))}"
    return @say("{when} {verb}{span}|{verb}{span} {when}")
  }

  if is_cooling and step.pace is not :full_speed and @shows(:gives_a_slow_cool_no_pace) {
    slow = @say("fire down|fire it down|down-fire|ramp down|ramp it down|slow cool|cool slowly")
    return @say("{slow} {span}|{slow}")
  }

  if step.pace is not :full_speed and @shows(:only_mentions_a_pace) {
    return @mention_a_pace(@say("{verb}{span}|{verb}{span}|drop|cool|{verb}to room temperature"))
  }

  per = @per.take()
  match step.pace {
    :full_speed => {
      if is_cooling and @one_in(2) { return "{@say("cool|crash cool|cool freely|down")} {span}" }
      full = @say("full speed|full power|full|AFAP|as fast as possible")
      verb + @say("{full} {span}|{span} at {full}")
    }
    :minutes(minutes) => {
      var time = @time(minutes)
      if step.is_maximum {
        time = @say(
          "at least {time}|minimum {time}|no less than {time}|{time} or more|no faster than {time}"
        )
      }

      verb + @say("{time} {span}|{span} in {time}|{span} over {time}")
    }
    :rate(rate) => {
      var pace = @rate(step, rate, rate_names, to_names, per)
      if step.is_maximum {
        pace = @say(
          "max {pace}|{pace} (maximum)|at most {pace}|no more than {pace}|{pace} or less|no faster than {pace}|{pace} or slower"
        )
      }

      verb + @say("{pace} {span}|at {pace} {span}|{span} at {pace}|{span} @ {pace}")
    }
  }
}

// Puts a word for a pace between any two of a step's words, or at either end.
fn Writer.mention_a_pace(edit self, step: Str) -> Text {
  var words = step.words().map(word => copy word)
  words.insert(@rng.between(0, words.size), @say("|the ") + @say("rate|speed|ramp"))
  words.join(" ")
}

// Potters' cones run from 022, at about 580C, up through 01 and 1 to 14.
fn Writer.bare_cone_number(edit self) -> Text {
  if @one_in(2) { "0{@rng.between(1, 22)}" } else { @whole_number(@rng.between(1, 14)) }
}

// Writes where a step goes to and holds.
fn Writer.place(edit self, step: Step, names_scale: Bool) -> Text {
  cone = step.cone else return @temperature(step.to, names_scale)
  named = @say("cone |cone |Cone|^|Δ") + plans.number_of(cone)
  if not @shows(:gives_a_cone_its_temperature) { return named }
  degrees = @temperature(rounded_in(step.to, scale_of(step)), @one_in(2))
  @say("{named} ({degrees})|{named} at {degrees}|{degrees} ({named})|{degrees} {named}")
}

fn Writer.degrees_for_a_pace(edit self, step: Step, verb: Str, is_cooling: Bool) -> Text? {
  if @shows(:gives_a_range_for_a_pace) { return "{verb}{@start_of(step)}" }
  if not @shows(:gives_a_distance_for_a_pace) { return none }
  "{if is_cooling { "drop" } else { "climb" }} {@distance_of(step)}"
}

// A kiln may be left to cool part of the way before its step begins.
fn Writer.start_of(edit self, step: Step) -> Text {
  (from, to) = (celsius_of(step.from), celsius_of(step.to))
  start = if to + 2.0 < from and @one_in(2) { (from + to) / 2.0 } else { from }
  scale: Scale = if start < 0.0 { :fahrenheit } else { plans.one_of(edit @rng, Scale.all) }
  names_scale = scale != @last_scale or @one_in(2)
  @temperature(whole_degrees(plans.from_celsius(start, scale), scale), names_scale)
}

fn Writer.distance_of(edit self, step: Step) -> Text {
  scale = plans.one_of(edit @rng, Scale.all)
  distance = (celsius_of(step.to) - celsius_of(step.from)) / degree_of(scale)
  names_scale = scale != @last_scale or @one_in(2)
  @temperature(whole_degrees(distance, scale), names_scale)
}

fn Writer.rate(
  edit self,
  step: Step,
  rate: Rate,
  names_scale: Bool,
  to_names: Bool,
  carried: Per?,
) -> Text {
  per: Per = if rate.hundredths_per_hour % 60 == 0 and @one_in(2) { :minute } else { :hour }
  @per = per
  if @shows(:gives_any_degrees_for_a_rate) { return @any_degrees(rate.scale) }
  hundredths = rate.hundredths_per_hour / if per is :minute { 60 } else { 1 }

  // A number that names no scale might be taken to be in that of the step before.
  rate_scales = [rate.scale, @last_scale]
  ends = [step.to, if to_names { step.to } else { Temperature { ..step.to, scale: @last_scale } }]
  is_clear = not rate_scales.any(
    scale => ends.any(to => looks_like_degrees(hundredths, scale, step.from, to))
      or looks_like_the_way_to_a_cone(hundredths, scale, step)
  )
  if carried == per and not names_scale and is_clear and @one_in(2) { return @number(hundredths) }

  amount = @temperature(Temperature { hundredths, scale: rate.scale }, names_scale)
  amount + @say(match per {
    :hour => "/h|/hr| an hour| per hour| each hour| every hour"
    :minute => "/min|/m| a minute| per minute"
  })
}

// Degrees that have nothing to do with the step's rate, and no unit of time.
fn Writer.any_degrees(edit self, scale: Scale) -> Text {
  hundredths = 100 * @rng.between(1, plans.one_of(edit @rng, [10, 1300]))
  if @one_in(2) { return @temperature(Temperature { hundredths, scale }, true) }
  @number(hundredths) + @say("°|º| deg| degree| degrees")
}

// Without its unit, a rate mustn't look like where its step begins or how far it goes.
fn looks_like_degrees(hundredths: Int, scale: Scale, start: Temperature, end: Temperature) -> Bool {
  degrees = F64(hundredths) / 100.0
  (from, to) = (celsius_of(start), celsius_of(end))
  is_near(celsius(degrees, scale), from)
    or to < celsius(degrees, scale) < from
    or is_near(degrees * degree_of(scale), (to - from).abs())
}

fn looks_like_the_way_to_a_cone(hundredths: Int, scale: Scale, step: Step) -> Bool {
  row = chart.ends(plans.number_of(step.cone else return false))
  distance = F64(hundredths) / 100.0 * degree_of(scale)
  from = celsius_of(step.from)
  is_near(distance, distance.clamp(row.0 - from, row.1 - from))
}

fn is_near(a: F64, b: F64) -> Bool { (a - b).abs() <= max(1.0, b * 0.01) + plans.slack }

// A hold may be written as several in a row, and one of no minutes needn't be written at all.
fn Writer.holds(edit self, step: Step) -> Text {
  if step.hold_minutes == 0 and not @one_in(10) { return "" }
  var text = @say(", | | with "), left = step.hold_minutes
  while @one_in(3) {
    part = @rng.below(left + 1)
    text.add(@hold(part, step) + @say(", |. |\n| then "))
    left -= part
  }

  text + @hold(left, step)
}

fn Writer.hold(edit self, minutes: Int, step: Step) -> Text {
  hold = @say("hold|soak|dwell")
  if @shows(:gives_a_hold_no_length) {
    temperature = if step.cone is none { step.to } else { rounded_in(step.to, scale_of(step)) }
    return "{hold} {@say("|at ")}{@temperature(temperature, @one_in(2))}"
  }

  if @shows(:gives_a_hold_any_temperature) {
    degrees = @digits(@rng.between(500, plans.one_of(edit @rng, [501, 1300, 2400])))
    return "{hold} {@say("||for |of |it there ")}{degrees}"
  }

  time = @time(minutes)
  at = "at {@place(step, @scale is none or @one_in(2))}"
  length = if minutes >= 500 { "{minutes} min" } else { "{minutes}" }
  bare = if minutes * 100 == step.to.hundredths { "for {length}" } else { length }
  @say(
    "{hold} {bare}|{hold} {time}|{hold} it there for {time}|the {time} {hold}|{hold} {at} for {time}|{hold} {length} {at}"
  )
}

fn Writer.temperature(edit self, temperature: Temperature, names_scale: Bool) -> Text {
  degrees = temperature.hundredths / 100
  if @shows(:gives_both_scales) {
    other =
      rounded_in(temperature, if temperature.scale is :celsius { :fahrenheit } else { :celsius })
    return "{@temperature(temperature, names_scale)} ({@temperature(other, true)})"
  }

  // Unlike "nine fifty", "twenty five" would be a number of its own.
  number = if 100 <= degrees < 2000 and @shows(:speaks_hundreds) {
    "{@whole_number(degrees / 100)} {@whole_number(degrees % 100)}"
  } else {
    @number(temperature.hundredths)
  }

  number + @say(match temperature.scale {
    _ if not names_scale => "|||°| degrees"
    :celsius => " C|°C|℃| Celsius| degrees centigrade| degC"
    :fahrenheit => " F|°F|℉| Fahrenheit| deg F| degF"
  })
}

fn rounded_in(temperature: Temperature, scale: Scale) -> Temperature {
  whole_degrees(plans.from_celsius(celsius_of(temperature), scale), scale)
}

fn whole_degrees(degrees: F64, scale: Scale) -> Temperature {
  Temperature { hundredths: 100 * plans.whole(degrees.abs().round()), scale }
}

fn Writer.time(edit self, minutes: Int) -> Text {
  if @shows(:gives_a_time_twice) { return "{@time(minutes)} ({@time(minutes)})" }
  (hours, rest) = (minutes / 60, minutes % 60)
  hour = @say("h|hr|hrs|hour|hours")
  minute = @say("m|min|mins|minute|minutes")
  if minutes == 1 and @one_in(2) { return "a minute" }
  if minutes == 30 and @one_in(2) { return "half an hour" }
  if minutes == 60 and @one_in(2) { return "an hour" }
  if minutes == 90 and @one_in(2) { return "an hour and a half" }
  if rest == 30 and @one_in(2) {
    return @say("{hours} and a half {hour}|{hours} {hour} and a half")
  }

  // Three minutes are 0.05 hours.
  if minutes % 3 == 0 and @one_in(2) { return "{@number(minutes / 3 * 5)} {hour}" }
  match @rng.below(3) {
    0 => @say("{hours}:{rest.zero_pad(2)}|{hours}h{rest.zero_pad(2)}|{minutes}-{minute}")
    1 => "{@whole_number(hours)} {hour} {@say("|and ")}{@whole_number(rest)} {minute}"
    else => "{@whole_number(minutes)} {minute}"
  }
}

fn Writer.number(edit self, hundredths: Int) -> Text {
  (units, fraction) = (hundredths / 100, hundredths % 100)
  if fraction == 0 and not @one_in(10) { return @whole_number(units) }
  digits = if fraction % 10 == 0 and @one_in(2) { "{fraction / 10}" } else { fraction.zero_pad(2) }
  if units == 0 and @one_in(2) { ".{digits}" } else { "{@digits(units)}.{digits}" }
}

const small_numbers = "zero one two three four five six seven eight nine ten eleven twelve thirteen fourteen fifteen sixteen seventeen eighteen nineteen"
const tens = "- - twenty thirty forty fifty sixty seventy eighty ninety"

fn Writer.whole_number(edit self, number: Int) -> Text {
  if number > 99 or @one_in(2) { return @digits(number) }
  small = small_numbers.words().list()
  if number < 20 { return small[number] }
  ten = tens.words().list()[number / 10]
  if number % 10 == 0 { ten } else { "{ten}{@say("-| ")}{small[number % 10]}" }
}

fn Writer.digits(edit self, number: Int) -> Text {
  if number < 10_000 and @one_in(2) { number.with_commas() } else { "{number}" }
}
