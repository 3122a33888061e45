// Groups tokens into the terms that a schedule is made of: quantities such as "80C an hour" or "two
// and a half hours", and keywords such as "no faster than".

import ./cone { Cone }
import ./problem { Span }
import ./tokens { Token }
import ./units { Scale }

pub table TimeUnit | minutes: Int {
  hour             | 60
  minute           | 1
}

pub type Unit =
  | whole_number
  | decimal_number
  | degrees
  | degrees_per(TimeUnit)
  | minutes
  | cone(Cone)  // A cone's number is only its name, so its quantity has no hundredths.

// No number that can be written is more hundredths than this, even with "and a half" after it.
const max_written = (tokens.max_number + 2) * 100

// The hundredths of any unit. This has room for the largest number of hours, in minutes.
pub type Magnitude = Int where 0 <= it < 1_000_000_000

pub data Quantity {
  hundredths: Magnitude,
  unit: Unit,
  scale: Scale? = none,
  has_leading_zero: Bool = false,
}

// "At most" and "at least" are about the number, and "no faster" is about the step.
pub type Bound = at_most | at_least | no_faster

pub type Keyword =
  | to
  | from
  | at
  | taking
  | hold
  | lasting
  | separator
  | heat
  | cool
  | fire_down
  | pace_word
  | full_speed
  | naturally
  | slowly
  | off
  | bound(Bound)

// What a keyword's wording shows about whether it belongs to the ramp or to a hold.
pub type Hint =
  | names_the_ramp
  | may_measure_a_hold  // It can say how much of a hold there is, as well as how fast a ramp goes.
  | looks_back          // It's only ever about what came before it.

pub type Meaning = quantity(Quantity) | keyword(Keyword)

// The fillers that were left out just before a term. "Of" doesn't count, since it joins its
// neighbors, as in "4 hours of ramp".
pub type Fillers =
  | absent
  | without_with    // "A" or "it there".
  | ending_in_with  // "With" or "there with".
  | with_and_more   // "With a".

fn Fillers.then(self, filler: Str) -> Fillers {
  match filler {
    "of" => self
    "with" => :ending_in_with
    else => if @has_with() { :with_and_more } else { :without_with }
  }
}

fn Fillers.has_with(self) -> Bool { self is :ending_in_with | :with_and_more }

// What was left out just before a term.
pub data Gap { fillers: Fillers = :absent, has_bracket: Bool = false }

pub data Term { meaning: Meaning, hint: Hint?, span: Span, depth: Int, gap: Gap }

pub fn Term.is_time(self) -> Bool {
  @meaning is :quantity(quantity) and quantity.unit is :minutes
}

pub fn Term.follows_with(self) -> Bool { @gap.fillers.has_with() }

pub fn Term.is_pace_word(self) -> Bool { @meaning is :keyword(:pace_word) }

// Where one phrase begins with another, the longer has to come first.
const keywords: List<(Text, Keyword, Hint?)> = [
  ("to room temperature", :off, none),
  ("to reach", :to, none),
  ("to get to", :to, none),
  ("to", :to, none),
  ("from", :from, none),
  ("start at", :from, none),
  ("start from", :from, none),
  ("starting at", :from, none),
  ("starting from", :from, none),
  ("max", :bound(:at_most), :may_measure_a_hold),
  ("maximum", :bound(:at_most), :may_measure_a_hold),
  ("at most", :bound(:at_most), :may_measure_a_hold),
  ("no more than", :bound(:at_most), :may_measure_a_hold),
  ("or less", :bound(:at_most), :looks_back),
  ("minimum", :bound(:at_least), :may_measure_a_hold),
  ("at least", :bound(:at_least), :may_measure_a_hold),
  ("no less than", :bound(:at_least), :may_measure_a_hold),
  ("or more", :bound(:at_least), :looks_back),
  ("no faster than", :bound(:no_faster), none),
  ("no faster", :bound(:no_faster), none),
  ("or slower", :bound(:no_faster), :looks_back),
  ("at", :at, none),
  ("in", :taking, none),
  ("over", :taking, none),
  ("hold", :hold, none),
  ("soak", :hold, none),
  ("dwell", :hold, none),
  ("for", :lasting, none),
  ("then", :separator, none),
  ("and", :separator, none),
  ("heat", :heat, none),
  ("up", :heat, none),
  ("climb", :heat, none),
  ("cool", :cool, none),
  ("cooling", :cool, none),
  ("fire down", :fire_down, none),
  ("fire it down", :fire_down, none),
  ("ramp down", :fire_down, :names_the_ramp),
  ("ramp it down", :fire_down, :names_the_ramp),
  ("down fire", :fire_down, none),
  ("rate", :pace_word, none),
  ("speed", :pace_word, none),
  ("ramp", :pace_word, :names_the_ramp),
  ("down", :cool, none),
  ("drop", :cool, none),
  ("full power", :full_speed, none),
  ("full", :full_speed, :may_measure_a_hold),
  ("as fast as possible", :full_speed, none),
  ("afap", :full_speed, none),
  ("crash", :naturally, none),
  ("naturally", :naturally, none),
  ("natural", :naturally, none),
  ("freely", :naturally, none),
  ("slow", :slowly, none),
  ("slowly", :slowly, none),
  ("switch off", :off, none),
  ("turn off", :off, none),
  ("off", :off, none),
  ("end", :off, none),
]

// These only show which terms belong together. Any other unknown word is refused, since it may be
// one like "not".
const fillers: List<Text> = ["a", "an", "the", "it", "there", "of", "with", "fire", "go"]

const words_for_degrees: List<Text> = ["degrees", "degree", "deg"]

const below_twenty: List<Text> = [
  "zero", "one", "two", "three", "four", "five", "six", "seven", "eight", "nine", "ten", "eleven",
  "twelve", "thirteen", "fourteen", "fifteen", "sixteen", "seventeen", "eighteen", "nineteen",
]

const tens: List<Text> = [
  "twenty", "thirty", "forty", "fifty", "sixty", "seventy", "eighty", "ninety",
]

table time_unit_named(word: Str) -> TimeUnit? {
  "h" or "hr" or "hrs" or "hour" or "hours" => :hour
  "m" or "min" or "mins" or "minute" or "minutes" => :minute
  else                                      => none
}

table scale_named(word: Str) -> Scale? {
  "c" or "celsius" or "centigrade" or "degc" => :celsius
  "f" or "fahrenheit" or "degf"              => :fahrenheit
  else                                       => none
}

pub fn read(text: [u8]) -> List<Term> {
  all = tokens.split(text)
  var terms = List<Term>(), at: Size = 0, expects_temperature = false, gap = Gap {}
  while at < all.size {
    decreases all.size - at

    var cursor = Cursor { tokens: all[at..], expects_temperature }
    first = all[at]
    found = cursor.meaning_and_hint()
    if cursor.at == 0 { fail first.span.unreadable(:unknown_word) }
    at += cursor.at
    last = all[at - 1]
    span = Span { start: first.span.start, end: last.span.end }

    // "2) an hour to 900" isn't two degrees an hour.
    if last.depth < first.depth { fail span.unreadable(:out_of_place) }
    if first.follows_a_bracket { gap.has_bracket = true }
    if found is some((meaning, hint)) {
      term = Term { meaning, hint, span, depth: first.depth, gap: replace(edit gap, Gap {}) }
      if not term.is_pace_word() { expects_temperature = meaning is :keyword(:to | :from) }
      terms.push(term)
    } else if first.kind is :word(filler) {
      gap.fillers = gap.fillers.then(filler)
    }
  }

  terms
}

// Each method that reads something moves past it, and stays where it is if that isn't there.
type Cursor { tokens: [Token], expects_temperature: Bool, at: Size = 0 } where at <= tokens.size

// Returns none for a filler, which it moves past, and for an unknown word.
fn Cursor.meaning_and_hint(edit self) -> (Meaning, Hint?)? {
  if @cone() is some(cone) {
    return (:quantity(Quantity { hundredths: 0, unit: :cone(cone) }), none)
  }

  if @quantity() is some(quantity) { return (:quantity(quantity), none) }
  if @tokens.get(@at)?.kind is some(:separator) {
    @at += 1
    return (:keyword(:separator), none)
  }

  // Testing a phrase's start first saves splitting most of them into words.
  for (phrase, keyword, hint) in keywords {
    if phrase.starts_with(@word()) and @skip(phrase) { return (:keyword(keyword), hint) }
  }

  _ = @skip_one_of(fillers)
  none
}

fn Cursor.cone(edit self) -> Cone? {
  if @word() != "cone" { return none }
  start = @tokens[@at].span.start
  @at += 1
  number = @number()
  last = @tokens[@at - 1].span
  if number is some(written) and written.unit is :whole_number {
    // Every leading zero counts, since 6, 06 and 006 all differ.
    width = if written.has_leading_zero { last.end - last.start } else { 0 }
    if Cone.numbered((written.hundredths / 100).zero_pad(width)) is some(cone) { return cone }
  }

  fail Span { start, end: last.end }.unreadable(:not_in_the_chart)
}

fn Cursor.quantity(edit self) -> Quantity? {
  if @skip("half an hour") or @skip("half hour") { return length_of_time(3000) }
  if @skip("a minute") { return length_of_time(100) }
  if @skip("an hour") { return @rest_of_hours(100) }

  number = try @number()
  if number.unit is :minutes { return number }
  match @time_unit() {
    some(:hour) => return @rest_of_hours(number.hundredths)
    some(:minute) => return length_of_time(number.hundredths)
    none => {}
  }

  says_degrees = @skip_one_of(words_for_degrees)
  scale = @scale()
  unit = if @per_time_unit() is some(per) {
    Unit.degrees_per(per)
  } else if says_degrees or scale is not none {
    Unit.degrees
  } else {
    number.unit
  }

  Quantity { ..number, unit, scale }
}

fn length_of_time(hundredths: Magnitude) -> Quantity { Quantity { hundredths, unit: :minutes } }

// Reads what may follow "2 hours": "and a half", "and 30 minutes", or the 30 of "2h30".
fn Cursor.rest_of_hours(edit self, hours: Magnitude) -> Quantity {
  require hours <= max_written

  if @skip("and a half") { return length_of_time(hours * 60 + 3000) }

  // "0.5 hours (30 min)" says the same thing twice.
  if @is_at_bracket() { return length_of_time(hours * 60) }

  start = @at
  is_attached = @is_attached()
  _ = @skip("and")
  if @number() is some(more) and more.unit is :whole_number and more.hundredths < 6000 {
    unit = @time_unit()
    if unit is some(:minute) or unit is none and is_attached {
      return length_of_time(hours * 60 + more.hundredths)
    }
  }

  @at = start
  length_of_time(hours * 60)
}

// Whether the next token follows the last with no space between them.
fn Cursor.is_attached(self) -> Bool {
  0 < @at < @tokens.size and @tokens[@at - 1].span.end == @tokens[@at].span.start
}

fn Cursor.is_at_bracket(self) -> Bool {
  0 < @at < @tokens.size and @tokens[@at - 1].depth != @tokens[@at].depth
}

fn Cursor.is_at_degrees(self) -> Bool {
  words_for_degrees.has(@word()) or scale_named(@word()) is not none
}

fn Cursor.number(edit self) -> Quantity? {
  claim if succeeds and result is some(number) { number.hundredths <= max_written }

  token = try @tokens.get(@at)
  var number = match token.kind {
    :number(hundredths) => Quantity {
      hundredths,
      unit: :whole_number,
      has_leading_zero: token.has_leading_zero,
    }
    :decimal(hundredths) => Quantity { hundredths, unit: :decimal_number }
    :clock(hundredths) => length_of_time(hundredths)
    :word(word) => Quantity { hundredths: 100 * try number_named(word), unit: :whole_number }
    :separator => return none
  }

  @at += 1
  if token.may_be_a_time_of_day and not @is_at_degrees() {
    fail token.span.unreadable(:time_of_day)
  }

  if token.kind is :word(word)
      and tens.has(word)
      and number_named(@word()) is some(ones)
      and 1 <= ones <= 9 {
    @at += 1
    number.hundredths += 100 * ones
  }

  // "To 1000 and a half hour soak" has a temperature and a time, and not 1000.5 hours.
  ends_here = @expects_temperature and (@is_at("and a half hour") or @is_at("and a half an hour"))
  if number.unit is :whole_number and not ends_here and @skip("and a half") {
    number = Quantity { hundredths: number.hundredths + 50, unit: :decimal_number }
  }

  number
}

fn number_named(word: Str) -> Size? {
  below_twenty.find_where(name => name == word)
    else tens.find_where(name => name == word).map(at => 20 + 10 * at)
}

fn Cursor.per_time_unit(edit self) -> TimeUnit? {
  start = @at
  if @skip_one_of(["per", "an", "a", "each", "every"]) and @time_unit() is some(unit) {
    return unit
  }

  @at = start
  none
}

fn Cursor.time_unit(edit self) -> TimeUnit? {
  unit = try time_unit_named(@word())
  @at += 1
  unit
}

fn Cursor.scale(edit self) -> Scale? {
  scale = try scale_named(@word())
  @at += 1
  scale
}

fn Cursor.skip(edit self, phrase: Str) -> Bool {
  start = @at
  for word in phrase.words() {
    if @at == @tokens.size or @word() != word {
      @at = start
      return false
    }

    @at += 1
  }

  true
}

fn Cursor.is_at(self, phrase: Str) -> Bool {
  var ahead = copy self
  ahead.skip(phrase)
}

fn Cursor.skip_one_of(edit self, phrases: [Text]) -> Bool {
  for phrase in phrases {
    if @skip(phrase) { return true }
  }

  false
}

// Returns the next word, or nothing if the next token isn't one.
fn Cursor.word(self) -> Str {
  if @tokens.get(@at) is some(token) and token.kind is :word(word) { word } else { "" }
}
