// Sorts the terms between two separators by the part that each plays, whatever their order.

import ./cone { Cone }
import ./doubts
import ./problem { Span }
import ./terms { Bound, Keyword, Meaning, Quantity, Term }

// A quantity, where it was written, how deep in brackets, and its index among the terms of its ramp
// or its hold.
pub data Written { quantity: Quantity, span: Span, depth: Int, index: Size }

pub fn Written.cone(self) -> Cone? {
  if @quantity.unit is :cone(cone) { cone } else { none }
}

// What a clause says about a ramp. It may leave out anything, which its reader has to deal with.
pub data RampWords {
  span: Span,
  from: Written? = none,
  to: Written? = none,
  pace: Written? = none,
  bound: Bound? = none,
  says_at: Bool = false,
  says_taking: Bool = false,
  says_heat: Bool = false,
  says_cool: Bool = false,
  says_full_speed: Bool = false,
  says_slowly: Bool = false,
  says_off: Bool = false,

  // Whether it says "rate", "speed", "ramp" or "fire down".
  implies_a_pace: Bool = false,
}

pub data HoldWords { span: Span, length: Written, at: Written?, says_lasting: Bool }

// A ramp, a hold, or a ramp and then a hold.
pub data Clause { ramp: RampWords?, hold: HoldWords? }

pub fn read(terms: [Term]) -> Clause {
  start = start_of_hold(terms)
  (ramp_terms, hold_terms) = (terms[..start], terms[start..])
  var clause = Clause { ramp: read_ramp(ramp_terms), hold: read_hold(hold_terms) }
  if edit clause.ramp is some(ramp) {
    doubts.check(ramp_terms, ramp.pace?.index, hold_terms.first())

    // A hold has no pace, so a word for one is about the ramp wherever it stands.
    if hold_terms.any(term => term.is_pace_word()) { ramp.implies_a_pace = true }
  }

  clause
}

// Returns the index at which the ramp's terms end and the hold's begin.
fn start_of_hold(terms: [Term]) -> Size {
  claim result <= terms.size

  hold = terms.find_where(term => term.meaning is :keyword(:hold)) else return terms.size
  before = index_before(terms, hold) else return hold
  if is_leading_length(terms, before, hold) { before } else { hold }
}

// Whether the term before the word "hold" is the hold's length, as in "a 15 minute hold".
fn is_leading_length(terms: [Term], before: Size, hold: Size) -> Bool {
  require before < hold < terms.size

  depth = terms[hold].depth
  if not terms[before].is_time() or terms[before].depth != depth { return false }
  for at in hold..terms.size {
    // The time is the ramp's if the hold has another, unless that only repeats it in brackets.
    if is_length(terms, at) {
      return terms[at].depth > depth and keyword_before(terms, before) is not some(:taking)
    }
  }

  true
}

fn read_ramp(terms: [Term]) -> RampWords? {
  var ramp = RampWords { span: try span_of(terms) }
  for at, term in terms {
    match term.meaning {
      :keyword(:to | :from) => expect_quantity_after(terms, at)
      :keyword(:at) => {
        expect_pace_after(terms, at)
        ramp.says_at = true
      }
      :keyword(:taking) => {
        expect_pace_after(terms, at)
        ramp.says_taking = true
      }
      :keyword(:bound(bound)) => {
        if ramp.bound is not none { fail term.span.unreadable(:said_twice) }
        ramp.bound = bound
      }
      :keyword(:heat) => ramp.says_heat = true
      :keyword(:cool) => ramp.says_cool = true
      :keyword(:fire_down) => (ramp.says_cool, ramp.implies_a_pace) = (true, true)
      :keyword(:pace_word) => ramp.implies_a_pace = true
      :keyword(:full_speed) => ramp.says_full_speed = true
      :keyword(:naturally) => (ramp.says_cool, ramp.says_full_speed) = (true, true)
      :keyword(:slowly) => ramp.says_slowly = true
      :keyword(:off) => ramp.says_off = true
      // "To 900 for an hour" may mean a hold, so it isn't read as a ramp of an hour.
      :keyword(:lasting | :hold | :separator) => fail term.span.unreadable(:out_of_place)
      :quantity(quantity) => ramp.add_quantity(
        Written { quantity, span: term.span, depth: term.depth, index: at },
        keyword_before(terms, at),
      )
    }
  }

  // A pace that came before the target has only now met it, as in "fire at 2232 to cone 6".
  if ramp.pace is some(pace) { ramp.expect_not_the_target(pace) }
  ramp
}

// A quantity is the ramp's pace unless the keyword before it makes it a place.
fn RampWords.add_quantity(edit self, written: Written, before: Keyword?) {
  if before is some(:to) { return set_place(edit @to, written) }
  if before is some(:from) { return set_once(edit @from, written) }
  @expect_not_the_target(written)
  if written.cone() is not none { fail written.span.unreadable(:out_of_place) }
  set_once(edit @pace, written)
}

// Refuses a quantity that may give the target over again, as a cone for a temperature or as a
// temperature for a cone.
fn RampWords.expect_not_the_target(self, written: Written) {
  target = @to else return
  may_be_the_target = match (target.quantity.unit, written.quantity.unit) {
    // "To cone 6 at 1222", in either scale.
    (:cone(cone), :whole_number | :decimal_number) =>
      written.quantity.hundredths >= 100 * cone.coolest()
    // "To cone 6 (1222C)", but not "600C to cone 6", which may say where the step begins.
    (:cone(_), :degrees) => written.index > target.index
    (:cone(_), _) => false
    // "To 2232F (cone 6)".
    else => written.cone() is not none
  }

  if may_be_the_target { fail written.span.unreadable(:cone_and_temperature) }
}

fn read_hold(terms: [Term]) -> HoldWords? {
  span = try span_of(terms)
  var length: Written? = none, temperature: Written? = none
  for at, term in terms {
    match term.meaning {
      :keyword(:hold | :pace_word) => {}
      :keyword(:at | :lasting) => expect_quantity_after(terms, at)
      :keyword(_) => fail term.span.unreadable(:out_of_place)
      :quantity(quantity) => {
        written = Written { quantity, span: term.span, depth: term.depth, index: at }
        if is_length(terms, at) {
          set_once(edit length, written)
        } else {
          set_place(edit temperature, written)
        }
      }
    }
  }

  HoldWords {
    span,
    length: length else fail span.unreadable(:no_hold_length),
    at: temperature,
    says_lasting: terms.any(term => term.meaning is :keyword(:lasting)),
  }
}

// Whether a term of a hold says how long it is, and not where, as "at 600" and "600C" do.
fn is_length(terms: [Term], at: Size) -> Bool {
  require at < terms.size

  terms[at].meaning is :quantity(quantity)
    and quantity.unit is not :degrees | :cone(_)
    and keyword_before(terms, at) is not some(:at)
}

fn expect_quantity_after(terms: [Term], at: Size) {
  require at < terms.size

  if meaning_after(terms, at) is not some(:quantity(_)) {
    fail terms[at].span.unreadable(:out_of_place)
  }
}

fn expect_pace_after(terms: [Term], at: Size) {
  require at < terms.size

  if meaning_after(terms, at) is not some(:keyword(:full_speed | :bound(_))) {
    expect_quantity_after(terms, at)
  }
}

fn set_once(edit part: Written?, written: Written) {
  if part is not none { fail written.span.unreadable(:said_twice) }
  part = written
}

// Sets where a ramp goes to, or where a hold is.
fn set_place(edit place: Written?, written: Written) {
  if place is some(first) and (first.cone() is none) != (written.cone() is none) {
    fail written.span.unreadable(:cone_and_temperature)
  }

  set_once(edit place, written)
}

// The rest of these look past any pace word, since one may come between terms that belong together,
// as in "at a rate of 80".

fn index_before(terms: [Term], at: Size) -> Size? {
  require at < terms.size
  claim if result is some(before) { before < at }

  terms[..at].find_last_where(term => not term.is_pace_word())
}

fn keyword_before(terms: [Term], at: Size) -> Keyword? {
  require at < terms.size

  if terms[try index_before(terms, at)].meaning is :keyword(keyword) { keyword } else { none }
}

fn meaning_after(terms: [Term], at: Size) -> Meaning? {
  require at < terms.size

  terms[at + 1..].first_where(term => not term.is_pace_word())?.meaning
}

// Returns none if there are only pace words, which aren't a ramp by themselves.
fn span_of(terms: [Term]) -> Span? {
  first = try terms.first_where(term => not term.is_pace_word())
  last = try terms.last_where(term => not term.is_pace_word())
  Span { start: first.span.start, end: last.span.end }
}
