// Sorts the terms between two separators by the part that each plays, whatever their order.

import ./cone { Cone }
import ./doubts
import ./problem { Span }
import ./terms { Bound, Keyword, Quantity, Term }

// A quantity, where it was written, and how deep in brackets.
pub data Written { quantity: Quantity, span: Span, depth: Int }

pub fn Written.cone(self) -> Cone? {
  if @quantity.unit is :cone(cone) { cone } else { none }
}

// Whether this is a plain number that may be the temperature at which a cone falls, in either
// scale.
fn Written.may_be_temperature_of(self, cone: Cone) -> Bool {
  @quantity.unit is :whole_number | :decimal_number and @quantity.hundredths >= 100 * cone.coolest()
}

// What a clause says about a ramp. It may leave out anything, which its reader has to deal with.
pub data RampWords {
  span: Span,
  from: Written? = none,
  to: Written? = none,
  pace: Written? = none,
  bound: Bound? = none,
  says_at: Bool = false,
  says_taking: Bool = false,
  says_heat: Bool = false,
  says_cool: Bool = false,
  says_full_speed: Bool = false,
  says_slowly: Bool = false,
  says_off: Bool = false,

  // Whether it says "rate", "speed", "ramp" or "fire down".
  implies_a_pace: Bool = false,
}

pub data HoldWords { span: Span, length: Written, at: Written?, says_lasting: Bool }

// A ramp, a hold, or a ramp and then a hold.
pub data Clause { ramp: RampWords?, hold: HoldWords? }

pub fn read(all: [Term]) -> Clause {
  // These may come between terms that belong together, as in "at a rate of 80".
  terms = all.filter(term => not term.is_pace_word())
  has_pace_word = terms.size < all.size

  var hold_start = terms.find_where(term => term.meaning is :keyword(:hold)) else terms.size
  if 0 < hold_start < terms.size and follows_its_length(terms, hold_start) { hold_start -= 1 }

  clause = Clause {
    ramp: if hold_start > 0 { read_ramp(terms[..hold_start], has_pace_word) } else { none },
    hold: if hold_start < terms.size { read_hold(terms[hold_start..]) } else { none },
  }

  hold = terms.get(hold_start)
  doubts.check(all[..all.find_where(term => term.span == hold?.span) else all.size], hold)
  clause
}

fn read_ramp(terms: [Term], has_pace_word: Bool) -> RampWords {
  require terms.size > 0

  var ramp = RampWords { span: span_of(terms), implies_a_pace: has_pace_word }
  for at, term in terms {
    match term.meaning {
      :keyword(:to | :from) => expect_quantity_after(terms, at)
      :keyword(:at) => {
        expect_pace_after(terms, at)
        ramp.says_at = true
      }
      :keyword(:taking) => {
        expect_pace_after(terms, at)
        ramp.says_taking = true
      }
      :keyword(:bound(bound) | :bound_after(bound)) => {
        if ramp.bound is not none { fail term.span.unreadable(:said_twice) }
        ramp.bound = bound
      }
      :keyword(:heat) => ramp.says_heat = true
      :keyword(:cool) => ramp.says_cool = true
      :keyword(:fire_down | :ramp_down) => (ramp.says_cool, ramp.implies_a_pace) = (true, true)
      :keyword(:pace_word | :ramp) => {}  // `read` has taken these out.
      :keyword(:full | :full_speed) => ramp.says_full_speed = true
      :keyword(:naturally) => (ramp.says_cool, ramp.says_full_speed) = (true, true)
      :keyword(:slowly) => ramp.says_slowly = true
      :keyword(:off) => ramp.says_off = true
      // "To 900 for an hour" may mean a hold, so it isn't read as a ramp of an hour.
      :keyword(:lasting | :hold | :separator) => fail term.span.unreadable(:out_of_place)
      :quantity(quantity) => {
        written = Written { quantity, span: term.span, depth: term.depth }
        if keyword_at(terms, at - 1) is some(:to) {
          set_place(edit ramp.to, written)
        } else if keyword_at(terms, at - 1) is some(:from) {
          set_once(edit ramp.from, written)
        } else if ramp.to is some(target) and is_cone_and_temperature(target, written) {
          fail term.span.unreadable(:cone_and_temperature)
        } else if quantity.unit is :cone(_) {
          fail term.span.unreadable(:out_of_place)
        } else {
          set_once(edit ramp.pace, written)
        }
      }
    }
  }

  // The temperature may also come first, as in "fire at 2232 to cone 6".
  if ramp.pace is some(pace)
      and ramp.to?.cone() is some(cone)
      and pace.may_be_temperature_of(cone) {
    fail pace.span.unreadable(:cone_and_temperature)
  }

  ramp
}

fn read_hold(terms: [Term]) -> HoldWords {
  require terms.size > 0

  var length: Written? = none, temperature: Written? = none
  for at, term in terms {
    match term.meaning {
      :keyword(:hold) => {}
      :keyword(:at | :lasting) => expect_quantity_after(terms, at)
      :keyword(_) => fail term.span.unreadable(:out_of_place)
      :quantity(quantity) => {
        written = Written { quantity, span: term.span, depth: term.depth }
        if is_length(terms, at) {
          set_once(edit length, written)
        } else {
          set_place(edit temperature, written)
        }
      }
    }
  }

  span = span_of(terms)
  HoldWords {
    span,
    length: length else fail span.unreadable(:no_hold_length),
    at: temperature,
    says_lasting: terms.any(term => term.meaning is :keyword(:lasting)),
  }
}

// Whether a term of a hold says how long it is, and not where, as "at 600" and "600C" do.
fn is_length(terms: [Term], at: Size) -> Bool {
  terms.get(at)?.meaning is some(:quantity(quantity))
    and quantity.unit is not :degrees | :cone(_)
    and keyword_at(terms, at - 1) is not some(:at)
}

// Whether a time just before the word "hold" is the hold's, as in "a 15 minute hold".
fn follows_its_length(terms: [Term], hold: Size) -> Bool {
  require 0 < hold < terms.size

  depth = terms[hold].depth
  if not terms[hold - 1].is_time() or terms[hold - 1].depth != depth { return false }
  for at in hold..terms.size {
    // The time is the ramp's if the hold has another, unless that only repeats it in brackets.
    if is_length(terms, at) {
      return terms[at].depth > depth and keyword_at(terms, hold - 2) is not some(:taking)
    }
  }

  true
}

fn keyword_at(terms: [Term], at: Int) -> Keyword? {
  if terms.get(at)?.meaning is some(:keyword(keyword)) { keyword } else { none }
}

fn expect_quantity_after(terms: [Term], at: Size) {
  require at < terms.size

  if terms.get(at + 1)?.meaning is not some(:quantity(_)) {
    fail terms[at].span.unreadable(:out_of_place)
  }
}

fn expect_pace_after(terms: [Term], at: Size) {
  require at < terms.size

  if keyword_at(terms, at + 1) is not some(:full | :full_speed | :bound(_) | :bound_after(_)) {
    expect_quantity_after(terms, at)
  }
}

fn set_once(edit part: Written?, written: Written) {
  if part is not none { fail written.span.unreadable(:said_twice) }
  part = written
}

// Sets where a ramp goes to, or where a hold is.
fn set_place(edit place: Written?, written: Written) {
  if place is some(first) and (first.cone() is none) != (written.cone() is none) {
    fail written.span.unreadable(:cone_and_temperature)
  }

  set_once(edit place, written)
}

// "To 2232F (cone 6)", or "to cone 6 at 1222".
fn is_cone_and_temperature(target: Written, next: Written) -> Bool {
  cone = target.cone() else return next.cone() is not none
  next.quantity.unit is :degrees or next.may_be_temperature_of(cone)
}

fn span_of(terms: [Term]) -> Span {
  require terms.size > 0

  Span { start: terms[0].span.start, end: terms[terms.size - 1].span.end }
}
