// Refuses words that a ramp would take for its own, but that may have been meant for a hold.

import ./terms { Gap, Term }

// `ramp` has the terms that were read as a ramp, and `pace_at` is the index of its rate or time.
// `hold` is the first term of the hold that follows it.
pub fn check(ramp: [Term], pace_at: Size?, hold: Term?) {
  if unnamed_time(ramp) is some(time) { fail time.span.unreadable(:unnamed_time) }
  word = word_brought_in_for_a_hold(ramp, pace_at, hold)
    else word_beside_a_hold(ramp, pace_at, hold)
    else return
  fail word.span.unreadable(:may_be_about_the_hold)
}

// Finds a time that "with" brings in and that isn't called a ramp, as in "with an hour there".
fn unnamed_time(ramp: [Term]) -> Term? {
  at = try ramp.find_where(term => term.is_time())
  start = try ramp[..at + 1].find_last_where(term => term.follows_with())
  before = ramp[start..at]

  // "With a ramp of 4 hours", and "with a drop to 950 in 2 hours".
  if before.any(term => says_ramp(term) or term.meaning is :quantity(_)) { return none }

  // It's "over" that brings in the time of "with a cool over 2 hours", but not "with over 2 hours".
  if before.any(term => term.meaning is :keyword(:taking))
      and ramp[start].meaning is not :keyword(:taking)
      and not is_a_leading_bound(ramp[start]) {
    return none
  }

  // "With a 4 hour cooling ramp", but not "with an hour there ramp down to 900".
  for term in ramp[at + 1..] {
    if term.gap.fillers is not :absent or term.meaning is :quantity(_) { break }
    if says_ramp(term) { return none }
  }

  ramp[at]
}

// Finds the "full" of "with a full heat soak". "With a full" and "with at least" are still waiting
// for what they describe, even if the line ends there, but "with full" and "with full heat" aren't.
fn word_brought_in_for_a_hold(ramp: [Term], pace_at: Size?, hold: Term?) -> Term? {
  start = try ramp.find_last_where(term => term.follows_with())
  (first, words) = (ramp[start], ramp[start..])
  if not (first.gap.fillers is :with_and_more or is_a_leading_bound(first)) { return none }
  if not (words.all(may_measure_a_hold) or runs_into(hold)) { return none }

  // "With a full speed ramp", "with a max of 80C/h" and "with the heat at full" are the ramp's.
  if words.any(term => says_ramp(term) or term.meaning is :quantity(_) | :keyword(:at)) {
    return none
  }

  // "Cool" only means full speed in a step that has no other pace.
  has_pace = any at in 0..start {
    counts_as_a_pace(ramp, pace_at, at)
      or ramp[at].meaning is :keyword(:cool | :naturally | :full_speed)
  }

  words.first_where(
    term => term.meaning is :keyword(:full_speed | :naturally)
      or is_a_leading_bound(term)
      or term.meaning is :keyword(:cool) and not has_pace
  )
}

// Finds the "full" of "full 30 minute soak", or the "max" of "to 600 max soak 20".
fn word_beside_a_hold(ramp: [Term], pace_at: Size?, hold: Term?) -> Term? {
  (word, next) = (try ramp.last(), try hold)
  if not may_measure_a_hold(word) or not runs_into(next) { return none }

  // A bound reaches its time past a filler, as in "at least a 20 minute soak".
  if next.is_time() and (is_a_leading_bound(word) or next.gap.fillers is :absent) { return word }

  // "At full hold 30", and "to 600 at 80C/h max hold 20".
  before = Size.of(ramp.size - 2) else return word
  is_the_ramps = word.gap == Gap {}
    and (ramp[before].meaning is :keyword(:at) or counts_as_a_pace(ramp, pace_at, before))
  if is_the_ramps { none } else { word }
}

fn says_ramp(term: Term) -> Bool { term.hint is some(:names_the_ramp) }

fn may_measure_a_hold(term: Term) -> Bool { term.hint is some(:may_measure_a_hold) }

// Whether a term is a bound that can be about what follows it, as "max" can and "or less" can't.
fn is_a_leading_bound(term: Term) -> Bool {
  term.meaning is :keyword(:bound(_)) and term.hint is not some(:looks_back)
}

fn runs_into(hold: Term?) -> Bool {
  hold is some(first) and not first.follows_with() and not first.gap.has_bracket
}

// Any number straight after "rate", "speed" or "ramp" counts too, even the 600 of "to rate 600".
fn counts_as_a_pace(ramp: [Term], pace_at: Size?, at: Size) -> Bool {
  pace_at == at
    or ramp.slice(at - 1, at + 1) is some([word, number])
      and word.is_pace_word()
      and number.meaning is :quantity(_)
}
