// Reads schedules that have been jumbled, as a careless edit or a bad paste might leave them.

import random
import /src/reader { parse }
import /src/schedule { Schedule, Step }
import ./plans
import ./writer

const sample = "from 50C , max 80 an hour to 600 , 100 to 900 hold 15 , at least two hours to 1000 and hold 1:30 , cool to 800 , to 500 in two hours , off"

// Each of the sample's numbers is in degrees, or in minutes if it's a time.
data Number { value: Int, is_time: Bool, is_celsius: Bool, word_before: Text, is_after_hold: Bool }

fn numbers_in(clause: [Str]) -> List<Number> {
  var numbers = List<Number>(), word_before = "", is_after_hold = false, at = 0
  while at < clause.size {
    word = clause[at]
    value = if word == "two" { some(2) } else { word.trim_suffix("C").to_int() }
    (number, is_time, size) = match clause[at..] {
      ["1:30", ..] => (some(90), true, 1)
      ["an", "hour", ..] => (some(60), true, 2)
      [_, "hour" | "hours", ..] if value is some(hours) => (some(hours * 60), true, 2)
      [_, "an", "hour" | "hours", ..] if value is not none => (value, false, 3)
      else => (value, false, 1)
    }

    if number is some(found) {
      numbers.push(Number {
        value: found,
        is_time,
        is_celsius: word == "50C",
        word_before,
        is_after_hold,
      })
    }

    if word != "an" or size > 1 { word_before = word }
    if word == "hold" { is_after_hold = true }
    at += size
  }

  numbers
}

// Every number has to be found in the step where it was written, in a part that suits it.
fn check_numbers(words: [Str], schedule: Schedule) {
  var count = 0, temperature = schedule.start, holds = List.filled(schedule.steps.size, 0)
  if not words.has("from") { expect temperature == plans.room_temperature }
  for clause in words.split_where(word => word is "," | "and") {
    var ramp: Step? = none
    if clause.has("to") {
      step = schedule.steps[count]
      expect step.is_maximum == clause.any(word => word is "max" | "least")
      expect step.pace is not :full_speed or clause.has("cool")
      (ramp, count) = (step, count + 1)
    }

    reached = ramp?.to else temperature
    var has_pace = ramp is none or ramp?.pace is some(:full_speed)
    for number in numbers_in(clause) {
      hundredths = number.value * 100
      if number.word_before == "from" {
        expect hundredths == temperature.hundredths and not number.is_time
      } else if number.word_before == "to" or number.is_after_hold and number.word_before == "at" {
        expect hundredths == reached.hundredths and reached.scale is :celsius and not number.is_time
      } else if not has_pace {
        has_pace = true
        expect match ramp?.pace {
          some(:minutes(minutes)) => minutes == number.value and number.is_time
          some(:rate(rate)) => rate.hundredths_per_hour == hundredths
            and not number.is_time
            and number.word_before != "in"
          else => false
        }
      } else if not number.is_celsius or hundredths != reached.hundredths {
        expect clause.has("hold")
        holds[count - 1] += number.value
      }
    }

    expect has_pace
    temperature = reached
  }

  expect schedule.steps.map(step => Int(step.hold_minutes)) == holds
}

test "a jumbled schedule is refused, or has every number and maximum where it was written" (
  seed: u32,
) {
  var rng = random.new(seed)
  for _ in 0..100 {
    var words = sample.words().list()
    for _ in 0..1 + rng.below(3) {
      (a, b) = (rng.below(words.size), rng.below(words.size))
      match rng.below(3) {
        0 => words.swap(a, b)
        1 => _ = words.remove(a)
        else => words.insert(a, words[b])
      }
    }

    text = words.join(" ")
    schedule = parse(text) catch e {
      expect e.span.start < e.span.end <= text.size
      continue
    }

    expect schedule.steps.size == words.count(word => word == "to")
    expect schedule.steps.count(step => step.is_maximum)
      == words.count(word => word is "max" | "least")
    expect schedule.steps.any(step => step.hold_minutes > 0) == words.has("hold")
    check_numbers(words, schedule)
  }
}

// The C program indexes the text by a refusal's span, with no check of its own.
test "a damaged schedule's refusal points inside its text" (seed: u32) {
  var rng = random.new(seed)
  for count in 0..30 {
    plan = if count < 20 { plans.random_plan(edit rng) } else { plans.random_cone_plan(edit rng) }
    var text = writer.write(plan, rng.next()).into_bytes()
    at = rng.below(text.size)
    match rng.below(3) {
      0 => text.truncate(at + 1)
      1 => text[at] = u8(rng.below(256))
      else => text.insert(at, text[rng.below(text.size)])
    }

    _ = parse(text) catch e { expect e.span.start < e.span.end <= text.size }
  }
}

test "an unknown word is never skipped, wherever it's put" (seed: u32) {
  var rng = random.new(seed)
  for plan in [plans.random_plan(edit rng), plans.random_cone_plan(edit rng)] {
    text = writer.write(plan, rng.next())
    for at, byte in text.bytes {
      if byte.is_space() { expect parse("{text[..at]} not{text[at..]}") fails _ }
    }
  }
}
