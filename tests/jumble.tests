// Reads schedules whose words have been jumbled, as a careless edit might leave them.

import random
import /src/reader { parse }

const sample = "from 20C , max 80 an hour to 600 , 100 to 900 hold 15 , at least two hours to 1000 and hold 1:30 , cool to 800 , off"

test "a jumbled schedule is refused, or has no target, maximum or hold left out" (seed: u32) {
  var rng = random.new(seed)
  for _ in 0..100 {
    var words = sample.words().list()
    for _ in 0..1 + rng.below(2) {
      (a, b) = (rng.below(words.size), rng.below(words.size))
      match rng.below(3) {
        0 => words.swap(a, b)
        1 => _ = words.remove(a)
        else => words.insert(a, words[b])
      }
    }

    text = words.join(" ")
    schedule = parse(text) catch e {
      expect e.span.start < e.span.end <= text.size
      continue
    }

    expect schedule.steps.size == words.count(word => word == "to")
    expect schedule.steps.count(step => step.is_maximum)
      == words.count(word => word is "max" | "least")
    expect schedule.steps.any(step => step.hold_minutes > 0) == words.has("hold")
  }
}
