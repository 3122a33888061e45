// What a member says about a soak never sets or limits the pace of its ramp.

import /src/reader { parse }
import /src/schedule { Step }

// Each of these can follow "100C/h to 600". The first few have no pace, so they have to be refused.
const ramps: List<Text> = [
  "up to 1000",
  "to 1000",
  "to 300",
  "fire down to 300",
  "cool slowly to 300",
  "cool to 300",
  "10C/h to 1000",
  "to 1000 at 10C/h",
  "to 1000 at 10",
  "8 hours to 1000",
  "to 300 in 8 hours",
  "max 10C/h to 1000",
  "to cone 6 at 60",
  "full power to 1000",
]

fn steps_of(text: Str) -> List<Step>? {
  schedule = parse(text) catch _ { return none }
  schedule.steps
}

// The soak is of 30 minutes, and the step has to be refused or read as if that were all it said.
fn check_soak(soak: Str) {
  for ramp in ramps {
    text = "100C/h to 600, {ramp} {soak}"
    meant = steps_of("100C/h to 600, {ramp}, hold 30")
    steps = steps_of(text)
    expect (text, steps) == (text, if steps is none { none } else { meant })
  }
}

const amounts: List<Text> = [
  "full", "max", "maximum", "at most", "no more than", "minimum", "at least", "no less than",
]

const manners: List<Text> = ["slow", "heat", "cooling", "natural", "crash", "full power"]

test "a word for how long a soak is never goes to its ramp" {
  word = each(amounts)
  (time, hold) = (each("30 minute", "half hour", "0:30"), each("soak", "hold"))
  for lead in ["", "a ", "with ", "with a ", "with the "] {
    check_soak("{lead}{word} {time} {hold}")
    check_soak("({lead}{word} {time} {hold})")
    check_soak("({lead}{word} {hold} for {time})")
    if lead != "" { check_soak("{lead}{word} {hold} of {time}") }
    if word != "full" { check_soak("{lead}{word} a {time} {hold}") }
  }

  // The text may be wrapped, or have an aside.
  for rest in ["\n{time} {hold}", ", {time} {hold}", "\n{hold} of {time}", " ({time} {hold})"] {
    check_soak("with a {word}{rest}")
    if word != "full" { check_soak("with {word}{rest}") }
  }
}

test "no word that describes a soak goes to its ramp" {
  for first in amounts + manners + [""] {
    for second in amounts + manners {
      check_soak("with a {first} {second} 30 minute soak")
      check_soak("with a {first} {second} soak of 30 minutes")
      check_soak("with a {first} 30 minute {second} soak")
      check_soak("with a {first} 30 minute soak {second}")
    }
  }
}

test "a soak's length never goes to its ramp, however \"with\" brings it in" {
  for lead in amounts
      + manners
      + ["", "a", "over", "a minimum of", "a slow heat", "no faster than"] {
    for time in ["30 minutes", "half an hour", "0:30", "0.5 hours", "(30 min)"] {
      for rest in ["", "there", "or more", "of it", "soak", "\nsoak 0", "there hold 0"] {
        // "With full power 30 minute soak" gives the ramp its pace.
        article = if manners.has(lead) and rest == "soak" { "a" } else { "" }
        check_soak("with {article} {lead} {time} {rest}")
      }
    }

    for joint in [" ", ", ", ". ", "\n", " and a ", " with a "] {
      check_soak("with {lead} 10 minute{joint}20 minute soak")
    }
  }
}

test "a time that \"with\" brings in is only the ramp's if it's called a ramp" {
  (words, is_the_ramps) = each(
    ("to 300 with a 4 hour ramp", true),
    ("to 300 with a ramp of 4 hours", true),
    ("to 300 with 4 hours of ramp", true),
    ("to 300 with a slow 4 hour cooling ramp", true),
    ("to 300 with at least a 4 hour ramp", true),
    ("to 300 with a 4 hour ramp with a 30 minute soak", true),
    ("with a 4 hour ramp down to 300", true),
    ("with a 4 hour ramp up to 900 hold 30", true),
    ("with 4 hours to 300", false),
    ("with 4 hours to 300 ramp", false),
    ("with 4 hours there ramp down to 300", false),
    ("ramp to 300 with 4 hours", false),
    ("to 300 with a ramp with 4 hours there", false),
    ("to 300 with 4 hours with a ramp", false),
    ("to 300 with a 4 hour cool", false),
    ("to 300 with a 4 hour fire down", false),
    ("to 300 with a rate of 4 hours", false),

    // Here it's another word that brings the time in.
    ("with a slow cool to 300 in 4 hours", true),
    ("to 300 with a slow cool over 4 hours", true),
  )

  pace = steps_of("100C/h to 600, {words}").map(steps => steps[1].pace)
  expect pace == if is_the_ramps { :minutes(240) } else { none }
}

// Refusing every step that has such words would pass the first tests above.
test "a word that's plainly the ramp's stays with it" {
  (ramp, soak) = each(
    ("up to 1000 at full", "hold 30"),
    ("up to 1000 at full", "the 30 minute soak"),
    ("up to 1000 at full", "(30 minute soak)"),
    ("up to 1000 at full speed", "30 minute soak"),
    ("up to 1000 full power", "30 minute soak"),
    ("up to 1000 with full", "and a 30 minute soak"),
    ("up to 1000 with full power", "soak 30"),
    ("up to 1000 fire it with full power", "soak 30"),
    ("up to 1000 with a full speed ramp", "hold 30"),
    ("up to 1000 with the heat at full", "hold 30"),
    ("up to 1000 with the heat up full", "with a 30 minute soak"),
    ("to 300 with a natural cool", "with a 30 minute soak"),
    ("to 300 with natural cooling", "hold 30"),
    ("cool to 300 naturally", "30 minute soak"),
    ("cool to 300", "with a cooling soak of 30 minutes"),
    ("10C/h to 1000", "with a slow heat soak of 30 minutes"),
    ("10C/h to 1000 max", "with a 30 minute soak"),
    ("10C/h to 1000 (max)", "30 minute soak"),
    ("10C/h to 1000 (max)", "(hold 30)"),
    ("10C/h to 1000 max rate", "hold 30"),
    ("10C/h to 1000 no faster", "30 minute soak"),
    ("to 1000 at 10C/h max", "hold 30"),
    ("to 1000 with a max of 10C/h", "30 minute soak"),
    ("to 1000 at 10C/h or less", "30 minute soak"),
    ("8 hours to 1000 or more", "hold 30"),
  )

  expect parse("100C/h to 600, {ramp} {soak}").steps
    == parse("100C/h to 600, {ramp}, hold 30").steps
}
