import ./problem { Unreadable }

fn meanings(text: Str) -> List<Meaning> { read(text).map(term => term.meaning) }

fn only_quantity(text: Str) -> Quantity {
  [:quantity(quantity)] = meanings(text) else panic("that isn't one quantity")
  quantity
}

fn minutes_in(text: Str) -> Int? {
  quantity = only_quantity(text)
  if quantity.unit is :minutes { quantity.hundredths / 100 } else { none }
}

test minutes_in {
  "four hours"            => 240
  "an hour"               => 60
  "a minute"              => 1
  "half an hour"          => 30
  "a half hour"           => 30
  "an hour and a half"    => 90
  "two and a half hours"  => 150
  "1.25 hrs"              => 75
  "2 hours and 5 minutes" => 125
  "2h 5m"                 => 125
  "2h05"                  => 125
  "2:05"                  => 125
  "forty-five minutes"    => 45
  "ninety min"            => 90
  "15"                    => none
  "80 an hour"            => none
}

test "a rate can be written in many ways" {
  text = each("80C an hour", "80°C/h", "80 degrees Celsius per hour", "eighty c each hr")
  expect only_quantity(text)
    == Quantity { hundredths: 8000, unit: :degrees_per(:hour), scale: :celsius }
}

test only_quantity {
  "1.5 a minute" => Quantity { hundredths: 150, unit: :degrees_per(:minute), scale: none, has_leading_zero: false }
  "1,832F"       => Quantity { hundredths: 183_200, unit: :degrees, scale: :fahrenheit, has_leading_zero: false }
  "600°"         => Quantity { hundredths: 60_000, unit: :degrees, scale: none, has_leading_zero: false }
  "2.00"         => Quantity { hundredths: 200, unit: :decimal_number, scale: none, has_leading_zero: false }
}

test "a length of time doesn't swallow the start of the next step" {
  expect meanings("2 hours and 30 an hour") == [
    :quantity(Quantity { hundredths: 12_000, unit: :minutes }),
    :keyword(:separator),
    :quantity(Quantity { hundredths: 3000, unit: :degrees_per(:hour) }),
  ]
}

test "a whole hour's minutes aren't added to the hours before them" {
  expect meanings("1 hour 59 minutes").size == 1
  expect meanings("1 hour 60 minutes").size == 2
}

test "half of a rate's unit isn't skipped" {
  expect read("100 {each("per", "each", "every")} to 900") fails Unreadable {
    problem: :unknown_word,
    ..,
  }
}

test "a term's span covers all of its words, and fillers are left out" {
  expect read("fire 80C an hour to").map(term => (term.span.start, term.span.end))
    == [(5, 16), (17, 19)]
}

test "an unknown word is refused" {
  expect read("do not hold") fails Unreadable {
    problem: :unknown_word,
    span: Span { start: 0, end: 2 },
  }
}
