fn kinds(text: Str) -> List<Kind> { split(text).map(token => token.kind) }

test "numbers and words need no space between them" {
  expect kinds("80C/Hr") == [:number(8000), :word("c"), :word("per"), :word("hr")]
  expect kinds("→600°F") == [:word("to"), :number(60_000), :word("degrees"), :word("f")]
}

test kinds {
  "1,200"            => [:number(120_000)]
  "1.5 .25 1,200.5"  => [:decimal(150), :decimal(25), :decimal(120_050)]
  "99999"            => [:number(9_999_900)]
  "a,5"              => [:word("a"), :separator, :number(500)]
  "1. 2. a"          => [:number(200), :separator, :word("a")]
  ". a"              => [:separator, :word("a")]
  "1:30"             => [:clock(9000)]
  "600, 15."         => [:number(60_000), :separator, :number(1500), :separator]
  "15-minute (max)"  => [:number(1500), :word("minute"), :word("max")]
  "1. a\r\n 2) b"    => [:word("a"), :separator, :separator, :word("b")]
  "- a 2. b"         => [:word("a"), :number(200), :separator, :word("b")]
  "\u{feff}a\u{a0}b" => [:word("a"), :word("b")]
}

test "a number that could be read in two ways is refused" {
  text = each("1,5", "600,100", "0,500", "1.200", "1.2.3", "1:5", "1:60", "1:30:00", "1.5:30")
  expect split(text) fails Unreadable { problem: :bad_number, .. }
}

test "a huge number is refused" {
  text = each("100000", "99999999999999999999999", "9999:00")
  expect split(text) fails Unreadable { problem: :out_of_range, .. }
}

test "an unknown character is refused, with its place" {
  expect split("1½ h") fails Unreadable {
    problem: :unknown_character,
    span: Span { start: 1, end: 3 },
  }

  expect split([255]) fails Unreadable {
    problem: :unknown_character,
    span: Span { start: 0, end: 1 },
  }

  expect split(each("10-15", "to -5")) fails Unreadable { problem: :unknown_character, .. }
}
