// Splits a schedule's text into numbers, words and the punctuation between steps.

import ./problem { Span, Unreadable }

// Every unit has a lower limit than this, which only keeps the arithmetic small.
pub const max_number = 99_999

// A number as it was written, in hundredths.
pub type Amount = Int where 0 <= it < (max_number + 1) * 100

pub type Kind =
  | number(Amount)
  | decimal(Amount)  // A number that has a decimal point.
  | clock(Amount)    // Hours and minutes, such as 1:30, as an amount of minutes.
  | word(Text)       // In lower case.
  | separator

// The depth goes up at each "(" and down at each ")", even one that closes nothing, as in "2)".
pub data Token {
  kind: Kind,
  span: Span,
  depth: Int = 0,
  follows_a_bracket: Bool = false,
  has_leading_zero: Bool = false,
  may_be_a_time_of_day: Bool = false,
}

const digits = ascii_set("0123456789")
const letters = ascii_set_where(byte => byte.is_letter())
const line_ends = ascii_set("\n\r")

// Signs, and the words that they stand for.
const signs: List<(Text, Text)> = [
  ("/", "per"),
  ("@", "at"),
  ("->", "to"),
  ("→", "to"),
  ("°", "degrees"),
  ("º", "degrees"),
  ("℃", "c"),
  ("℉", "f"),
  ("^", "cone"),
  ("Δ", "cone"),
]

// Text that's pasted from elsewhere may have a no-break space or a byte-order mark.
const blanks: List<Text> = [" ", "\t", "\u{a0}", "\u{feff}"]

const bullets: List<Text> = ["- ", "* ", "• "]

// What may come before a full stop, apart from a word or a number.
const endings: List<Text> = [".", ")", "°", "º", "℃", "℉"]

pub fn split(text: [u8]) -> List<Token> {
  if find_crowded_list_number(text) is some(span) { fail span.unreadable(:list_number) }

  var tokens = List<Token>()
  var at: Size = 0
  var depth = 0
  var is_line_start = true
  var follows_a_bracket = false
  while at < text.size {
    decreases text.size - at

    rest = text[at..]
    if blanks.first_where(blank => rest.starts_with(blank)) is some(blank) {
      at += blank.size
    } else if rest[0] is '(' | ')' {
      depth += if rest[0] == '(' { 1 } else { -1 }
      follows_a_bracket = true
      at += 1
    } else if is_joining_hyphen(text, at) {
      at += 1
    } else if is_line_start and list_marker_size(rest) is some(size) {
      at += size
      is_line_start = false
    } else {
      token = read_token(text, at)
      at = token.span.end
      is_line_start = line_ends.has(rest[0])
      tokens.push(Token { ..token, depth, follows_a_bracket })
      follows_a_bracket = false
    }
  }

  tokens
}

// Digits that begin a line, and the full stop or the bracket that follows them.
data LineNumber { digits: [u8], mark: u8, is_spaced: Bool }

fn line_number(line: [u8]) -> LineNumber? {
  size = line.skip(0, digits)
  mark = try line.get(size)
  if size == 0 or mark is not '.' | ')' { return none }
  LineNumber { digits: line[..size], mark, is_spaced: line.get(size + 1) is some(' ' | '\t') }
}

// Returns the size of the "2. ", "2) " or "- " that begins a line of a list.
fn list_marker_size(line: [u8]) -> Size? {
  if bullets.first_where(bullet => line.starts_with(bullet)) is some(bullet) { return bullet.size }
  number = try line_number(line)

  // "0600." is left to be refused.
  if not number.is_spaced or may_be_a_time_of_day(number.digits) { return none }
  number.digits.size + 2
}

// Finds the first list number that has no space before its step's digits, as in "1.4 hours" above
// "2.3 hours". Only being in sequence tells it from a decimal.
fn find_crowded_list_number(text: [u8]) -> Span? {
  var last_value = 0, last_decimal: Span? = none
  for at in 0..text.size {
    if at > 0 and not line_ends.has(text[at - 1]) { continue }
    start = skip_blanks(text, at)
    number = line_number(text[start..]) else continue
    if number.mark != '.' { continue }

    // Like 0, a number that's too large to read is in no sequence.
    value = number.digits.parse_digits(10) else 0
    size = size_of_number(text[start..]) else continue
    decimal = if size > number.digits.size { some(Span { start, end: start + size }) } else { none }
    if last_value > 0 and value - 1 == last_value and (last_decimal else decimal) is some(span) {
      return span
    }

    (last_value, last_decimal) = (value, decimal)
  }

  none
}

fn skip_blanks(text: [u8], start: Size) -> Size {
  require start <= text.size
  claim result <= text.size

  var at = start
  while blanks.first_where(blank => text[at..].starts_with(blank)) is some(blank) {
    decreases text.size - at

    at += blank.size
  }

  at
}

// Whether a number is four digits that begin with 0, as 0600 is.
fn may_be_a_time_of_day(number: [u8]) -> Bool { number is ['0', '0'..='9', '0'..='9', '0'..='9'] }

// The hyphen of "twenty-five" or "15-minute". Any other may be a minus sign or a range.
fn is_joining_hyphen(text: [u8], at: Size) -> Bool {
  text.slice(at - 1, at + 2) is some([before, '-', after])
    and (before.is_letter() or before.is_digit())
    and after.is_letter()
}

fn read_token(text: [u8], start: Size) -> Token {
  require start < text.size

  rest = text[start..]
  if size_of_number(rest) is some(size) {
    span = Span { start, end: start + size }

    // "20C.5 hours" may have left out the space after a full stop.
    if rest[0] == '.' and may_end_a_sentence(text[..start]) { fail span.unreadable(:bad_number) }
    return Token {
      kind: read_number(rest[..size], span),
      span,
      has_leading_zero: rest[0] == '0',
      may_be_a_time_of_day: may_be_a_time_of_day(rest[..size]),
    }
  }

  if rest[0].is_letter() {
    end = text.skip(start, letters)
    return Token {
      kind: :word(text[start..end].lower_ascii().utf8_lossy()),
      span: Span { start, end },
    }
  }

  if rest[0] is ',' | ';' | '.' | '\n' | '\r' {
    return Token { kind: :separator, span: Span { start, end: start + 1 } }
  }

  if signs.first_where(((sign, _)) => rest.starts_with(sign)) is some((sign, word)) {
    return Token { kind: :word(word), span: Span { start, end: start + sign.size } }
  }

  size = if rest.decode_char(0) is some((_, char_size)) { char_size } else { 1 }
  fail Span { start, end: start + size }.unreadable(:unknown_character)
}

fn may_end_a_sentence(text: [u8]) -> Bool {
  last = text.last() else return false
  last.is_letter() or endings.any(ending => text.ends_with(ending))
}

// A number takes in all punctuation that has a digit straight after it, so that "1,5 hours" and
// ".5 hours" are never read as five hours.
fn size_of_number(text: [u8]) -> Size? {
  var size = text.skip(0, digits)
  while text[size..] is [mark, next, ..] and next.is_digit() {
    if not (mark is '.' or size > 0 and mark is ',' | ':') { break }
    size = text.skip(size + 1, digits)
  }

  if size > 0 { size } else { none }
}

fn read_number(text: [u8], span: Span) -> Kind {
  if text.cut(':') is (hours, some(minutes)) {
    past_the_hour = read_whole(minutes, span)
    if minutes.size != 2 or past_the_hour >= 60 { fail span.unreadable(:bad_number) }
    total = read_whole(hours, span) * 60 + past_the_hour
    return :clock(Amount.of(total * 100) else fail span.unreadable(:out_of_range))
  }

  (whole, some(fraction)) = text.cut('.') else return :number(read_whole(text, span) * 100)
  hundredths = match fraction {
    [tenths] => read_whole([tenths], span) * 10
    [_, _] => read_whole(fraction, span)
    else => fail span.unreadable(:bad_number)
  }

  units = if whole.is_empty() { 0 } else { read_whole(whole, span) }
  :decimal(Amount.of(units * 100 + hundredths) else fail span.unreadable(:out_of_range))
}

// Reads digits, which may have a comma for thousands as in 1,200.
fn read_whole(text: [u8], span: Span) -> Int {
  claim if succeeds { 0 <= result <= max_number }

  has_thousands = text is ['1'..='9', ',', _, _, _]
  var value = 0
  for at, byte in text {
    if has_thousands and at == 1 { continue }
    value = value * 10 + (byte.to_digit(10) else fail span.unreadable(:bad_number))
    if value > max_number { fail span.unreadable(:out_of_range) }
  }

  value
}
