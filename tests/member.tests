// Reads a sheet as the member who keys it in would, going only by what's printed on it.

import /src/cone { Cone }
import /src/controller { Degrees, Ramp }
import /src/peak { LoweredCone }
import /src/program { Program }
import /src/schedule { Minutes }
import /src/setting { Setting }
import /src/timing { Cause, Difference }
import /src/units { Scale }

// The part of a sheet that's still to be read. Anything unexpected in it panics.
type Page { rest: Str }

pub fn read_sheet(sheet: Str) -> Program {
  var page = Page { rest: sheet }
  page.pass("Start at ")
  var from = Degrees(page.number())
  scale: Scale = if page.rest.starts_with("C") { :celsius } else { :fahrenheit }
  symbol = if scale is :celsius { "C" } else { "F" }
  page.pass("{symbol}\n")

  var settings = List<Setting>(), first_step: Size = 1
  while not page.skip("\n") {
    setting = page.setting(symbol, from, first_step)
    (from, first_step) = (setting.to, setting.last_step + 1)
    settings.push(setting)
  }

  lowered_cone = page.lowered_cone(symbol)
  var differences = List<Difference>()
  while page.skip("Step ") { differences.push(page.difference()) }

  page.pass("The firing takes ")
  set_seconds = page.seconds()
  var written_seconds = set_seconds
  if not page.skip(", as written") {
    page.pass(" instead of ")
    written_seconds = page.seconds()
    expect written_seconds != set_seconds
  }

  if settings.any(each => each.ramp is :full_speed) { page.pass(", plus the time at full speed") }
  expect page.rest == ".\n"
  Program { scale, settings, differences, written_seconds, set_seconds, lowered_cone }
}

fn Page.setting(edit self, symbol: Str, from: Degrees, first_step: Size) -> Setting {
  number = Size(@number())
  @pass(". ")
  ramp = @ramp(symbol)
  @pass(" to ")
  to = Degrees(@number())
  @pass(symbol)
  var cone: Cone? = none
  if @skip(" (cone ") {
    cone = @cone()
    @pass(")")
  }

  @pass(", hold ")
  hold_minutes = Minutes(@number())
  @pass(" min")

  var last_step = first_step
  if @skip(" (steps {first_step} to ") {
    last_step = Size(@number())
    expect last_step > first_step
    @pass(")")
  }

  @pass("\n")
  Setting { number, first_step, last_step, from, ramp, to, hold_minutes, cone }
}

fn Page.cone(edit self) -> Cone {
  size = @rest.bytes.skip(0, in_a_number)
  cone =
    Cone.from_name("cone_{@rest[..size]}") else panic("the sheet should have a cone at: {@rest}")
  @rest = @rest[size..]
  cone
}

fn Page.lowered_cone(edit self, symbol: Str) -> LoweredCone? {
  if not @skip("Cone ") { return none }
  cone = @cone()
  @pass(" is set at ")
  set_degrees = Degrees(@number())
  @pass("{symbol} instead of ")
  written_degrees = Degrees(@number())
  @pass("{symbol}: its ramp goes at ")
  degrees_per_hour = u16(@number())
  @pass("{symbol}/h.\n")
  LoweredCone { cone, written_degrees, set_degrees, degrees_per_hour }
}

fn Page.ramp(edit self, symbol: Str) -> Ramp {
  if @skip("full speed") { return :full_speed }
  number = u16(@number())
  if @skip(" min") { return :minutes(number) }
  @pass("{symbol}/h")
  :degrees_per_hour(number)
}

fn Page.difference(edit self) -> Difference {
  step = Size(@number())
  @pass("'s ramp takes ")
  set_seconds = @seconds()
  @pass(" instead of ")
  written_seconds = @seconds()
  cause: Cause = if @skip(": combined with another step.\n") {
    :combined
  } else if @skip(": slowed to the controller's top rate.\n") {
    :over_max_rate
  } else if @skip(": sped up to the controller's slowest rate.\n") {
    :under_min_rate
  } else if @skip(": the cone's temperature is lower.\n") {
    :cone_is_lower
  } else {
    @pass(": rounded for the controller.\n")
    :rounded
  }

  Difference { step, written_seconds, set_seconds, cause }
}

// Reads a time such as "4h 35m 52s", which may leave out any part.
fn Page.seconds(edit self) -> Int {
  var seconds = 0
  loop {
    count = @number()
    if @skip("h") {
      seconds += count * 3600
    } else if @skip("m") {
      seconds += count * 60
    } else {
      @pass("s")
      seconds += count
    }

    if @rest.bytes is not [' ', '0'..='9', ..] { return seconds }
    @pass(" ")
  }
}

const in_a_number = ascii_set("-0123456789")

fn Page.number(edit self) -> Int {
  size = @rest.bytes.skip(0, in_a_number)
  number = @rest[..size].to_int() else panic("the sheet should have a number at: {@rest}")
  @rest = @rest[size..]
  number
}

fn Page.skip(edit self, words: Str) -> Bool {
  @rest = @rest.strip_prefix(words) else return false
  true
}

fn Page.pass(edit self, words: Str) {
  if not @skip(words) { panic("the sheet should say \"{words}\" at: {@rest}") }
}
