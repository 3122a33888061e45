// Writes a program out for the member who will key it in.

import ./peak { LoweredCone }
import ./program { Program }
import ./setting { Setting }
import ./timing { Difference }

// Returns a line for each setting, one for a cone that was lowered, one for each timing difference,
// and then the total time.
export fn write_sheet(program: Program) -> Text {
  var sheet = ""
  if program.settings.first() is some(first) {
    sheet.add("Start at {first.from}{program.scale.symbol}\n")
  }

  for setting in program.settings { sheet.add("{setting_line(setting, program.scale.symbol)}\n") }
  sheet.add("\n")
  if program.lowered_cone is some(lowered) {
    sheet.add("{cone_line(lowered, program.scale.symbol)}\n")
  }

  for difference in program.differences { sheet.add("{difference_line(difference)}\n") }
  sheet.add("{total_line(program)}\n")
  sheet
}

fn setting_line(setting: Setting, symbol: Str) -> Text {
  ramp = match setting.ramp {
    :degrees_per_hour(rate) => "{rate}{symbol}/h"
    :minutes(minutes) => "{minutes} min"
    :full_speed => "full speed"
  }

  var line = "{setting.number}. {ramp} to {setting.to}{symbol}"
  if setting.cone is some(cone) { line.add(" (cone {cone.number()})") }
  line.add(", hold {setting.hold_minutes} min")
  if setting.first_step < setting.last_step {
    line.add(" (steps {setting.first_step} to {setting.last_step})")
  }

  line
}

fn cone_line(lowered: LoweredCone, symbol: Str) -> Text {
  degrees = "{lowered.set_degrees}{symbol} instead of {lowered.written_degrees}{symbol}"
  rate = "{lowered.degrees_per_hour}{symbol}/h"
  "Cone {lowered.cone.number()} is set at {degrees}: its ramp goes at {rate}."
}

fn difference_line(difference: Difference) -> Text {
  times = "{duration(difference.set_seconds)} instead of {duration(difference.written_seconds)}"
  "Step {difference.step}'s ramp takes {times}: {difference.cause.phrase}."
}

fn total_line(program: Program) -> Text {
  var line = "The firing takes {duration(program.set_seconds)}"
  if program.set_seconds == program.written_seconds {
    line.add(", as written")
  } else {
    line.add(" instead of {duration(program.written_seconds)}")
  }

  if program.settings.any(setting => setting.ramp is :full_speed) {
    line.add(", plus the time at full speed")
  }

  line + "."
}

fn duration(seconds: Int) -> Text {
  var parts = List<Text>()
  if seconds >= 3600 { parts.push("{seconds / 3600}h") }
  if seconds / 60 % 60 != 0 { parts.push("{seconds / 60 % 60}m") }
  if seconds % 60 != 0 or parts.is_empty() { parts.push("{seconds % 60}s") }
  parts.join(" ")
}
