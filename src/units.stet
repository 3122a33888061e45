// Temperatures and rates, in either scale.
//
// They're compared in ticks. A tick is a 900th of a Celsius degree and a 500th of a Fahrenheit one,
// so whatever can be written in either scale is a whole number of them, and nothing is rounded
// until it has to be.

pub table Scale | symbol: Str | ticks_per_hundredth: Int | freezing_hundredths: Int {
  celsius       | "C"         | 9                        | 0
  fahrenheit    | "F"         | 5                        | 3200
}

pub fn Scale.ticks_per_degree(self) -> Int { 100 * @ticks_per_hundredth }

// Controllers show four digits, so that's as many as a temperature or a rate may have.
pub const max_degrees = 9999

// Hundredths of a degree.
pub type Hundredths = Int where 0 <= it <= max_degrees * 100

pub data Temperature { hundredths: Hundredths, scale: Scale }

// How far the temperature moves in an hour, whether up or down.
pub data Rate { hundredths_per_hour: Hundredths, scale: Scale } where hundredths_per_hour > 0

// Returns how many ticks this is above freezing.
pub fn Temperature.ticks(self) -> Int { temperature_ticks(i32(@hundredths), @scale) }

pub fn Temperature.nearest_degrees(self, scale: Scale) -> Int {
  nearest(@ticks(), scale.ticks_per_degree()) + scale.freezing_hundredths / 100
}

// Returns the highest whole degree that isn't above this temperature.
pub fn Temperature.degrees_at_most(self, scale: Scale) -> Int {
  @ticks().floor_div(scale.ticks_per_degree()) + scale.freezing_hundredths / 100
}

pub fn Rate.ticks_per_hour(self) -> Int { rate_ticks(i32(@hundredths_per_hour), @scale) }

fn temperature_ticks(hundredths: i32, scale: Scale) -> Int {
  (Int(hundredths) - scale.freezing_hundredths) * scale.ticks_per_hundredth
}

// A rate is a difference of two temperatures, so the freezing point doesn't come into it.
fn rate_ticks(hundredths: i32, scale: Scale) -> Int { Int(hundredths) * scale.ticks_per_hundredth }

// Converts a temperature, in hundredths of a degree, to the nearest hundredth of another scale.
export fn convert_temperature(hundredths: i32, from: Scale, to: Scale) -> Int {
  claim if from == to { result == hundredths }

  // F = 9/5 C + 32, to within half a hundredth.
  claim if from is :celsius and to is :fahrenheit {
    -2 <= 5 * (result - 3200) - 9 * hundredths <= 2
  }

  claim if from is :fahrenheit and to is :celsius {
    -4 <= 9 * result - 5 * (hundredths - 3200) <= 4
  }

  nearest(temperature_ticks(hundredths, from), to.ticks_per_hundredth) + to.freezing_hundredths
}

// Converts a rate, in hundredths of a degree for any length of time, to the nearest hundredth of
// another scale.
export fn convert_rate(hundredths: i32, from: Scale, to: Scale) -> Int {
  claim if from == to { result == hundredths }

  // F = 9/5 C, with no offset.
  claim if from is :celsius and to is :fahrenheit { -2 <= 5 * result - 9 * hundredths <= 2 }
  claim if from is :fahrenheit and to is :celsius { -4 <= 9 * result - 5 * hundredths <= 4 }

  nearest(rate_ticks(hundredths, from), to.ticks_per_hundredth)
}

// Divides, and rounds to the nearest whole number. A half goes up.
pub fn nearest(dividend: Int, divisor: Int) -> Int {
  require divisor > 0

  remainder = dividend.floor_mod(divisor)
  dividend.floor_div(divisor) + if remainder >= divisor - remainder { 1 } else { 0 }
}
