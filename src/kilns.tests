// Controllers for the other tests to use.

import ./controller { Controller }

pub const celsius_kiln = Controller {
  scale: :celsius,
  ramp_unit: :degrees_per_hour,
  slots: 8,
  max_temperature: 1300,
  max_rate: 999,
  max_minutes: 5999,
  similar_percent: 50,
}

pub const fahrenheit_kiln = Controller { ..celsius_kiln, scale: :fahrenheit, max_temperature: 2350 }
pub const timed_kiln = Controller { ..celsius_kiln, ramp_unit: :minutes }
pub const slow_kiln = Controller { ..celsius_kiln, max_temperature: 1235, max_rate: 100 }
pub const plain_kiln = Controller { ..celsius_kiln, max_temperature: 1320, min_rate: 20 }
