// The schedule and the controllers that other tests share.

import ./controller { Controller }

pub const bisque = "80C an hour to 600, then four hours to 1000, hold 15"

pub const celsius_kiln = Controller {
  scale: :celsius,
  ramp_unit: :degrees_per_hour,
  slots: 8,
  max_temperature: 1300,
  max_rate: 999,
  max_minutes: 5999,
  similar_percent: 50,
}

pub const fahrenheit_kiln = Controller { ..celsius_kiln, scale: :fahrenheit, max_temperature: 2350 }
pub const timed_kiln = Controller { ..celsius_kiln, ramp_unit: :minutes }
pub const stoneware_kiln = Controller { ..celsius_kiln, max_temperature: 1320 }
pub const min_rate_kiln = Controller { ..stoneware_kiln, min_rate: 20 }
pub const low_max_rate_kiln = Controller { ..celsius_kiln, max_temperature: 1235, max_rate: 100 }

// These are the studio's three kilns, as hosts/c/booking.c has them.
pub const top_loader = Controller { ..fahrenheit_kiln, max_rate: 1799 }
pub const front_loader = Controller { ..timed_kiln, slots: 4, max_rate: 400 }

pub const test_kiln = Controller {
  ..celsius_kiln,
  slots: 1,
  max_temperature: 1100,
  max_minutes: 599,
  min_rate: 20,
}
