test convert_temperature {
  0, :celsius, :fahrenheit       => 3200
  100_000, :celsius, :fahrenheit => 183_200
  -4000, :celsius, :fahrenheit   => -4000
  223_200, :fahrenheit, :celsius => 122_222
  194_500, :fahrenheit, :celsius => 106_278
  0, :fahrenheit, :celsius       => -1778
  60_000, :celsius, :celsius     => 60_000
}

test convert_rate {
  0, :celsius, :fahrenheit      => 0
  8000, :celsius, :fahrenheit   => 14_400
  10_800, :fahrenheit, :celsius => 6000
  10_000, :fahrenheit, :celsius => 5556
}

test nearest {
  14, 10  => 1
  15, 10  => 2
  -15, 10 => -1
  -16, 10 => -2
}

test "the same heat is the same number of ticks in either scale" {
  expect Temperature { hundredths: 100_000, scale: :celsius }.ticks()
    == Temperature { hundredths: 183_200, scale: :fahrenheit }.ticks()
  expect Rate { hundredths_per_hour: 10_000, scale: :celsius }.ticks_per_hour()
    == Rate { hundredths_per_hour: 18_000, scale: :fahrenheit }.ticks_per_hour()
}
