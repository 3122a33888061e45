import ./units { Rate }

fn celsius(number: Str, hundredths_per_hour: Int, scale: Scale) -> Int? {
  cone = Cone.numbered(number) else panic("that's not in the chart")
  (try cone.temperature(Rate { hundredths_per_hour, scale }.ticks_per_hour())).hundredths / 100
}

test celsius {
  "6", 6000, :celsius      => 1222
  "06", 6000, :celsius     => 998
  "6", 10_800, :fahrenheit => 1222
  "6", 10_799, :fahrenheit => 1221
  "6", 10_000, :celsius    => 1231
  "10", 3000, :celsius     => 1262
  "04", 30_000, :celsius   => 1077
  "1", 1500, :celsius      => 1109
  "1", 1499, :celsius      => none
  "022", 6000, :celsius    => 586
  "022", 5999, :celsius    => none
}

test "a number has to be written just as the chart has it" {
  expect Cone.numbered(each("", "0", "00", "006", "15", "22", "023", "6.0")) is none
}
