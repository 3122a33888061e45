// The owner's chart of cones, as it was given, and a plain way to read it that shares no code with
// the library.

import /src/cone { Cone }
import /src/units { Rate, Scale }
import ./plans { celsius_of, degree_of, slack }

const chart = """
  022 none 586 590
  021 none 600 617
  020 none 626 638
  019 656 678 695
  018 686 715 734
  017 705 738 763
  016 742 772 796
  015 750 791 818
  014 757 807 838
  013 807 837 861
  012 843 861 882
  011 857 875 894
  010 891 903 915
  09 907 920 930
  08 922 942 956
  07 962 976 987
  06 981 998 1013
  05 1021 1031 1044
  04 1046 1063 1077
  03 1071 1086 1104
  02 1078 1102 1122
  01 1093 1119 1138
  1 1109 1137 1154
  2 1112 1142 1164
  3 1115 1152 1170
  4 1141 1162 1183
  5 1159 1186 1207
  6 1185 1222 1243
  7 1201 1239 1257
  8 1211 1249 1271
  9 1224 1260 1280
  10 1251 1285 1305
  11 1272 1294 1315
  12 1285 1306 1326
  13 1310 1331 1348
  14 1351 1365 1384
  """

pub fn numbers() -> List<Text> { chart.lines().map(line => copy line.cut(' ').0) }

// Returns the degrees Celsius at which a cone falls, if the chart has this many of them an hour.
pub fn reading(number: Str, rate: F64) -> F64? {
  row = (try chart.lines().first_where(line => line.cut(' ').0 == number)).words().list()
  columns = [15.0, 60.0, 150.0]
  if rate > columns[2] { return row[3].to_float() }
  for at in reverse 0..2 {
    if rate + slack < columns[at] { continue }
    (low, high) = (try row[at + 1].to_float(), try row[at + 2].to_float())
    share = (rate - columns[at]) / (columns[at + 1] - columns[at])
    return (low + (high - low) * share + slack).floor()
  }

  none
}

// Returns the lowest and the highest temperature that a cone has.
pub fn ends(number: Str) -> (F64, F64) {
  readings = [15.0, 60.0, 150.0].filter_map(rate => reading(number, rate))
  (readings[0], readings[readings.size - 1])
}

test "the library has the chart's cones, in order" {
  expect Cone.all.map(cone => copy cone.number()) == numbers()
}

test "the library reads the chart rightly at every half degree an hour, in either scale" {
  (cone, scale) = (each(Cone.all), each(Scale.all))
  for halves in 1..600 {
    found = cone.temperature(Rate { hundredths_per_hour: 50 * halves, scale }.ticks_per_hour())
    expect found.map(celsius_of) == reading(cone.number(), F64(halves) / 2.0 * degree_of(scale))
  }
}
