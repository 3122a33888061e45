// Pyrometric cones, and the temperatures at which they fall.

import ./rules
import ./units { Scale, Temperature }

type Celsius = Int where 0 <= it <= units.max_degrees

// The cones run from the coolest to the hottest. The chart has the degrees Celsius at which each
// falls if it's heated at 15, 60 and 150C an hour.
pub table Cone | label: Str | at_15: Celsius? | at_60: Celsius | at_150: Celsius {
  cone_022     | "022"      | none            | 586            | 590
  cone_021     | "021"      | none            | 600            | 617
  cone_020     | "020"      | none            | 626            | 638
  cone_019     | "019"      | 656             | 678            | 695
  cone_018     | "018"      | 686             | 715            | 734
  cone_017     | "017"      | 705             | 738            | 763
  cone_016     | "016"      | 742             | 772            | 796
  cone_015     | "015"      | 750             | 791            | 818
  cone_014     | "014"      | 757             | 807            | 838
  cone_013     | "013"      | 807             | 837            | 861
  cone_012     | "012"      | 843             | 861            | 882
  cone_011     | "011"      | 857             | 875            | 894
  cone_010     | "010"      | 891             | 903            | 915
  cone_09      | "09"       | 907             | 920            | 930
  cone_08      | "08"       | 922             | 942            | 956
  cone_07      | "07"       | 962             | 976            | 987
  cone_06      | "06"       | 981             | 998            | 1013
  cone_05      | "05"       | 1021            | 1031           | 1044
  cone_04      | "04"       | 1046            | 1063           | 1077
  cone_03      | "03"       | 1071            | 1086           | 1104
  cone_02      | "02"       | 1078            | 1102           | 1122
  cone_01      | "01"       | 1093            | 1119           | 1138
  cone_1       | "1"        | 1109            | 1137           | 1154
  cone_2       | "2"        | 1112            | 1142           | 1164
  cone_3       | "3"        | 1115            | 1152           | 1170
  cone_4       | "4"        | 1141            | 1162           | 1183
  cone_5       | "5"        | 1159            | 1186           | 1207
  cone_6       | "6"        | 1185            | 1222           | 1243
  cone_7       | "7"        | 1201            | 1239           | 1257
  cone_8       | "8"        | 1211            | 1249           | 1271
  cone_9       | "9"        | 1224            | 1260           | 1280
  cone_10      | "10"       | 1251            | 1285           | 1305
  cone_11      | "11"       | 1272            | 1294           | 1315
  cone_12      | "12"       | 1285            | 1306           | 1326
  cone_13      | "13"       | 1310            | 1331           | 1348
  cone_14      | "14"       | 1351            | 1365           | 1384
}

// Returns the cone's number as potters write it, such as "06" or "6".
export fn Cone.number(self) -> Str { @label }

pub fn Cone.numbered(number: Str) -> Cone? { Cone.all.first_where(cone => cone.label == number) }

// These return the ends of the cone's row of the chart, in degrees Celsius.
pub fn Cone.coolest(self) -> Int { @at_15 else @at_60 }
pub fn Cone.hottest(self) -> Int { @at_150 }

// Reads the chart, down to a whole degree Celsius. Returns none if the rate is too slow for it.
pub fn Cone.temperature(self, ticks_per_hour: Int) -> Temperature? {
  claim (result is not none) == rules.is_in_chart(self, ticks_per_hour)
  claim if result is some(reading) {
    reading.scale is :celsius
      and reading.hundredths == 100 * rules.chart_degrees(self, ticks_per_hour)
  }

  (ticks, degree) = (ticks_per_hour, Scale.celsius.ticks_per_degree())
  degrees = if ticks >= 150 * degree {
    @at_150
  } else if ticks >= 60 * degree {
    @at_60 + (@at_150 - @at_60) * (ticks - 60 * degree) / (90 * degree)
  } else if ticks >= 15 * degree and @at_15 is some(at_15) {
    at_15 + (@at_60 - at_15) * (ticks - 15 * degree) / (45 * degree)
  } else {
    return none
  }

  Temperature { hundredths: 100 * degrees, scale: :celsius }
}

pub proof fn slower_is_never_hotter(cone: Cone, slow: Int, fast: Int) {
  require rules.is_in_chart(cone, slow), slow <= fast
  claim 500 <= rules.chart_degrees(cone, slow) <= rules.chart_degrees(cone, fast) <= 1500
}
