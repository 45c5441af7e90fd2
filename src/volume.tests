test "a reading has up to three decimal places, and is at most a trillion" {
  expect parse_reading("12.5") == 12_500
  expect parse_reading("-0.001") == -1
  expect parse_reading("1000000000000") == 1_000_000_000_000_000
  expect parse_reading(each("", "1,200", "0.0001", "1000000000000.001", "NaN")) is none
}

test "a tolerance is a percentage, a volume or both" {
  expect parse_tolerance("2%") == Tolerance { share: 2000 }
  expect parse_tolerance("15") == Tolerance { margin: 15_000 }
  expect parse_tolerance("0") == Tolerance {}
  expect parse_tolerance(each("0.5% + 3", "0.5%+3", "0.5 % + 3"))
    == Tolerance { share: 500, margin: 3000 }
  expect parse_tolerance(each("", "%", "-1", "-1%", "101%", "2% +", "2 + 3", "2% 3")) is none
}

test "a band reaches as far on each side, even for a flow that runs backward" {
  tolerance = Tolerance { share: 2000, margin: 1000 }
  expect tolerance.band(100_000) == Band { low: 97_000, high: 103_000 }
  expect tolerance.band(-100_000) == Band { low: -103_000, high: -97_000 }
  expect tolerance.band(0) == Band { low: -1000, high: 1000 }
  expect tolerance.band(1) == Band { low: -1000, high: 1002 }
}

test "a printed volume reads back exactly" (reading: Reading) {
  expect parse_reading(text(reading)) == reading
}
