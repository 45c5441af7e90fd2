fn band(low: Int, high: Int) -> Band { Band { low, high } }

fn ratio(numerator: Int, denominator: Int) -> Ratio { Ratio { numerator, denominator } }

test "a day bounds the ratio on both sides, whichever way the water runs" {
  expected = Ratios { least: ratio(109, 102), most: ratio(111, 98) }
  expect Ratios.all().fitting(band(98, 102), band(109, 111)) == expected
  expect Ratios.all().fitting(band(-102, -98), band(-111, -109)) == expected
  expect expected.are_high()
}

test "days that need different ratios leave none, unless they just touch" {
  double = Ratios.all().fitting(band(10, 10), band(20, 22)) else panic("2 fits")
  expect double.fitting(band(100, 100), band(221, 230)) is none
  expect double.fitting(band(100, 100), band(220, 230)) is not none
}

test "two ranges share what's in both, if anything is" {
  middle = Ratios { least: ratio(2, 1), most: ratio(4, 1) }
  expect middle.shared_with(Ratios.all()) == middle and Ratios.all().shared_with(middle) == middle
  expect middle.shared_with(Ratios { least: ratio(4, 1), most: none })
    == Ratios { least: ratio(4, 1), most: ratio(4, 1) }
  expect middle.shared_with(Ratios { least: ratio(0, 1), most: ratio(3, 2) }) is none
}

test "flows at or near 0" {
  expect Ratios.all().fitting(band(0, 0), band(-1, 1)) == Ratios.all()
  expect Ratios.all().fitting(band(0, 0), band(1, 2)) is none
  expect Ratios.all().fitting(band(-3, -2), band(1, 2)) is none
  expect Ratios.all().fitting(band(-1, 1), band(5, 6)) == Ratios { least: ratio(5, 1), most: none }
  expect Ratios.all().fitting(band(5, 6), band(0, 0))?.most == ratio(0, 5)
}

test "a flow is moved just far enough to agree with a reading, whichever way the water runs" {
  ratios = Ratios { least: ratio(3, 2), most: ratio(3, 1) }
  (flow, nearest) = each((-40, 33), (33, 33), (50, 50), (74, 74), (75, 74))
  expect ratios.nearest_flow(flow, band(100, 110)) == nearest
  expect ratios.nearest_flow(-flow, band(-110, -100)) == -nearest
}

test "a ratio of 0, or one with no end, leaves the flow open on one side or both" {
  dead = Ratios { least: ratio(0, 1), most: ratio(0, 1) }
  flow = each(-1000, 0, 1000)
  expect dead.nearest_flow(flow, band(0, 0)) == flow

  low = Ratios { least: ratio(0, 1), most: ratio(1, 2) }
  expect low.nearest_flow(flow, band(5, 6)) == max(flow, 10)

  high = Ratios { least: ratio(2, 1), most: none }
  expect high.nearest_flow(flow, band(5, 6)) == flow.clamp(0, 3)
  expect high.nearest_flow(flow, band(-4, 6)) == flow.clamp(-2, 3)
}

test "a range can leave out 0, and keep every ratio above it" {
  dead = Ratios { least: ratio(0, 1), most: ratio(0, 1) }
  positive = Ratios.all().above_zero() else panic("1 is above 0")
  expect dead.above_zero() is none
  expect dead.shared_with(positive) is none and positive.shared_with(dead) is none
  expect positive.fitting(band(5, 6), band(0, 0)) is none
  expect positive.fitting(band(1_000_000, 1_000_000), band(-1, 1))
    == Ratios { least: ratio(0, 1), most: ratio(1, 1_000_000), is_above_zero: true }
}

test "without a ratio of 0, a flow can't run against its reading" {
  low = Ratios { least: ratio(0, 1), most: ratio(1, 2), is_above_zero: true }
  flow = each(-1000, 0, 1000)
  expect low.nearest_flow(flow, band(-1, 1)) == flow
  expect low.nearest_flow(flow, band(0, 2)) == max(flow, 0)
  expect low.nearest_flow(flow, band(0, 0)) == 0
}

test "a ratio is rounded as asked" {
  expect ratio(4, 3).basis_points(:floor) == 3333 and ratio(4, 3).basis_points(:ceiling) == 3334
  expect ratio(2, 3).basis_points(:floor) == -3334
}
