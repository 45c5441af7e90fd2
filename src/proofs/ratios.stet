// Why the ends of a range of ratios decide which flows it allows.
part of ratios

// Whether the range's most favorable end scales the flow, or one just below it, to at most `limit`.
spec fn is_low_enough(ratios: Ratios, flow: Int, limit: Int) -> Bool {
  least = ratios.least
  if limit == 0 and ratios.is_above_zero { return flow <= 0 }
  if limit >= 0 {
    return least.numerator == 0 or least.numerator * (flow - 1) < limit * least.denominator
  }

  most = ratios.most else return flow <= 0
  most.numerator > 0 and most.numerator * (flow - 1) < limit * most.denominator
}

spec fn fraction(ratio: Ratio) -> Fraction {
  Fraction { numerator: ratio.numerator, denominator: ratio.denominator }
}

// If neither end of the range allows the flow, then a ratio between them scales it to the edge of
// the reading. For a flow of 0, any ratio that's large enough will do. And where 0 would but is
// left out, so will any that's small enough.
proof fn allowed_within_ends(ratios: Ratios, flow: Int, reading: Band) {
  claim if ratios.are_usable()
      and is_low_enough(ratios, flow, reading.high)
      and is_low_enough(ratios, -flow, -reading.low) {
    ratios.allow(flow, reading)
  }

  if ratios.are_usable()
      and is_low_enough(ratios, flow, reading.high)
      and is_low_enough(ratios, -flow, -reading.low) {
    spec least = fraction(ratios.least)
    spec edge = if reading.low > 0 { reading.low } else { -reading.high }
    spec between = if flow == 0 {
      Fraction { numerator: edge + 1, denominator: 1 }
    } else {
      Fraction { numerator: edge, denominator: flow.abs() }
    }

    if ratios.is_above_zero and least.numerator == 0 and reading.low <= 0 <= reading.high {
      spec scale = if ratios.most is some(most) { most.denominator } else { 1 }
      spec small = Fraction { numerator: 1, denominator: scale * (flow.abs() + 2) }
      prove small.allows(flow, reading)
      prove small.is_in(ratios)
    } else if least.allows(flow, reading) {
      prove least.is_in(ratios)
    } else if ratios.most is some(most) and fraction(most).allows(flow, reading) {
      prove fraction(most).is_in(ratios)
    } else {
      prove edge > 0
      prove between.allows(flow, reading)
      prove between.is_in(ratios)
    }
  }
}

proof fn only_allowed_within_ends(ratios: Ratios, flow: Int, reading: Band) {
  claim if ratios.are_usable() and ratios.allow(flow, reading) {
    is_low_enough(ratios, flow, reading.high) and is_low_enough(ratios, -flow, -reading.low)
  }
}

// The flow just above one that's too low isn't too high.
proof fn ends_are_in_order(ratios: Ratios, flow: Int, reading: Band) {
  claim if ratios.are_usable()
      and (reading.low <= 0 or not (ratios.most is some(most) and most.numerator == 0))
      and not is_low_enough(ratios, -flow, -reading.low) {
    is_low_enough(ratios, flow + 1, reading.high)
  }
}
