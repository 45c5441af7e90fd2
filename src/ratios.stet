// Exact ranges for the ratio of a meter's reading to its true flow.
part proofs/ratios

import ./volume { Band, Volume }

pub data Ratio { numerator: Volume, denominator: Volume } where denominator > 0

// Includes both ends, and has no upper end if `most` is none. If `is_above_zero`, it leaves out 0,
// even where that's its lower end.
pub data Ratios { least: Ratio, most: Ratio?, is_above_zero: Bool = false }
  where least.numerator >= 0

// A meter may read anything from nothing upward, but not the opposite of its flow.
pub fn Ratios.all() -> Ratios {
  claim every ratio: Ratio { has(result, ratio) == (ratio.numerator >= 0) }

  Ratios { least: Ratio { numerator: 0, denominator: 1 }, most: none }
}

pub fn Ratios.are_high(self) -> Bool { @least.numerator > @least.denominator }

// Keeps the ratios that turn some flow in `truth` into one in `reading`, or returns none if none
// do.
pub fn Ratios.fitting(self, truth: Band, reading: Band) -> Ratios? {
  claim every ratio: Ratio {
    has(result, ratio) == (has(self, ratio) and ratio.spans(truth, reading))
  }

  claim if result is some(ratios) { has(result, ratios.example()) }

  (try @scaling_to_at_most(truth.low, reading.high)).scaling_to_at_most(-truth.high, -reading.low)
}

// Keeps the ratios that are above 0, or returns none if none are.
pub fn Ratios.above_zero(self) -> Ratios? {
  claim every ratio: Ratio {
    has(result, ratio) == (has(self, ratio) and ratio.numerator > 0)
  }

  claim if result is some(ratios) { has(result, ratios.example()) }

  Ratios { ..self, is_above_zero: true }.unless_empty()
}

// The ratios that are in both ranges, or none if none are.
pub fn Ratios.shared_with(self, other: Ratios) -> Ratios? {
  claim every ratio: Ratio {
    has(result, ratio) == (has(self, ratio) and has(other, ratio))
  }

  claim if result is some(ratios) { has(result, ratios.example()) }

  start = if other.is_above_zero { try @above_zero() } else { self }
  above = try start.scaling_to_at_most(-other.least.denominator, -other.least.numerator)
  most = other.most else return above
  above.scaling_to_at_most(most.denominator, most.numerator)
}

// Whether the flows in `truth`, times the ratio, are neither all above `reading` nor all below it.
pub spec fn Ratio.spans(self, truth: Band, reading: Band) -> Bool {
  @numerator * truth.low <= reading.high * @denominator
    and @numerator * truth.high >= reading.low * @denominator
}

spec fn is_at_most(a: Ratio, b: Ratio) -> Bool {
  a.numerator * b.denominator <= b.numerator * a.denominator
}

pub spec fn has(range: Ratios?, ratio: Ratio) -> Bool {
  ratios = range else return false
  if ratios.is_above_zero and ratio.numerator <= 0 { return false }
  most = ratios.most else return is_at_most(ratios.least, ratio)
  is_at_most(ratios.least, ratio) and is_at_most(ratio, most)
}

// A ratio that's in the range, unless that's empty. It's above 1 only if they all are.
pub spec fn Ratios.example(self) -> Ratio {
  if not @is_above_zero or @least.numerator > 0 { return @least }
  if @most is some(most) and most.numerator < most.denominator { return most }
  Ratio { numerator: 1, denominator: 1 }
}

fn Ratios.scaling_to_at_most(self, factor: Volume, limit: Volume) -> Ratios? {
  claim every ratio: Ratio {
    has(result, ratio)
      == (has(self, ratio) and ratio.numerator * factor <= limit * ratio.denominator)
  }

  var ratios = self
  if factor > 0 {
    bound = Ratio { numerator: limit, denominator: factor }
    if not (@most is some(most) and most.is_below(bound)) { ratios.most = bound }
  } else if factor < 0 {
    bound = Ratio { numerator: -limit, denominator: -factor }
    if @least.is_below(bound) { ratios.least = bound }
  } else if limit < 0 {
    return none
  }

  ratios.unless_empty()
}

fn Ratios.unless_empty(self) -> Ratios? {
  claim every ratio: Ratio { has(result, ratio) == has(self, ratio) }
  claim if result is some(ratios) { has(result, ratios.example()) }

  most = @most else return self
  if most.is_below(@least) or (@is_above_zero and most.numerator <= 0) { none } else { self }
}

// A ratio of any size, since a range with no end holds some that are too large for a Ratio.
spec data Fraction { numerator: Int, denominator: Int }

spec fn Fraction.is_in(self, ratios: Ratios) -> Bool {
  @denominator > 0
    and (@numerator > 0 or not ratios.is_above_zero)
    and ratios.least.numerator * @denominator <= @numerator * ratios.least.denominator
    and if ratios.most is some(most) {
      @numerator * most.denominator <= most.numerator * @denominator
    }
}

// Whether it turns some flow that's less than a thousandth from this one into a volume in
// `reading`.
spec fn Fraction.allows(self, flow: Int, reading: Band) -> Bool {
  if @numerator == 0 { return reading.low <= 0 <= reading.high }
  @numerator * (flow - 1) < reading.high * @denominator
    and @numerator * (flow + 1) > reading.low * @denominator
}

pub spec fn Ratios.allow(self, flow: Int, reading: Band) -> Bool {
  any ratio: Fraction { ratio.is_in(self) and ratio.allows(flow, reading) }
}

// The range has a ratio, and none that's negative.
pub spec fn Ratios.are_usable(self) -> Bool { @least.numerator >= 0 and has(self, @example()) }

// The nearest flow to this one that some of these ratios turn into a volume in `reading`. The flows
// that they allow are rounded outward, since there may be no whole thousandth among them.
pub fn Ratios.nearest_flow(self, flow: Volume, reading: Band) -> Volume {
  claim if @are_usable() { @allow(result, reading) }
  claim if @are_usable() and @allow(flow, reading) { result == flow }

  var nearest = flow
  if @most_flow(reading.high) is some(most) { nearest = min(nearest, most) }
  if @most_flow(-reading.low) is some(most) { nearest = max(nearest, -most) }
  proof ends_are_in_order(self, nearest - 1, reading)
  proof allowed_within_ends(self, nearest, reading)
  proof only_allowed_within_ends(self, flow, reading)
  nearest
}

// The largest flow that some of these ratios scale to at most `limit`, rounded up, or none if
// there's no largest.
fn Ratios.most_flow(self, limit: Volume) -> Volume? {
  claim every flow: Int {
    if @are_usable() {
      is_low_enough(self, flow, limit) == (if result is some(most) { flow <= most } else { true })
    }
  }

  if limit == 0 and @is_above_zero { return 0 }
  if limit >= 0 {
    return if @least.numerator == 0 { none } else { @least.flow_for(limit) }
  }

  if @most is some(most) { most.flow_for(limit) } else { 0 }
}

// The flow that this ratio turns into `volume`, rounded up.
fn Ratio.flow_for(self, volume: Volume) -> Volume {
  require @numerator > 0

  (volume * @denominator).div_round(@numerator, :ceiling) else never
}

fn Ratio.is_below(self, other: Ratio) -> Bool {
  @numerator * other.denominator < other.numerator * @denominator
}

// How far above 1 the ratio is, in hundredths of a percent.
pub fn Ratio.basis_points(self, rounding: Round) -> i128 {
  // Rounding goes the way that's asked, and by less than a hundredth of a percent.
  spec excess = (result + 10_000) * @denominator - @numerator * 10_000
  claim if rounding == :floor { -@denominator < excess <= 0 }
  claim if rounding == :ceiling { 0 <= excess < @denominator }

  ((@numerator - @denominator) * 10_000).div_round(@denominator, rounding) else never
}
