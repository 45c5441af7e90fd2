// Decides whether one day's readings can all be right. The answer comes with its evidence: flows
// that balance, or a check that no such flows could pass.
part proofs/balance

import ./checks { Check, is_enclosed, member, weight }
import ./circulation { Circulation, gain }
import ./plant { Plant }
import ./volume { Band, Volume }

pub type Outcome = balanced(List<Volume>) | mismatched(Check)

pub spec fn balances(plant: Plant, flows: [Int]) -> Bool {
  flows.size == plant.links.size
    and every place in 0..plant.places.size { gain(plant.links, flows, place, flows.size) == 0 }
}

pub spec fn is_within(bands: [Band?], flows: [Volume]) -> Bool {
  flows.size == bands.size and every at in 0..bands.size {
    if bands[at] is some(band) { band.low <= flows[at] <= band.high }
  }
}

// Flows as they may really be, which isn't in whole thousandths: each is its amount over `parts`.
pub spec data Flows { amounts: List<Int>, parts: Int }

pub spec fn Flows.fit(self, plant: Plant, bands: [Band?]) -> Bool {
  @parts > 0
    and balances(plant, @amounts)
    and @amounts.size == bands.size
    and every at in 0..bands.size {
      if bands[at] is some(band) { band.low * @parts <= @amounts[at] <= band.high * @parts }
    }
}

pub spec fn can_balance(plant: Plant, bands: [Band?]) -> Bool {
  any flows: Flows { flows.fit(plant, bands) }
}

// The least that the first `count` links can bring across the check's edge.
pub spec fn least_gain(plant: Plant, bands: [Band?], check: Check, count: Int) -> Int {
  if count <= 0 or count > plant.links.size or count > bands.size { return 0 }
  before = least_gain(plant, bands, check, count - 1)
  band = bands[count - 1] else return before
  sign = weight(check, plant.links[count - 1])
  if sign > 0 { before + band.low } else if sign < 0 { before - band.high } else { before }
}

// The most that they can bring.
pub spec fn most_gain(plant: Plant, bands: [Band?], check: Check, count: Int) -> Int {
  if count <= 0 or count > plant.links.size or count > bands.size { return 0 }
  before = most_gain(plant, bands, check, count - 1)
  band = bands[count - 1] else return before
  sign = weight(check, plant.links[count - 1])
  if sign > 0 { before + band.high } else if sign < 0 { before - band.low } else { before }
}

// More enters one of the day's checks than leaves it, wherever each flow is within its band.
pub spec fn is_refuted(plant: Plant, bands: [Band?], check: Check) -> Bool {
  is_enclosed(plant, bands, check) and least_gain(plant, bands, check, bands.size) > 0
}

pub spec fn agree_on_meters(plant: Plant, a: [Int], b: [Int]) -> Bool {
  a.size == b.size == plant.links.size
    and every at, link in plant.links { link.meter is none or a[at] == b[at] }
}

// Rule 6: a flow that's called determined is the only one that the metered flows allow.
pub proof fn determined_flow_is_unique(plant: Plant, link: Size, a: [Int], b: [Int]) {
  require link < plant.links.size and balances(plant, a) and balances(plant, b)
  require agree_on_meters(plant, a, b)
  claim if checks.is_determined(plant, link) returns true { a[link] == b[link] }

  prove every check: Check {
    if checks.is_only_unknown(plant, check, link) { a[link] == b[link] }
  } by {
    nothing_is_gained(plant, a, check)
    nothing_is_gained(plant, b, check)
    gains_differ_by_unknown(plant, check, link, a, b, a.size)
  }
}

spec fn are_centered(bands: [Band?]) -> Bool {
  every band in bands {
    if band is some(metered) { metered.is_centered() }
  }
}

// The bands are opened in this many stages, so that a mismatch is shared among the meters in
// proportion to their tolerances, and doesn't all fall on the first that has room for it.
const stages = 20

pub fn settle(plant: Plant, bands: [Band?]) -> Outcome {
  require bands.size == plant.links.size
  claim if result is :balanced(flows) { balances(plant, flows) and is_within(bands, flows) }
  claim if result is :mismatched(check) { is_refuted(plant, bands, check) }

  // A day is a mismatch exactly when no flows balance and are within every tolerance.
  claim (result is :balanced(_)) == can_balance(plant, bands)

  var circulation = Circulation.new(plant, bands), trap: Check? = none
  for stage in 0..=stages {
    trap = circulation.drain(bands.map(band => band.map(whole => narrowed(whole, stage))))
    if trap is none { break }
  }

  if trap is some(check) {
    confirm_mismatch(plant, bands, check)
    return :mismatched(check)
  }

  confirm_balance(circulation, bands)
  :balanced(circulation.flows)
}

// Quicker than `settle` where the flows aren't wanted, since it opens the bands all at once.
pub fn refuting_check(plant: Plant, bands: [Band?]) -> Check? {
  require bands.size == plant.links.size
  claim (result is none) == can_balance(plant, bands)
  claim if result is some(check) { is_refuted(plant, bands, check) }

  var circulation = Circulation.new(plant, bands)
  trap = circulation.drain(bands)
  match trap {
    some(check) => confirm_mismatch(plant, bands, check)
    none => confirm_balance(circulation, bands)
  }

  trap
}

// The search for flows isn't proved, so each of its answers goes through this or the next.
pub fn confirm_balance(circulation: Circulation, bands: [Band?]) {
  require bands.size == circulation.flows.size
  claim balances(circulation.plant, circulation.flows) and is_within(bands, circulation.flows)
  claim Flows { amounts: circulation.flows, parts: 1 }.fit(circulation.plant, bands)

  if circulation.surplus.any(surplus => surplus != 0) { panic("the surpluses add up to 0") }
  if not fits(bands, circulation.flows) { panic("no flow is moved out of its band") }
}

pub fn confirm_mismatch(plant: Plant, bands: [Band?], check: Check) {
  require bands.size == plant.links.size and check.is_inside.size == plant.places.size
  claim is_refuted(plant, bands, check) and not can_balance(plant, bands)

  if not refutes(plant, bands, check) { panic("water is only trapped where a check fails") }
  prove every flows: Flows { not flows.fit(plant, bands) } by {
    if flows.fit(plant, bands) { nothing_passes(plant, bands, check, flows) }
  }
}

fn narrowed(band: Band, stage: Int) -> Band {
  Band {
    low: band.middle() - (band.middle() - band.low) * stage / stages,
    high: band.middle() + (band.high - band.middle()) * stage / stages,
  }
}

fn fits(bands: [Band?], flows: [Volume]) -> Bool {
  require bands.size == flows.size
  claim result == is_within(bands, flows)

  for at, band in bands {
    if band is some(metered) and not metered.has(flows[at]) { return false }
  }

  true
}

fn refutes(plant: Plant, bands: [Band?], check: Check) -> Bool {
  require bands.size == plant.links.size and check.is_inside.size == plant.places.size
  claim if result { is_refuted(plant, bands, check) }

  imbalance(plant, bands, check) is some(band) and band.low > 0
}

// What enters the check's places less what leaves, by the meters. It's none if an unmetered link
// crosses their edge.
pub fn imbalance(plant: Plant, bands: [Band?], check: Check) -> Band? {
  require bands.size == plant.links.size and check.is_inside.size == plant.places.size
  claim (result is not none) == is_enclosed(plant, bands, check)
  claim if result is some(total) {
    total.low == least_gain(plant, bands, check, bands.size)
      and total.high == most_gain(plant, bands, check, bands.size)
  }

  // The report prints the total's middle and reach, and so neither is rounded.
  claim if result is some(total) and are_centered(bands) { total.is_centered() }

  var low: Volume = 0, high: Volume = 0
  for at, link in plant.links {
    match check.crossing(link) {
      :enters => {
        band = try bands[at]
        low += band.low
        high += band.high
      }
      :leaves => {
        band = try bands[at]
        low -= band.high
        high -= band.low
      }
      :neither => {}
    }
  }

  Band { low, high }
}
