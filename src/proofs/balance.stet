// Why a failed check rules out every set of flows: its places' balances add up to the flow across
// its edge, which therefore has to be 0, and the bands say that it's more.
part of balance

// What the first `count` links bring to those of the first `places` places that are in the check.
spec fn joint_gain(plant: Plant, flows: [Int], check: Check, places: Int, count: Int) -> Int {
  if places <= 0 { return 0 }
  joint_gain(plant, flows, check, places - 1, count)
    + (if member(check, places - 1) == 1 { gain(plant.links, flows, places - 1, count) } else { 0 })
}

proof fn one_more_link(plant: Plant, flows: [Int], check: Check, places: Int, at: Int) {
  require flows.size == plant.links.size and 0 <= at < flows.size

  spec link = plant.links[at]
  claim joint_gain(plant, flows, check, places, at + 1)
    == joint_gain(plant, flows, check, places, at)
      + (if link.to < places and member(check, link.to) == 1 { flows[at] } else { 0 })
      - (if link.from < places and member(check, link.from) == 1 { flows[at] } else { 0 })

  if places > 0 { one_more_link(plant, flows, check, places - 1, at) }
}

// What the first `count` links bring across the check's edge.
pub spec fn net_gain(plant: Plant, flows: [Int], check: Check, count: Int) -> Int {
  if count <= 0 or count > plant.links.size or count > flows.size { return 0 }
  net_gain(plant, flows, check, count - 1)
    + weight(check, plant.links[count - 1]) * flows[count - 1]
}

proof fn gains_agree(plant: Plant, flows: [Int], check: Check, count: Int) {
  require flows.size == plant.links.size and 0 <= count <= flows.size
  claim net_gain(plant, flows, check, count)
    == joint_gain(plant, flows, check, plant.places.size, count)

  if count > 0 {
    gains_agree(plant, flows, check, count - 1)
    one_more_link(plant, flows, check, plant.places.size, count - 1)
  }
}

pub proof fn nothing_is_gained(plant: Plant, flows: [Int], check: Check) {
  require balances(plant, flows)
  claim net_gain(plant, flows, check, flows.size) == 0

  gains_agree(plant, flows, check, flows.size)
}

proof fn at_least(plant: Plant, bands: [Band?], check: Check, flows: Flows, count: Int) {
  require is_enclosed(plant, bands, check) and flows.fit(plant, bands) and 0 <= count <= bands.size
  claim least_gain(plant, bands, check, count) * flows.parts
    <= net_gain(plant, flows.amounts, check, count)

  if count > 0 { at_least(plant, bands, check, flows, count - 1) }
}

pub proof fn nothing_passes(plant: Plant, bands: [Band?], check: Check, flows: Flows) {
  require flows.fit(plant, bands)
  claim not is_refuted(plant, bands, check)

  nothing_is_gained(plant, flows.amounts, check)
  if is_enclosed(plant, bands, check) { at_least(plant, bands, check, flows, bands.size) }
}

proof fn gains_differ_by_unknown(
  plant: Plant,
  check: Check,
  link: Int,
  a: [Int],
  b: [Int],
  count: Int,
) {
  require checks.is_only_unknown(plant, check, link) and agree_on_meters(plant, a, b)
  require 0 <= count <= a.size
  claim net_gain(plant, a, check, count) - net_gain(plant, b, check, count)
    == if link < count { weight(check, plant.links[link]) * (a[link] - b[link]) } else { 0 }

  if count > 0 { gains_differ_by_unknown(plant, check, link, a, b, count - 1) }
}
