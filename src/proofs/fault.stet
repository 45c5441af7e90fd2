// Why a check that's at its limit ends the range of a meter's true flow.
part of fault

spec fn is_pinned(others: [Band?], bands: [Band?], link: Int, flow: Int) -> Bool {
  0 <= link < others.size
    and bands.size == others.size
    and bands[link] is some(band)
    and band.low == flow
    and band.high == flow
    and every at in 0..bands.size { at == link or bands[at] == others[at] }
}

// The rest bring at least what their bands say, whatever the link itself carries.
proof fn rest_bring_at_least(
  plant: Plant,
  others: [Band?],
  bands: [Band?],
  link: Int,
  flow: Int,
  check: Check,
  flows: Flows,
  count: Int,
) {
  require is_pinned(others, bands, link, flow) and balance.is_enclosed(plant, bands, check)
  require flows.fit(plant, others) and 0 <= count <= bands.size

  spec excess = weight(check, plant.links[link]) * (flows.amounts[link] - flow * flows.parts)
  claim balance.least_gain(plant, bands, check, count) * flows.parts
      + (if link < count { excess } else { 0 })
    <= balance.net_gain(plant, flows.amounts, check, count)

  if count > 0 {
    rest_bring_at_least(plant, others, bands, link, flow, check, flows, count - 1)
  }
}

proof fn check_limits_flow(
  plant: Plant,
  others: [Band?],
  bands: [Band?],
  link: Int,
  flow: Int,
  check: Check,
) {
  require is_pinned(others, bands, link, flow) and balance.is_enclosed(plant, bands, check)
  require balance.least_gain(plant, bands, check, bands.size) == 0

  spec direction = weight(check, plant.links[link])
  claim cannot_pass(plant, others, link, flow, direction)

  prove every flows: Flows {
    if flows.fit(plant, others) { direction * (flows.amounts[link] - flow * flows.parts) <= 0 }
  } by {
    balance.nothing_is_gained(plant, flows.amounts, check)
    rest_bring_at_least(plant, others, bands, link, flow, check, flows, bands.size)
  }
}
