// Why a check that's at its limit ends the range of a meter's true flow, and why that range
// decides which ratios explain the day.
part of fault

spec fn is_pinned(others: [Band?], bands: [Band?], link: Int, flow: Int) -> Bool {
  0 <= link < others.size
    and bands.size == others.size
    and bands[link] is some(band)
    and band.low == flow
    and band.high == flow
    and every at in 0..bands.size { at == link or bands[at] == others[at] }
}

// The rest bring at least what their bands say, whatever the link itself carries.
proof fn rest_bring_at_least(
  plant: Plant,
  others: [Band?],
  bands: [Band?],
  link: Int,
  flow: Int,
  check: Check,
  flows: Flows,
  count: Int,
) {
  require is_pinned(others, bands, link, flow) and is_enclosed(plant, bands, check)
  require flows.fit(plant, others) and 0 <= count <= bands.size

  spec excess = weight(check, plant.links[link]) * (flows.amounts[link] - flow * flows.parts)
  claim balance.least_gain(plant, bands, check, count) * flows.parts
      + (if link < count { excess } else { 0 })
    <= balance.net_gain(plant, flows.amounts, check, count)

  if count > 0 {
    rest_bring_at_least(plant, others, bands, link, flow, check, flows, count - 1)
  }
}

proof fn check_limits_flow(
  plant: Plant,
  others: [Band?],
  bands: [Band?],
  link: Int,
  flow: Int,
  check: Check,
) {
  require is_pinned(others, bands, link, flow) and is_enclosed(plant, bands, check)
  require balance.least_gain(plant, bands, check, bands.size) == 0

  spec direction = weight(check, plant.links[link])
  claim cannot_pass(plant, others, link, flow, direction)

  prove every flows: Flows {
    if flows.fit(plant, others) { direction * (flows.amounts[link] - flow * flows.parts) <= 0 }
  } by {
    balance.nothing_is_gained(plant, flows.amounts, check)
    rest_bring_at_least(plant, others, bands, link, flow, check, flows, bands.size)
  }
}

// A mixture of two sets of flows, with `a_parts` of the one to `b_parts` of the other.
spec fn blend(a: Flows, a_parts: Int, b: Flows, b_parts: Int) -> Flows {
  Flows {
    amounts: range_list(0, min(a.amounts.size, b.amounts.size))
      .map(at => a.amounts[at] * a_parts + b.amounts[at] * b_parts),
    parts: a_parts + b_parts,
  }
}

proof fn blend_gains(
  plant: Plant,
  a: Flows,
  a_parts: Int,
  b: Flows,
  b_parts: Int,
  place: Int,
  count: Int,
) {
  require a.amounts.size == b.amounts.size == plant.links.size and 0 <= count <= plant.links.size
  claim gain(plant.links, blend(a, a_parts, b, b_parts).amounts, place, count)
    == gain(plant.links, a.amounts, place, count) * a_parts
      + gain(plant.links, b.amounts, place, count) * b_parts

  if count > 0 { blend_gains(plant, a, a_parts, b, b_parts, place, count - 1) }
}

proof fn blend_fits(plant: Plant, bands: [Band?], a: Flows, a_parts: Int, b: Flows, b_parts: Int) {
  require a.fit(plant, bands) and a.parts == 1 and b.fit(plant, bands) and b.parts == 1
  require a_parts >= 0 and b_parts > 0

  spec mixed = blend(a, a_parts, b, b_parts)
  claim mixed.fit(plant, bands)

  prove every place in 0..plant.places.size {
    gain(plant.links, mixed.amounts, place, plant.links.size) == 0
  } by {
    blend_gains(plant, a, a_parts, b, b_parts, place, plant.links.size)
  }
}

// Either the least flow explains the day, or some mixture of the least and the most meets the low
// end of the reading.
proof fn between_explains(
  plant: Plant,
  day: Day,
  meter: Int,
  ratio: Ratio,
  truth: Band,
  reading: Band,
  least: Flows,
  most: Flows,
) {
  require day.bands.get(meter) == some(some(reading))

  spec others = day.bands.with_item_at(meter, none)

  require least.fit(plant, others) and least.parts == 1 and least.amounts[meter] == truth.low
  require most.fit(plant, others) and most.parts == 1 and most.amounts[meter] == truth.high
  require ratio.spans(truth, reading)

  claim explains(plant, day, meter, ratio)

  spec shortfall = reading.low * ratio.denominator - truth.low * ratio.numerator
  spec excess = truth.high * ratio.numerator - reading.low * ratio.denominator
  if shortfall > 0 {
    blend_fits(plant, others, least, excess, most, shortfall)
    spec mixed = blend(least, excess, most, shortfall)
    prove mixed.amounts[meter] * ratio.numerator == reading.low * mixed.parts * ratio.denominator
  }
}

proof fn explains_if_it_spans(
  plant: Plant,
  day: Day,
  meter: Int,
  ratio: Ratio,
  truth: Band,
  reading: Band,
) {
  require day.bands.get(meter) == some(some(reading)) and ratio.numerator >= 0

  spec others = day.bands.with_item_at(meter, none)

  require is_range_of_flow(plant, others, meter, truth)

  claim explains(plant, day, meter, ratio) == ratio.spans(truth, reading)

  prove every least: Flows {
    every most: Flows {
      if ratio.spans(truth, reading)
          and least.fit(plant, others)
          and least.parts == 1
          and least.amounts[meter] == truth.low
          and most.fit(plant, others)
          and most.parts == 1
          and most.amounts[meter] == truth.high {
        explains(plant, day, meter, ratio)
      }
    }
  } by {
    between_explains(plant, day, meter, ratio, truth, reading, least, most)
  }
}

// The flows send a thousandth through the link, and nothing through any of the others' meters.
spec fn is_unread_loop(plant: Plant, others: [Band?], link: Int, flows: Flows) -> Bool {
  flows.parts > 0
    and balance.balances(plant, flows.amounts)
    and flows.amounts.size == others.size
    and flows.amounts.get(link) == flows.parts
    and every at in 0..others.size { at == link or others[at] is none or flows.amounts[at] == 0 }
}

// If two sets of flows differ on the link, but on none of the others' meters, then what one adds to
// the other goes round an unread loop.
proof fn difference_is_a_loop(plant: Plant, others: [Band?], link: Int, a: [Int], b: [Int]) {
  require balance.balances(plant, a) and balance.balances(plant, b)
  require others.size == plant.links.size and 0 <= link < others.size and a[link] != b[link]
  require every at in 0..others.size { others[at] is none or a[at] == b[at] }
  claim is_open(plant, others, link)

  spec sign = if a[link] > b[link] { 1 } else { -1 }
  spec first = Flows { amounts: a, parts: 1 }
  spec second = Flows { amounts: b, parts: 1 }
  spec round = Flows { ..blend(first, sign, second, -sign), parts: (a[link] - b[link]).abs() }
  prove every place in 0..plant.places.size {
    gain(plant.links, round.amounts, place, plant.links.size) == 0
  } by {
    blend_gains(plant, first, sign, second, -sign, place, plant.links.size)
  }

  // This is the loop that makes the flow open.
  prove is_unread_loop(plant, others, link, round)
}

// Sending water round the loop changes the meter's flow and no other reading, so just enough can be
// sent to meet the low end of its own.
proof fn loop_explains(
  plant: Plant,
  day: Day,
  meter: Int,
  ratio: Ratio,
  reading: Band,
  base: Flows,
  round: Flows,
) {
  require day.bands.get(meter) == some(some(reading)) and ratio.numerator > 0

  spec others = day.bands.with_item_at(meter, none)

  require base.fit(plant, others) and is_unread_loop(plant, others, meter, round)

  claim explains(plant, day, meter, ratio)

  spec scale = ratio.numerator * round.parts
  spec turns = reading.low * base.parts * ratio.denominator - base.amounts[meter] * ratio.numerator
  spec mixed = Flows { ..blend(base, scale, round, turns), parts: base.parts * scale }
  prove every place in 0..plant.places.size {
    gain(plant.links, mixed.amounts, place, plant.links.size) == 0
  } by {
    blend_gains(plant, base, scale, round, turns, place, plant.links.size)
  }

  prove mixed.fit(plant, others)
  prove mixed.amounts[meter] * ratio.numerator == reading.low * mixed.parts * ratio.denominator
}

proof fn open_flow_explains(plant: Plant, day: Day, meter: Int, ratio: Ratio, reading: Band) {
  require day.bands.get(meter) == some(some(reading))

  spec others = day.bands.with_item_at(meter, none)

  require can_balance(plant, others)
  require is_open(plant, others, meter)

  claim if ratio.numerator >= 0 {
    explains(plant, day, meter, ratio) == (ratio.numerator > 0 or reading.low <= 0 <= reading.high)
  }

  prove every base: Flows {
    every round: Flows {
      if ratio.numerator > 0
          and base.fit(plant, others)
          and is_unread_loop(plant, others, meter, round) {
        explains(plant, day, meter, ratio)
      }
    }
  } by {
    loop_explains(plant, day, meter, ratio, reading, base, round)
  }
}
