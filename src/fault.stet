// Tests whether one meter, off by a constant ratio, explains every day.
part proofs/fault

import ./balance { Flows, can_balance }
import ./checks { Check, Zones, is_enclosed, weight }
import ./circulation { Circulation, gain }
import ./plant { Plant }
import ./ratios { Ratio, Ratios, has }
import ./readings { Day }
import ./volume { Band, Volume }

// Whether the day would balance with the other meters within their tolerances, and this one within
// its tolerance of `ratio` times its true flow, if it was read.
pub spec fn explains(plant: Plant, day: Day, meter: Int, ratio: Ratio) -> Bool {
  any flows: Flows { is_explanation(plant, day, meter, ratio, flows) }
}

// A negative ratio doesn't count, since that's a meter reading the opposite of its flow.
pub spec fn explains_all(plant: Plant, days: [Day], meter: Int, ratio: Ratio) -> Bool {
  ratio.numerator >= 0 and every day in days { explains(plant, day, meter, ratio) }
}

pub spec fn is_explanation(plant: Plant, day: Day, meter: Int, ratio: Ratio, flows: Flows) -> Bool {
  day.bands.get(meter) is some(band)
    and flows.fit(plant, day.bands.with_item_at(meter, none))
    and if band is some(reading) {
      reading.low * flows.parts * ratio.denominator
        <= flows.amounts[meter] * ratio.numerator
        <= reading.high * flows.parts * ratio.denominator
    }
}

// The ratios of this meter's reading to its true flow with which every day would balance, while
// the others keep to their tolerances. Days that already balance count too.
pub fn fitting_ratios(plant: Plant, days: [Day], meter: Size) -> Ratios? {
  require Zones.of(plant).is_checked(plant.links[meter])
  claim every ratio: Ratio {
    has(result, ratio) == explains_all(plant, days, meter, ratio)
  }

  claim if result is some(range) { has(result, range.example()) }

  var ratios = Ratios.all()
  for at, day in days {
    invariant every ratio: Ratio {
      has(ratios, ratio) == explains_all(plant, days[..at], meter, ratio)
    }

    ratios = try fitting_day(ratios, plant, day, meter)
  }

  ratios
}

// Keeps the ratios that explain this day too.
pub fn fitting_day(ratios: Ratios, plant: Plant, day: Day, meter: Size) -> Ratios? {
  proved require has(ratios, ratios.example())
  claim every ratio: Ratio {
    if ratio.numerator >= 0 {
      has(result, ratio) == (has(ratios, ratio) and explains(plant, day, meter, ratio))
    }
  }

  claim every ratio: Ratio { has(ratios, ratio) or not has(result, ratio) }
  claim if result is some(range) { has(result, range.example()) }

  others = day.without(meter).bands
  reading = day.bands[meter] else {
    return if balance.refuting_check(plant, others) is none { ratios } else { none }
  }

  match true_flow(plant, others, meter) {
    :impossible => none
    :open => {
      // Some flow suits the reading at any ratio but 0.
      prove every ratio: Ratio {
        if ratio.numerator >= 0 {
          explains(plant, day, meter, ratio)
            == (ratio.numerator > 0 or reading.low <= 0 <= reading.high)
        }
      } by {
        open_flow_explains(plant, day, meter, ratio, reading)
      }

      if reading.has(0) { ratios } else { ratios.above_zero() }
    }
    :within(truth) => {
      prove every ratio: Ratio {
        if ratio.numerator >= 0 {
          explains(plant, day, meter, ratio) == ratio.spans(truth, reading)
        }
      } by {
        explains_if_it_spans(plant, day, meter, ratio, truth, reading)
      }

      ratios.fitting(truth, reading)
    }
  }
}

// The day's flows if this meter is off by one of the ratios that fit it. It takes as much of the
// mismatch as they allow, and the other meters share what's left.
pub fn flows_at_fault(plant: Plant, day: Day, meter: Size, ratios: Ratios) -> List<Volume> {
  // Rule 1, with every other meter within its tolerance.
  claim balance.balances(plant, result)
  claim balance.is_within(day.bands.with_item_at(meter, none), result)

  // Rule 8: the meter's own flow agrees with its reading and its range.
  claim if ratios.are_usable() and day.bands[meter] is some(band) {
    ratios.allow(result[meter], band)
  }

  var bands = day.without(meter).bands
  :balanced(free) = balance.settle(plant, bands) else panic("the other meters agree")
  reading = day.bands[meter] else return free
  flow = ratios.nearest_flow(free[meter], reading)
  if flow == free[meter] { return free }

  // The other meters allow this flow too, as it's between two that they do: the one above, and
  // one that the ratios explain the day with.
  bands[meter] = Band { low: flow, high: flow }
  :balanced(flows) = balance.settle(plant, bands) else panic("the ratios explain the day")
  flows
}

// Whether some flows that fit the bands put just this much through the link.
spec fn can_carry(plant: Plant, bands: [Band?], link: Int, flow: Int) -> Bool {
  any flows: Flows {
    flows.fit(plant, bands) and flows.parts == 1 and flows.amounts.get(link) == flow
  }
}

// Whether none put more through it, if `direction` is 1, or less, if it's -1.
spec fn cannot_pass(plant: Plant, bands: [Band?], link: Int, flow: Int, direction: Int) -> Bool {
  0 <= link < bands.size and every flows: Flows {
    if flows.fit(plant, bands) { direction * (flows.amounts[link] - flow * flows.parts) <= 0 }
  }
}

spec fn is_range_of_flow(plant: Plant, bands: [Band?], link: Int, range: Band) -> Bool {
  can_carry(plant, bands, link, range.low)
    and cannot_pass(plant, bands, link, range.low, -1)
    and can_carry(plant, bands, link, range.high)
    and cannot_pass(plant, bands, link, range.high, 1)
}

// What the other meters say that one meter's flow was. It's open if water could go round through
// that meter without passing any other that was read. For a meter that a full row checks, only
// gaps can cause that.
type TrueFlow =
  | impossible  // they disagree among themselves
  | open
  | within(Band)

spec fn is_open(plant: Plant, others: [Band?], link: Int) -> Bool {
  any flows: Flows { is_unread_loop(plant, others, link, flows) }
}

fn true_flow(plant: Plant, others: [Band?], meter: Size) -> TrueFlow {
  require others.size == plant.links.size and meter < others.size and others[meter] is none
  claim if result is :impossible { not can_balance(plant, others) }
  claim if result is :open { can_balance(plant, others) and is_open(plant, others, meter) }
  claim if result is :within(range) { is_range_of_flow(plant, others, meter, range) }

  var balanced = Circulation.new(plant, others)
  if balanced.drain(others) is some(trap) {
    balance.confirm_mismatch(plant, others, trap)
    return :impossible
  }

  // The other meters in its check can't absorb this much, even if each crosses its whole band.
  var too_much: Volume = 1
  for band in others {
    if band is some(metered) { too_much += metered.high - metered.low }
  }

  most = furthest_flow(balanced, others, meter, too_much) else return :open
  least = furthest_flow(balanced, others, meter, -too_much) else return :open
  :within(Band { low: least, high: most })
}

// Forces a change on one link, and returns its flow with as much of that as the rest can make up
// for. The change is too much for the other meters, so if all of it is made up for, the flow has no
// limit, and this returns none.
fn furthest_flow(
  take circulation: Circulation,
  others: [Band?],
  link: Size,
  change: Volume,
) -> Volume? {
  require others.size == circulation.flows.size and link < others.size and others[link] is none
  claim if result is some(flow) { can_carry(old circulation.plant, others, link, flow) }
  claim if result is some(flow) {
    cannot_pass(old circulation.plant, others, link, flow, if change > 0 { 1 } else { -1 })
  }

  claim if result is none {
    can_balance(old circulation.plant, others) and is_open(old circulation.plant, others, link)
  }

  plant = circulation.plant
  balance.confirm_balance(circulation, others)
  before = circulation.flows
  circulation.add(link, change)
  var bands = copy others
  bands[link] = Band { low: circulation.flows[link], high: circulation.flows[link] }
  trap = circulation.drain(bands) else {
    balance.confirm_balance(circulation, others)
    confirm_open(plant, others, link, before, circulation.flows)
    return none
  }

  circulation.add(link, -circulation.surplus[plant.links[link].to])
  balance.confirm_balance(circulation, others)

  // The trap is a check that this flow only just passes, so no flow beyond it does.
  flow = circulation.flows[link]
  bands[link] = Band { low: flow, high: flow }
  is_limit = trap.crossing(plant.links[link]) == (if change > 0 { :enters } else { :leaves })
    and balance.imbalance(plant, bands, trap) is some(total)
    and total.low == 0
  if not is_limit { panic("water is only trapped where a check is at its limit") }
  proof check_limits_flow(plant, others, bands, link, flow, trap)
  flow
}

// The search passes as few meters as it can, so it sends the whole change round an unread loop.
fn confirm_open(plant: Plant, others: [Band?], link: Size, before: [Volume], after: [Volume]) {
  require others.size == plant.links.size and link < others.size
  proved require balance.balances(plant, before) and balance.balances(plant, after)
  claim is_open(plant, others, link)

  if after[link] == before[link] { panic("the link keeps the change") }
  for at, band in others {
    if band is not none and after[at] != before[at] { panic("the change passes no other meter") }
  }

  proof difference_is_a_loop(plant, others, link, before, after)
}
