// Tests whether one meter, off by a constant ratio, explains every day.
import ./checks { Zones }
import ./circulation { Circulation }
import ./plant { Plant }
import ./ratios { Ratios }
import ./readings { Day }
import ./volume { Band, Volume }

// The ratios of this meter's reading to its true flow with which every day would balance, while
// the others keep to their tolerances. Days that already balance count too.
pub fn fitting_ratios(plant: Plant, days: [Day], meter: Size) -> Ratios? {
  require Zones.of(plant).is_checked(plant.links[meter])

  var ratios = Ratios.all()
  for day in days {
    reading = day.bands[meter] else panic("a checked link has a meter")
    ratios = try ratios.fitting(try true_flow(plant, day, meter), reading)
  }

  ratios
}

// What the other meters say that this one's flow was, or none if they disagree among themselves.
fn true_flow(plant: Plant, day: Day, meter: Size) -> Band? {
  others = day.without(meter).bands
  var balanced = Circulation.new(plant, others)
  if balanced.drain(others) is not none { return none }

  // The other meters in its check can't absorb this much, even if each crosses its whole band.
  var too_much: Volume = 1
  for band in others {
    if band is some(metered) { too_much += metered.high - metered.low }
  }

  flow = balanced.flows[meter]
  Band {
    low: flow - absorbed(balanced, others, meter, -too_much),
    high: flow + absorbed(balanced, others, meter, too_much),
  }
}

// Forces a change on one link, and returns how much of it the rest can make up for.
fn absorbed(
  take circulation: Circulation,
  take bands: List<Band?>,
  link: Size,
  change: Volume,
) -> Volume {
  circulation.add(link, change)
  bands[link] = Band { low: circulation.flows[link], high: circulation.flows[link] }
  _ = circulation.drain(bands)
  change.abs() - circulation.surplus[circulation.plant.links[link].to].abs()
}
