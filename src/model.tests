// A slow, plain model of the spec. It uses the program's records and `Tolerance.band`, but no other
// logic: where the program finds zones, this tries every set of places.
import ./plant { Link, Plant }
import ./readings { Day }
import ./volume { Band, Tolerance, Volume }

pub data Case { plant: Plant, days: List<Day> }

// Every sum of the junctions' balances that has no unmetered pipe in it, as a weight for each link.
pub fn all_checks(plant: Plant) -> List<List<Int>> {
  var found = List<List<Int>>()
  for set in 0..1 << plant.places.size {
    weights = plant.links.map(link => ((set >> link.to) & 1) - ((set >> link.from) & 1))
    var is_usable = true
    for at, link in plant.links {
      if link.meter is none and weights[at] != 0 { is_usable = false }
    }

    if is_usable { found.push(weights) }
  }

  found
}

// The sets of places, apart from the outside, whose edge no unmetered pipe crosses. Each comes
// after all that are within it.
pub fn enclosed_sets(plant: Plant) -> List<List<Size>> {
  var found = List<List<Size>>()
  for set in 2..1 << plant.places.size by 2 {
    is_usable = plant.links.all(
      link => link.meter is not none or ((set >> link.to) & 1) == ((set >> link.from) & 1)
    )
    if not is_usable { continue }
    var places = List<Size>()
    for place in 0..plant.places.size {
      if ((set >> place) & 1) == 1 { places.push(place) }
    }

    found.push(places)
  }

  found
}

pub fn smallest_checks(plant: Plant) -> List<List<Size>> {
  var found = List<List<Size>>()
  for places in enclosed_sets(plant) {
    if not found.any(smaller => smaller.any(place => places.has(place))) { found.push(places) }
  }

  found.sorted()
}

// 1 if the link enters these places, and -1 if it leaves them.
pub fn direction(link: Link, places: [Size]) -> Int {
  places.count(place => place == link.to) - places.count(place => place == link.from)
}

// Whether pipes among these places join them all, so that one crosses any way of parting them.
pub fn are_joined(plant: Plant, places: [Size]) -> Bool {
  within = plant.links.filter(link => places.has(link.from) and places.has(link.to))
  for set in 1..(1 << places.size) - 1 {
    side = places.filter(place => ((set >> (places.find(place) else never)) & 1) == 1)
    if within.all(link => direction(link, side) == 0) { return false }
  }

  true
}

pub fn is_checked(plant: Plant, meter: Int) -> Bool {
  all_checks(plant).any(weights => weights[meter] != 0)
}

pub fn is_determined(plant: Plant, link: Int) -> Bool {
  if plant.links[link].meter is not none { return true }
  var links = copy plant.links
  links[link].meter = Tolerance {}
  is_checked(Plant { places: plant.places, links }, link)
}

pub fn are_alike(plant: Plant, a: Int, b: Int) -> Bool {
  checks = all_checks(plant)
  checks.all(weights => weights[a] == weights[b])
    or checks.all(weights => weights[a] == -weights[b])
}

// The plant as a day is judged: a pipe or a tank that has no reading has no meter.
pub fn as_read(plant: Plant, bands: [Band?]) -> Plant {
  var seen = copy plant
  for at, band in bands {
    if band is none { seen.links[at].meter = none }
  }

  seen
}

pub fn is_ever_checked(case: Case, meter: Int) -> Bool {
  case.days.any(day => is_checked(as_read(case.plant, day.bands), meter))
}

// By Hoffman's theorem, flows can balance exactly when no check is out by more than its meters
// allow.
pub fn can_balance(plant: Plant, bands: [Band?]) -> Bool {
  all_checks(as_read(plant, bands)).all(weights => least_total(weights, bands) <= 0)
}

fn least_total(weights: [Int], bands: [Band?]) -> Volume {
  var total: Volume = 0
  for at, weight in weights {
    if bands[at] is some(band) { total += min(weight * band.low, weight * band.high) }
  }

  total
}

pub fn is_balanced(plant: Plant, flows: [Volume]) -> Bool {
  var totals: List<Volume> = List.filled(plant.places.size, 0)
  for at, link in plant.links {
    totals[link.to] += flows[at]
    totals[link.from] -= flows[at]
  }

  totals.all(total => total == 0)
}

// Whether every day balances if the meter reads `numerator / denominator` times its true flow. To
// keep to whole numbers, every flow is scaled by the numerator.
pub fn explains(
  plant: Plant,
  days: [Day],
  meter: Int,
  numerator: Volume,
  denominator: Volume,
) -> Bool {
  days.all(day => can_balance(plant, List.filled_by(day.bands.size, at => {
    scale = if at == meter { denominator } else { numerator }
    day.bands[at].map(band => Band { low: band.low * scale, high: band.high * scale })
  })))
}

// A ratio that explains all of these days, if any does. If one of them has a mismatch, then either
// 0 does, or one that takes a limit which some check sets on the flow to an end of a reading.
fn some_ratio(case: Case, first: Int, last: Int, meter: Int) -> (Volume, Volume)? {
  days = case.days[first..=last]
  var candidates = List<(Volume, Volume)>(), could_be_dead = true
  for day in days {
    var others = copy day.bands
    others[meter] = none
    if not can_balance(case.plant, others) { return none }
    reading = day.bands[meter] else continue
    if reading.low > 0 or reading.high < 0 { could_be_dead = false }

    for weights in all_checks(as_read(case.plant, day.bands)).filter(check => check[meter] != 0) {
      limit = least_total(weights, others).abs()
      for end in [reading.low.abs(), reading.high.abs()] {
        if limit > 0 and end > 0 { candidates.push_unique((end, limit)) }
      }
    }
  }

  if could_be_dead { return (0, 1) }
  candidates.first_where(ratio => explains(case.plant, days, meter, ratio.0, ratio.1))
}

// The first and last days that have a mismatch.
pub fn spell(case: Case) -> (Int, Int)? {
  var failed = List<Int>()
  for at, day in case.days {
    if not can_balance(case.plant, day.bands) { failed.push(at) }
  }

  (try failed.min(), try failed.max())
}

pub fn are_alike_in_spell(case: Case, a: Int, b: Int) -> Bool {
  (first, last) = spell(case) else return true
  case.days[first..=last].all(day => are_alike(as_read(case.plant, day.bands), a, b))
}

// The days that a meter is said to explain, and how far its fault could reach.
pub data Finding { first: Int, last: Int, earliest: Int, latest: Int, is_high: Bool }

pub fn finding(case: Case, meter: Int) -> Finding? {
  (first, last) = try spell(case)
  end = case.days.size - 1
  if some_ratio(case, 0, end, meter) is some(ratio) {
    return Finding { first: 0, last: end, earliest: 0, latest: end, is_high: ratio.0 > ratio.1 }
  }

  ratio = try some_ratio(case, first, last, meter)
  var earliest = 0, latest = end
  while some_ratio(case, earliest, last, meter) is none { earliest += 1 }
  while some_ratio(case, first, latest, meter) is none { latest -= 1 }
  Finding { first, last, earliest, latest, is_high: ratio.0 > ratio.1 }
}

// The days as they'd be if each of this meter's readings had been entered with the opposite sign.
pub fn with_signs_reversed(plant: Plant, days: [Day], meter: Int) -> List<Day> {
  tolerance = plant.links[meter].meter else panic("only a meter has readings")
  days.map(day => {
    var bands = copy day.bands
    bands[meter] = day.bands[meter].map(band => tolerance.band(-Int((band.low + band.high) / 2)))
    Day { name: day.name, bands }
  })
}
