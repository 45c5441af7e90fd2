// Finds where a day's readings fail to add up.
import graph
import ./balance
import ./checks { Check, Zones }
import ./plant { Link, Plant, outside }
import ./volume { Band, Volume }

pub data Failure { check: Check, imbalance: Band }

// The zones' checks that fail, and then sums of the others, until all that are left can pass at
// once. Checks that each pass can still fail when they're added up, as the meters between them
// cancel. Each kind is in the order of its first places.
pub fn find(plant: Plant, zones: Zones, bands: [Band?]) -> List<Failure> {
  var failed = zones.checks().filter(check => not imbalance(plant, bands, check).has(0))
  first_sum = failed.size
  while failed_sum(plant, bands, failed) is some(sum) {
    failed.append(failing_parts(plant, zones, bands, sum))
  }

  failed[first_sum..].sort_by(sum => sum.is_inside.find(true) else panic("a sum has a place"))
  failed.map(check => Failure { check, imbalance: imbalance(plant, bands, check) })
}

// A set of places that fails, and has none that's in a known failure. Each of those is given an
// unmetered pipe to the outside, so that it doesn't have to balance.
fn failed_sum(plant: Plant, bands: [Band?], known: [Check]) -> Check? {
  var links = copy plant.links, open_bands = copy bands
  for place, name in plant.places {
    if known.any(check => check.is_inside[place]) {
      links.push(Link { name, from: place, to: outside })
      open_bands.push(none)
    }
  }

  balance.refuting_check(Plant { ..plant, links }, open_bands)?.within_plant()
}

// A sum that fails may hold places that have no part in that, or several separate failures. This
// returns those that fail in the same direction as the whole does, and there's always one.
fn failing_parts(plant: Plant, zones: Zones, bands: [Band?], sum: Check) -> List<Check> {
  // If too much leaves, the readings are reversed, so that from here on too much enters.
  is_short = imbalance(plant, bands, sum).high < 0
  facing =
    bands.map(band => band.map(reading => if is_short { reading.reversed() } else { reading }))
  joined_parts(plant, trimmed(plant, zones, facing, sum))
    .filter(part => imbalance(plant, facing, part).low > 0)
}

// Leaves out zones until each that's left makes the sum fail by more. Leaving out one never raises
// what another adds, so all that add nothing can go at once.
fn trimmed(plant: Plant, zones: Zones, bands: [Band?], take sum: Check) -> Check {
  loop {
    added = added_by_zone(plant, zones, bands, sum)
    is_inside = List.filled_by(
      plant.places.size,
      place => sum.is_inside[place] and added[zones.of_place[place]] > 0,
    )
    if is_inside == sum.is_inside { return sum }
    sum = Check { is_inside }
  }
}

// How much each of the sum's zones adds to the least that its "in - out" could be. Without the
// zone, its meters on the sum's edge would drop out, and those that it shares with the rest would
// come in.
fn added_by_zone(plant: Plant, zones: Zones, bands: [Band?], sum: Check) -> List<Volume> {
  var added: List<Volume> = List.filled(plant.places.size, 0)
  for at, link in plant.links {
    if not zones.is_checked(link) { continue }
    band = bands[at] else panic("only meters cross a check's edge")
    added[zones.of_place[link.to]] += if sum.is_inside[link.from] { band.high } else { band.low }
    added[zones.of_place[link.from]] -= if sum.is_inside[link.to] { band.low } else { band.high }
  }

  added
}

// Splits a sum wherever no pipe among its own places joins them.
fn joined_parts(plant: Plant, sum: Check) -> List<Check> {
  var joined = graph.UnionFind.new()
  for link in plant.links {
    if sum.is_inside[link.from] and sum.is_inside[link.to] { _ = joined.union(link.from, link.to) }
  }

  first_places = joined.labels(plant.places.size)
  var parts = List<Check>()
  for place, first in first_places {
    if place == first and sum.is_inside[place] {
      parts.push(Check { is_inside: first_places.map(other => other == first) })
    }
  }

  parts
}

fn imbalance(plant: Plant, bands: [Band?], check: Check) -> Band {
  balance.imbalance(plant, bands, check) else panic("only meters cross a check's edge")
}
