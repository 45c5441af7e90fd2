// Finds where a day's readings fail to add up.
import ./balance
import ./checks { Check }
import ./plant { Link, Plant, outside }
import ./volume { Band }

pub data Failure { check: Check, imbalance: Band }

// The zones' checks that fail, and then sums of the others, until all that are left can pass at
// once. Checks that each pass can still fail when they're added up, as the meters between them
// cancel.
pub fn find(plant: Plant, zone_checks: [Check], bands: [Band?]) -> List<Failure> {
  var failed = zone_checks.filter(check => not imbalance(plant, bands, check).has(0))
  while failed_sum(plant, bands, failed) is some(sum) { failed.push(sum) }
  failed.map(check => Failure { check, imbalance: imbalance(plant, bands, check) })
}

// A set of places that fails, and has none that's in a known failure. Each of those is given an
// unmetered pipe to the outside, so that it doesn't have to balance.
fn failed_sum(plant: Plant, bands: [Band?], known: [Check]) -> Check? {
  var links = copy plant.links, open_bands = copy bands
  for place, name in plant.places {
    if known.any(check => check.is_inside[place]) {
      links.push(Link { name, from: place, to: outside })
      open_bands.push(none)
    }
  }

  balance.refuting_check(Plant { ..plant, links }, open_bands)?.within_plant()
}

fn imbalance(plant: Plant, bands: [Band?], check: Check) -> Band {
  balance.imbalance(plant, bands, check) else panic("only meters cross a check's edge")
}
