// What the checks cover on days that may have gaps, and so fewer checks than a full row has.
part proofs/coverage

import ./as_read { is_as_read }
import ./checks { Check, Zones, are_alike_in, is_enclosed, is_in_a_check, weight }
import ./plant { Link, Plant }
import ./readings { Day }

pub spec fn is_checked_on(plant: Plant, day: Day, link: Link) -> Bool {
  any check: Check {
    is_enclosed(plant, day.bands, check) and weight(check, link) != 0
  }
}

pub spec fn is_ever_checked(plant: Plant, days: [Day], link: Link) -> Bool {
  any day in days { is_checked_on(plant, day, link) }
}

// An error in one of these links has the same effect on each of the day's checks as some error in
// the other.
spec fn are_alike_on(plant: Plant, day: Day, a: Link, b: Link) -> Bool {
  every check: Check {
    not is_enclosed(plant, day.bands, check) or weight(check, a) == weight(check, b)
  }
    or every check: Check {
      not is_enclosed(plant, day.bands, check) or weight(check, a) == -weight(check, b)
    }
}

pub spec fn are_always_alike(plant: Plant, days: [Day], a: Link, b: Link) -> Bool {
  every day in days { are_alike_on(plant, day, a, b) }
}

// Meters that a full row's checks can't tell apart are alike on any days, whatever their gaps.
pub proof fn gaps_tell_nothing_apart(plant: Plant, days: [Day], a: Link, b: Link) {
  require every day in days { day.is_of(plant) }
  claim if are_alike_in(plant, a, b) { are_always_alike(plant, days, a, b) }
}

// The zones say of each link just what all of the day's checks do.
spec fn describe_day(zones: Zones, plant: Plant, day: Day) -> Bool {
  zones.of_place.size == plant.places.size
    and every link in plant.links { zones.is_checked(link) == is_checked_on(plant, day, link) }
    and every a in plant.links {
      every b in plant.links { zones.are_alike(a, b) == are_alike_on(plant, day, a, b) }
    }
}

// The zones that are left by the day's gaps.
pub fn zones_on(plant: Plant, day: Day) -> Zones {
  claim if day.is_of(plant) { describe_day(result, plant, day) }

  seen = as_read.plant_on(plant, day)
  zones = Zones.of(seen)
  prove every a, first in plant.links {
    every b, second in plant.links {
      if day.is_of(plant) {
        zones.are_alike(first, second) == are_alike_on(plant, day, first, second)
      }
    }
  } by {
    if day.is_of(plant) { alike_as_read(seen, plant, day, zones, a, b) }
  }

  zones
}

// The different ways in which some days divide the plant into zones. Most days have the same ones.
pub type Coverage { distinct: Set<Zones> }

pub fn Coverage.of(plant: Plant, days: [Day]) -> Coverage {
  spec are_of_plant = every day in days { day.is_of(plant) }
  claim if are_of_plant { result.describes(plant, days) }

  var distinct = Set<Zones>()
  for at, day in days {
    invariant if are_of_plant { are_zones_of(distinct, plant, days, at) }

    distinct.add(zones_on(plant, day))
  }

  Coverage { distinct }
}

pub spec fn Coverage.describes(self, plant: Plant, days: [Day]) -> Bool {
  every zones in @distinct { zones.of_place.size == plant.places.size }
    and every link in plant.links {
      (any zones in @distinct { zones.is_checked(link) }) == is_ever_checked(plant, days, link)
    }
    and every a in plant.links {
      every b in plant.links {
        (every zones in @distinct { zones.are_alike(a, b) }) == are_always_alike(plant, days, a, b)
      }
    }
}

pub fn Coverage.is_checked(self, link: Link) -> Bool {
  @distinct.any(zones => zones.is_checked(link))
}

pub fn Coverage.are_alike(self, a: Link, b: Link) -> Bool {
  @distinct.all(zones => zones.are_alike(a, b))
}

// What keeps a meter out of every check.
pub type Cause =
  | layout  // not even a full row would check it
  | gaps

// For each link, why it's an unchecked meter, or none if it isn't one. If there are no days, as
// when the readings are left out, this goes by a full row.
pub fn why_unchecked(plant: Plant, days: [Day]) -> List<Cause?> {
  proved require every day in days { day.is_of(plant) }
  claim result.size == plant.links.size

  // Rule 4: a meter is unchecked exactly when no day's checks include it.
  claim every at, link in plant.links {
    (result[at] is not none) == (link.meter is not none and not is_checked_by(plant, days, link))
  }

  claim every at, link in plant.links {
    (result[at] == :layout) == (link.meter is not none and not is_in_a_check(plant, link))
  }

  in_full_row = Zones.of(plant)
  on_days = Coverage.of(plant, days)
  plant.links.map(link => {
    if not link.is_metered() { return none }
    if not in_full_row.is_checked(link) { return some(Cause.layout) }
    if days.is_empty() or on_days.is_checked(link) { none } else { some(Cause.gaps) }
  })
}

spec fn is_checked_by(plant: Plant, days: [Day], link: Link) -> Bool {
  if days.is_empty() { is_in_a_check(plant, link) } else { is_ever_checked(plant, days, link) }
}
