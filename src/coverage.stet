// What the checks cover on days that may have gaps. Each day is judged as if the meters that
// weren't read weren't there, so it may have fewer checks than a full row does.
import ./balance { is_enclosed }
import ./checks { Check, Zones, weight }
import ./plant { Link, Plant }
import ./readings { Day }

// A day's checks are the sets of places whose edge is only crossed by meters that were read.
pub spec fn is_checked_on(plant: Plant, day: Day, link: Link) -> Bool {
  any check: Check {
    is_enclosed(plant, day.bands, check) and weight(check, link) != 0
  }
}

pub spec fn is_ever_checked(plant: Plant, days: [Day], link: Link) -> Bool {
  any day in days { is_checked_on(plant, day, link) }
}

// An error in one of these links has the same effect on each of the day's checks as some error in
// the other.
spec fn are_alike_on(plant: Plant, day: Day, a: Link, b: Link) -> Bool {
  every check: Check {
    not is_enclosed(plant, day.bands, check) or weight(check, a) == weight(check, b)
  }
    or every check: Check {
      not is_enclosed(plant, day.bands, check) or weight(check, a) == -weight(check, b)
    }
}

pub spec fn are_always_alike(plant: Plant, days: [Day], a: Link, b: Link) -> Bool {
  every day in days { are_alike_on(plant, day, a, b) }
}

// The zones that are left by the day's gaps.
pub fn zones_on(plant: Plant, day: Day) -> Zones {
  claim result.of_place.size == plant.places.size
  claim if day.is_of(plant) {
    every link in plant.links { result.is_checked(link) == is_checked_on(plant, day, link) }
  }

  Zones.of(plant.without_meters(day.gaps(plant)))
}

// The meters that are in no check on any of these days, in the order of declaration.
pub fn unchecked_meters(plant: Plant, days: [Day]) -> List<Size> {
  claim every at: Size {
    if every day in days { day.is_of(plant) } {
      result.has(at)
        == (plant.links.get(at) is some(link)
          and link.meter is not none
          and not is_ever_checked(plant, days, link))
    }
  }

  daily = days.map(day => zones_on(plant, day))
  plant.meters().filter(meter => not daily.any(zones => zones.is_checked(plant.links[meter])))
}
