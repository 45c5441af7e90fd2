// Why the zones stand for all of a plant's checks: each zone is a check, and each check is made of
// whole zones.
part of checks

spec fn are_smallest(plant: Plant, zones: Zones) -> Bool {
  zones.of_place.size == plant.places.size
    and every link in plant.links {
      link.meter is not none or zones.of_place[link.from] == zones.of_place[link.to]
    }
    and every check: Check {
      if is_check_of(plant, check) {
        every place, zone in zones.of_place { member(check, zone) == member(check, place) }
      }
    }
}

spec fn check_around(zones: Zones, zone: Int) -> Check {
  Check { is_inside: zones.of_place.map(other => other == zone) }
}

proof fn zone_is_a_check(plant: Plant, zones: Zones, zone: Int) {
  require are_smallest(plant, zones)
  claim every link in plant.links {
    weight(check_around(zones, zone), link) == zones.weight(zone, link)
  }

  claim is_check_of(plant, check_around(zones, zone))
}

proof fn checked_by_zones(plant: Plant, zones: Zones, link: Link) {
  require are_smallest(plant, zones) and plant.links.has(link)
  claim zones.is_checked(link) == is_in_a_check(plant, link)

  zone_is_a_check(plant, zones, zones.of_place[link.to])
}

proof fn alike_by_zones(plant: Plant, zones: Zones, a: Link, b: Link) {
  require are_smallest(plant, zones) and plant.links.has(a) and plant.links.has(b)
  claim zones.are_alike(a, b) == are_alike_in(plant, a, b)

  // The checks that could tell them apart are the zones at their ends.
  zone_is_a_check(plant, zones, zones.of_place[a.from])
  zone_is_a_check(plant, zones, zones.of_place[a.to])
  zone_is_a_check(plant, zones, zones.of_place[b.from])
}

proof fn smallest_zones_describe(plant: Plant, zones: Zones) {
  require are_smallest(plant, zones)
  claim zones.describe(plant)

  prove every link in plant.links { zones.is_checked(link) == is_in_a_check(plant, link) } by {
    checked_by_zones(plant, zones, link)
  }

  prove every a in plant.links {
    every b in plant.links { zones.are_alike(a, b) == are_alike_in(plant, a, b) }
  } by {
    alike_by_zones(plant, zones, a, b)
  }
}
