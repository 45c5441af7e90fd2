// Why a day's zones stand for its checks: those are the checks of a plant that lacks the meters
// that weren't read.
part of coverage

proof fn alike_as_read(seen: Plant, plant: Plant, day: Day, zones: Zones, a: Size, b: Size) {
  require is_as_read(seen, plant, day) and zones.describe(seen)
  require a < plant.links.size and b < plant.links.size
  claim zones.are_alike(plant.links[a], plant.links[b])
    == are_alike_on(plant, day, plant.links[a], plant.links[b])

  prove every check: Check {
    checks.is_check_of(seen, check) == is_enclosed(plant, day.bands, check)
  }
}

// Each of these zones is some day's, and each day has its zones among them.
spec fn are_zones_of(distinct: Set<Zones>, plant: Plant, days: [Day], count: Int) -> Bool {
  0 <= count <= days.size
    and every zones in distinct {
      any at in 0..count { describe_day(zones, plant, days[at]) }
    }
    and every at in 0..count {
      any zones in distinct { describe_day(zones, plant, days[at]) }
    }
}
