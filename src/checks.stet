// Eliminates the unmetered pipes. Places that they join form a zone, and as only meters cross a
// zone's edge, those meters have to balance whatever flows within it.
part proofs/checks

import graph
import ./plant { Link, Plant, outside }
import ./volume { Band, Tolerance }

// A set of places, with a flag for each. What enters it has to equal what leaves.
pub data Check { is_inside: List<Bool> }

pub spec fn member(check: Check, place: Int) -> Int {
  if check.is_inside.get(place) == true { 1 } else { 0 }
}

// The link's coefficient in a check: 1 if it enters, and -1 if it leaves.
pub spec fn weight(check: Check, link: Link) -> Int {
  member(check, link.to) - member(check, link.from)
}

// A plant's checks are all the sets of places whose edge only meters cross. These three
// definitions don't mention zones, so that the zones can be judged by them.
pub spec fn is_check_of(plant: Plant, check: Check) -> Bool {
  every link in plant.links { link.meter is not none or weight(check, link) == 0 }
}

pub spec fn is_in_a_check(plant: Plant, link: Link) -> Bool {
  any check: Check { is_check_of(plant, check) and weight(check, link) != 0 }
}

// An error in one of these links has the same effect on every check as some error in the other.
pub spec fn are_alike_in(plant: Plant, a: Link, b: Link) -> Bool {
  every check: Check {
    not is_check_of(plant, check) or weight(check, a) == weight(check, b)
  }
    or every check: Check {
      not is_check_of(plant, check) or weight(check, a) == -weight(check, b)
    }
}

// A day's checks are the sets of places whose edge is only crossed by meters that were read.
pub spec fn is_enclosed(plant: Plant, bands: [Band?], check: Check) -> Bool {
  bands.size == plant.links.size
    and every at in 0..bands.size { bands[at] is not none or weight(check, plant.links[at]) == 0 }
}

pub type Crossing = enters | leaves | neither

pub fn Check.crossing(self, link: Link) -> Crossing {
  claim (result == :enters) == (weight(self, link) == 1)
  claim (result == :leaves) == (weight(self, link) == -1)

  crossing(@is_inside[link.from], @is_inside[link.to])
}

// A set of places and the rest of them give the same check, and this is the one within the plant.
pub fn Check.within_plant(self) -> Check {
  Check { is_inside: @is_inside.map(is_inside => is_inside != @is_inside[outside]) }
}

table crossing(starts_inside: Bool, ends_inside: Bool) -> Crossing {
  false | true  => :enters
  true  | false => :leaves
  _     | _     => :neither
}

// Each place's zone is named by the first place in it, so the outside's zone is `outside`.
pub type Zones { pub readonly of_place: List<Size> }

pub fn Zones.of(plant: Plant) -> Zones {
  claim result.of_place.size == plant.places.size

  // No unmetered pipe is left in any check.
  claim every link in plant.links { link.is_metered() or not result.is_checked(link) }

  // The zones say of each link just what all of the plant's checks do.
  claim result.describe(plant)

  var joined = graph.UnionFind.new()
  for at, link in plant.links {
    invariant every done in plant.links[..at] {
      done.is_metered() or joined.smallest_in_set(done.from) == joined.smallest_in_set(done.to)
    }

    invariant every check: Check {
      if is_check_of(plant, check) {
        every place: Int {
          member(check, joined.smallest_in_set(place)) == member(check, place)
        }
      }
    }

    if not link.is_metered() { _ = joined.union(link.from, link.to) }
  }

  zones = Zones { of_place: joined.labels(plant.places.size) }
  proof smallest_zones_describe(plant, zones)
  zones
}

pub spec fn Zones.describe(self, plant: Plant) -> Bool {
  @of_place.size == plant.places.size
    and every link in plant.links { @is_checked(link) == is_in_a_check(plant, link) }
    and every a in plant.links {
      every b in plant.links { @are_alike(a, b) == are_alike_in(plant, a, b) }
    }
}

// The outside's zone is left out, since it balances whenever all of the others do.
pub fn Zones.checks(self) -> List<Check> {
  var checks = List<Check>()
  for place, zone in @of_place {
    if place == zone and zone != outside { checks.push(@check_around(place)) }
  }

  checks
}

pub fn Zones.check_around(self, place: Size) -> Check {
  Check { is_inside: @of_place.map(zone => zone == @of_place[place]) }
}

pub fn Zones.covers(self, link: Link) -> Bool {
  link.from < @of_place.size and link.to < @of_place.size
}

// The link's coefficient in a zone's check.
pub spec fn Zones.weight(self, zone: Int, link: Link) -> Int {
  (if @of_place[link.to] == zone { 1 } else { 0 })
    - (if @of_place[link.from] == zone { 1 } else { 0 })
}

pub fn Zones.is_checked(self, link: Link) -> Bool {
  require @covers(link)
  claim result == any zone: Int { zone != outside and @weight(zone, link) != 0 }

  proof weights_at_ends(self, link)
  @of_place[link.from] != @of_place[link.to]
}

// Returns true if no check can tell an error in one of these meters from an error in the other.
pub fn Zones.are_alike(self, a: Link, b: Link) -> Bool {
  require @covers(a) and @covers(b)
  claim result
    == (every zone: Int { @weight(zone, a) == @weight(zone, b) }
      or every zone: Int { @weight(zone, a) == -@weight(zone, b) })

  proof weights_at_ends(self, a)
  proof weights_at_ends(self, b)
  @between(a) == @between(b)
}

proof fn weights_at_ends(zones: Zones, link: Link) {
  require zones.covers(link)

  spec from = zones.of_place[link.from]
  spec to = zones.of_place[link.to]
  claim from == to or (zones.weight(from, link) == -1 and zones.weight(to, link) == 1)
}

// The two zones that a link joins, whichever way it runs, or none if it stays within one.
pub fn Zones.between(self, link: Link) -> (Size, Size)? {
  (from, to) = (@of_place[link.from], @of_place[link.to])
  if from == to { none } else { (min(from, to), max(from, to)) }
}

pub spec fn with_new_meter(plant: Plant, link: Int) -> Plant {
  unmetered = plant.links.get(link) else return plant
  Plant {
    ..plant,
    links: plant.links.with_item_at(link, Link { ..unmetered, meter: Tolerance {} }),
  }
}

// The zones that there would be with a new meter on this link. Its tolerance doesn't affect them.
pub fn Zones.if_metered(plant: Plant, link: Size) -> Zones {
  claim result.describe(with_new_meter(plant, link))

  Zones.of(plant.with_meter(link, Tolerance {}))
}

// Whether this link crosses the check's edge, and all the others that do have meters.
pub spec fn is_only_unknown(plant: Plant, check: Check, link: Int) -> Bool {
  plant.links.get(link) is some(unknown)
    and weight(check, unknown) != 0
    and every at, other in plant.links {
      at == link or other.meter is not none or weight(check, other) == 0
    }
}

// An unmetered link's flow follows from the readings exactly when they'd check a meter on it.
// Otherwise it's on a loop of unmetered links, around which any amount could flow unseen.
pub fn is_determined(plant: Plant, link: Size) -> Bool {
  claim result
    == (plant.links[link].meter is not none
      or any check: Check { is_only_unknown(plant, check, link) })

  plant.links[link].is_metered() or Zones.if_metered(plant, link).is_checked(plant.links[link])
}
