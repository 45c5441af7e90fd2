// Finds where another meter would tell the suspects apart.
import ./as_read
import ./balance
import ./checks { Zones, are_alike_in, with_new_meter }
import ./diagnosis { Diagnosis }
import ./plant { Plant }
import ./readings { Day }
import ./volume { Band }

// With a meter on `link`, the checks could tell each of `these` from each of `those`.
pub data Split { link: Size, these: List<Size>, those: List<Size> }

pub type Advice =
  | decisive(Split)
  | in_line  // always works, since it gives that suspect a check that no other is in
  | doubtful(Split, Doubt)

// What could hide the fault from a new meter.
pub type Doubt = tolerances | tolerances_or_gap

// What's sure to help comes first. Among pipes of either kind, so does the one that separates the
// most pairs of suspects.
pub fn advise(plant: Plant, days: [Day], diagnosis: Diagnosis) -> List<Advice> {
  claim every advice in result { advice.is_sound(plant, diagnosis.suspects()) }

  spell = diagnosis.spell else return []
  suspects = diagnosis.suspects()
  if suspects.size < 2 { return [] }

  has_gap = spell.days_in(days).any(day => not day.gaps(plant).is_empty())
  doubt: Doubt = if has_gap { :tolerances_or_gap } else { :tolerances }
  var decisive = List<Advice>(), doubtful = List<Advice>()
  for item in find_splits(plant, suspects).sorted_by(found => -found.pair_count()) {
    if item.is_decisive(plant, days) {
      decisive.push(:decisive(item))
    } else {
      doubtful.push(:doubtful(item, doubt))
    }
  }

  decisive + [:in_line] + doubtful
}

fn Split.pair_count(self) -> Int { @these.size * @those.size }

// A new meter puts these suspects in the check at one of its ends, and those in the check at the
// other, but the tolerances may let both pass. This is true if there's a day on which no reading
// of it could pass both, so that the suspects on one side would be cleared.
fn Split.is_decisive(self, plant: Plant, days: [Day]) -> Bool {
  link = plant.links[@link]
  var finer = as_read.answers(plant, Zones.if_metered(_, @link))
  days.any(day => {
    // Gaps join checks together, and may leave the new meter in none.
    zones = finer.on(day)
    if not zones.is_checked(link) { return false }

    // What it takes from one check it gives to the other, so any reading gives the same total.
    var bands = copy day.bands
    bands[@link] = Band { low: 0, high: 0 }
    (some(first), some(second)) = (
      balance.imbalance(plant, bands, zones.check_around(link.from)),
      balance.imbalance(plant, bands, zones.check_around(link.to)),
    ) else panic("only meters cross a check's edge")
    first.low + second.low > 0 or first.high + second.high < 0
  })
}

spec fn Advice.is_sound(self, plant: Plant, suspects: [Size]) -> Bool {
  match self {
    :decisive(item) | :doubtful(item, _) => item.is_sound(plant, suspects)
    :in_line => true
  }
}

// The link has no meter, and one there would tell apart suspects that the checks now can't.
spec fn Split.is_sound(self, plant: Plant, suspects: [Size]) -> Bool {
  plant.links.get(@link) is some(link)
    and link.meter is none
    and @these.size > 0
    and @those.size > 0
    and every a in @these {
      every b in @those {
        suspects.has(a) and suspects.has(b) and would_tell_apart(plant, @link, a, b)
      }
    }
}

spec fn would_tell_apart(plant: Plant, link: Int, a: Int, b: Int) -> Bool {
  first = plant.links.get(a) else return false
  second = plant.links.get(b) else return false
  are_alike_in(plant, first, second)
    and not are_alike_in(with_new_meter(plant, link), first, second)
}

// The unmetered links on which a meter would put alike suspects in different checks.
fn find_splits(plant: Plant, suspects: [Size]) -> List<Split> {
  require every suspect in suspects { suspect < plant.links.size }
  claim every item in result { item.is_sound(plant, suspects) }

  zones = Zones.of(plant)
  groups = suspects.group_by(suspect => zones.between(plant.links[suspect]))
  var splits = List<Split>()
  prove every _, group in groups { are_like_suspects(plant, suspects, group) }
  for link in plant.unmetered() {
    invariant every item in splits { item.is_sound(plant, suspects) }

    finer = Zones.if_metered(plant, link)
    for _, group in groups {
      invariant every item in splits { item.is_sound(plant, suspects) }

      if split(plant, link, finer, group) is some(item) { splits.push(item) }
    }
  }

  splits
}

spec fn are_like_suspects(plant: Plant, suspects: [Size], group: [Size]) -> Bool {
  every a in group { suspects.has(a) and a < plant.links.size } and every a in group {
    every b in group { are_alike_in(plant, plant.links[a], plant.links[b]) }
  }
}

// A new meter cuts at most one zone in two, so a group falls into at most two parts.
fn split(plant: Plant, link: Size, finer: Zones, group: [Size]) -> Split? {
  proved require finer.describe(with_new_meter(plant, link))
    and every a in group { a < plant.links.size }
  claim if result is some(item) {
    item.link == link and item.these.size > 0 and item.those.size > 0 and every a in item.these {
      every b in item.those {
        group.has(a)
          and group.has(b)
          and not are_alike_in(with_new_meter(plant, link), plant.links[a], plant.links[b])
      }
    }
  }

  first = plant.links[group[0]]
  these = group.filter(suspect => finer.are_alike(first, plant.links[suspect]))
  those = group.filter(suspect => not finer.are_alike(first, plant.links[suspect]))
  prove every a in group {
    every b in group {
      finer.are_alike(plant.links[a], plant.links[b])
        == are_alike_in(with_new_meter(plant, link), plant.links[a], plant.links[b])
    }
  } by {
    finer_zones_agree(plant, link, finer, a, b)
  }

  if those.is_empty() { none } else { Split { link, these, those } }
}

proof fn finer_zones_agree(plant: Plant, link: Size, finer: Zones, a: Size, b: Size) {
  spec improved = with_new_meter(plant, link)

  require finer.describe(improved) and a < plant.links.size and b < plant.links.size

  claim finer.are_alike(plant.links[a], plant.links[b])
    == are_alike_in(improved, plant.links[a], plant.links[b])
}
