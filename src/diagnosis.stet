// Decides which meters to accuse.
import ./balance { Outcome, can_balance }
import ./checks { Zones, are_alike_in, is_in_a_check }
import ./fault
import ./plant { Link, Plant }
import ./ratios { Ratios }
import ./readings { Day }

pub data Diagnosis {
  outcomes: List<Outcome>,  // for each day
  fits: List<Ratios?>,      // for each link, the ratios with which it would explain the mismatch
  is_accused: List<Bool>,   // for each link
}

pub fn Diagnosis.has_mismatch(self) -> Bool { @outcomes.any(outcome => outcome is :mismatched(_)) }

pub fn Diagnosis.suspects(self) -> List<Size> {
  claim every link: Size { result.has(link) == (@is_accused.get(link) == true) }

  var suspects = List<Size>()
  for link, is_accused in @is_accused {
    if is_accused { suspects.push(link) }
  }

  suspects
}

pub fn diagnose(plant: Plant, days: [Day]) -> Diagnosis {
  claim result.is_accused.size == plant.links.size

  // A mismatch within the tolerances accuses nobody.
  claim if every day in days { can_balance(plant, day.bands) } {
    not result.has_mismatch() and not result.is_accused.has(true)
  }

  claim result.has_mismatch() or not result.is_accused.has(true)
  claim are_accused_together(plant, result.is_accused)
  claim are_only_checked_accused(plant, result.is_accused)

  outcomes = settle_days(plant, days)
  var fits: List<Ratios?> = List.filled(plant.links.size, none)
  if outcomes.any(outcome => outcome is :mismatched(_)) {
    for at, link in plant.links {
      if is_in_every_failure(outcomes, link) { fits[at] = fault.fitting_ratios(plant, days, at) }
    }
  }

  is_accused = accuse(plant, fits)
  Diagnosis { outcomes, fits, is_accused }
}

pub fn settle_days(plant: Plant, days: [Day]) -> List<Outcome> {
  claim result.size == days.size
  claim every at, day in days {
    if can_balance(plant, day.bands) { result[at] is :balanced(_) }
  }

  claim every at, day in days {
    if result[at] is :balanced(flows) {
      balance.balances(plant, flows) and balance.is_within(day.bands, flows)
    }
  }

  var outcomes = List<Outcome>()
  for day in days { outcomes.push(balance.settle(plant, day.bands)) }
  outcomes
}

// A meter can't be to blame for the failure of a check that it isn't in.
fn is_in_every_failure(outcomes: [Outcome], link: Link) -> Bool {
  outcomes.all(outcome => match outcome {
    :balanced(_) => true
    :mismatched(check) => check.crossing(link) != :neither
  })
}

pub fn reads_high(fit: Ratios?) -> Bool { fit is some(ratios) and ratios.are_high() }

pub spec fn are_accused_together(plant: Plant, is_accused: [Bool]) -> Bool {
  is_accused.size == plant.links.size and every a, first in plant.links {
    every b, second in plant.links {
      if are_alike_in(plant, first, second) { is_accused[a] == is_accused[b] }
    }
  }
}

pub spec fn are_only_checked_accused(plant: Plant, is_accused: [Bool]) -> Bool {
  is_accused.size == plant.links.size and every at, link in plant.links {
    if is_accused[at] { link.meter is not none and is_in_a_check(plant, link) }
  }
}

// Accuses each meter that could be reading high, and all that the checks can't tell from it.
fn accuse(plant: Plant, fits: [Ratios?]) -> List<Bool> {
  require fits.size == plant.links.size
  claim are_accused_together(plant, result)
  claim are_only_checked_accused(plant, result)
  claim if every fit in fits { fit is none } { not result.has(true) }
  claim every at, link in plant.links {
    if reads_high(fits[at]) and is_in_a_check(plant, link) { result[at] }
  }

  zones = Zones.of(plant)
  var high = Set<(Size, Size)>()
  for at, link in plant.links {
    invariant every done in 0..at {
      if reads_high(fits[done]) and zones.between(plant.links[done]) is some(pair) {
        high.has(pair)
      }
    }

    if reads_high(fits[at]) and zones.between(link) is some(pair) { high.add(pair) }
  }

  plant.links.map(link => zones.between(link) is some(pair) and high.has(pair))
}
