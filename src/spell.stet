// Finds the days on which a meter could have been at fault. The spell runs from the first day with
// a mismatch to the last, and a fault may have hidden on the days to either side.
import ./balance { Outcome }
import ./checks { Zones }
import ./fault
import ./plant { Plant }
import ./ratios { Ratios }
import ./readings { Day }

// An unbroken run of days, by their positions. It includes both ends.
pub data Run { first: Size, last: Size } where first <= last

pub fn Run.is_all_of(self, days: [Day]) -> Bool { @first == 0 and @last == days.size - 1 }

pub data Fit {
  run: Run,        // every day if some ratio explains them all, and otherwise the spell
  ratios: Ratios,  // those that explain each day of the run
  reach: Run,      // how far the run could be stretched at each end, with a ratio explaining it
}

// The spell, or none if every day balances.
pub fn of(outcomes: [Outcome]) -> Run? {
  first = try outcomes.find_where(outcome => outcome is :mismatched(_))
  last = try outcomes.find_last_where(outcome => outcome is :mismatched(_))
  Run { first, last }
}

// How this meter could explain the mismatch, or none if no one ratio explains the spell. It works
// outward from the spell, so that no day is solved twice.
pub fn fit(plant: Plant, days: [Day], spell: Run, meter: Size) -> Fit? {
  require spell.last < days.size and Zones.of(plant).is_checked(plant.links[meter])

  ratios = try fault.fitting_ratios(plant, days[spell.first..=spell.last], meter)
  (first, before) = reach_back(plant, days, spell, meter, ratios)
  (last, after) = reach_forward(plant, days, spell, meter, ratios)
  reach = Run { first, last }
  if reach.is_all_of(days) and before.shared_with(after) is some(throughout) {
    return Fit { run: reach, ratios: throughout, reach }
  }

  Fit { run: spell, ratios, reach }
}

// The earliest day from which some of the spell's ratios explain every day to its end, and those
// that do.
fn reach_back(
  plant: Plant,
  days: [Day],
  spell: Run,
  meter: Size,
  ratios: Ratios,
) -> (Size, Ratios) {
  var first = spell.first, left = ratios
  while first > 0 and fault.fitting_day(left, plant, days[first - 1], meter) is some(fewer) {
    first -= 1
    left = fewer
  }

  (first, left)
}

// The latest day to which some of them explain every day from its start, and those that do.
fn reach_forward(
  plant: Plant,
  days: [Day],
  spell: Run,
  meter: Size,
  ratios: Ratios,
) -> (Size, Ratios) {
  var last = spell.last, left = ratios
  while last + 1 < days.size
      and fault.fitting_day(left, plant, days[last + 1], meter) is some(fewer) {
    last += 1
    left = fewer
  }

  (last, left)
}
