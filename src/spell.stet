// Finds the days on which a meter could have been at fault. The spell runs from the first day with
// a mismatch to the last, and a fault may have hidden on the days to either side.
part proofs/spell

import ./balance { Outcome, can_balance }
import ./checks { Zones }
import ./fault { explains }
import ./plant { Plant }
import ./ratios { Ratio, Ratios, has }
import ./readings { Day }

// An unbroken run of days, by their positions. It includes both ends.
pub data Run { first: Size, last: Size } where first <= last

pub fn Run.has(self, at: Size) -> Bool { @first <= at <= @last }

pub fn Run.days_in(self, days: [Day]) -> [Day] { days[@first..=@last] }

pub fn Run.is_all_of(self, days: [Day]) -> Bool { @first == 0 and @last == days.size - 1 }

pub data Fit {
  run: Run,        // every day if some ratio explains them all, and otherwise the spell
  ratios: Ratios,  // those that explain each day of the run
  reach: Run,      // how far the run could be stretched at each end, with a ratio explaining it
}

// Its first and last days have a mismatch, and no day outside it has.
pub spec fn Run.is_spell_of(self, plant: Plant, days: [Day]) -> Bool {
  @last < days.size
    and not can_balance(plant, days[@first].bands)
    and not can_balance(plant, days[@last].bands)
    and every at, day in days { @first <= at <= @last or can_balance(plant, day.bands) }
}

// Whether the ratio explains each day from the first to the last.
pub spec fn explains_run(
  plant: Plant,
  days: [Day],
  first: Int,
  last: Int,
  meter: Int,
  ratio: Ratio,
) -> Bool {
  ratio.numerator >= 0 and every at, day in days {
    if first <= at <= last { explains(plant, day, meter, ratio) }
  }
}

spec fn can_explain(plant: Plant, days: [Day], first: Int, last: Int, meter: Int) -> Bool {
  any ratio: Ratio { explains_run(plant, days, first, last, meter, ratio) }
}

// Whether this meter, reading high by some constant ratio, would explain each day of the run.
pub spec fn could_read_high_in(plant: Plant, days: [Day], run: Run, meter: Int) -> Bool {
  any ratio: Ratio {
    ratio.numerator > ratio.denominator
      and explains_run(plant, days, run.first, run.last, meter, ratio)
  }
}

// The range has just the ratios that explain each day from the first to the last.
spec fn is_range_of(
  plant: Plant,
  days: [Day],
  first: Int,
  last: Int,
  meter: Int,
  ratios: Ratios,
) -> Bool {
  has(ratios, ratios.example()) and every ratio: Ratio {
    has(ratios, ratio) == explains_run(plant, days, first, last, meter, ratio)
  }
}

pub spec fn is_fit_of(plant: Plant, days: [Day], spell: Run, meter: Int, fit: Fit?) -> Bool {
  Fit { run, ratios, reach } =
    fit else return not can_explain(plant, days, spell.first, spell.last, meter)
  (if can_explain(plant, days, 0, days.size - 1, meter) {
    run.first == 0 and run.last == days.size - 1
  } else {
    run == spell
  })
    and is_range_of(plant, days, run.first, run.last, meter, ratios)
    and ratios.are_high() == could_read_high_in(plant, days, spell, meter)
    and is_reach_of(plant, days, run, meter, reach)
}

// One ratio explains the days from an earlier one to the run's end just if that's within the
// reach, and likewise from the run's start to a later one.
spec fn is_reach_of(plant: Plant, days: [Day], run: Run, meter: Int, reach: Run) -> Bool {
  reach.first <= run.first
    and run.last <= reach.last < days.size
    and every at in 0..=run.first {
      can_explain(plant, days, at, run.last, meter) == (at >= reach.first)
    }
    and every at in run.last..days.size {
      can_explain(plant, days, run.first, at, meter) == (at <= reach.last)
    }
}

// The spell, or none if every day balances.
pub fn of(outcomes: [Outcome]) -> Run? {
  first = try outcomes.find_where(outcome => outcome is :mismatched(_))
  last = try outcomes.find_last_where(outcome => outcome is :mismatched(_))
  Run { first, last }
}

// How this meter could explain the mismatch, or none if no one ratio explains the spell. It works
// outward from the spell, so that no day is solved twice.
pub fn fit(plant: Plant, days: [Day], spell: Run, meter: Size) -> Fit? {
  proved require spell.is_spell_of(plant, days)
  require Zones.of(plant).is_checked(plant.links[meter])
  claim is_fit_of(plant, days, spell, meter, result)

  ratios = try fault.fitting_ratios(plant, spell.days_in(days), meter)
  (first, before) = reach_back(plant, days, spell, meter, ratios)
  (last, after) = reach_forward(plant, days, spell, meter, ratios)
  reach = Run { first, last }
  proof high_fit_is_high_ratio(plant, days, spell, meter, ratios, ratios)
  if reach.is_all_of(days) and before.shared_with(after) is some(throughout) {
    prove is_range_of(plant, days, 0, days.size - 1, meter, throughout)
    proof high_fit_is_high_ratio(plant, days, spell, meter, ratios, throughout)
    return Fit { run: reach, ratios: throughout, reach }
  }

  prove not can_explain(plant, days, 0, days.size - 1, meter)
  Fit { run: spell, ratios, reach }
}

// Returns the earliest day from which one ratio explains every day to the spell's end, and all the
// ratios that do.
fn reach_back(
  plant: Plant,
  days: [Day],
  spell: Run,
  meter: Size,
  ratios: Ratios,
) -> (Size, Ratios) {
  proved require spell.last < days.size
  proved require is_range_of(plant, days, spell.first, spell.last, meter, ratios)
  claim result.0 <= spell.first and is_range_of(plant, days, result.0, spell.last, meter, result.1)
  claim result.0 == 0 or not can_explain(plant, days, result.0 - 1, spell.last, meter)

  var first = spell.first, left = ratios
  while first > 0 and fault.fitting_day(left, plant, days[first - 1], meter) is some(fewer) {
    first -= 1
    left = fewer
  }

  (first, left)
}

// The same for the latest day to which one explains every day from the spell's start.
fn reach_forward(
  plant: Plant,
  days: [Day],
  spell: Run,
  meter: Size,
  ratios: Ratios,
) -> (Size, Ratios) {
  proved require spell.last < days.size
  proved require is_range_of(plant, days, spell.first, spell.last, meter, ratios)
  claim spell.last <= result.0 < days.size
  claim is_range_of(plant, days, spell.first, result.0, meter, result.1)
  claim result.0 == days.size - 1 or not can_explain(plant, days, spell.first, result.0 + 1, meter)

  var last = spell.last, left = ratios
  while last + 1 < days.size
      and fault.fitting_day(left, plant, days[last + 1], meter) is some(fewer) {
    last += 1
    left = fewer
  }

  (last, left)
}
