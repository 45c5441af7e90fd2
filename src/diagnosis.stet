// Decides which meters to accuse.
part proofs/diagnosis

import ./balance { Flows, Outcome, can_balance, is_refuted }
import ./checks { Check, weight }
import ./coverage { Coverage, are_always_alike, is_ever_checked }
import ./fault { explains, explains_all, is_explanation }
import ./plant { Link, Plant }
import ./ratios { Ratio, has }
import ./readings { Day }
import ./spell { Fit, Run, could_read_high_in, explains_run, is_fit_of }

pub data Diagnosis {
  outcomes: List<Outcome>,  // for each day
  spell: Run?,              // from the first day with a mismatch to the last
  fits: List<Fit?>,         // for each link, the days and ratios with which it would explain them
  is_accused: List<Bool>,   // for each link
  wrong_signs: List<Size>,  // the meters whose readings could all have the wrong sign
}

pub fn Diagnosis.has_mismatch(self) -> Bool { @outcomes.any(outcome => outcome is :mismatched(_)) }

pub fn Diagnosis.suspects(self) -> List<Size> {
  claim every link: Size { result.has(link) == (@is_accused.get(link) == true) }

  var suspects = List<Size>()
  for link, is_accused in @is_accused {
    if is_accused { suspects.push(link) }
  }

  suspects
}

// The meters that a ratio fits but that aren't accused, as they could only be reading low.
pub fn Diagnosis.low_meters(self) -> List<Size> {
  var meters = List<Size>()
  for link, fit in @fits {
    if fit is not none and not @is_accused[link] { meters.push(link) }
  }

  meters
}

// Whether this meter, reading high by some constant ratio, would explain every day.
pub spec fn could_read_high(plant: Plant, days: [Day], meter: Int) -> Bool {
  any ratio: Ratio {
    ratio.numerator > ratio.denominator and explains_all(plant, days, meter, ratio)
  }
}

pub spec fn all_can_balance(plant: Plant, days: [Day]) -> Bool {
  every day in days { can_balance(plant, day.bands) }
}

// Whether the day would balance if this meter's reading, if any, and no other had the opposite
// sign.
spec fn balances_reversed(plant: Plant, day: Day, meter: Int) -> Bool {
  day.bands.get(meter) is some(band) and any flows: Flows {
    flows.fit(plant, day.bands.with_item_at(meter, none))
      and if band is some(reading) {
        reading.low * flows.parts <= -flows.amounts[meter] <= reading.high * flows.parts
      }
  }
}

pub spec fn all_balance_reversed(plant: Plant, days: [Day], meter: Int) -> Bool {
  every day in days { balances_reversed(plant, day, meter) }
}

// What may really have happened: this meter was off by the ratio on each day of the run, and every
// other reading was within its tolerance.
spec fn is_only_fault(plant: Plant, days: [Day], meter: Int, ratio: Ratio, run: Run) -> Bool {
  run.last < days.size
    and explains_run(plant, days, run.first, run.last, meter, ratio)
    and every at, day in days { run.first <= at <= run.last or can_balance(plant, day.bands) }
}

// The meter is named, and whoever corrects their records by its range and its reach leaves none of
// the fault out.
spec fn Diagnosis.covers(self, days: [Day], meter: Int, ratio: Ratio, run: Run) -> Bool {
  @fits.get(meter) is some(some(fit))
    and (ratio.numerator <= ratio.denominator or @is_accused.get(meter) == true)
    and (fit.run.is_all_of(days) or has(fit.ratios, ratio))
    and fit.reach.first <= run.first
    and run.last <= fit.reach.last
}

pub fn diagnose(plant: Plant, days: [Day]) -> Diagnosis {
  proved require every day in days { day.is_of(plant) }
  claim result.is_accused.size == plant.links.size
  claim are_outcomes_of(plant, days, result.outcomes)
  claim result.has_mismatch() == not all_can_balance(plant, days)
  claim result.has_mismatch() == (result.spell is not none)
  claim if result.spell is some(run) { run.is_spell_of(plant, days) }

  // A mismatch within the tolerances accuses nobody.
  claim if every day in days { can_balance(plant, day.bands) } {
    not result.has_mismatch() and not result.is_accused.has(true)
  }

  claim result.has_mismatch() or not result.is_accused.has(true)
  claim are_only_checked_accused(plant, days, result.is_accused)

  // Meters that no day of the spell can tell apart are accused together.
  claim if result.spell is some(run) {
    are_accused_together(plant, run.days_in(days), result.is_accused)
  }

  // A meter that could be causing a mismatch by reading high is accused.
  claim every meter in 0..plant.links.size {
    if result.has_mismatch() and could_read_high(plant, days, meter) { result.is_accused[meter] }
  }

  // So is one that could have been reading high for just the spell.
  claim every meter in 0..plant.links.size {
    if result.spell is some(run) and could_read_high_in(plant, days, run, meter) {
      result.is_accused[meter]
    }
  }

  // A meter is only accused if it could be reading high, or no day of the spell can tell it from
  // one that could.
  claim every at, link in plant.links {
    if result.is_accused[at] {
      result.spell is some(run) and any meter, like in plant.links {
        are_always_alike(plant, run.days_in(days), link, like)
          and could_read_high_in(plant, days, run, meter)
      }
    }
  }

  // A meter's range has just the ratios with which it would explain the mismatch.
  claim if result.spell is some(run) { are_fits_of(plant, days, run, result.fits) }
  claim every fit in result.fits {
    if fit is some(found) { found.ratios.are_usable() }
  }

  // A fault that lasts one run of days is never missed, if it causes a mismatch.
  claim every meter in 0..plant.links.size {
    every ratio: Ratio {
      every fault_days: Run {
        if result.has_mismatch() and is_only_fault(plant, days, meter, ratio, fault_days) {
          result.covers(days, meter, ratio, fault_days)
        }
      }
    }
  }

  // A sign is doubted exactly when reversing it turns a mismatch into a balance on every day.
  claim every meter: Size {
    result.wrong_signs.has(meter)
      == (not all_can_balance(plant, days) and all_balance_reversed(plant, days, meter))
  }

  outcomes = settle_days(plant, days)
  run = spell.of(outcomes) else {
    fits: List<Fit?> = List.filled(plant.links.size, none)
    is_accused = List.filled(plant.links.size, false)
    return Diagnosis { outcomes, spell: none, fits, is_accused, wrong_signs: [] }
  }

  fits = fit_meters(plant, days, outcomes, run)
  prove every meter, link in plant.links {
    reads_high(fits[meter]) == could_read_high_in(plant, days, run, meter)
      and (coverage.is_checked_on(plant, days[run.first], link) or not reads_high(fits[meter]))
  } by {
    only_checked_meters_fit(plant, days, outcomes, run, meter)
  }

  is_accused = accuse(plant, run.days_in(days), fits)
  wrong_signs = find_wrong_signs(plant, days, outcomes)
  Diagnosis { outcomes, spell: run, fits, is_accused, wrong_signs }
}

// Blanking any of a day's readings never turns it from a balance into a mismatch.
pub proof fn gaps_cause_no_mismatch(plant: Plant, whole: Day, gapped: Day) {
  require whole.bands.size == gapped.bands.size
  require every at, band in gapped.bands { band is none or band == whole.bands[at] }
  claim if can_balance(plant, whole.bands) { can_balance(plant, gapped.bands) }
}

// A meter's own blank day is explained, at any ratio and with either sign, just when it balances.
pub proof fn blank_day_is_neutral(plant: Plant, day: Day, meter: Size, ratio: Ratio) {
  require day.bands.get(meter) == some(none)
  claim explains(plant, day, meter, ratio) == can_balance(plant, day.bands)
  claim balances_reversed(plant, day, meter) == can_balance(plant, day.bands)
}

// Each day has flows that fit it, or else a check that rules all flows out.
pub spec fn are_outcomes_of(plant: Plant, days: [Day], outcomes: [Outcome]) -> Bool {
  outcomes.size == days.size and every at, day in days {
    match outcomes[at] {
      :balanced(flows) => can_balance(plant, day.bands)
        and balance.balances(plant, flows)
        and balance.is_within(day.bands, flows)
      :mismatched(check) =>
        not can_balance(plant, day.bands) and is_refuted(plant, day.bands, check)
    }
  }
}

fn settle_days(plant: Plant, days: [Day]) -> List<Outcome> {
  claim are_outcomes_of(plant, days, result)

  var outcomes = List<Outcome>()
  for day in days { outcomes.push(balance.settle(plant, day.bands)) }
  outcomes
}

pub spec fn are_fits_of(plant: Plant, days: [Day], run: Run, fits: [Fit?]) -> Bool {
  fits.size == plant.links.size
    and every meter, fit in fits { is_fit_of(plant, days, run, meter, fit) }
}

fn fit_meters(plant: Plant, days: [Day], outcomes: [Outcome], run: Run) -> List<Fit?> {
  proved require are_outcomes_of(plant, days, outcomes) and run.is_spell_of(plant, days)
  claim are_fits_of(plant, days, run, result)

  var fits = List<Fit?>()
  for at, link in plant.links {
    proof bystander_explains_nothing(plant, days, outcomes, at)
    fits.push(
      if is_in_every_failure(outcomes, link) { spell.fit(plant, days, run, at) } else { none }
    )
  }

  fits
}

fn find_wrong_signs(plant: Plant, days: [Day], outcomes: [Outcome]) -> List<Size> {
  proved require every day in days { day.is_of(plant) }
  proved require are_outcomes_of(plant, days, outcomes) and not all_can_balance(plant, days)
  claim every meter: Size {
    result.has(meter) == all_balance_reversed(plant, days, meter)
  }

  prove every meter in 0..plant.links.size {
    every outcome in outcomes {
      if outcome is :mismatched(check) and weight(check, plant.links[meter]) == 0 {
        not all_balance_reversed(plant, days, meter)
      }
    }
  } by {
    bystander_explains_nothing(plant, days, outcomes, meter)
  }

  plant.meters().filter(
    meter => is_in_every_failure(outcomes, plant.links[meter])
      and days.all(day => can_reverse(plant, day, meter))
  )
}

fn can_reverse(plant: Plant, day: Day, meter: Size) -> Bool {
  claim result == balances_reversed(plant, day, meter)

  var bands = copy day.bands
  bands[meter] = day.bands[meter].map(reading => reading.reversed())
  balance.refuting_check(plant, bands) is none
}

// A meter can't be to blame for the failure of a check that it isn't in.
fn is_in_every_failure(outcomes: [Outcome], link: Link) -> Bool {
  claim result == every outcome in outcomes {
    if outcome is :mismatched(check) { weight(check, link) != 0 }
  }

  outcomes.all(outcome => match outcome {
    :balanced(_) => true
    :mismatched(check) => check.crossing(link) != :neither
  })
}

pub fn reads_high(fit: Fit?) -> Bool { fit is some(found) and found.ratios.are_high() }

pub spec fn are_accused_together(plant: Plant, days: [Day], is_accused: [Bool]) -> Bool {
  is_accused.size == plant.links.size and every a, first in plant.links {
    every b, second in plant.links {
      if are_always_alike(plant, days, first, second) { is_accused[a] == is_accused[b] }
    }
  }
}

pub spec fn are_only_checked_accused(plant: Plant, days: [Day], is_accused: [Bool]) -> Bool {
  is_accused.size == plant.links.size and every at, link in plant.links {
    if is_accused[at] {
      link.meter is not none and is_ever_checked(plant, days, link)
    }
  }
}

// Accuses each meter that could be reading high, and all that no day of the spell can tell from it.
fn accuse(plant: Plant, spell_days: [Day], fits: [Fit?]) -> List<Bool> {
  require fits.size == plant.links.size
  proved require every day in spell_days { day.is_of(plant) }
  claim are_accused_together(plant, spell_days, result)
  claim every at, link in plant.links {
    result[at] == any meter, like in plant.links {
      are_always_alike(plant, spell_days, link, like)
        and like.meter is not none
        and reads_high(fits[meter])
    }
  }

  in_spell = Coverage.of(plant, spell_days)
  high = plant.meters().filter(meter => reads_high(fits[meter]))
  plant.links.map(link => high.any(meter => in_spell.are_alike(link, plant.links[meter])))
}
