// Decides which meters to accuse.
part diagnosis_terms, proofs/diagnosis

import ./balance { Flows, Outcome, can_balance, is_refuted }
import ./checks { Check, weight }
import ./coverage { Coverage, are_always_alike, is_ever_checked }
import ./fault { explains }
import ./plant { Link, Plant }
import ./ratios { Ratio, has }
import ./readings { Day }
import ./spell { Fit, Run, could_read_high_in, explains_run, is_fit_of }

pub data Diagnosis {
  outcomes: List<Outcome>,  // for each day
  spell: Run?,              // from the first day with a mismatch to the last
  fits: List<Fit?>,         // for each link, the days and ratios with which it would explain them
  is_accused: List<Bool>,   // for each link
  likes: List<List<Size>>,  // for each link, the other suspects that the spell can't tell from it
  wrong_signs: List<Size>,  // the meters whose readings could all have the wrong sign
}

pub fn Diagnosis.has_mismatch(self) -> Bool { @outcomes.any(outcome => outcome is :mismatched(_)) }

pub fn Diagnosis.suspects(self) -> List<Size> {
  claim every link: Size { result.has(link) == (@is_accused.get(link) == true) }

  var suspects = List<Size>()
  for link, is_accused in @is_accused {
    if is_accused { suspects.push(link) }
  }

  suspects
}

// The meters that a ratio fits but that aren't accused, as they could only be reading low.
pub fn Diagnosis.low_meters(self) -> List<Size> {
  var meters = List<Size>()
  for link, fit in @fits {
    if fit is not none and not @is_accused[link] { meters.push(link) }
  }

  meters
}

// The rules are those of NOTES.md, and the claims' terms are in diagnosis_terms.stet.
pub fn diagnose(plant: Plant, days: [Day]) -> Diagnosis {
  proved require every day in days { day.is_of(plant) }
  claim result.is_accused.size == plant.links.size

  // Rule 1: each day gets flows that balance, unless no flows fit it.
  claim are_outcomes_of(plant, days, result.outcomes)

  // Rule 2: if the readings could all be right, there's no mismatch, and nobody is accused.
  claim result.has_mismatch() == not all_can_balance(plant, days)
  claim result.has_mismatch() or not result.is_accused.has(true)

  // A mismatch has a spell, and each meter's range has just the ratios that would explain it.
  claim result.has_mismatch() == (result.spell is not none)
  claim if result.spell is some(run) { run.is_spell_of(plant, days) }
  claim if result.spell is some(run) { are_fits_of(plant, days, run, result.fits) }

  // Rule 3: meters that no day of the spell can tell apart are accused together.
  claim if result.spell is some(run) {
    are_accused_together(plant, run.days_in(days), result.is_accused)
  }

  // Rule 4: an unchecked meter is never accused.
  claim are_only_checked_accused(plant, days, result.is_accused)

  // Rule 5: a fault that lasts one run of days is never missed, if it causes a mismatch.
  claim every meter in 0..plant.links.size {
    every ratio: Ratio {
      every fault_days: Run {
        if result.has_mismatch() and is_only_fault(plant, days, meter, ratio, fault_days) {
          result.covers(days, meter, ratio, fault_days)
        }
      }
    }
  }

  // So a meter is accused if it could have read high for the spell, whatever it did on other days.
  claim every meter in 0..plant.links.size {
    if result.spell is some(run) and could_read_high_in(plant, days, run, meter) {
      result.is_accused[meter]
    }
  }

  // Nobody is accused unless rules 3 and 5 call for it.
  claim every at, link in plant.links {
    if result.is_accused[at] {
      result.spell is some(run) and any meter, like in plant.links {
        are_always_alike(plant, run.days_in(days), link, like)
          and could_read_high_in(plant, days, run, meter)
      }
    }
  }

  // Rule 8: each range is one that `fault.flows_at_fault` can keep a meter's table to.
  claim every fit in result.fits {
    if fit is some(found) { found.ratios.are_usable() }
  }

  // Rule 9: a sign is doubted exactly when reversing it turns a mismatch into a balance on every
  // day.
  claim every meter: Size {
    result.wrong_signs.has(meter)
      == (not all_can_balance(plant, days) and all_balance_reversed(plant, days, meter))
  }

  outcomes = settle_days(plant, days)
  run = spell.of(outcomes) else {
    fits: List<Fit?> = List.filled(plant.links.size, none)
    is_accused = List.filled(plant.links.size, false)
    likes = List.filled(plant.links.size, List<Size>())
    return Diagnosis { outcomes, spell: none, fits, is_accused, likes, wrong_signs: [] }
  }

  fits = fit_meters(plant, days, outcomes, run)
  prove every meter, link in plant.links {
    reads_high(fits[meter]) == could_read_high_in(plant, days, run, meter)
      and (coverage.is_checked_on(plant, days[run.first], link) or not reads_high(fits[meter]))
  } by {
    only_checked_meters_fit(plant, days, outcomes, run, meter)
  }

  in_spell = Coverage.of(plant, run.days_in(days))
  is_accused = accuse(plant, run.days_in(days), in_spell, fits)
  likes = find_likes(plant, in_spell, is_accused)
  wrong_signs = find_wrong_signs(plant, days, outcomes)
  Diagnosis { outcomes, spell: run, fits, is_accused, likes, wrong_signs }
}

fn settle_days(plant: Plant, days: [Day]) -> List<Outcome> {
  claim are_outcomes_of(plant, days, result)

  var outcomes = List<Outcome>()
  for day in days { outcomes.push(balance.settle(plant, day.bands)) }
  outcomes
}

fn fit_meters(plant: Plant, days: [Day], outcomes: [Outcome], run: Run) -> List<Fit?> {
  proved require are_outcomes_of(plant, days, outcomes) and run.is_spell_of(plant, days)
  claim are_fits_of(plant, days, run, result)

  var fits = List<Fit?>()
  for at, link in plant.links {
    proof bystander_explains_nothing(plant, days, outcomes, at)
    fits.push(
      if is_in_every_failure(outcomes, link) { spell.fit(plant, days, run, at) } else { none }
    )
  }

  fits
}

fn find_wrong_signs(plant: Plant, days: [Day], outcomes: [Outcome]) -> List<Size> {
  proved require every day in days { day.is_of(plant) }
  proved require are_outcomes_of(plant, days, outcomes) and not all_can_balance(plant, days)
  claim every meter: Size {
    result.has(meter) == all_balance_reversed(plant, days, meter)
  }

  prove every meter in 0..plant.links.size {
    every outcome in outcomes {
      if outcome is :mismatched(check) and weight(check, plant.links[meter]) == 0 {
        not all_balance_reversed(plant, days, meter)
      }
    }
  } by {
    bystander_explains_nothing(plant, days, outcomes, meter)
  }

  plant.meters().filter(
    meter => is_in_every_failure(outcomes, plant.links[meter])
      and days.all(day => can_reverse(plant, day, meter))
  )
}

fn can_reverse(plant: Plant, day: Day, meter: Size) -> Bool {
  claim result == balances_reversed(plant, day, meter)

  var bands = copy day.bands
  bands[meter] = day.bands[meter].map(reading => reading.reversed())
  balance.refuting_check(plant, bands) is none
}

// A meter can't be to blame for the failure of a check that it isn't in.
fn is_in_every_failure(outcomes: [Outcome], link: Link) -> Bool {
  claim result == every outcome in outcomes {
    if outcome is :mismatched(check) { weight(check, link) != 0 }
  }

  outcomes.all(outcome => match outcome {
    :balanced(_) => true
    :mismatched(check) => check.crossing(link) != :neither
  })
}

pub fn reads_high(fit: Fit?) -> Bool { fit is some(found) and found.ratios.are_high() }

// Accuses each meter that could be reading high, and all that no day of the spell can tell from it.
fn accuse(plant: Plant, spell_days: [Day], in_spell: Coverage, fits: [Fit?]) -> List<Bool> {
  require fits.size == plant.links.size
  proved require in_spell.describes(plant, spell_days)
  claim are_accused_together(plant, spell_days, result)
  claim every at, link in plant.links {
    result[at] == any meter, like in plant.links {
      are_always_alike(plant, spell_days, link, like)
        and like.meter is not none
        and reads_high(fits[meter])
    }
  }

  high = plant.meters().filter(meter => reads_high(fits[meter]))
  plant.links.map(link => high.any(meter => in_spell.are_alike(link, plant.links[meter])))
}

fn find_likes(plant: Plant, in_spell: Coverage, is_accused: [Bool]) -> List<List<Size>> {
  suspects = plant.meters().filter(meter => is_accused[meter])
  var likes = List.filled(plant.links.size, List<Size>())
  for suspect in suspects {
    link = plant.links[suspect]
    likes[suspect] =
      suspects.filter(other => other != suspect and in_spell.are_alike(link, plant.links[other]))
  }

  likes
}
