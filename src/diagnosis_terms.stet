// The terms that the claims on `diagnose` are stated in, and what follows from them for gaps. None
// of this is run. The steps that only help the prover are in proofs/diagnosis.stet.
part of diagnosis

pub spec fn all_can_balance(plant: Plant, days: [Day]) -> Bool {
  every day in days { can_balance(plant, day.bands) }
}

// Each day has flows that fit it, or else a check that rules all flows out.
pub spec fn are_outcomes_of(plant: Plant, days: [Day], outcomes: [Outcome]) -> Bool {
  outcomes.size == days.size and every at, day in days {
    match outcomes[at] {
      :balanced(flows) => can_balance(plant, day.bands)
        and balance.balances(plant, flows)
        and balance.is_within(day.bands, flows)
      :mismatched(check) =>
        not can_balance(plant, day.bands) and is_refuted(plant, day.bands, check)
    }
  }
}

pub spec fn are_accused_together(plant: Plant, days: [Day], is_accused: [Bool]) -> Bool {
  is_accused.size == plant.links.size and every a, first in plant.links {
    every b, second in plant.links {
      if are_always_alike(plant, days, first, second) { is_accused[a] == is_accused[b] }
    }
  }
}

pub spec fn are_only_checked_accused(plant: Plant, days: [Day], is_accused: [Bool]) -> Bool {
  is_accused.size == plant.links.size and every at, link in plant.links {
    if is_accused[at] {
      link.meter is not none and is_ever_checked(plant, days, link)
    }
  }
}

pub spec fn are_fits_of(plant: Plant, days: [Day], run: Run, fits: [Fit?]) -> Bool {
  fits.size == plant.links.size
    and every meter, fit in fits { is_fit_of(plant, days, run, meter, fit) }
}

// What may really have happened: this meter was off by the ratio on each day of the run, and every
// other reading was within its tolerance.
spec fn is_only_fault(plant: Plant, days: [Day], meter: Int, ratio: Ratio, run: Run) -> Bool {
  run.last < days.size
    and explains_run(plant, days, run.first, run.last, meter, ratio)
    and every at, day in days { run.first <= at <= run.last or can_balance(plant, day.bands) }
}

// The meter is named, and whoever corrects their records by its range and its reach leaves none of
// the fault out.
spec fn Diagnosis.covers(self, days: [Day], meter: Int, ratio: Ratio, run: Run) -> Bool {
  @fits.get(meter) is some(some(fit))
    and (ratio.numerator <= ratio.denominator or @is_accused.get(meter) == true)
    and (fit.run.is_all_of(days) or has(fit.ratios, ratio))
    and fit.reach.first <= run.first
    and run.last <= fit.reach.last
}

// Whether the day would balance if this meter's reading, if any, and no other had the opposite
// sign.
spec fn balances_reversed(plant: Plant, day: Day, meter: Int) -> Bool {
  day.bands.get(meter) is some(band) and any flows: Flows {
    flows.fit(plant, day.bands.with_item_at(meter, none))
      and if band is some(reading) {
        reading.low * flows.parts <= -flows.amounts[meter] <= reading.high * flows.parts
      }
  }
}

pub spec fn all_balance_reversed(plant: Plant, days: [Day], meter: Int) -> Bool {
  every day in days { balances_reversed(plant, day, meter) }
}

// Rule 2: blanking any of a day's readings never turns it from a balance into a mismatch.
pub proof fn gaps_cause_no_mismatch(plant: Plant, whole: Day, gapped: Day) {
  require whole.bands.size == gapped.bands.size
  require every at, band in gapped.bands { band is none or band == whole.bands[at] }
  claim if can_balance(plant, whole.bands) { can_balance(plant, gapped.bands) }
}

// A meter's own blank day is explained, at any ratio and with either sign, just when it balances.
pub proof fn blank_day_is_neutral(plant: Plant, day: Day, meter: Size, ratio: Ratio) {
  require day.bands.get(meter) == some(none)
  claim explains(plant, day, meter, ratio) == can_balance(plant, day.bands)
  claim balances_reversed(plant, day, meter) == can_balance(plant, day.bands)
}
