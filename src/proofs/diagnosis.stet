// Why no meter that could explain a mismatch is passed over.
part of diagnosis

// A check that fails without this meter's help still fails when its reading is set aside.
proof fn still_fails(plant: Plant, day: Day, check: Check, meter: Int) {
  require is_refuted(plant, day.bands, check) and 0 <= meter < plant.links.size
  require weight(check, plant.links[meter]) == 0
  claim every ratio: Ratio { not explains(plant, day, meter, ratio) }
  claim not balances_reversed(plant, day, meter)

  spec others = day.bands.with_item_at(meter, none)
  prove every flows: Flows { not flows.fit(plant, others) } by {
    if flows.fit(plant, others) { balance.nothing_passes(plant, others, check, flows) }
  }
}

proof fn bystander_explains_nothing(plant: Plant, days: [Day], outcomes: [Outcome], meter: Int) {
  require are_outcomes_of(plant, days, outcomes) and 0 <= meter < plant.links.size
  claim every at, outcome in outcomes {
    if outcome is :mismatched(check) and weight(check, plant.links[meter]) == 0 {
      every ratio: Ratio { not explains(plant, days[at], meter, ratio) }
        and not all_balance_reversed(plant, days, meter)
    }
  } by {
    if outcome is :mismatched(failed) and weight(failed, plant.links[meter]) == 0 {
      still_fails(plant, days[at], failed, meter)
    }
  }
}

proof fn only_checked_meters_fit(
  plant: Plant,
  days: [Day],
  outcomes: [Outcome],
  run: Run,
  meter: Int,
) {
  require are_outcomes_of(plant, days, outcomes) and 0 <= meter < plant.links.size
  require every day in days { day.is_of(plant) } and run.is_spell_of(plant, days)
  claim if could_read_high_in(plant, days, run, meter) {
    coverage.is_checked_on(plant, days[run.first], plant.links[meter])
  }

  bystander_explains_nothing(plant, days, outcomes, meter)
}
