// Why a search that stops at the first day which fails finds the whole reach, and why a meter
// can't read high for the spell and low for every day.
part of spell

// A ratio that explains a run explains any part of it.
proof fn reach_is_exact(plant: Plant, days: [Day], run: Run, meter: Int, reach: Run) {
  require reach.first <= run.first and run.last <= reach.last < days.size
  require can_explain(plant, days, reach.first, run.last, meter)
  require can_explain(plant, days, run.first, reach.last, meter)
  require reach.first == 0 or not can_explain(plant, days, reach.first - 1, run.last, meter)
  require reach.last == days.size - 1
    or not can_explain(plant, days, run.first, reach.last + 1, meter)
  claim is_reach_of(plant, days, run, meter, reach)
}

// A ratio of 1 would explain no mismatch, so if one of the spell's ratios is high, they all are.
proof fn high_fit_is_high_ratio(
  plant: Plant,
  days: [Day],
  spell: Run,
  meter: Int,
  ratios: Ratios,
  part: Ratios,
) {
  require spell.is_spell_of(plant, days) and has(ratios, part.least)
  require is_range_of(plant, days, spell.first, spell.last, meter, ratios)
  claim part.are_high() == could_read_high_in(plant, days, spell, meter)

  spec one = Ratio { numerator: 1, denominator: 1 }
  prove not explains(plant, days[spell.first], meter, one)
  prove not has(ratios, one)
}
