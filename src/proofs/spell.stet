// Why a meter can't read high for the spell and low for every day.
part of spell

// A ratio of 1 would explain no mismatch, so if one of the spell's ratios is high, they all are.
proof fn high_fit_is_high_ratio(
  plant: Plant,
  days: [Day],
  spell: Run,
  meter: Int,
  ratios: Ratios,
  part: Ratios,
) {
  require spell.is_spell_of(plant, days) and has(ratios, part.example())
  require is_range_of(plant, days, spell.first, spell.last, meter, ratios)
  claim part.are_high() == could_read_high_in(plant, days, spell, meter)

  spec one = Ratio { numerator: 1, denominator: 1 }
  prove not explains(plant, days[spell.first], meter, one)
}
