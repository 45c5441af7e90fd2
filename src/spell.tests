import ./draw
import ./model
import ./plant_file
import ./plants
import ./ratios { Ratio }

fn fit_of_first(totals: Str) -> Fit? {
  plant = plant_file.parse(plants.one_junction("1", "0"))
  days = readings.parse(plant, "day,a,b\n{totals}")
  fit(plant, days, try spell_in(plant, days), 0)
}

fn spell_in(plant: Plant, days: [Day]) -> Run? {
  of(days.map(day => balance.settle(plant, day.bands)))
}

fn run(first: Size, last: Size) -> Run { Run { first, last } }

test "the days within the spell that balance have to fit too" {
  expect fit_of_first("0,100,100\n1,110,100\n2,0,0\n3,220,200\n4,100,100")?.run == run(1, 3)
  expect fit_of_first("0,100,100\n1,110,100\n2,100,100\n3,220,200") is none
}

test "a ratio that explains every day is preferred, and the other days narrow it" {
  found = fit_of_first("0,10,9\n1,22,20\n2,15,15") else panic("1.06 fits")
  expect found.run == run(0, 2) and found.reach == run(0, 2)
  expect found.ratios.most == Ratio { numerator: 16_000, denominator: 15_000 }
}

test "the reach stops at the first day that rules the fault out, and doesn't narrow the range" {
  found = fit_of_first("0,0,0\n1,100,100\n2,15,15\n3,22,20\n4,0,0\n5,100,100\n6,0,0")
    else panic("1.06 fits")
  expect found.run == run(3, 3) and found.reach == run(2, 4)
  expect found.ratios.most == Ratio { numerator: 23_000, denominator: 20_000 }
}

fn are_same(a: Ratio, b: Ratio) -> Bool {
  a.numerator * b.denominator == b.numerator * a.denominator
}

test "the spell, and each meter's days and ratios, are the model's" (seed: u32) {
  case = draw.either_fault_whole_or_gapped(seed)
  (plant, days) = (case.plant, case.days)
  expect spell_in(plant, days).map(found => (found.first, found.last)) == model.spell(case)
  spell = spell_in(plant, days) else return
  for meter in plant.meters().filter(link => model.is_checked(plant, link)) {
    (some(found), some(expected)) = (
      fit(plant, days, spell, meter),
      model.finding(case, meter),
    ) else {
      expect fit(plant, days, spell, meter) is none and model.finding(case, meter) is none
      continue
    }

    expect found.run == run(expected.first, expected.last)
    expect found.reach == run(expected.earliest, expected.latest)
    expect found.ratios.are_high() == expected.is_high

    ratios = fault.fitting_ratios(plant, days[expected.first..=expected.last], meter)
      else panic("the model found a ratio")
    expect are_same(found.ratios.least, ratios.least)
    expect (found.ratios.most is none) == (ratios.most is none)
    if (found.ratios.most, ratios.most) is (some(a), some(b)) { expect are_same(a, b) }
  }
}
