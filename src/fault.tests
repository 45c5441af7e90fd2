import random
import ./draw { Fault }
import ./model { Case }
import ./plant_file
import ./plants
import ./ratios { Ratio }

fn fit_of_first(totals: Str) -> Ratios? {
  plant = plant_file.parse(plants.one_junction("1", "1"))
  fitting_ratios(plant, readings.parse(plant, "day,a,b\n{totals}"), 0)
}

test "one ratio has to fit every day, even those that balance" {
  expect fit_of_first("1,110,100\n2,220,200")?.least
    == Ratio { numerator: 219_000, denominator: 201_000 }
  expect fit_of_first("1,110,100\n2,210,200") is none
  expect fit_of_first("1,110,100\n2,200,200") is none
  expect fit_of_first("1,110,100\n2,0,0") is not none
}

test "a meter's blank day is explained at any ratio, just when it balances" {
  plant = plant_file.parse(plants.mains_with("1", "1", "1"))
  days =
    readings.parse(plant, "day,in,mid,out\n1,100,0,102\n2,100,0,103").map(day => day.without(1))
  expect fitting_ratios(plant, days[..1], 1) == Ratios.all()
  expect fitting_ratios(plant, days, 1) is none
}

test "a meter that gaps leave unchecked may have any ratio, but isn't dead if it reads a flow" {
  plant = plant_file.parse(plants.mains_with("1", "1", "1"))
  days = readings.parse(plant, "day,in,mid,out\n1,0,1,0\n2,0,100,0")
    .map(day => day.without(0).without(2))
  expect fitting_ratios(plant, days[..1], 1) == Ratios.all()
  expect fitting_ratios(plant, days, 1) == Ratios.all().above_zero()
}

test "the other meters share what a meter's ratios leave, in proportion to their tolerances" {
  plant = plant_file.parse("""
    outside o
    junction j
    pipe a o -> j meter 0
    pipe b o -> j meter 10
    pipe c j -> o meter 30
    """)
  days = readings.parse(plant, "day,a,b,c\n1,10,500,506\n2,10,500,530\n3,10,500,485")
  ratios = Ratios {
    least: Ratio { numerator: 1, denominator: 1 },
    most: Ratio { numerator: 2, denominator: 1 },
  }

  expect flows_at_fault(plant, days[0], 0, ratios) == [6000, 500_000, 506_000]
  expect flows_at_fault(plant, days[1], 0, ratios) == [10_000, 505_000, 515_000]
  expect flows_at_fault(plant, days[2], 0, ratios) == [5000, 495_000, 500_000]
}

type Percent = Int where 50 <= it <= 200

test "the ratios are exactly those that explain the days in the model" (
  seed: u32,
  percent: Percent,
) {
  var rng = random.new(seed)
  plant = draw.busy_plant(edit rng)
  faulty = rng.below(plant.links.size)
  whole = Case { plant, days: draw.days_with(plant, Fault { meter: faulty, percent }, edit rng) }
  days = draw.whole_or_gapped(whole, seed).days
  for meter in plant.meters().filter(link => model.is_checked(plant, link)) {
    fit = fitting_ratios(plant, days, meter)
    if meter == faulty { expect fit is not none }

    // Each end of the range is tried, and so is a ratio just to either side of it.
    var ends: List<Ratio> = [Ratio { numerator: percent, denominator: 100 }]
    ends.push(Ratio { numerator: 100, denominator: percent })
    if fit is some(ratios) { ends.extend([ratios.least, ratios.most else ratios.least]) }
    for end in ends {
      for nudge in -1..=1 {
        (numerator, denominator) = (end.numerator * 1000 + nudge, end.denominator * 1000)
        if numerator <= 0 { continue }
        expect includes(fit, numerator, denominator)
          == model.explains(plant, days, meter, numerator, denominator)
      }
    }
  }
}

fn includes(fit: Ratios?, numerator: Volume, denominator: Volume) -> Bool {
  ratios = fit else return false
  if ratios.most is some(most) and numerator * most.denominator > most.numerator * denominator {
    return false
  }

  numerator * ratios.least.denominator >= ratios.least.numerator * denominator
}
