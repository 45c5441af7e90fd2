import random
import ./draw { Fault }
import ./model { Case }
import ./plant_file
import ./plants { mains }

fn accused_in(description: Str, totals: Str) -> Text {
  plant = plant_file.parse(description)
  diagnosis = diagnose(plant, readings.parse(plant, totals))
  plant.meters().filter(at => diagnosis.is_accused[at]).map(at => plant.links[at].name).join(" ")
}

test "a meter between two checks is accused alone" {
  expect accused_in(mains, "day,in,mid,out\n1,100,110,100\n2,200,221,201") == "mid"
  expect accused_in(mains, "day,in,mid,out\n1,-100,-110,-100") == "mid"
}

test "nobody is accused of a low reading, a changing ratio or a second meter's fault" {
  expect accused_in(mains, "day,in,mid,out\n1,100,90,100") == ""
  expect accused_in(mains, "day,in,mid,out\n1,100,110,100\n2,100,130,100") == ""
  expect accused_in(mains, "day,in,mid,out\n1,100,110,100\n2,100,100,110") == ""
}

test "a meter that reads high for the spell is accused, even if another explains every day" {
  plant = "outside o\njunction j k\npipe a o -> j meter 0\npipe b j -> k meter 10"
    + "\npipe c k -> o meter 0\npipe d j -> o meter 0"

  // c reading low would explain both days.
  expect accused_in(plant, "day,a,b,c,d\n1,100,0,0,100\n2,105,100,95,0") == "a d"
}

test "meters side by side are accused together, though the ratio fits only one" {
  split = "{mains}\npipe mid2 a -> b meter 1%"
  expect accused_in(split, "day,in,mid,mid2,out\n1,100,108,10,100\n2,100,12,90,100") == "mid mid2"
}

test "a tank's gauge can be accused" {
  tank = "outside o\njunction j\ntank t gauge 0.1\npipe a o -> j meter 0\npipe b j -> t meter 0"
  expect accused_in(tank, "day,t,a,b\n1,12,10,10\n2,-24,-20,-20") == "t"
}

type Percent = Int where 50 <= it <= 200

test "a meter that reads high is accused with its likes, unless the days balance" (
  seed: u32,
  percent: Percent,
) {
  var rng = random.new(seed)
  plant = draw.busy_plant(edit rng)
  faulty = rng.below(plant.links.size)
  whole = Case { plant, days: draw.days_with(plant, Fault { meter: faulty, percent }, edit rng) }
  days = draw.whole_or_gapped(whole, seed).days
  diagnosis = diagnose(plant, days)
  has_mismatch = not days.all(day => model.can_balance(plant, day.bands))
  expect diagnosis.has_mismatch() == has_mismatch
  expect (diagnosis.spell is not none) == has_mismatch
  if percent > 100 { expect diagnosis.is_accused[faulty] == has_mismatch }

  for meter in plant.meters() {
    // Skipping the meters that aren't in a failed check loses no fit.
    if diagnosis.spell is some(run) and model.is_checked(plant, meter) {
      expect diagnosis.fits[meter] == spell.fit(plant, days, run, meter)
    }

    likes =
      plant.meters().filter(other => model.are_alike_in_spell(Case { plant, days }, meter, other))
    expect diagnosis.is_accused[meter] == likes.any(other => reads_high(diagnosis.fits[other]))
  }
}

test "blanking readings never turns a day that balanced into a mismatch" (seed: u32) {
  case = draw.either_fault(seed)
  before = diagnose(case.plant, case.days).outcomes
  for at, outcome in diagnose(case.plant, draw.with_gaps(case, seed).days).outcomes {
    if before[at] is :balanced(_) { expect outcome is :balanced(_) }
  }
}
