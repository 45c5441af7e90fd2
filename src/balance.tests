import random
import ./draw
import ./model
import ./plant_file
import ./plants
import ./readings

fn settle_text(description: Str, totals: Str) -> Outcome {
  plant = plant_file.parse(description)
  settle(plant, readings.parse(plant, totals)[0].bands)
}

test "a mismatch is shared in proportion to the tolerances, right up to their sum" {
  uneven = plants.one_junction("1", "3")
  expect settle_text(uneven, "day,a,b\n1,100,102") == :balanced([100_500, 100_500])
  expect settle_text(uneven, "day,a,b\n1,100,104") == :balanced([101_000, 101_000])
  expect settle_text(uneven, "day,a,b\n1,100,104.001") is :mismatched(_)
}

test "two checks that pass apart can fail together" {
  expect settle_text(plants.rough_middle, "day,in,mid,out\n1,105,100,95")
    == :mismatched(Check { is_inside: [false, true, true] })
}

test "honest readings balance, and an unchecked meter keeps its reading" (seed: u32) {
  var rng = random.new(seed)
  plant = draw.busy_plant(edit rng)
  bands = draw.bands_for(plant, draw.true_flows(plant, edit rng), edit rng)
  :balanced(flows) = settle(plant, bands) else panic("honest readings were a mismatch")
  expect model.is_balanced(plant, flows)
  for at, band in bands {
    metered = band else continue
    expect metered.low <= flows[at] <= metered.high
    if not model.is_checked(plant, at) { expect 2 * flows[at] == metered.low + metered.high }
  }
}

test "a day balances exactly when the model says that it can" (seed: u32) {
  var rng = random.new(seed)
  plant = draw.busy_plant(edit rng)
  var flows = draw.true_flows(plant, edit rng)
  for edit flow in flows { flow += rng.below(7) - 3 }
  bands = draw.bands_for(plant, flows, edit rng)
  expect (settle(plant, bands) is :balanced(_)) == model.can_balance(plant, bands)
}
