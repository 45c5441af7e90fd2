// These tests read the flows back from the report, since that's all that an operator sees.
import random
import ./diagnosis { diagnose }
import ./model
import ./plant_file
import ./volume { Tolerance }

// The rows of every table of flows, with none for a cell that has no number.
fn printed_flows(plant: Plant, days: [Day]) -> List<List<Int?>> {
  var rows = List<List<Int?>>(), is_in_flows = false
  for line in of_days(plant, days, diagnose(plant, days)).lines() {
    if not line.starts_with(" ") { is_in_flows = line.starts_with("Flows") }
    words = line.words().list()
    if is_in_flows and days.any(day => day.name == words[0]) {
      rows.push(words[1..].map(word => decimal.read(word, 3)))
    }
  }

  rows
}

type Percent = Int where 90 <= it <= 130

test "the printed flows balance exactly at every junction" (seed: u32, percent: Percent) {
  var rng = random.new(seed)
  plant = model.busy_plant(edit rng)
  faulty = rng.below(plant.links.size)
  days = model.days_with_fault(plant, faulty, percent, edit rng)
  rows = printed_flows(plant, days)
  expect rows.size >= days.size
  for flows in rows {
    if percent >= 100 { expect plant.meters().all(meter => flows[meter] is not none) }
    for place in 0..plant.places.size {
      var total = 0, is_known = true
      for at, link in plant.links {
        if link.from != place and link.to != place { continue }
        match flows[at] {
          none => is_known = false
          some(flow) => total += if link.from == link.to {
            0
          } else if link.to == place {
            flow
          } else {
            -flow
          }
        }
      }

      if is_known { expect total == 0 }
    }
  }
}

test "with perfect meters, every flow that's printed is the true one" (seed: u32) {
  var rng = random.new(seed)
  var plant = model.busy_plant(edit rng)
  for meter in plant.meters() { plant = plant.with_meter(meter, Tolerance {}) }
  truth = model.true_flows(plant, edit rng)
  day = Day { name: "Mon", bands: model.bands_for(plant, truth, edit rng) }
  for link, flow in printed_flows(plant, [day])[0] {
    expect flow == if model.is_determined(plant, link) { truth[link] } else { none }
  }
}

test "the largest readings and tolerances don't overflow" {
  plant = plant_file.parse("""
    outside o
    junction j
    pipe a o -> j meter 0.001%
    pipe b j -> o meter 0
    pipe c o -> o meter 100% + 1000000000000
    """)
  days = readings.parse(plant, "day,a,b,c\nMon,1000000000000,0.001,-1000000000000")
  expect printed_flows(plant, days) == [
    [1, 1, -1_000_000_000_000_000],
    [1_000_000_000_000_000, 1_000_000_000_000_000, -1_000_000_000_000_000],
  ]
}
