import ./draw
import ./model

fn meters_of(plant: Plant) -> List<Size> { plant.meters() }

test "each day's answer is for the model's plant, even if it's asked for again" (seed: u32) {
  case = draw.either_fault_whole_or_gapped(seed)
  var meters = answers(case.plant, meters_of)
  for day in case.days + case.days {
    seen = model.as_read(case.plant, day.bands)
    expect plant_on(case.plant, day) == seen
    expect meters.on(day) == seen.meters()
  }

  expect meters.in_full_row() == case.plant.meters()
}
