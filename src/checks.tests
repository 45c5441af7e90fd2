import ./draw { Sketch }
import ./model

test "the same meters are alike as in the model" (sketches: List<Sketch>) {
  plant = draw.plant_of(sketches)
  zones = Zones.of(plant)
  for a in plant.meters() {
    for b in plant.meters() {
      expect zones.are_alike(plant.links[a], plant.links[b]) == model.are_alike(plant, a, b)
    }
  }
}

test "the checks that are listed hold every checked meter, and nothing else" (
  sketches: List<Sketch>,
) {
  plant = draw.plant_of(sketches)
  listed = Zones.of(plant).checks()
  for at, link in plant.links {
    expect listed.any(check => check.crossing(link) != :neither) == model.is_checked(plant, at)
  }
}

test "a flow is determined exactly when some balance has it as its only unknown" (
  sketches: List<Sketch>,
) {
  plant = draw.plant_of(sketches)
  for link in plant.unmetered() {
    expect is_determined(plant, link) == model.is_determined(plant, link)
  }
}
