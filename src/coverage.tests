import ./draw { Sketch }
import ./model

test "with no readings, the same meters are unchecked as in the model" (sketches: List<Sketch>) {
  plant = draw.plant_of(sketches)
  causes = why_unchecked(plant, [])
  for at, link in plant.links {
    is_unchecked = link.is_metered() and not model.is_checked(plant, at)
    expect causes[at] == if is_unchecked { :layout } else { none }
  }
}
