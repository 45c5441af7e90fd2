// A slow, plain model of the spec, and small plants to try it on. It uses the program's records
// but none of its logic: where the program finds zones, this tries every set of places.
import ./plant { Link, Plant }
import ./volume { Tolerance }

const place_count = 5
const max_links = 9

pub type Place = Int where 0 <= it < place_count
pub type Small = Int where 0 <= it <= 3
pub data Sketch { from: Place, to: Place, accuracy: Accuracy, margin: Small }
pub type Accuracy = unmetered | exact | fine | rough

pub fn plant_of(sketches: [Sketch]) -> Plant {
  var links = List<Link>()
  for at, sketch in sketches.first_items(max_links) {
    meter: Tolerance? = match sketch.accuracy {
      :unmetered => none
      :exact => Tolerance { margin: sketch.margin }
      :fine => Tolerance { share: 2000, margin: sketch.margin }
      :rough => Tolerance { share: 10_000, margin: sketch.margin }
    }

    links.push(Link { name: "p{at}", from: sketch.from, to: sketch.to, meter })
  }

  Plant { places: List.filled_by(place_count, place => "j{place}"), links }
}

// Every sum of the junctions' balances that has no unmetered pipe in it, as a weight for each link.
pub fn all_checks(plant: Plant) -> List<List<Int>> {
  var found = List<List<Int>>()
  for set in 0..1 << plant.places.size {
    weights = plant.links.map(link => ((set >> link.to) & 1) - ((set >> link.from) & 1))
    var is_usable = true
    for at, link in plant.links {
      if link.meter is none and weights[at] != 0 { is_usable = false }
    }

    if is_usable { found.push(weights) }
  }

  found
}

pub fn is_checked(plant: Plant, meter: Int) -> Bool {
  all_checks(plant).any(weights => weights[meter] != 0)
}

pub fn are_alike(plant: Plant, a: Int, b: Int) -> Bool {
  checks = all_checks(plant)
  checks.all(weights => weights[a] == weights[b])
    or checks.all(weights => weights[a] == -weights[b])
}
