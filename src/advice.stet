// Finds where another meter would tell the suspects apart.
import ./checks { Zones }
import ./plant { Plant }

// With a meter on `link`, the checks could tell each of `these` from each of `those`.
pub data Advice { link: Size, these: List<Size>, those: List<Size> }

// The advice that separates the most pairs of suspects comes first.
pub fn advise(plant: Plant, suspects: [Size]) -> List<Advice> {
  zones = Zones.of(plant)
  groups = suspects.group_by(suspect => zones.between(plant.links[suspect]))
  var advice = List<Advice>()
  for link in plant.unmetered() {
    // A new meter cuts at most one zone in two, so a group falls into at most two parts.
    finer = Zones.if_metered(plant, link)
    for _, group in groups {
      first = plant.links[group[0]]
      these = group.filter(suspect => finer.are_alike(first, plant.links[suspect]))
      those = group.filter(suspect => not finer.are_alike(first, plant.links[suspect]))
      if not those.is_empty() { advice.push(Advice { link, these, those }) }
    }
  }

  advice.sorted_by(item => -(item.these.size * item.those.size))
}
