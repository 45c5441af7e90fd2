// The plant as it was read. A day is judged as if the meters that weren't read weren't there.
import ./plant { Plant }
import ./readings { Day }

// `seen` has the plant's places and links, and a meter just where the day has a reading.
pub spec fn is_as_read(seen: Plant, plant: Plant, day: Day) -> Bool {
  seen.places == plant.places
    and seen.links.size == plant.links.size == day.bands.size
    and every at, link in plant.links {
      seen.links[at].from == link.from
        and seen.links[at].to == link.to
        and (seen.links[at].meter is none) == (day.bands[at] is none)
    }
}

pub fn plant_on(plant: Plant, day: Day) -> Plant {
  claim if day.is_of(plant) { is_as_read(result, plant, day) }

  plant.without_meters(day.gaps(plant))
}

// The answers to one question about the plant as it was read. They're slow to work out, and many
// days have the same gaps or none, so each is kept.
pub type Answers<T: Owned + Copy> {
  plant: read Plant,
  question: fn(Plant) -> T,
  by_gaps: Map<List<Size>, T>,
}

pub fn answers<T: Owned + Copy>(plant: Plant, take question: fn(Plant) -> T) -> Answers<T> {
  var by_gaps = Map<List<Size>, T>()
  by_gaps[List<Size>()] = question(plant)
  Answers { plant, question, by_gaps }
}

pub fn Answers.in_full_row(self) -> read T { @by_gaps[List<Size>()] }

pub fn Answers.on(edit self, day: Day) -> T {
  // Calling `plant_on` would list the gaps again, which slows the advice by up to a quarter.
  gaps = day.gaps(@plant)
  @by_gaps.get_or_insert_by(gaps, () => @question(@plant.without_meters(gaps)))
}
