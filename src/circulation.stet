// Flows that are on their way to balancing. Water that's left over at one place is moved to a place
// that's short of it, along links whose bands have room, as in a search for a maximum flow.
import ./checks { Check }
import ./plant { Link, Plant }
import ./volume { Band, Volume }

// What the first `count` links bring to a place, less what they take from it.
pub spec fn gain(links: [Link], flows: [Int], place: Int, count: Int) -> Int {
  if count <= 0 or count > links.size or count > flows.size { return 0 }
  (link, flow) = (links[count - 1], flows[count - 1])
  gain(links, flows, place, count - 1)
    + (if link.to == place { flow } else { 0 })
    - (if link.from == place { flow } else { 0 })
}

pub type Circulation {
  pub readonly plant: read Plant,
  pub readonly flows: List<Volume>,
  pub readonly surplus: List<Volume>,
  steps_from: List<List<Step>>,
}
  claim @flows.size == @plant.links.size and @surplus.size == @plant.places.size
  claim every place in 0..@surplus.size {
    @surplus[place] == gain(@plant.links, @flows, place, @flows.size)
  }

// A move along a link, with its direction or against it.
data Step { link: Size, from: Size, to: Size, is_forward: Bool }

type Search = found(List<Step>) | trapped(Check)

// Starts each meter at its reading, and each other link at 0.
pub fn Circulation.new(plant: Plant, bands: [Band?]) -> Circulation {
  claim identical(result.plant, plant)

  var circulation = Circulation.still(plant)
  for link, band in bands {
    if band is some(metered) { circulation.add(link, metered.middle()) }
  }

  circulation
}

fn Circulation.still(plant: Plant) -> Circulation {
  claim identical(result.plant, plant)

  flows: List<Volume> = List.filled(plant.links.size, 0)
  surplus: List<Volume> = List.filled(plant.places.size, 0)
  Circulation { plant, flows, surplus, steps_from: list_steps(plant) }
}

fn list_steps(plant: Plant) -> List<List<Step>> {
  var steps_from = List.filled(plant.places.size, List<Step>())
  for link, ends in plant.links {
    steps_from[ends.from].push(Step { link, from: ends.from, to: ends.to, is_forward: true })
    steps_from[ends.to].push(Step { link, from: ends.to, to: ends.from, is_forward: false })
  }

  steps_from
}

pub fn Circulation.add(edit self, link: Size, amount: Volume) {
  require link < @flows.size
  claim identical(@plant, old @plant)

  @flows[link] += amount
  @surplus[@plant.links[link].to] += amount
  @surplus[@plant.links[link].from] -= amount
}

// Moves all the surplus that the bands let it. If some is left, this returns the places around one
// such surplus, from which no more can flow out.
pub fn Circulation.drain(edit self, bands: [Band?]) -> Check? {
  claim identical(@plant, old @plant)

  var first_trap: Check? = none
  for start in 0..@plant.places.size {
    while @surplus[start] > 0 {
      match @search(bands, start) {
        :found(path) => @move_along(bands, path)
        :trapped(trap) => {
          if first_trap is none { first_trap = trap }
          break
        }
      }
    }
  }

  first_trap
}

// Finds the path to a shortfall that passes the fewest meters, so none is adjusted needlessly.
fn Circulation.search(self, bands: [Band?], start: Size) -> Search {
  var is_inside = List.filled(@surplus.size, false)
  var arrivals: List<Step?> = List.filled(@surplus.size, none)
  var pending = Deque<Step?>()
  pending.push_back(none)
  while pending.pop_front() is some(arrival) {
    place = arrival?.to else start
    if is_inside[place] { continue }
    is_inside[place] = true
    arrivals[place] = arrival
    if @surplus[place] < 0 { return :found(path_to(place, arrivals)) }

    for step in @steps_from[place] {
      if is_inside[step.to] { continue }
      match @room(bands, step) {
        none => pending.push_front(step)
        some(room) => if room > 0 { pending.push_back(step) }
      }
    }
  }

  :trapped(Check { is_inside })
}

fn path_to(end: Size, arrivals: [Step?]) -> List<Step> {
  var path = List<Step>(), place = end
  while arrivals[place] is some(step) {
    path.push(step)
    place = step.from
  }

  path.reversed()
}

// How much more can take this step, or none if there's no limit.
fn Circulation.room(self, bands: [Band?], step: Step) -> Volume? {
  band = try bands[step.link]
  if step.is_forward { band.high - @flows[step.link] } else { @flows[step.link] - band.low }
}

fn Circulation.move_along(edit self, bands: [Band?], path: [Step]) {
  claim identical(@plant, old @plant)

  var amount = min(@surplus[path[0].from], -@surplus[path[path.size - 1].to])
  for step in path {
    if @room(bands, step) is some(room) { amount = min(amount, room) }
  }

  for step in path {
    @add(step.link, if step.is_forward { amount } else { -amount })
  }
}
