// Draws small plants and their readings at random, for trying the program against the model.
import random
import ./model { Case }
import ./plant { Link, Plant }
import ./readings { Day }
import ./spell { Run }
import ./volume { Band, Tolerance }

const place_count = 5
const max_links = 9

pub type Place = Int where 0 <= it < place_count
pub type Small = Int where 0 <= it <= 3
pub data Sketch { from: Place, to: Place, accuracy: Accuracy, margin: Small }
pub type Accuracy = unmetered | exact | fine | rough

pub fn plant_of(sketches: [Sketch]) -> Plant {
  var links = List<Link>()
  for at, sketch in sketches.first_items(max_links) {
    meter: Tolerance? = match sketch.accuracy {
      :unmetered => none
      :exact => Tolerance { margin: sketch.margin }
      :fine => Tolerance { share: 2000, margin: sketch.margin }
      :rough => Tolerance { share: 10_000, margin: sketch.margin }
    }

    links.push(Link { name: "p{at}", from: sketch.from, to: sketch.to, meter })
  }

  Plant { places: List.filled_by(place_count, place => "j{place}"), links }
}

// A plant in which most links are metered and most meters are checked, as few generated ones are.
pub fn busy_plant(edit rng: random.Rng) -> Plant {
  var sketches = List<Sketch>()
  for at in 0..5 + rng.below(5) {
    from = at % place_count
    to = if at < place_count { (at + 1) % place_count } else { rng.below(place_count) }
    (from_end, to_end) = if rng.below(4) == 0 { (to, from) } else { (from, to) }
    accuracy = Accuracy.all[rng.below(4)]
    sketches.push(Sketch { from: from_end, to: to_end, accuracy, margin: rng.below(4) })
  }

  plant_of(sketches)
}

// Flows that balance, made by sending water around random loops.
pub fn true_flows(plant: Plant, edit rng: random.Rng) -> List<Int> {
  var flows = List.filled(plant.links.size, 0)
  for _ in 0..12 {
    start = rng.below(plant.places.size)
    amount = rng.below(200)
    var place = start, walked = copy flows
    for _ in 0..40 {
      at = rng.below(plant.links.size)
      link = plant.links[at]
      if link.from == place {
        walked[at] += amount
        place = link.to
      } else if link.to == place {
        walked[at] -= amount
        place = link.from
      }

      if place == start { flows = walked }
    }
  }

  flows
}

// A reading that's within the meter's tolerance of `flow`, and often at the very edge of it.
pub fn honest_reading(tolerance: Tolerance, flow: Int, edit rng: random.Rng) -> Int {
  step = rng.below(3) - 1
  var reading = flow
  for _ in 0..rng.below(60) {
    next = reading + step
    if ((next - flow).abs() - tolerance.margin) * 100_000 > next.abs() * tolerance.share { break }
    reading = next
  }

  reading
}

// One day's bands, from honest readings of these flows.
pub fn bands_for(plant: Plant, flows: [Int], edit rng: random.Rng) -> List<Band?> {
  var bands = List<Band?>()
  for at, link in plant.links {
    bands.push(link.meter.map(meter => meter.band(honest_reading(meter, flows[at], edit rng))))
  }

  bands
}

// The meter reads `percent` percent of its flow on the run's days, or on every day if there's no
// run.
pub data Fault { meter: Int, percent: Int, run: Run? = none }

// A few days on which no other reading is out. If the fault has a run, some of them have no flow,
// so that it can hide on them.
pub fn days_with(plant: Plant, fault: Fault, edit rng: random.Rng) -> List<Day> {
  Fault { meter, percent, run } = fault
  var days = List<Day>()
  for number in 0..=(run?.last else 0) + rng.below(3) {
    scale = if run is not none and rng.below(4) == 0 { 0 } else { 100 }
    var flows = true_flows(plant, edit rng).map(flow => flow * scale)
    is_faulty = if run is some(faulty) { faulty.first <= number <= faulty.last } else { true }
    if is_faulty { flows[meter] = flows[meter] / 100 * percent }
    days.push(Day { name: "d{number}", bands: bands_for(plant, flows, edit rng) })
  }

  days
}

// A plant with a tank, and a few days on all of which one meter is off by the same ratio, which may
// be 1. Sometimes the last day instead has many readings that are a little out.
pub fn lasting_fault(seed: u32) -> Case {
  var rng = random.new(seed)
  pipes = busy_plant(edit rng)
  tank = 1 + rng.below(place_count - 1)
  gauge: Tolerance? = if rng.below(4) == 0 { none } else { Tolerance { margin: rng.below(4) } }
  storage = Link { name: pipes.places[tank], from: tank, to: 0, meter: gauge, kind: :storage }
  plant = Plant { places: pipes.places, links: [storage] + pipes.links }

  faulty = rng.below(plant.links.size)
  percent = [0, 50, 80, 100, 103, 110, 130, 200, 900][rng.below(9)]
  var days = days_with(plant, Fault { meter: faulty, percent }, edit rng)
  if rng.below(3) == 0 {
    // Small flows that are each a little out give ratios with no end, and checks that only fail
    // together.
    flows = true_flows(plant, edit rng).map(flow => flow / 10 + rng.below(9) - 4)
    days.truncate(rng.below(2))
    days.push(Day { name: "odd", bands: bands_for(plant, flows, edit rng) })
  }

  Case { plant, days }
}

pub data PassingFault { case: Case, meter: Int, percent: Int, run: Run }

// The same kind of plant, with one meter that's off for one run of days, and no other reading out.
pub fn passing_fault(seed: u32) -> PassingFault {
  var rng = random.new(seed)
  plant = lasting_fault(seed).plant
  meter = rng.choice(plant.meters()) else 0
  percent = [0, 50, 80, 97, 103, 110, 130, 900][rng.below(8)]
  first = rng.below(3)
  run = Run { first, last: first + rng.below(3) }
  days = days_with(plant, Fault { meter, percent, run }, edit rng)
  PassingFault { case: Case { plant, days }, meter, percent, run }
}

// The same case, with up to a third of its readings left out, and sometimes all of one meter's.
pub fn with_gaps(case: Case, seed: u32) -> Case {
  var rng = random.new(seed ^ 1), days = copy case.days
  odds = 3 + rng.below(8)
  for edit day in days {
    for edit band in day.bands {
      if rng.below(odds) == 0 { band = none }
    }
  }

  if rng.below(3) == 0 and rng.choice(case.plant.meters()) is some(unread) {
    for edit day in days { day.bands[unread] = none }
  }

  Case { plant: case.plant, days }
}

// A test that calls this runs with the case as it is, and again with gaps.
pub fn whole_or_gapped(case: Case, seed: u32) -> Case {
  if each(true, false) { case } else { with_gaps(case, seed) }
}

// A test that calls this runs with a lasting fault, and again with a passing one. Neither case has
// any gaps.
pub fn either_fault(seed: u32) -> Case {
  if each(true, false) { lasting_fault(seed) } else { passing_fault(seed).case }
}

// A test that calls this runs four times: with each of those as it is, and again with gaps.
pub fn either_fault_whole_or_gapped(seed: u32) -> Case { whole_or_gapped(either_fault(seed), seed) }

// A fully metered plant whose readings are all a little out, so that several checks and sums of
// checks often fail on the same day.
pub fn noisy_case(seed: u32) -> Case {
  var rng = random.new(seed)
  var plant = busy_plant(edit rng), days = List<Day>()
  for link in plant.unmetered() { plant = plant.with_meter(link, Tolerance { margin: 20 }) }
  for number in 0..5 {
    flows = true_flows(plant, edit rng).map(flow => flow + rng.below(21) - 10)
    days.push(Day { name: "{number}", bands: bands_for(plant, flows, edit rng) })
  }

  Case { plant, days }
}

// Several trains through up to seven junctions, which shut pipes may join. On each day a train is
// shut, or its readings drift along it, mostly by too little for any one check to fail.
pub fn trains_case(seed: u32) -> Case {
  var rng = random.new(seed)
  places = List.filled_by(5 + rng.below(4), place => "j{place}")
  var junctions: List<Size> = List.filled_by(places.size - 1, at => at + 1)
  rng.shuffle(edit junctions)

  fine = Tolerance { share: 1000 }
  var links = List<Link>(), trains = List<List<Size>>()
  for stops in junctions.chunks(2 + rng.below(5)) {
    route: List<Size> = [0] + stops + [0]
    trains.push(List.filled_by(route.size - 1, at => links.size + at))
    for at in 1..route.size {
      links.push(Link { name: "p{links.size}", from: route[at - 1], to: route[at], meter: fine })
    }
  }

  for _ in 0..rng.below(3) {
    (from, to) = (rng.below(places.size), rng.below(places.size))
    meter = Tolerance { ..fine, margin: 500 * rng.below(2) }
    links.push(Link { name: "p{links.size}", from, to, meter })
  }

  var days = List<Day>()
  for number in 0..4 {
    var bands = links.map(link => link.meter?.band(0))
    for train in trains {
      start = [0, 100_000, 1_000_000, -1_000_000][rng.below(4)]
      drift = start / [200, -200][rng.below(2)]
      var reading = start
      for link in train {
        bands[link] = fine.band(reading)
        reading += drift * [0, 0, 2, 3, 3, 3, -3, 5][rng.below(8)]
      }
    }

    days.push(Day { name: "{number}", bands })
  }

  Case { plant: Plant { places, links }, days }
}
