import random
import ./draw
import ./model
import ./plant_file
import ./readings
import ./volume { Tolerance }

test "the pipe that splits the suspects most evenly comes first" {
  plant = plant_file.parse("""
    outside o
    junction j k l spur
    pipe a o -> j meter 1
    pipe b o -> k meter 1
    pipe c l -> o meter 1
    pipe d l -> o meter 1
    pipe jk j -> k
    pipe kl k -> l
    pipe dead_end l -> spur
    """)
  days = readings.parse(plant, "day,a,b,c,d\nMon,110,100,100,100")
  expect advise(plant, days, diagnosis.diagnose(plant, days)) == [
    :decisive(Split { link: 5, these: [0, 1], those: [2, 3] }),
    :decisive(Split { link: 4, these: [0], those: [1, 2, 3] }),
    :in_line,
  ]
}

test "advice is decisive on a day with a gap, unless water could bypass the new meter unseen" {
  plant = plant_file.parse("""
    outside o
    junction j k l
    pipe a o -> j meter 1
    pipe jk j -> k
    pipe bypass j -> k meter 1
    pipe b k -> l meter 1
    pipe c l -> o meter 1
    """)
  day = readings.parse(plant, "day,a,bypass,b,c\nMon,110,0,100,100")[0]
  item = Split { link: 1, these: [0], those: [3] }
  expect item.is_decisive(plant, [day]) and item.is_decisive(plant, [day.without(3)])
  expect not item.is_decisive(plant, [day.without(2)])
  expect not item.is_decisive(plant, [day.without(0)])
}

test "a pipe is advised for two meters exactly when metering it tells them apart" (seed: u32) {
  var rng = random.new(seed)
  plant = draw.busy_plant(edit rng)
  suspects = plant.meters().filter(meter => model.is_checked(plant, meter))
  splits = find_splits(plant, suspects)
  for link in plant.unmetered() {
    improved = plant.with_meter(link, Tolerance {})
    for a in suspects {
      for b in suspects.filter(other => other < a) {
        is_advised = splits.any(
          item => item.link == link
            and ((item.these.has(a) and item.those.has(b))
              or (item.these.has(b) and item.those.has(a)))
        )
        expect is_advised == (model.are_alike(plant, a, b) and not model.are_alike(improved, a, b))
      }
    }
  }
}

test "a second meter in line with a suspect tells it from all the others" (seed: u32) {
  var rng = random.new(seed)
  plant = draw.busy_plant(edit rng)
  for suspect in plant.meters().filter(meter => model.is_checked(plant, meter)) {
    joint = plant.places.size
    var links = copy plant.links
    links.push(plant.links[suspect])
    links[suspect].to = joint
    links[plant.links.size].from = joint
    improved = Plant { places: plant.places + ["joint"], links }
    for other in plant.meters() {
      expect model.are_alike(improved, suspect, other) == (other == suspect)
    }
  }
}
