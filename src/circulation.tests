import ./plant_file
import ./plants

test "a surplus moves through unmetered pipes, and through meters that have room" {
  plant = plant_file.parse(plants.mains_with("0", "", "0"))
  bands: List<Band?> = [Band { low: 10, high: 10 }, none, Band { low: 5, high: 11 }]
  var circulation = Circulation.new(plant, bands)
  expect circulation.surplus == [-2, 10, -8]
  expect circulation.drain(bands) is none
  expect circulation.flows == [10, 10, 10]
}

test "what can't leave is trapped" {
  plant = plant_file.parse(plants.mains_with("0", "", "0"))
  bands: List<Band?> = [Band { low: 10, high: 10 }, none, Band { low: 5, high: 7 }]
  var circulation = Circulation.new(plant, bands)
  expect circulation.drain(bands) == Check { is_inside: [false, true, true] }
  expect circulation.surplus == [-3, 3, 0]
}
