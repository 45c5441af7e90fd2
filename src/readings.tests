import random
import ./plant_file

fn read_days(text: Str) -> List<Day> {
  plant = plant_file.parse("outside o\ntank t gauge 1\npipe a o -> t meter 10%\npipe b t -> o")
  parse(plant, text)
}

fn refusal(text: Str) -> Text {
  _ = read_days(text) catch problem { return problem.describe() }
  "accepted"
}

test "columns are found by name, and each reading gets its meter's tolerance" {
  text = each("day,t,a\nMon,-2,50", "\u{feff}date, a, t\r\n\"Mon\", 50, -2\r\n,,\r\n")
  bands: List<Band?> = [Band { low: -3000, high: -1000 }, Band { low: 45_000, high: 55_000 }, none]
  expect read_days(text) == [Day { name: "Mon", bands }]
}

test "a blank cell is a gap, and a zero is a reading" {
  blank = each("", "  ", "\"\"", "\" \"")
  expect read_days("day,t,a\nMon,{blank},0\n{blank},,\nTue,,{blank}") == [
    Day { name: "Mon", bands: [none, Band { low: 0, high: 0 }, none] },
    Day { name: "Tue", bands: [none, none, none] },
  ]
}

test "a header has to name each meter once" {
  expect refusal("") == "the file is empty"
  expect refusal("day,t,a") == "there are no days below the header"
  expect refusal("t,a") == "line 1: expected a column for 't' after the day's column"
  expect refusal("day,t,a,a") == "line 1: there are two columns for 'a'"
  expect refusal("day,t,a,b") == "line 1: 'b' has no meter or gauge in the plant"
  expect refusal("day,t,a,c") == "line 1: the plant has no pipe or tank named 'c'"
}

test "a row has to have a new day, and a number or a blank for every meter" {
  expect refusal("day,t,a\nMon,1") == "line 2: expected 3 cells, not 2"
  expect refusal("day,t,a\nMon,1,1,200") == "line 2: expected 3 cells, not 4"
  expect refusal("day,t,a\n,1,2") == "line 2: the day has no name"
  expect refusal("day,t,a\nMon,1,-").starts_with("line 2: 'a' reads '-': expected a number")
  expect refusal("day,t,a\nMon,1,2\n\nMon,1,2") == "line 4: there's already a row for 'Mon'"
  expect refusal("day,t,a\nMon,1,n/a").starts_with("line 2: 'a' reads 'n/a': expected a number")
  expect refusal("day,t,a\nMon,1,\"2").starts_with("line 2: ")
}

type Spelling = plain | padded | quoted | with_point

fn spelled(name: Str, spelling: Spelling) -> Text {
  match spelling {
    :plain => name
    :padded => "  {name} "
    :quoted => "\"{name}\""
    :with_point => "{name}.0"
  }
}

test "a row is a repeated header exactly when its cells are the names, in any order" (seed: u32) {
  var rng = random.new(seed)
  names = List.filled_by(1 + rng.below(4), at => "{101 + at}")
  pipes = names[1..].map(name => "pipe {name} o -> 101 meter 1\n").join("")
  plant = plant_file.parse("outside o\ntank 101 gauge 1\n{pipes}pipe 100 o -> 101")

  // The row has the names, but one may give way to another, an unmetered pipe's or a gap.
  var cells = copy names
  rng.shuffle(edit cells)
  if each(false, true) { cells[0] = "{100 + rng.below(names.size + 1)}" }
  spellings = cells.map(_ => Spelling.all[rng.below(4)])
  if rng.below(8) == 0 and spellings[0] != :with_point { cells[0] = "" }
  is_header = cells.sorted() == names and not spellings.has(:with_point)

  day = if is_header { each("day", "Tue", "Mon", "") } else { each("day", "Tue") }
  row = List.filled_by(cells.size, at => spelled(cells[at], spellings[at])).join(",")
  text = "day,{names.join(",")}\nMon,{names.map(_ => "5").join(",")}\n\n{day},{row}"
  if is_header {
    expect parse(plant, text) fails Problem { line: 4, message: "this row is a repeated header" }
  } else {
    expect parse(plant, text).size == 2
  }
}

test "a damaged file is read or refused, with no panic" (position: u8, inserted: Text) {
  text = "day,t,a\nMon,-2,50\nTue,1.5,0\n"
  at = Int(position) % text.size
  _ = refusal(text[..at] + inserted + text[at + 1..])
}
