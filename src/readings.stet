// Reads the daily totals from CSV. The first column names the day, and there's one more for each
// meter and each tank's gauge, in any order.
import csv
import ./plant { Plant }
import ./problem { Problem }
import ./volume { Band, Tolerance }

// What each link's flow could have been, or none for a link that has no meter.
pub data Day { name: Text, bands: List<Band?> }

// The same day, with one meter's reading set aside.
pub fn Day.without(self, meter: Size) -> Day {
  var bands = copy @bands
  bands[meter] = none
  Day { name: @name, bands }
}

type Column { name: Text, link: Size, tolerance: Tolerance }

pub fn parse(plant: Plant, text: Str) -> List<Day> {
  var reader = csv.reader(text, ',')
  if not next_row(edit reader) { fail Problem { line: none, message: "the file is empty" } }
  columns = parse_header(plant, reader.row, reader.line)

  var days = List<Day>(), names = Set<Text>()
  while next_row(edit reader) {
    day = parse_day(plant, columns, reader.row, reader.line)
    if names.has(day.name) {
      fail Problem { line: reader.line, message: "there's already a row for '{day.name}'" }
    }

    names.add(day.name)
    days.push(day)
  }

  if days.is_empty() {
    fail Problem { line: none, message: "there are no days below the header" }
  }

  days
}

// Skips rows of empty cells, which spreadsheets often leave at the end.
fn next_row(edit reader: csv.Reader) -> Bool {
  loop {
    has_row = reader.next() catch e { fail Problem { line: e.line, message: "{e.kind.message()}" } }
    if not has_row { return false }
    if reader.row.any(cell => not cell.is_blank()) { return true }
  }
}

fn parse_header(plant: Plant, cells: [Text], line: Int) -> List<Column> {
  var columns = List<Column>()
  for cell in cells[1..] {
    name = cell.trim()
    link = plant.links.find_where(each_link => each_link.name == name)
      else fail Problem { line, message: "the plant has no pipe or tank named '{name}'" }
    tolerance = plant.links[link].meter
      else fail Problem { line, message: "'{name}' has no meter or gauge in the plant" }
    if columns.any(column => column.link == link) {
      fail Problem { line, message: "there are two columns for '{name}'" }
    }

    columns.push(Column { name, link, tolerance })
  }

  for meter in plant.meters() {
    if not columns.any(column => column.link == meter) {
      name = plant.links[meter].name
      fail Problem { line, message: "expected a column for '{name}' after the day's column" }
    }
  }

  columns
}

fn parse_day(plant: Plant, columns: [Column], cells: [Text], line: Int) -> Day {
  if cells.size != columns.size + 1 {
    fail Problem { line, message: "expected {columns.size + 1} cells, not {cells.size}" }
  }

  name = cells[0].trim()
  if name.is_empty() { fail Problem { line, message: "the day has no name" } }

  var bands: List<Band?> = List.filled(plant.links.size, none)
  for at, column in columns {
    cell = cells[at + 1].trim()
    if cell.is_empty() {
      fail Problem { line, message: "'{column.name}' has no reading" }
    }

    reading = volume.parse_reading(cell) else fail Problem {
      line,
      message: "'{column.name}' reads '{cell}': expected a number of up to a trillion, "
        + "with at most 3 decimal places",
    }

    bands[column.link] = column.tolerance.band(reading)
  }

  Day { name, bands }
}
