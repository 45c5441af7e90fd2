// Reads the daily totals from CSV. The first column names the day, and there's one more for each
// meter and each tank's gauge, in any order. A blank cell is a reading that wasn't taken.
import csv
import ./plant { Plant }
import ./problem { Problem }
import ./volume { Band, Tolerance }

// What each link's flow could have been, or none for a link that has no meter or wasn't read.
pub data Day { name: Text, bands: List<Band?> }

// The day has a band only for links that have a meter.
pub spec fn Day.is_of(self, plant: Plant) -> Bool {
  @bands.size == plant.links.size
    and every at, link in plant.links { @bands[at] is none or link.meter is not none }
}

// The meters that weren't read, in the order of declaration.
pub fn Day.gaps(self, plant: Plant) -> List<Size> {
  claim every at: Size {
    result.has(at)
      == (plant.links.get(at) is some(link) and link.meter is not none and @bands[at] is none)
  }

  plant.meters().filter(meter => @bands[meter] is none)
}

// The same day, with one meter's reading set aside.
pub fn Day.without(self, meter: Size) -> Day {
  claim result.name == @name and result.bands == @bands.with_item_at(meter, none)

  var bands = copy @bands
  bands[meter] = none
  Day { name: @name, bands }
}

type Column { name: Text, link: Size, tolerance: Tolerance }

type Row { line: Int, cells: List<Text> }

// A blank cell gives no band, and any other gives the tolerance around its number.
spec fn is_band_of(band: Band?, tolerance: Tolerance, cell: Str) -> Bool {
  if cell.trim().is_empty() { return band is none }
  volume.parse_reading(cell.trim()) is some(reading) and band == tolerance.band(reading)
}

// Each meter's band comes from its own tolerance, and the column that has its name.
spec fn is_read_from(day: Day, plant: Plant, header: Row, row: Row) -> Bool {
  day.is_of(plant)
    and row.cells.size == header.cells.size
    and row.cells.size > 0
    and day.name == row.cells[0].trim()
    and every at, link in plant.links {
      if link.meter is some(tolerance) {
        any column in 1..header.cells.size {
          header.cells[column].trim() == link.name
            and is_band_of(day.bands[at], tolerance, row.cells[column])
        }
      }
    }
}

spec fn are_columns_of(columns: [Column], plant: Plant, header: Row) -> Bool {
  columns.size + 1 == header.cells.size
    and every at, column in columns {
      plant.links.get(column.link) is some(link)
        and link.name == header.cells[at + 1].trim()
        and link.meter == column.tolerance
    }
    and every at, link in plant.links {
      link.meter is none or any column in columns { column.link == at }
    }
}

pub fn parse(plant: Plant, text: Str) -> List<Day> {
  claim if succeeds {
    every day in result { day.is_of(plant) }
  }

  // Each row after the header becomes a day, in order. The last call finds that there are no more.
  claim if succeeds {
    next_row.calls.size == result.size + 2
      and next_row.calls[result.size + 1].result is some(none)
      and next_row.calls[0].result is some(some(header))
      and every at, day in result {
        next_row.calls[at + 1].result is some(some(row)) and is_read_from(day, plant, header, row)
      }
  }

  var reader = csv.reader(text, ',')
  header = next_row(edit reader) else fail Problem { line: none, message: "the file is empty" }
  columns = parse_header(plant, header)

  var days = List<Day>(), names = Set<Text>()
  while next_row(edit reader) is some(row) {
    day = parse_day(plant, columns, row)
    if names.has(day.name) {
      fail Problem { line: row.line, message: "there's already a row for '{day.name}'" }
    }

    names.add(day.name)
    days.push(day)
  }

  if days.is_empty() {
    fail Problem { line: none, message: "there are no days below the header" }
  }

  days
}

// Skips rows of empty cells, which spreadsheets often leave at the end.
fn next_row(edit reader: csv.Reader) -> Row? {
  loop {
    has_row = reader.next() catch e { fail Problem { line: e.line, message: "{e.kind.message()}" } }
    if not has_row { return none }
    if reader.row.any(cell => not cell.is_blank()) {
      return Row { line: reader.line, cells: reader.row }
    }
  }
}

fn parse_header(plant: Plant, header: Row) -> List<Column> {
  claim if succeeds { are_columns_of(result, plant, header) }

  Row { line, cells } = header
  var columns = List<Column>()
  for cell in cells[1..] {
    name = cell.trim()
    link = plant.links.find_where(each_link => each_link.name == name)
      else fail Problem { line, message: "the plant has no pipe or tank named '{name}'" }
    tolerance = plant.links[link].meter
      else fail Problem { line, message: "'{name}' has no meter or gauge in the plant" }
    if columns.any(column => column.link == link) {
      fail Problem { line, message: "there are two columns for '{name}'" }
    }

    columns.push(Column { name, link, tolerance })
  }

  for meter in plant.meters() {
    if not columns.any(column => column.link == meter) {
      name = plant.links[meter].name
      fail Problem { line, message: "expected a column for '{name}' after the day's column" }
    }
  }

  columns
}

fn parse_day(plant: Plant, columns: [Column], row: Row) -> Day {
  claim every header: Row {
    if succeeds and are_columns_of(columns, plant, header) {
      is_read_from(result, plant, header, row)
    }
  }

  Row { line, cells } = row
  if cells.size != columns.size + 1 {
    fail Problem { line, message: "expected {columns.size + 1} cells, not {cells.size}" }
  }

  // If the meters' names are numbers, a header could pass for readings.
  if columns.all(column => cells[1..].any(cell => cell.trim() == column.name)) {
    fail Problem { line, message: "this row is a repeated header" }
  }

  name = cells[0].trim()
  if name.is_empty() { fail Problem { line, message: "the day has no name" } }

  var bands: List<Band?> = List.filled(plant.links.size, none)
  for at, column in columns {
    invariant every done in 0..at {
      cells[done + 1].trim().is_empty() or bands.get(columns[done].link) is some(some(_))
    }

    invariant every link, band in bands {
      band is none or any done in 0..at {
        columns[done].link == link
          and not cells[done + 1].trim().is_empty()
          and volume.parse_reading(cells[done + 1].trim()) is some(value)
          and band == columns[done].tolerance.band(value)
      }
    }

    cell = cells[at + 1].trim()
    if cell.is_empty() { continue }

    reading = volume.parse_reading(cell) else fail Problem {
      line,
      message: "'{column.name}' reads '{cell}': expected a number of up to a trillion, "
        + "with at most 3 decimal places",
    }

    bands[column.link] = column.tolerance.band(reading)
  }

  Day { name, bands }
}
