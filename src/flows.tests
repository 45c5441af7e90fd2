import ./diagnosis { diagnose }
import ./plant_file
import ./plants { mains }

fn tables_of(description: Str, totals: Str) -> List<Table> {
  plant = plant_file.parse(description)
  days = readings.parse(plant, "day,in,mid,out\n{totals}")
  diagnosis = diagnose(plant, days)
  scopes(days, diagnosis).map(scope => Table.of(plant, days, diagnosis.outcomes, scope))
}

test "a gap is filled or hidden, and a day with a mismatch that nobody explains has no cells" {
  [found] = tables_of(mains, "1,5,,5\n2,,,\n3,1,2,3") else panic("there's one table")
  expect found.rows == [
    Row { day: 0, cells: [:known(5000), :filled(5000), :known(5000)] },
    Row { day: 1, cells: [:hidden, :hidden, :hidden] },
    Row { day: 2, cells: none },
  ]

  expect found.notes() == [:inferred, :hidden, :no_flows]
}

test "a loop is only given as the reason for unknown flows if gaps hide none" {
  looped = "{mains}\npipe spill river -> town"
  expect tables_of(looped, "1,5,,5")[0].notes() == [:inferred, :on_loop]
  expect tables_of(looped, "1,,,")[0].notes() == [:inferred, :hidden]
}

test "a suspect's table infers its flow for the spell, and the other days trust it" {
  [own, others] = tables_of(mains, "1,5,5,5\n2,5,9,5\n3,5,5,5") else panic("there are two tables")
  expect own.columns == [:metered, :inferred, :metered] and own.rows.map(row => row.day) == [1]
  expect others.notes() == [] and others.rows.map(row => row.day) == [0, 2]
}
