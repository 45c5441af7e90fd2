// Files that are refused. plant_file.tests and readings.tests try more kinds of mistake.
import server/scenarios { run_command, write_file }
import ../main { refusal, run_on, with_tool }
import ../plants { mains, rough_middle }

test "a bad plant is refused" with scenarios {
  with_tool(() => {
    write_file("bad", "\npipe p")
    expect run_command("bad") == refusal("bad: line 2: expected 'pipe NAME FROM -> TO'")
    expect run_command("x") == refusal("x: no such file or folder")
    expect run_command("").exit_code == 2
  })
}

test "a gauge on a junction is refused, and so is a meter on the outside" with scenarios {
  pipes = "pipe in river -> j meter 1%\npipe out j -> town meter 1%\n"
  totals = "day,in,out\nMon,1000,1000\n"
  reason = "only a tank has a gauge and only a pipe has a meter"
  with_tool(() => {
    expect run_on("outside river town\njunction j gauge 5\n{pipes}", totals)
      == refusal("plant: line 2: 'gauge' can't be on this line: {reason}")
    expect run_on("outside town river meter 1%\njunction j\n{pipes}", totals)
      == refusal("plant: line 1: 'meter' can't be on this line: {reason}")
  })
}

test "a pipe can't be named like a tank's change" with scenarios {
  plant = """
    outside river town
    tank t gauge 5
    pipe change(t) river -> t meter 1%
    pipe out t -> town meter 1%
    """
  with_tool(() => {
    expect run_on(plant, "day,change(t),t,out\nMon,1100,100,1000\n") == refusal(
      "plant: line 3: a pipe's name can't begin with 'change(', which marks a tank in the report"
    )
  })
}

test "a pipe can't be named like an inferred flow" with scenarios {
  plant = """
    outside river town
    junction j k
    pipe a j -> k
    pipe a* river -> j meter 1%
    pipe out k -> town meter 1%
    """
  with_tool(() => {
    expect run_on(plant, "day,a*,out\nMon,1000,1000\n") == refusal(
      "plant: line 4: a pipe's name can't end with '*', which marks an inferred flow in the report"
    )
  })
}

test "bad readings are refused" with scenarios {
  with_tool(() => {
    expect run_on(rough_middle, "day,in,out\n1,9,9")
      == refusal("readings: line 1: expected a column for 'mid' after the day's column")
    expect run_command("works x") == refusal("x: no such file or folder")
  })
}

test "beside a gap, text and a short row are still refused" with scenarios {
  with_tool(() => {
    expect run_on(mains, "day,in,mid,out\nMon,1000,,1000\nTue,1200,n/a,1200\n") == refusal(
      "readings: line 3: 'mid' reads 'n/a': expected a number of up to a trillion, "
        + "with at most 3 decimal places"
    )
    expect run_on(mains, "day,in,mid,out\nMon,1000,1000,\nTue,1200,1200\n")
      == refusal("readings: line 3: expected 4 cells, not 3")
  })
}

test "a repeated header is refused, even if the meters' names are numbers" with scenarios {
  numbered = """
    outside river town
    junction a b
    pipe 101 river -> a meter 1%
    pipe 102 a -> b meter 1%
    pipe 201 b -> town meter 1%
    """
  header = each("day,101,102,201", "date, 201,101,102")
  totals = "day,101,102,201\nMon,1000,1000,1000\n{header}\nTue,1000,1000,1000\n"
  with_tool(() => {
    expect run_on(numbered, totals) == refusal("readings: line 3: this row is a repeated header")
  })
}

test "a repeated day is refused, even with spaces around its name" with scenarios {
  totals = "day,in,mid,out\nMon,1000,1000,1000\n\nTue,900,900,900\n Mon ,1000,1000,1000\n"
  with_tool(() => {
    expect run_on(mains, totals) == refusal("readings: line 5: there's already a row for 'Mon'")
  })
}
