// Runs the real main on a simulated machine. The examples of whole reports and of refusals are in
// end_to_end/, with a file for each topic.
import decimal
import random
import server/scenarios { CommandResult, run_command, start_command, write_file }
import ./model { Case }
import ./plant { Link, Plant }
import ./plants { exact_tank, mains, mains_with, rough_middle, unmetered_middle }

const works: [u8] = embed "../examples/works.plant"

// Runs the scene on a machine that has the example plant in a file named "works".
pub fn with_tool(scene: fn()) {
  scenarios.run(main, autostart: false, () => {
    write_file("works", works)
    scene()
  })
}

// Runs the command on these two files.
pub fn run_on(description: Str, totals: Str) -> CommandResult {
  write_file("plant", description)
  write_file("readings", totals)
  run_command("plant readings")
}

pub fn refusal(message: Str) -> CommandResult {
  CommandResult { exit_code: 2, stderr: "which-meter: {message}\n" }
}

test "a gap is listed, and filled with the flow that the other meters give" with scenarios {
  totals = "day,in,mid,out\nMon,1000,1000,1000\nTue,1200,,1200\nWed,0,0,0"
  with_tool(() => {
    expect run_on(mains, totals) == CommandResult {
      stdout: """
        Every day balances within the tolerances. Nobody is accused.

        Checks (in = out)
          a:  in = mid
          b:  mid = out

        Missing readings
          Tue  mid

        Flows
          day        in        mid       out
          Mon  1000.000   1000.000  1000.000
          Tue  1200.000  *1200.000  1200.000
          Wed     0.000      0.000     0.000
          * inferred from the meters

        """,
    }
  })
}

test "a gauge can have a gap, and each day's gaps are in the order of declaration" with scenarios {
  plant = """
    outside river town
    junction a b c d
    pipe in river -> a meter 1%
    pipe mid a -> b meter 1%
    pipe dosed b -> c
    tank well gauge 5
    pipe fill c -> well meter 1%
    pipe pumped well -> d meter 1%
    pipe out d -> town meter 1%
    """
  totals = """
    day,well,out,pumped,fill,mid,in
    Mon,100,900,900,1000,1000,1000
    Tue,  ,1085,1085,1000,,1000
    ,,,,,,
    Wed,0,950,950,950,950,
    """
  with_tool(() => {
    expect run_on(plant, totals) == CommandResult {
      stdout: """
        Every day balances within the tolerances. Nobody is accused.

        Checks (in = out)
          a:     in = mid
          b, c:  mid = fill
          d:     pumped = out
          well:  fill = change(well) + pumped

        Missing readings
          Tue  mid, change(well)
          Wed  in

        Flows
          day        in        mid    dosed*  change(well)      fill    pumped       out
          Mon  1000.000   1000.000  1000.000       100.000  1000.000   900.000   900.000
          Tue  1000.000  *1000.000  1000.000      *-85.000  1000.000  1085.000  1085.000
          Wed  *950.000    950.000   950.000         0.000   950.000   950.000   950.000
          * inferred from the meters

        """,
    }
  })
}

test "a suspect's own gap is explained, and isn't marked twice" with scenarios {
  totals = "day,in,mid,out\nMon,1000,1100,1000\nTue,1200,,1200\nWed,2000,2200,2000"
  with_tool(() => {
    expect run_on(mains, totals) == CommandResult {
      exit_code: 1,
      stdout: """
        The mismatch is beyond the tolerances on 2 of 3 days.

        Suspects
          mid  explains every day if it reads 7.82% to 12.23% high

        Checks (in = out)
          a:  in = mid
          b:  mid = out

        Missing readings
          Tue  mid

        Mismatches
          day  check  in - out  allowed
          Mon  a      -100.000   21.000
          Mon  b       100.000   21.000
          Wed  a      -200.000   42.000
          Wed  b       200.000   42.000

        Flows if mid is at fault
          day        in      mid*       out
          Mon  1000.000  1000.000  1000.000
          Tue  1200.000  1200.000  1200.000
          Wed  2000.000  2000.000  2000.000
          * inferred from the meters

        """,
    }
  })
}

test "a day with a gap has its checks joined, and a fault could have begun on one" with scenarios {
  plant = """
    outside river town
    junction a b c
    pipe in river -> a meter 1%
    pipe feed a -> b meter 1%
    pipe mid b -> c meter 1%
    pipe out c -> town meter 1%
    """
  totals = """
    day,in,feed,mid,out
    Mon,900,900,900,900
    Tue,1200,1200,,1200
    Wed,1000,1000,1100,1000
    Thu,2000,,2200,2000
    """
  with_tool(() => {
    expect run_on(plant, totals) == CommandResult {
      exit_code: 1,
      stdout: """
        The mismatch is beyond the tolerances on 2 of 4 days.

        Suspects
          mid  explains Wed to Thu if it reads 7.82% to 12.23% high
               it could have begun as early as Tue

        Checks (in = out)
          a:  in = feed
          b:  feed = mid
          c:  mid = out

        Missing readings
          Tue  mid
          Thu  feed

        Mismatches
          day  check  in - out  allowed
          Wed  b      -100.000   21.000
          Wed  c       100.000   21.000
          Thu  a, b   -200.000   42.000
          Thu  c       200.000   42.000

        Flows if mid is at fault from Wed to Thu
          day        in       feed      mid*       out
          Wed  1000.000   1000.000  1000.000  1000.000
          Thu  2000.000  *2000.000  2000.000  2000.000
          * inferred from the meters

        Flows on the other days
          day        in      feed        mid       out
          Mon   900.000   900.000    900.000   900.000
          Tue  1200.000  1200.000  *1200.000  1200.000
          * inferred from the meters

        """,
    }
  })
}

test "a meter doesn't explain its own blank day if that has a mismatch" with scenarios {
  totals = "day,in,mid,out\nMon,1000,1100,1000\nTue,1000,,800\nWed,900,900,900"
  with_tool(() => {
    expect run_on(mains, totals) == CommandResult {
      exit_code: 1,
      stdout: """
        The mismatch is beyond the tolerances on 2 of 3 days.
        No one meter reading high by a constant ratio explains it. Nobody is accused.

        Checks (in = out)
          a:  in = mid
          b:  mid = out

        Missing readings
          Tue  mid

        Mismatches
          day  check  in - out  allowed
          Mon  a      -100.000   21.000
          Mon  b       100.000   21.000
          Tue  a, b    200.000   18.000

        Flows
          day       in      mid      out
          Mon        -        -        -
          Tue        -        -        -
          Wed  900.000  900.000  900.000
          - no flows fit that day's readings

        """,
    }
  })
}

test "a round that was missed altogether balances, and has no known flows" with scenarios {
  with_tool(() => {
    expect run_on(mains, "day,in,mid,out\nMon,900,900,900\nTue,,,") == CommandResult {
      stdout: """
        Every day balances within the tolerances. Nobody is accused.

        Checks (in = out)
          a:  in = mid
          b:  mid = out

        Missing readings
          Tue  in, mid, out

        Flows
          day       in      mid      out
          Mon  900.000  900.000  900.000
          Tue        ?        ?        ?
          ? unknown, as the readings that were taken don't determine it

        """,
    }
  })
}

test "a suspect that's the only meter read on a day has no known flow then" with scenarios {
  with_tool(() => {
    expect run_on(mains, "day,in,mid,out\nMon,1000,1100,1000\nTue,,1200,").stdout.ends_with("""
      Flows if mid is at fault
        day        in      mid*       out
        Mon  1000.000  1000.000  1000.000
        Tue         ?         ?         ?
        * inferred from the meters
        ? unknown, as the readings that were taken don't determine it

      """)
  })
}

test "a meter wasn't dead on a day when it read a flow, even if nothing checked it" with scenarios {
  with_tool(() => {
    expect run_on(mains, "day,in,mid,out\nMon,1000,0,1000\nTue,,0,\nWed,,1200,").stdout.contains(
      "  mid  explains Mon if it reads 100.00% low\n       it could have lasted until Tue\n"
    )
  })
}

test "meters that gaps make alike are accused together" with scenarios {
  totals = "day,in,mid,out\nMon,1100,,1000\nTue,1320,,1200"
  with_tool(() => {
    expect run_on(mains, totals) == CommandResult {
      exit_code: 1,
      stdout: """
        The mismatch is beyond the tolerances on 2 of 2 days.

        Suspects
          in   explains every day if it reads 7.82% to 12.23% high
               the checks can't tell it from out
          out  explains every day if it reads 7.25% to 10.90% low
               the checks can't tell it from in

        Another meter
          in line with a suspect  would tell that one from all the others

        Checks (in = out)
          a:  in = mid
          b:  mid = out

        Unchecked meters (in no check, so a fault in one would go unseen)
          mid  gaps leave it out of every day's checks

        Missing readings
          Mon  mid
          Tue  mid

        Mismatches
          day  check  in - out  allowed
          Mon  a, b    100.000   21.000
          Tue  a, b    120.000   25.200

        Flows if in is at fault
          day       in*        mid       out
          Mon  1000.000  *1000.000  1000.000
          Tue  1200.000  *1200.000  1200.000
          * inferred from the meters

        Flows if out is at fault
          day        in        mid      out*
          Mon  1100.000  *1100.000  1100.000
          Tue  1320.000  *1320.000  1320.000
          * inferred from the meters

        """,
    }
  })
}

test "a gap makes meters alike for a spell of one day, whatever the other days could tell"
    with scenarios {
  totals = """
    day,in,mid,out
    Mon,1000,1000,1000
    Tue,1320,,1200
    Wed,1000,1000,1000
    """
  with_tool(() => {
    expect run_on(mains, totals) == CommandResult {
      exit_code: 1,
      stdout: """
        The mismatch is beyond the tolerances on 1 of 3 days.

        Suspects
          in   explains Tue if it reads 7.82% to 12.23% high
               the checks can't tell it from out
          out  explains Tue if it reads 7.25% to 10.90% low
               the checks can't tell it from in

        Another meter
          in line with a suspect  would tell that one from all the others

        Checks (in = out)
          a:  in = mid
          b:  mid = out

        Missing readings
          Tue  mid

        Mismatches
          day  check  in - out  allowed
          Tue  a, b    120.000   25.200

        Flows if in is at fault on Tue
          day       in*        mid       out
          Tue  1200.000  *1200.000  1200.000
          * inferred from the meters

        Flows if out is at fault on Tue
          day        in        mid      out*
          Tue  1320.000  *1320.000  1320.000
          * inferred from the meters

        Flows on the other days
          day        in       mid       out
          Mon  1000.000  1000.000  1000.000
          Wed  1000.000  1000.000  1000.000

        """,
    }
  })
}

test "one day of the spell is enough to tell meters apart" with scenarios {
  totals = "day,in,mid,out\nMon,1100,,1000\nTue,1320,1200,1200"
  with_tool(() => {
    expect run_on(mains, totals) == CommandResult {
      exit_code: 1,
      stdout: """
        The mismatch is beyond the tolerances on 2 of 2 days.

        Suspects
          in  explains every day if it reads 7.82% to 12.23% high

        Checks (in = out)
          a:  in = mid
          b:  mid = out

        Missing readings
          Mon  mid

        Mismatches
          day  check  in - out  allowed
          Mon  a, b    100.000   21.000
          Tue  a       120.000   25.200

        Flows if in is at fault
          day       in*        mid       out
          Mon  1000.000  *1000.000  1000.000
          Tue  1200.000   1200.000  1200.000
          * inferred from the meters

        """,
    }
  })
}

// The plant's file. A drawn plant's tank is its first link, and so can be declared with its place.
fn description_of(plant: Plant) -> Text {
  var text = "outside {plant.places[0]}\n"
  storage = plant.links[0]
  for name in plant.places[1..] {
    text.add(
      if name == storage.name {
        "tank {name}{meter_of(storage, "gauge")}\n"
      } else {
        "junction {name}\n"
      }
    )
  }

  for pipe in plant.links[1..] {
    ends = "{plant.places[pipe.from]} -> {plant.places[pipe.to]}"
    text.add("pipe {pipe.name} {ends}{meter_of(pipe, "meter")}\n")
  }

  text
}

fn meter_of(link: Link, keyword: Str) -> Text {
  tolerance = link.meter else return ""
  " {keyword} {decimal.text(tolerance.share, 3)}% + {decimal.text(tolerance.margin, 3)}"
}

fn totals_of(case: Case, columns: [Size]) -> Text {
  var text = "day,{columns.map(meter => case.plant.links[meter].name).join(",")}\n"
  for day in case.days {
    cells = columns.map(meter => match day.bands[meter] {
      some(band) => decimal.text((band.low + band.high) / 2, 3)
      none => ""
    })

    text.add("{day.name},{cells.join(",")}\n")
  }

  text
}

test "a drawn plant's files give its report, whatever the columns' order" (seed: u32)
    with scenarios {
  case = model.each_case(seed)
  var columns = case.plant.meters(), rng = random.new(seed)
  rng.shuffle(edit columns)
  with_tool(() => {
    expect run_on(description_of(case.plant), totals_of(case, columns))
      == if columns.is_empty() {
        refusal("plant: the plant has no meters")
      } else {
        CommandResult {
          exit_code: if case.days.all(day => model.can_balance(case.plant, day.bands)) {
            0
          } else {
            1
          },
          stdout: report.of_days(case.plant, case.days, diagnose(case.plant, case.days)),
        }
      }
  })
}

test "a reader that goes away ends the tool with 141" with scenarios {
  with_tool(() => {
    process = start_command("works")
    process.close_output()
    expect process.wait_for_exit(1m) == 141
  })
}
