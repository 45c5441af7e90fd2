// Readings that weren't taken, and the flows that are shown for them.
import server/scenarios { CommandResult }
import ../main { run_on, with_tool }
import ../plants { mains }

test "a gap is listed, and filled with the flow that the other meters give" with scenarios {
  totals = "day,in,mid,out\nMon,1000,1000,1000\nTue,1200,,1200\nWed,0,0,0"
  with_tool(() => {
    expect run_on(mains, totals) == CommandResult {
      stdout: """
        Every day balances within the tolerances. Nobody is accused.

        Checks (in = out)
          a:  in = mid
          b:  mid = out

        Missing readings
          Tue  mid

        Flows
          day        in        mid       out
          Mon  1000.000   1000.000  1000.000
          Tue  1200.000  *1200.000  1200.000
          Wed     0.000      0.000     0.000
          * inferred from the meters

        """,
    }
  })
}

test "a gauge can have a gap, and each day's gaps are in the order of declaration" with scenarios {
  plant = """
    outside river town
    junction a b c d
    pipe in river -> a meter 1%
    pipe mid a -> b meter 1%
    pipe dosed b -> c
    tank well gauge 5
    pipe fill c -> well meter 1%
    pipe pumped well -> d meter 1%
    pipe out d -> town meter 1%
    """
  totals = """
    day,well,out,pumped,fill,mid,in
    Mon,100,900,900,1000,1000,1000
    Tue,  ,1085,1085,1000,,1000
    ,,,,,,
    Wed,0,950,950,950,950,
    """
  with_tool(() => {
    expect run_on(plant, totals) == CommandResult {
      stdout: """
        Every day balances within the tolerances. Nobody is accused.

        Checks (in = out)
          a:     in = mid
          b, c:  mid = fill
          d:     pumped = out
          well:  fill = change(well) + pumped

        Missing readings
          Tue  mid, change(well)
          Wed  in

        Flows
          day        in        mid    dosed*  change(well)      fill    pumped       out
          Mon  1000.000   1000.000  1000.000       100.000  1000.000   900.000   900.000
          Tue  1000.000  *1000.000  1000.000      *-85.000  1000.000  1085.000  1085.000
          Wed  *950.000    950.000   950.000         0.000   950.000   950.000   950.000
          * inferred from the meters

        """,
    }
  })
}

test "a round that was missed altogether balances, and has no known flows" with scenarios {
  with_tool(() => {
    expect run_on(mains, "day,in,mid,out\nMon,900,900,900\nTue,,,") == CommandResult {
      stdout: """
        Every day balances within the tolerances. Nobody is accused.

        Checks (in = out)
          a:  in = mid
          b:  mid = out

        Missing readings
          Tue  in, mid, out

        Flows
          day       in      mid      out
          Mon  900.000  900.000  900.000
          Tue        ?        ?        ?
          ? unknown, as the readings that were taken don't determine it

        """,
    }
  })
}

test "a suspect's own gap is explained, and isn't marked twice" with scenarios {
  totals = "day,in,mid,out\nMon,1000,1100,1000\nTue,1200,,1200\nWed,2000,2200,2000"
  with_tool(() => {
    expect run_on(mains, totals) == CommandResult {
      exit_code: 1,
      stdout: """
        The mismatch is beyond the tolerances on 2 of 3 days.

        Suspects
          mid  explains every day if it reads 7.82% to 12.23% high

        Checks (in = out)
          a:  in = mid
          b:  mid = out

        Missing readings
          Tue  mid

        Mismatches
          day  check  in - out  allowed
          Mon  a      -100.000   21.000
          Mon  b       100.000   21.000
          Wed  a      -200.000   42.000
          Wed  b       200.000   42.000

        Flows if mid is at fault
          day        in      mid*       out
          Mon  1000.000  1000.000  1000.000
          Tue  1200.000  1200.000  1200.000
          Wed  2000.000  2000.000  2000.000
          * inferred from the meters

        """,
    }
  })
}

test "a suspect that's the only meter read on a day has no known flow then" with scenarios {
  with_tool(() => {
    expect run_on(mains, "day,in,mid,out\nMon,1000,1100,1000\nTue,,1200,").stdout.ends_with("""
      Flows if mid is at fault
        day        in      mid*       out
        Mon  1000.000  1000.000  1000.000
        Tue         ?         ?         ?
        * inferred from the meters
        ? unknown, as the readings that were taken don't determine it

      """)
  })
}
