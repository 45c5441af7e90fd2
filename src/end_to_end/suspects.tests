// Who is accused, or named as reading low, for a fault that lasts every day.
import server/scenarios { CommandResult }
import ../main { run_on, with_tool }
import ../plants { mains, rough_middle, unmetered_middle }

test "meters in line are accused together, with the flows for each case" with scenarios {
  with_tool(() => {
    expect run_on(unmetered_middle, "day,in,out\nMon,110,100\nTue,11,10") == CommandResult {
      exit_code: 1,
      stdout: """
        The mismatch is beyond the tolerances on 1 of 2 days.

        Suspects
          in   explains every day if it reads 7.92% to 12.13% high
               the checks can't tell it from out
          out  explains every day if it reads 7.33% to 10.82% low
               the checks can't tell it from in

        Another meter
          on mid                  would tell in from out
          in line with a suspect  would tell that one from all the others

        Checks (in = out)
          a, b:  in = out

        Mismatches
          day  check  in - out  allowed
          Mon  a, b     10.000    2.000

        Flows if in is at fault
          day      in*     mid*      out
          Mon  100.000  100.000  100.000
          Tue   10.000   10.000   10.000
          * inferred from the meters

        Flows if out is at fault
          day       in     mid*     out*
          Mon  110.000  110.000  110.000
          Tue   11.000   11.000   11.000
          * inferred from the meters

        """,
    }
  })
}

test "a suspect that no ratio fits is still listed, and a ratio may have no end" with scenarios {
  with_tool(() => {
    expect run_on(unmetered_middle, "day,in,out\nMon,50,0\nTue,0,0").stdout
      .contains("in   explains every day if it reads at least 4800.00% high\n")
    split = "{unmetered_middle}\npipe spur b -> town meter 1"
    expect run_on(split, "day,in,out,spur\nMon,110,100,0\nTue,110,0,100").stdout
      .contains("out   no constant ratio fits it\n        the checks can't tell it from in, spur\n")
  })
}

test "a meter that could only be reading low is named, but not accused" with scenarios {
  with_tool(() => {
    expect run_on(rough_middle, "day,in,mid,out\nMon,100,50,100").stdout.starts_with("""
      The mismatch is beyond the tolerances on 1 of 1 day.
      No one meter reading high by a constant ratio explains it. Nobody is accused.

      Not accused, but could be reading low
        mid  explains every day if it reads 39.39% to 60.40% low

      Checks
      """)
  })
}

test "a dead meter isn't accused, and the days still get their flows" with scenarios {
  with_tool(() => {
    expect run_on(mains, "day,in,mid,out\nMon,1000,0,1000\nTue,1100,0,1100\n") == CommandResult {
      exit_code: 1,
      stdout: """
        The mismatch is beyond the tolerances on 2 of 2 days.
        No one meter reading high by a constant ratio explains it. Nobody is accused.

        Not accused, but could be reading low
          mid  explains every day if it reads 100.00% low

        Checks (in = out)
          a:  in = mid
          b:  mid = out

        Mismatches
          day  check   in - out  allowed
          Mon  a       1000.000   10.000
          Mon  b      -1000.000   10.000
          Tue  a       1100.000   11.000
          Tue  b      -1100.000   11.000

        Flows if mid is at fault
          day        in      mid*       out
          Mon  1000.000  1000.000  1000.000
          Tue  1100.000  1100.000  1100.000
          * inferred from the meters

        """,
    }
  })
}

test "a flow that could be 0 puts no end to one suspect's range, and the other could be dead"
    with scenarios {
  totals = "day,in,out\nMon,50,0.5\n"
  with_tool(() => {
    expect run_on(unmetered_middle, totals) == CommandResult {
      exit_code: 1,
      stdout: """
        The mismatch is beyond the tolerances on 1 of 1 day.

        Suspects
          in   explains every day if it reads at least 3166.66% high
               the checks can't tell it from out
          out  explains every day if it reads 96.93% to 100.00% low
               the checks can't tell it from in

        Another meter
          on mid                  would tell in from out
          in line with a suspect  would tell that one from all the others

        Checks (in = out)
          a, b:  in = out

        Mismatches
          day  check  in - out  allowed
          Mon  a, b     49.500    2.000

        Flows if in is at fault
          day    in*   mid*    out
          Mon  0.500  0.500  0.500
          * inferred from the meters

        Flows if out is at fault
          day      in    mid*    out*
          Mon  50.000  50.000  50.000
          * inferred from the meters

        """,
    }
  })
}

test "a trickle on a shut line clears a faulty meter, if the tolerance is only a percentage"
    with scenarios {
  totals = "day,in,mid,out\nMon,1000,1100,1000\nTue,0,1,0\nWed,1000,1100,1000\n"
  with_tool(() => {
    expect run_on(mains, totals) == CommandResult {
      exit_code: 1,
      stdout: """
        The mismatch is beyond the tolerances on 3 of 3 days.
        No one meter reading high by a constant ratio explains it. Nobody is accused.

        Checks (in = out)
          a:  in = mid
          b:  mid = out

        Mismatches
          day  check  in - out  allowed
          Mon  a      -100.000   21.000
          Mon  b       100.000   21.000
          Tue  a        -1.000    0.010
          Tue  b         1.000    0.010
          Wed  a      -100.000   21.000
          Wed  b       100.000   21.000

        Flows
          day  in  mid  out
          Mon   -    -    -
          Tue   -    -    -
          Wed   -    -    -
          - no flows fit that day's readings

        """,
    }
  })
}
