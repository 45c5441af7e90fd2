// Meters whose readings could have the wrong sign.
import server/scenarios { CommandResult }
import ../main { run_on, with_tool }
import ../plants { exact_tank, mains }

test "a tank whose falls were entered as rises is named, and its outlet is still accused"
    with scenarios {
  with_tool(() => {
    expect run_on(exact_tank, "day,in,t,out\nMon,1000,100,1100\nTue,2000,200,2200\n")
      == CommandResult {
        exit_code: 1,
        stdout: """
          The mismatch is beyond the tolerances on 2 of 2 days.

          Could have the wrong sign
            change(t)  every day balances with its signs reversed

          Suspects
            change(t)  no constant ratio fits it
                       the checks can't tell it from in, out
            in         explains every day if it reads 16.66% to 16.67% low
                       the checks can't tell it from change(t), out
            out        explains every day if it reads 22.22% to 22.23% high
                       the checks can't tell it from change(t), in

          Another meter
            in line with a suspect  would tell that one from all the others

          Checks (in = out)
            t:  in = change(t) + out

          Mismatches
            day  check  in - out  allowed
            Mon  t      -200.000    0.000
            Tue  t      -400.000    0.000

          Flows if in is at fault
            day  change(t)       in*       out
            Mon    100.000  1200.000  1100.000
            Tue    200.000  2400.000  2200.000
            * inferred from the meters

          Flows if out is at fault
            day  change(t)        in      out*
            Mon    100.000  1000.000   900.000
            Tue    200.000  2000.000  1800.000
            * inferred from the meters

          """,
      }
  })
}

test "a meter that's fitted backwards is named, but isn't accused and gets no table"
    with scenarios {
  with_tool(() => {
    totals = "day,in,mid,out\nMon,1000,-1005,1000\nTue,1100,-1095,1100\n"
    expect run_on(mains, totals) == CommandResult {
      exit_code: 1,
      stdout: """
        The mismatch is beyond the tolerances on 2 of 2 days.
        No one meter reading high by a constant ratio explains it. Nobody is accused.

        Could have the wrong sign
          mid  every day balances with its signs reversed

        Checks (in = out)
          a:  in = mid
          b:  mid = out

        Mismatches
          day  check   in - out  allowed
          Mon  a       2005.000   20.050
          Mon  b      -2005.000   20.050
          Tue  a       2195.000   21.950
          Tue  b      -2195.000   21.950

        Flows
          day  in  mid  out
          Mon   -    -    -
          Tue   -    -    -
          - no flows fit that day's readings

        """,
    }
  })
}

test "a meter with a gap can still have the wrong sign" with scenarios {
  totals = "day,in,mid,out\nMon,1000,-1000,1000\nTue,1200,,1200\nWed,1100,-1100,1100"
  with_tool(() => {
    expect run_on(mains, totals) == CommandResult {
      exit_code: 1,
      stdout: """
        The mismatch is beyond the tolerances on 2 of 3 days.
        No one meter reading high by a constant ratio explains it. Nobody is accused.

        Could have the wrong sign
          mid  every day balances with its signs reversed

        Checks (in = out)
          a:  in = mid
          b:  mid = out

        Missing readings
          Tue  mid

        Mismatches
          day  check   in - out  allowed
          Mon  a       2000.000   20.000
          Mon  b      -2000.000   20.000
          Wed  a       2200.000   22.000
          Wed  b      -2200.000   22.000

        Flows
          day        in        mid       out
          Mon         -          -         -
          Tue  1200.000  *1200.000  1200.000
          Wed         -          -         -
          * inferred from the meters
          - no flows fit that day's readings

        """,
    }
  })
}
