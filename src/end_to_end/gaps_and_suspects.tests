// How gaps change who is accused, and for which days.
import server/scenarios { CommandResult }
import ../main { run_on, with_tool }
import ../plants { mains }

test "a day with a gap has its checks joined, and a fault could have begun on one" with scenarios {
  plant = """
    outside river town
    junction a b c
    pipe in river -> a meter 1%
    pipe feed a -> b meter 1%
    pipe mid b -> c meter 1%
    pipe out c -> town meter 1%
    """
  totals = """
    day,in,feed,mid,out
    Mon,900,900,900,900
    Tue,1200,1200,,1200
    Wed,1000,1000,1100,1000
    Thu,2000,,2200,2000
    """
  with_tool(() => {
    expect run_on(plant, totals) == CommandResult {
      exit_code: 1,
      stdout: """
        The mismatch is beyond the tolerances on 2 of 4 days.

        Suspects
          mid  explains Wed to Thu if it reads 7.82% to 12.23% high
               it could have begun as early as Tue

        Checks (in = out)
          a:  in = feed
          b:  feed = mid
          c:  mid = out

        Missing readings
          Tue  mid
          Thu  feed

        Mismatches
          day  check  in - out  allowed
          Wed  b      -100.000   21.000
          Wed  c       100.000   21.000
          Thu  a, b   -200.000   42.000
          Thu  c       200.000   42.000

        Flows if mid is at fault from Wed to Thu
          day        in       feed      mid*       out
          Wed  1000.000   1000.000  1000.000  1000.000
          Thu  2000.000  *2000.000  2000.000  2000.000
          * inferred from the meters

        Flows on the other days
          day        in      feed        mid       out
          Mon   900.000   900.000    900.000   900.000
          Tue  1200.000  1200.000  *1200.000  1200.000
          * inferred from the meters

        """,
    }
  })
}

test "a meter doesn't explain its own blank day if that has a mismatch" with scenarios {
  totals = "day,in,mid,out\nMon,1000,1100,1000\nTue,1000,,800\nWed,900,900,900"
  with_tool(() => {
    expect run_on(mains, totals) == CommandResult {
      exit_code: 1,
      stdout: """
        The mismatch is beyond the tolerances on 2 of 3 days.
        No one meter reading high by a constant ratio explains it. Nobody is accused.

        Checks (in = out)
          a:  in = mid
          b:  mid = out

        Missing readings
          Tue  mid

        Mismatches
          day  check  in - out  allowed
          Mon  a      -100.000   21.000
          Mon  b       100.000   21.000
          Tue  a, b    200.000   18.000

        Flows
          day       in      mid      out
          Mon        -        -        -
          Tue        -        -        -
          Wed  900.000  900.000  900.000
          - no flows fit that day's readings

        """,
    }
  })
}

test "a meter wasn't dead on a day when it read a flow, even if nothing checked it" with scenarios {
  with_tool(() => {
    expect run_on(mains, "day,in,mid,out\nMon,1000,0,1000\nTue,,0,\nWed,,1200,").stdout.contains(
      "  mid  explains Mon if it reads 100.00% low\n       it could have lasted until Tue\n"
    )
  })
}

test "meters that gaps make alike are accused together" with scenarios {
  totals = "day,in,mid,out\nMon,1100,,1000\nTue,1320,,1200"
  with_tool(() => {
    expect run_on(mains, totals) == CommandResult {
      exit_code: 1,
      stdout: """
        The mismatch is beyond the tolerances on 2 of 2 days.

        Suspects
          in   explains every day if it reads 7.82% to 12.23% high
               the checks can't tell it from out
          out  explains every day if it reads 7.25% to 10.90% low
               the checks can't tell it from in

        Another meter
          in line with a suspect  would tell that one from all the others

        Checks (in = out)
          a:  in = mid
          b:  mid = out

        Unchecked meters (in no check, so a fault in one would go unseen)
          mid  gaps leave it out of every day's checks

        Missing readings
          Mon  mid
          Tue  mid

        Mismatches
          day  check  in - out  allowed
          Mon  a, b    100.000   21.000
          Tue  a, b    120.000   25.200

        Flows if in is at fault
          day       in*        mid       out
          Mon  1000.000  *1000.000  1000.000
          Tue  1200.000  *1200.000  1200.000
          * inferred from the meters

        Flows if out is at fault
          day        in        mid      out*
          Mon  1100.000  *1100.000  1100.000
          Tue  1320.000  *1320.000  1320.000
          * inferred from the meters

        """,
    }
  })
}

test "a gap makes meters alike for a spell of one day, whatever the other days could tell"
    with scenarios {
  totals = """
    day,in,mid,out
    Mon,1000,1000,1000
    Tue,1320,,1200
    Wed,1000,1000,1000
    """
  with_tool(() => {
    expect run_on(mains, totals) == CommandResult {
      exit_code: 1,
      stdout: """
        The mismatch is beyond the tolerances on 1 of 3 days.

        Suspects
          in   explains Tue if it reads 7.82% to 12.23% high
               the checks can't tell it from out
          out  explains Tue if it reads 7.25% to 10.90% low
               the checks can't tell it from in

        Another meter
          in line with a suspect  would tell that one from all the others

        Checks (in = out)
          a:  in = mid
          b:  mid = out

        Missing readings
          Tue  mid

        Mismatches
          day  check  in - out  allowed
          Tue  a, b    120.000   25.200

        Flows if in is at fault on Tue
          day       in*        mid       out
          Tue  1200.000  *1200.000  1200.000
          * inferred from the meters

        Flows if out is at fault on Tue
          day        in        mid      out*
          Tue  1320.000  *1320.000  1320.000
          * inferred from the meters

        Flows on the other days
          day        in       mid       out
          Mon  1000.000  1000.000  1000.000
          Wed  1000.000  1000.000  1000.000

        """,
    }
  })
}

test "one day of the spell is enough to tell meters apart" with scenarios {
  totals = "day,in,mid,out\nMon,1100,,1000\nTue,1320,1200,1200"
  with_tool(() => {
    expect run_on(mains, totals) == CommandResult {
      exit_code: 1,
      stdout: """
        The mismatch is beyond the tolerances on 2 of 2 days.

        Suspects
          in  explains every day if it reads 7.82% to 12.23% high

        Checks (in = out)
          a:  in = mid
          b:  mid = out

        Missing readings
          Mon  mid

        Mismatches
          day  check  in - out  allowed
          Mon  a, b    100.000   21.000
          Tue  a       120.000   25.200

        Flows if in is at fault
          day       in*        mid       out
          Mon  1000.000  *1000.000  1000.000
          Tue  1200.000   1200.000  1200.000
          * inferred from the meters

        """,
    }
  })
}

test "a gap is filled from the accused meter, on a day that its fault could have reached"
    with scenarios {
  totals = "day,in,mid,out\nMon,1000,1000,1000\nTue,1000,1500,1000\nWed,,1500,\n"
  with_tool(() => {
    expect run_on(mains, totals) == CommandResult {
      exit_code: 1,
      stdout: """
        The mismatch is beyond the tolerances on 1 of 3 days.

        Suspects
          mid  explains Tue if it reads 47.02% to 53.04% high
               it could have lasted until Wed

        Checks (in = out)
          a:  in = mid
          b:  mid = out

        Missing readings
          Wed  in, out

        Mismatches
          day  check  in - out  allowed
          Tue  a      -500.000   25.000
          Tue  b       500.000   25.000

        Flows if mid is at fault on Tue
          day        in      mid*       out
          Tue  1000.000  1000.000  1000.000
          * inferred from the meters

        Flows on the other days
          day         in       mid        out
          Mon   1000.000  1000.000   1000.000
          Wed  *1500.000  1500.000  *1500.000
          * inferred from the meters

        """,
    }
  })
}
