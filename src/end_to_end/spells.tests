// Faults that last only some of the days.
import server/scenarios { CommandResult }
import ../main { run_on, with_tool }
import ../plants { exact_tank, mains, mains_with }

test "a meter that starts to read high is accused for the spell" with scenarios {
  totals = """
    day,in,mid,out
    Mon,1000,1000,1000
    Tue,1200,1200,1200
    Wed,1000,1100,1000
    Thu,2000,2200,2000
    Fri,1500,1650,1500
    """
  with_tool(() => {
    expect run_on(mains, totals) == CommandResult {
      exit_code: 1,
      stdout: """
        The mismatch is beyond the tolerances on 3 of 5 days.

        Suspects
          mid  explains Wed to Fri if it reads 7.82% to 12.23% high

        Checks (in = out)
          a:  in = mid
          b:  mid = out

        Mismatches
          day  check  in - out  allowed
          Wed  a      -100.000   21.000
          Wed  b       100.000   21.000
          Thu  a      -200.000   42.000
          Thu  b       200.000   42.000
          Fri  a      -150.000   31.500
          Fri  b       150.000   31.500

        Flows if mid is at fault from Wed to Fri
          day        in      mid*       out
          Wed  1000.000  1000.000  1000.000
          Thu  2000.000  2000.000  2000.000
          Fri  1500.000  1500.000  1500.000
          * inferred from the meters

        Flows on the other days
          day        in       mid       out
          Mon  1000.000  1000.000  1000.000
          Tue  1200.000  1200.000  1200.000

        """,
    }
  })
}

test "a fault can hide on days with little or no flow" with scenarios {
  totals = """
    day,in,mid,out
    d1,1000,1000,1000
    d2,0,0,0
    d3,100,100,100
    d4,1000,1100,1000
    d5,0,0,0
    d6,1000,1100,1000
    d7,50,50,50
    d8,200,200,200
    d9,0,0,0
    """
  with_tool(() => {
    expect run_on(mains_with("5", "5", "5"), totals) == CommandResult {
      exit_code: 1,
      stdout: """
        The mismatch is beyond the tolerances on 2 of 9 days.

        Suspects
          mid  explains d4 to d6 if it reads 8.95% to 11.06% high
               it could have begun as early as d2
               it could have lasted until d7

        Checks (in = out)
          a:  in = mid
          b:  mid = out

        Mismatches
          day  check  in - out  allowed
          d4   a      -100.000   10.000
          d4   b       100.000   10.000
          d6   a      -100.000   10.000
          d6   b       100.000   10.000

        Flows if mid is at fault from d4 to d6
          day        in      mid*       out
          d4   1000.000  1000.000  1000.000
          d5      0.000     0.000     0.000
          d6   1000.000  1000.000  1000.000
          * inferred from the meters

        Flows on the other days
          day        in       mid       out
          d1   1000.000  1000.000  1000.000
          d2      0.000     0.000     0.000
          d3    100.000   100.000   100.000
          d7     50.000    50.000    50.000
          d8    200.000   200.000   200.000
          d9      0.000     0.000     0.000

        """,
    }
  })
}

test "each alike suspect has its own reach, and its own table for a spell of one day"
    with scenarios {
  plant = """
    outside river town lagoon drain
    junction inlet clarifier lab
    pipe raw river -> inlet meter 0
    pipe dosed inlet -> clarifier
    pipe sludge clarifier -> lagoon meter 0
    pipe supply clarifier -> town meter 0
    pipe rinse town -> lab meter 0
    pipe sink lab -> drain
    pipe gully lab -> drain
    """
  totals = """
    day,raw,sludge,supply,rinse
    Mon,1000,200,800,3
    Tue,1250,200,800,4
    Wed,900,0,900,5
    Thu,1100,100,1000,3
    """
  with_tool(() => {
    expect run_on(plant, totals) == CommandResult {
      exit_code: 1,
      stdout: """
        The mismatch is beyond the tolerances on 1 of 4 days.

        Suspects
          raw     explains Tue if it reads 25.00% high
                  the checks can't tell it from sludge, supply
          sludge  explains Tue if it reads 55.55% to 55.56% low
                  it could have lasted until Wed
                  the checks can't tell it from raw, supply
          supply  explains Tue if it reads 23.80% to 23.81% low
                  the checks can't tell it from raw, sludge

        Another meter
          on dosed                would tell raw from sludge, supply
          in line with a suspect  would tell that one from all the others

        Checks (in = out)
          inlet, clarifier:  raw = sludge + supply

        Unchecked meters (in no check, so a fault in one would go unseen)
          rinse

        Mismatches
          day  check             in - out  allowed
          Tue  inlet, clarifier   250.000    0.000

        Flows if raw is at fault on Tue
          day      raw*    dosed*   sludge   supply  rinse  sink*  gully*
          Tue  1000.000  1000.000  200.000  800.000  4.000      ?       ?
          * inferred from the meters
          ? unknown, as it's on a loop that has no meter

        Flows if sludge is at fault on Tue
          day       raw    dosed*  sludge*   supply  rinse  sink*  gully*
          Tue  1250.000  1250.000  450.000  800.000  4.000      ?       ?
          * inferred from the meters
          ? unknown, as it's on a loop that has no meter

        Flows if supply is at fault on Tue
          day       raw    dosed*   sludge   supply*  rinse  sink*  gully*
          Tue  1250.000  1250.000  200.000  1050.000  4.000      ?       ?
          * inferred from the meters
          ? unknown, as it's on a loop that has no meter

        Flows on the other days
          day       raw    dosed*   sludge    supply  rinse  sink*  gully*
          Mon  1000.000  1000.000  200.000   800.000  3.000      ?       ?
          Wed   900.000   900.000    0.000   900.000  5.000      ?       ?
          Thu  1100.000  1100.000  100.000  1000.000  3.000      ?       ?
          * inferred from the meters
          ? unknown, as it's on a loop that has no meter

        """,
    }
  })
}

test "a meter that dies for a spell is named, and its days get their flows" with scenarios {
  totals = """
    day,in,mid,out
    Mon,900,900,900
    Tue,0,0,0
    Wed,1000,0,1000
    Thu,1100,0,1100
    Fri,1200,1200,1200
    """
  with_tool(() => {
    expect run_on(mains, totals) == CommandResult {
      exit_code: 1,
      stdout: """
        The mismatch is beyond the tolerances on 2 of 5 days.
        No one meter reading high by a constant ratio explains it. Nobody is accused.

        Not accused, but could be reading low
          mid  explains Wed to Thu if it reads 100.00% low
               it could have begun as early as Tue

        Checks (in = out)
          a:  in = mid
          b:  mid = out

        Mismatches
          day  check   in - out  allowed
          Wed  a       1000.000   10.000
          Wed  b      -1000.000   10.000
          Thu  a       1100.000   11.000
          Thu  b      -1100.000   11.000

        Flows if mid is at fault from Wed to Thu
          day        in      mid*       out
          Wed  1000.000  1000.000  1000.000
          Thu  1100.000  1100.000  1100.000
          * inferred from the meters

        Flows on the other days
          day        in       mid       out
          Mon   900.000   900.000   900.000
          Tue     0.000     0.000     0.000
          Fri  1200.000  1200.000  1200.000

        """,
    }
  })
}

test "a gauge can be accused for a spell, with likes that no ratio fits" with scenarios {
  totals = """
    day,in,t,out
    Mon,1000,150,900
    Tue,1000,-300,1200
    Wed,1000,0,1000
    Thu,1000,100,900
    """
  with_tool(() => {
    expect run_on(exact_tank, totals) == CommandResult {
      exit_code: 1,
      stdout: """
        The mismatch is beyond the tolerances on 2 of 4 days.

        Suspects
          change(t)  explains Mon to Tue if it reads 50.00% high
                     it could have lasted until Wed
                     the checks can't tell it from in, out
          in         no constant ratio fits it
                     the checks can't tell it from change(t), out
          out        no constant ratio fits it
                     the checks can't tell it from change(t), in

        Another meter
          in line with a suspect  would tell that one from all the others

        Checks (in = out)
          t:  in = change(t) + out

        Mismatches
          day  check  in - out  allowed
          Mon  t       -50.000    0.000
          Tue  t       100.000    0.000

        Flows if change(t) is at fault from Mon to Tue
          day  change(t)*        in       out
          Mon     100.000  1000.000   900.000
          Tue    -200.000  1000.000  1200.000
          * inferred from the meters

        Flows on the other days
          day  change(t)        in       out
          Wed      0.000  1000.000  1000.000
          Thu    100.000  1000.000   900.000

        """,
    }
  })
}

test "one suspect may explain the spell, and another every day" with scenarios {
  plant = """
    outside river town
    junction a b
    pipe in river -> a meter 0
    pipe duty a -> b meter 0
    pipe standby a -> b meter 0
    pipe out b -> town meter 0
    """
  totals = """
    day,in,duty,standby,out
    Mon,1000,1000,0,1000
    Tue,1400,1100,500,1400
    Wed,2800,2200,1000,2800
    """
  with_tool(() => {
    expect run_on(plant, totals) == CommandResult {
      exit_code: 1,
      stdout: """
        The mismatch is beyond the tolerances on 2 of 3 days.

        Suspects
          duty     explains Tue to Wed if it reads 22.22% to 22.23% high
                   the checks can't tell it from standby
          standby  explains every day if it reads 66.66% to 66.67% high
                   the checks can't tell it from duty

        Another meter
          in line with a suspect  would tell that one from all the others

        Checks (in = out)
          a:  in = duty + standby
          b:  duty + standby = out

        Mismatches
          day  check  in - out  allowed
          Tue  a      -200.000    0.000
          Tue  b       200.000    0.000
          Wed  a      -400.000    0.000
          Wed  b       400.000    0.000

        Flows if duty is at fault from Tue to Wed
          day        in     duty*   standby       out
          Tue  1400.000   900.000   500.000  1400.000
          Wed  2800.000  1800.000  1000.000  2800.000
          * inferred from the meters

        Flows if standby is at fault
          day        in      duty  standby*       out
          Mon  1000.000  1000.000     0.000  1000.000
          Tue  1400.000  1100.000   300.000  1400.000
          Wed  2800.000  2200.000   600.000  2800.000
          * inferred from the meters

        Flows on the other days
          day        in      duty  standby       out
          Mon  1000.000  1000.000    0.000  1000.000

        """,
    }
  })
}

test "a meter that goes wrong twice fits nothing" with scenarios {
  totals = """
    day,in,mid,out
    Mon,900,900,900
    Tue,1000,1100,1000
    Wed,1000,1000,1000
    Thu,1000,1100,1000
    """
  with_tool(() => {
    expect run_on(mains, totals) == CommandResult {
      exit_code: 1,
      stdout: """
        The mismatch is beyond the tolerances on 2 of 4 days.
        No one meter reading high by a constant ratio explains it. Nobody is accused.

        Checks (in = out)
          a:  in = mid
          b:  mid = out

        Mismatches
          day  check  in - out  allowed
          Tue  a      -100.000   21.000
          Tue  b       100.000   21.000
          Thu  a      -100.000   21.000
          Thu  b       100.000   21.000

        Flows
          day        in       mid       out
          Mon   900.000   900.000   900.000
          Tue         -         -         -
          Wed  1000.000  1000.000  1000.000
          Thu         -         -         -
          - no flows fit that day's readings

        """,
    }
  })
}

test "a meter that explains every day isn't named for the spell" with scenarios {
  totals = """
    day,in,mid,out
    Mon,0,0,0
    Tue,1000,1100,1000
    Wed,2000,2200,2000
    """
  with_tool(() => {
    expect run_on(mains_with("0", "0", "0"), totals) == CommandResult {
      exit_code: 1,
      stdout: """
        The mismatch is beyond the tolerances on 2 of 3 days.

        Suspects
          mid  explains every day if it reads 10.00% high

        Checks (in = out)
          a:  in = mid
          b:  mid = out

        Mismatches
          day  check  in - out  allowed
          Tue  a      -100.000    0.000
          Tue  b       100.000    0.000
          Wed  a      -200.000    0.000
          Wed  b       200.000    0.000

        Flows if mid is at fault
          day        in      mid*       out
          Mon     0.000     0.000     0.000
          Tue  1000.000  1000.000  1000.000
          Wed  2000.000  2000.000  2000.000
          * inferred from the meters

        """,
    }
  })
}
