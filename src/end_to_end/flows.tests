// The tables of flows: who gets one, and what it shows.
import server/scenarios { CommandResult }
import ../main { run_on, with_tool }
import ../plants { mains }

const bypassed = """
  outside river town
  junction inlet pumps
  tank well gauge 1
  pipe raw river -> inlet meter 2%
  pipe feed inlet -> well
  pipe duty well -> pumps
  pipe standby well -> pumps
  pipe supply pumps -> town meter 1
  """

test "a mismatch within the tolerances is balanced, and accuses nobody" with scenarios {
  with_tool(() => {
    expect run_on(bypassed, "day,raw,well,supply\nMon,100,10,90\nTue,100,-5,101") == CommandResult {
      stdout: """
        Every day balances within the tolerances. Nobody is accused.

        Checks (in = out)
          inlet, pumps, well:  raw = change(well) + supply

        Flows
          day  change(well)      raw    feed*  duty*  standby*   supply
          Mon        10.000  100.000  100.000      ?         ?   90.000
          Tue        -4.000   98.000   98.000      ?         ?  102.000
          * inferred from the meters
          ? unknown, as it's on a loop that has no meter

        """,
    }
  })
}

test "a small suspect's flow keeps to its ratio, whatever the large meters are out by"
    with scenarios {
  mixer = """
    outside river store town
    junction mixer
    pipe raw river -> mixer meter 1%
    pipe dose store -> mixer meter 0
    pipe out mixer -> town meter 0
    """
  with_tool(() => {
    expect run_on(mixer, "day,raw,dose,out\nMon,0,10,5\nTue,5000,10,4960\n") == CommandResult {
      exit_code: 1,
      stdout: """
        The mismatch is beyond the tolerances on 1 of 2 days.

        Suspects
          raw   explains Mon if it reads 100.00% low
                the checks can't tell it from dose, out
          dose  explains every day if it reads 100.00% high
                the checks can't tell it from raw, out
          out   explains Mon if it reads 50.00% low
                the checks can't tell it from raw, dose

        Another meter
          in line with a suspect  would tell that one from all the others

        Checks (in = out)
          mixer:  raw + dose = out

        Mismatches
          day  check  in - out  allowed
          Mon  mixer     5.000    0.000

        Flows if raw is at fault on Mon
          day    raw*    dose    out
          Mon  -5.000  10.000  5.000
          * inferred from the meters

        Flows if dose is at fault
          day       raw  dose*       out
          Mon     0.000  5.000     5.000
          Tue  4955.000  5.000  4960.000
          * inferred from the meters

        Flows if out is at fault on Mon
          day    raw    dose    out*
          Mon  0.000  10.000  10.000
          * inferred from the meters

        Flows on the other days
          day       raw    dose       out
          Tue  4950.000  10.000  4960.000

        """,
    }
  })
}

test "if nobody is accused, each meter that could be reading low gets a table" with scenarios {
  twin = """
    outside river town
    junction a b
    pipe in river -> a meter 0
    pipe east a -> b meter 0
    pipe west a -> b meter 0
    pipe out b -> town meter 0
    """
  with_tool(() => {
    expect run_on(twin, "day,in,east,west,out\nMon,1000,400,500,1000\n") == CommandResult {
      exit_code: 1,
      stdout: """
        The mismatch is beyond the tolerances on 1 of 1 day.
        No one meter reading high by a constant ratio explains it. Nobody is accused.

        Not accused, but could be reading low
          east  explains every day if it reads 20.00% low
          west  explains every day if it reads 16.66% to 16.67% low

        Checks (in = out)
          a:  in = east + west
          b:  east + west = out

        Mismatches
          day  check  in - out  allowed
          Mon  a       100.000    0.000
          Mon  b      -100.000    0.000

        Flows if east is at fault
          day        in    east*     west       out
          Mon  1000.000  500.000  500.000  1000.000
          * inferred from the meters

        Flows if west is at fault
          day        in     east    west*       out
          Mon  1000.000  400.000  600.000  1000.000
          * inferred from the meters

        """,
    }
  })
}

test "a day's name can't break a table's heading" with scenarios {
  with_tool(() => {
    expect run_on(mains, "day,in,mid,out\nMon,900,900,900\n\"T\nue\",1000,1100,1000").stdout
      .contains("\nFlows if mid is at fault on T\u{fffd}ue\n  day ")
  })
}

test "a flow that runs backwards isn't pointed out, and a Total row is a day" with scenarios {
  plant = """
    outside river town drain
    junction j
    pipe in river -> j meter 1%
    pipe out j -> town meter 1%
    pipe overflow j -> drain
    """
  totals = "day,in,out\nMon,1000,5000\nTue,1000,900\nTotal,2000,5900\n"
  with_tool(() => {
    expect run_on(plant, totals) == CommandResult {
      stdout: """
        Every day balances within the tolerances. Nobody is accused.

        Checks (in = out)
          none

        Unchecked meters (in no check, so a fault in one would go unseen)
          in
          out

        Flows
          day          in       out  overflow*
          Mon    1000.000  5000.000  -4000.000
          Tue    1000.000   900.000    100.000
          Total  2000.000  5900.000  -3900.000
          * inferred from the meters

        """,
    }
  })
}

test "files from Windows are read, and a mismatch may take up all of the tolerances"
    with scenarios {
  plant = "\u{feff}# One junction\r\noutside river town\r\njunction j\r\n"
    + "pipe in river -> j meter 1% + 2  # the intake\r\npipe out j -> town meter 3\r\n"
  totals = "\u{feff}date,out,in\r\nMon,106,100\r\nTue,-193,-200\r\n\"Wed\",5.051,0.05\r\n,,\r\n"
  with_tool(() => {
    expect run_on(plant, totals) == CommandResult {
      stdout: """
        Every day balances within the tolerances. Nobody is accused.

        Checks (in = out)
          j:  in = out

        Flows
          day        in       out
          Mon   103.000   103.000
          Tue  -196.000  -196.000
          Wed     2.051     2.051

        """,
    }
  })
}
