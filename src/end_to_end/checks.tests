// The checks that a plant has, and the meters that are in none.
import server/scenarios { CommandResult, run_command, write_file }
import ../main { run_on, with_tool }
import ../plants { mains }

test "lists the checks, and the meters that are in none" with scenarios {
  with_tool(() => {
    expect run_command("works") == CommandResult {
      stdout: """
        Checks (in = out)
          inlet, clarifier, filters:  raw = sludge + filtered
          clearwell:                  filtered = change(clearwell) + supply + sample

        Unchecked meters (in no check, so a fault in one would go unseen)
          rinse

        """,
    }
  })
}

test "says so if there are no checks" with scenarios {
  with_tool(() => {
    write_file("open", "outside o\njunction j\npipe a o -> j meter 1\npipe b j -> o")
    expect run_command("open").stdout.starts_with("Checks (in = out)\n  none\n\nUnchecked")
  })
}

test "a meter that gaps leave out of every day's checks is unchecked" with scenarios {
  totals = "day,in,mid,out\nMon,99999,,\nTue,,500,500\nWed,,,"
  with_tool(() => {
    expect run_on(mains, totals) == CommandResult {
      stdout: """
        Every day balances within the tolerances. Nobody is accused.

        Checks (in = out)
          a:  in = mid
          b:  mid = out

        Unchecked meters (in no check, so a fault in one would go unseen)
          in  gaps leave it out of every day's checks

        Missing readings
          Mon  mid, out
          Tue  in
          Wed  in, mid, out

        Flows
          day         in         mid         out
          Mon  99999.000  *99999.000  *99999.000
          Tue   *500.000     500.000     500.000
          Wed          ?           ?           ?
          * inferred from the meters
          ? unknown, as the readings that were taken don't determine it

        """,
    }
  })
}

test "an unread gauge is unchecked, and so are the outlets that it hides" with scenarios {
  totals = """
    day,raw,sludge,filtered,clearwell,supply,sample,rinse
    Mon,5008,148,4860,,9450,6,3
    Tue,5296,161,5135,,10460,6,4
    """
  with_tool(() => {
    write_file("readings", totals)
    expect run_command("works readings") == CommandResult {
      stdout: """
        Every day balances within the tolerances. Nobody is accused.

        Checks (in = out)
          inlet, clarifier, filters:  raw = sludge + filtered
          clearwell:                  filtered = change(clearwell) + supply + sample

        Unchecked meters (in no check, so a fault in one would go unseen)
          change(clearwell)  gaps leave it out of every day's checks
          supply             gaps leave it out of every day's checks
          sample             gaps leave it out of every day's checks
          rinse

        Missing readings
          Mon  change(clearwell)
          Tue  change(clearwell)

        Flows
          day  change(clearwell)       raw    dosed*   sludge  settled*  filtered     supply  sample  rinse  lab_waste*
          Mon         *-4596.000  5008.000  5008.000  148.000  4860.000  4860.000   9450.000   6.000  3.000       9.000
          Tue         *-5331.000  5296.000  5296.000  161.000  5135.000  5135.000  10460.000   6.000  4.000      10.000
          * inferred from the meters

        """,
    }
  })
}

test "a dead end is a check, and a tank with no gauge is in none" with scenarios {
  plant = """
    outside river town drain
    junction inlet filters spur
    tank well gauge 5
    tank sump
    pipe raw river -> inlet meter 1%
    pipe dosed inlet -> filters
    pipe wash filters -> sump meter 2%
    pipe filtered filters -> well meter 1%
    pipe supply well -> town meter 1%
    pipe stub well -> spur meter 1
    pipe waste sump -> drain meter 2%
    """
  with_tool(() => {
    write_file("plant", plant)
    expect run_command("plant") == CommandResult {
      stdout: """
        Checks (in = out)
          inlet, filters:  raw = wash + filtered
          spur:            stub = 0
          well:            filtered = change(well) + supply + stub

        Unchecked meters (in no check, so a fault in one would go unseen)
          waste

        """,
    }
  })
}
