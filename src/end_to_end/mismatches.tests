// The rows under "Mismatches": the checks that fail, and the sums of those that only fail together.
import server/scenarios { CommandResult }
import ../main { run_on, with_tool }
import ../plants { mains, rough_middle }

test "shows each check that fails, or their sum if only that does" with scenarios {
  with_tool(() => {
    result =
      run_on(rough_middle, "day,in,mid,out\n1,9,9,9\n2,100,120,100\n3,105,100,95\n4,95,100,105")
    expect result.exit_code == 1
    expect result.stdout.starts_with("The mismatch is beyond the tolerances on 3 of 4 days.\n")
    expect result.stdout.ends_with("""
      Mismatches
        day  check  in - out  allowed
        2    a       -20.000   11.000
        2    b        20.000   11.000
        3    a, b     10.000    2.000
        4    a, b    -10.000    2.000

      Flows
        day     in    mid    out
        1    9.000  9.000  9.000
        2        -      -      -
        3        -      -      -
        4        -      -      -
        - no flows fit that day's readings

      """)
  })
}

test "a sum that fails is shown even if another check fails that day" with scenarios {
  with_tool(() => {
    twin = "{rough_middle}\njunction m\npipe x river -> m meter 1\npipe y m -> town meter 1"
    totals = "day,in,mid,out,x,y\n1,105,100,95,50,50\n2,105,100,95,60,50"
    expect run_on(twin, totals).stdout.contains("""
      Mismatches
        day  check  in - out  allowed
        1    a, b     10.000    2.000
        2    m        10.000    2.000
        2    a, b     10.000    2.000

      """)
  })
}

test "a sum leaves out trains that have no part in it, and two that fail get a row each"
    with scenarios {
  trains = """
    {mains}
    junction standby c d
    pipe s_in river -> standby meter 1%
    pipe s_out standby -> town meter 1%
    pipe in2 river -> c meter 1%
    pipe mid2 c -> d meter 1%
    pipe out2 d -> town meter 1%
    """
  totals = """
    day,in,mid,out,s_in,s_out,in2,mid2,out2
    Mon,1000,1015,1030,0,0,100,100,100
    Tue,1000,1015,1030,9900,10100,100,100,100
    Wed,1000,1015,1030,100,103,100,101.5,103
    """
  with_tool(() => {
    expect run_on(trains, totals) == CommandResult {
      exit_code: 1,
      stdout: """
        The mismatch is beyond the tolerances on 3 of 3 days.
        No one meter reading high by a constant ratio explains it. Nobody is accused.

        Checks (in = out)
          a:        in = mid
          b:        mid = out
          standby:  s_in = s_out
          c:        in2 = mid2
          d:        mid2 = out2

        Mismatches
          day  check    in - out  allowed
          Mon  a, b      -30.000   20.300
          Tue  a, b      -30.000   20.300
          Wed  standby    -3.000    2.030
          Wed  a, b      -30.000   20.300
          Wed  c, d       -3.000    2.030

        Flows
          day  in  mid  out  s_in  s_out  in2  mid2  out2
          Mon   -    -    -     -      -    -     -     -
          Tue   -    -    -     -      -    -     -     -
          Wed   -    -    -     -      -    -     -     -
          - no flows fit that day's readings

        """,
    }
  })
}

test "a sum leaves out the checks in its own train that add nothing to it" with scenarios {
  line = """
    outside river town
    junction a b c d e
    pipe p river -> a meter 1%
    pipe q a -> b meter 1%
    pipe r b -> c meter 1%
    pipe s c -> d meter 1%
    pipe t d -> e meter 1%
    pipe u e -> town meter 1%
    """
  with_tool(() => {
    expect run_on(line, "day,p,q,r,s,t,u\nMon,1000,1000,1000,1015,1030,1030").stdout.contains("""
      Mismatches
        day  check  in - out  allowed
        Mon  c, d    -30.000   20.300

      Flows
      """)
  })
}
