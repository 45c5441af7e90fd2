// Where another meter would tell the suspects apart, and why one might not.
import server/scenarios { CommandResult }
import ../main { run_on, with_tool }
import ../plants { mains_with }

test "once the advised meter is fitted, only the faulty one is accused" with scenarios {
  with_tool(() => {
    expect run_on(mains_with("1", "1", "1"), "day,in,mid,out\nMon,110,100,100").stdout
      .contains("Suspects\n  in  explains every day if it reads 7.92% to 12.13% high\n\nChecks")
  })
}

const dosed = """
  outside river town
  junction inlet filters
  tank lime gauge 0.1
  pipe raw river -> inlet meter 1%
  pipe pre lime -> inlet meter 1%
  pipe post lime -> filters meter 1%
  pipe supply filters -> town meter 1%
  pipe trunk inlet -> filters
  """

test "a meter isn't promised to help where the tolerances would hide the fault" with scenarios {
  with_tool(() => {
    // Even a perfect meter on the trunk leaves both suspects, as 4 is lost in 1% of 5,000.
    fitted =
      run_on("{dosed} meter 0", "day,raw,pre,post,supply,lime,trunk\n1,5000,24,20,5040,-40,5020")
    expect fitted.stdout.contains("Flows if pre is") and fitted.stdout.contains("Flows if post is")

    expect run_on(dosed, "day,raw,pre,post,supply,lime\n1,5000,24,20,5040,-40").stdout.contains("""
      Another meter
        in line with a suspect  would tell that one from all the others
        on trunk                might not tell pre from post, as the tolerances could hide the fault

      """)
  })
}

test "a gap is given as a reason for doubting advice, and for an unknown flow" with scenarios {
  exact = """
    outside river town
    junction a b
    pipe in river -> a meter 0
    pipe main a -> b
    pipe bypass a -> b meter 0
    pipe out b -> town meter 0
    """
  totals = "day,in,bypass,out\nMon,1100,,1000"
  with_tool(() => {
    expect run_on(exact, totals) == CommandResult {
      exit_code: 1,
      stdout: """
        The mismatch is beyond the tolerances on 1 of 1 day.

        Suspects
          in   explains every day if it reads 10.00% high
               the checks can't tell it from out
          out  explains every day if it reads 9.09% to 9.10% low
               the checks can't tell it from in

        Another meter
          in line with a suspect  would tell that one from all the others
          on main                 might not tell in from out, as the tolerances or a gap could hide the fault

        Checks (in = out)
          a, b:  in = out

        Unchecked meters (in no check, so a fault in one would go unseen)
          bypass

        Missing readings
          Mon  bypass

        Mismatches
          day  check  in - out  allowed
          Mon  a, b    100.000    0.000

        Flows if in is at fault
          day       in*  main*  bypass       out
          Mon  1000.000      ?       ?  1000.000
          * inferred from the meters
          ? unknown, as the readings that were taken don't determine it

        Flows if out is at fault
          day        in  main*  bypass      out*
          Mon  1100.000      ?       ?  1100.000
          * inferred from the meters
          ? unknown, as the readings that were taken don't determine it

        """,
    }
  })
}

test "a gap outside the spell isn't given as a reason for doubting advice" with scenarios {
  totals = "day,raw,pre,post,supply,lime\n1,5000,24,20,5040,-40\n2,,0,0,5000,0"
  with_tool(() => {
    expect run_on(dosed, totals).stdout
      .contains("might not tell pre from post, as the tolerances could hide the fault\n")
  })
}

test "advice comes between the suspects and the meters that could be reading low" with scenarios {
  totals = "day,raw,pre,post,supply,lime\nMon,5000,24,20,5040,-40\n"
  with_tool(() => {
    expect run_on(dosed, totals) == CommandResult {
      exit_code: 1,
      stdout: """
        The mismatch is beyond the tolerances on 1 of 1 day.

        Suspects
          pre   explains every day if it reads 17.04% to 23.05% high
                the checks can't tell it from post
          post  explains every day if it reads 21.17% to 29.00% high
                the checks can't tell it from pre

        Another meter
          in line with a suspect  would tell that one from all the others
          on trunk                might not tell pre from post, as the tolerances could hide the fault

        Not accused, but could be reading low
          change(lime)  explains every day if it reads 7.94% to 10.22% low

        Checks (in = out)
          inlet, filters:  raw + pre + post = supply
          lime:            0 = change(lime) + pre + post

        Mismatches
          day  check  in - out  allowed
          Mon  lime     -4.000    0.540

        Flows if pre is at fault
          day  change(lime)       raw    pre*    post    supply    trunk*
          Mon       -40.000  5000.000  20.000  20.000  5040.000  5020.000
          * inferred from the meters

        Flows if post is at fault
          day  change(lime)       raw     pre   post*    supply    trunk*
          Mon       -40.000  5000.000  24.000  16.000  5040.000  5024.000
          * inferred from the meters

        """,
    }
  })
}
