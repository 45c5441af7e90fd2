# Which Meter Is Lying

The daily totals at a water plant never quite add up. This command tells you whether the meters'
tolerances can account for the difference. If they can't, it tells you which single faulty meter
could, how far out that meter would be, and where another meter would tell the suspects apart. It
also works out the flows in the pipes that have no meter.

You give it two files: a description of the plant, and the daily readings. To try it, run these from
the top of this project.

    stet build
    tmp/main examples/works.plant examples/week.csv

The next three sections explain those two files and the report. In the examples, you type what
follows `$`, and `[...]` marks where some of the output has been cut.

## Describing the plant

    $ cat examples/works.plant
    # A small works. Volumes are in cubic meters.
    outside river town lagoon drain
    junction inlet clarifier filters lab
    tank clearwell gauge 15

    pipe raw       river     -> inlet      meter 1%
    pipe dosed     inlet     -> clarifier
    pipe sludge    clarifier -> lagoon     meter 5%
    pipe settled   clarifier -> filters
    pipe filtered  filters   -> clearwell  meter 1%
    pipe supply    clearwell -> town       meter 1% + 2
    pipe sample    clearwell -> lab        meter 0.5
    pipe rinse     town      -> lab        meter 2%
    pipe lab_waste lab       -> drain

- There are three kinds of place. `outside` names where water comes from or goes to, a `junction`
  passes on all that it receives, and a `tank` can store some.
- A `pipe` has a name, and runs from one place to another. Declare each place before its pipes.
- A pipe's name can't begin with `change(` or end with `*`, which the report uses as marks.
- A `#` begins a comment at the start of a line or after a space.
- A pipe with no `meter` is unmetered, and a tank with no `gauge` has its change inferred. Only a
  pipe has a meter and only a tank has a gauge, so a `junction` or `outside` line can't have either
  word. A gauge counts as a meter, and can be accused like any other.
- A tolerance is a percentage of the reading, a volume, or their sum. It's a hard limit, so allow
  for everything that a healthy meter may be out by. A leak that isn't described looks like a fault.

## Giving the readings

    $ cat examples/week.csv
    day,raw,sludge,filtered,clearwell,supply,sample,rinse
    Mon,5310,148,4860,120,4725,6,3
    Tue,5620,161,5135,-85,5230,6,4
    Wed,5085,139,4668,40,4610,5,3

The first column names the day, and the rows are in time order. Each meter has a column, and each
gauged tank has one for the rise in its contents, which is negative if they fell. Use one unit
throughout, with at most three decimal places, up to a trillion. A negative flow runs against its
pipe's arrow.

A row whose cells after the first are just the meters' and gauges' names, in any order, is refused
as a repeated header. If the names are numbers and real readings happen to match them, write one
another way, such as `101.0` for `101`.

## Reading the report

    $ tmp/main examples/works.plant examples/week.csv
    The mismatch is beyond the tolerances on 3 of 3 days.

    Suspects
      raw     explains every day if it reads 3.89% to 8.05% high
              the checks can't tell it from sludge
      sludge  explains every day if it reads 55.38% to 74.19% low
              the checks can't tell it from raw

    Another meter
      on dosed                would tell raw from sludge
      in line with a suspect  would tell that one from all the others

    Checks (in = out)
      inlet, clarifier, filters:  raw = sludge + filtered
      clearwell:                  filtered = change(clearwell) + supply + sample

    Unchecked meters (in no check, so a fault in one would go unseen)
      rinse

    Mismatches
      day  check                      in - out  allowed
      Mon  inlet, clarifier, filters   302.000  109.100
      Tue  inlet, clarifier, filters   324.000  115.600
      Wed  inlet, clarifier, filters   278.000  104.480

    Flows if raw is at fault
    [...]

    Flows if sludge is at fault
    [...]

Here about 300 more enters the works each day than leaves it, but the tolerances only allow about
110 of that. If one meter is to blame, `raw` reads high or `sludge` reads low, and a meter on
`dosed` would show which. The two cuts are tables that give every flow on each day.

A *check* is a group of places that water can only enter or leave through meters, so those meters
have to add up. A meter that's in no check is *unchecked*. A day *balances* if there are flows that
add up at every junction and tank, and that keep every meter within its tolerance. Otherwise the day
has a *mismatch*.

A meter's *ratio* is its reading divided by its true flow, so a ratio of 1.05 is 5% high. A ratio
*explains* a day if the day would balance with that meter reading that ratio times its flow, give or
take its tolerance. The report gives the range of ratios that explain the days, rounded outward.
Those ratios are said to *fit* the meter.

Two meters are *alike* if the checks can't tell an error in one from an error in the other. A meter
is *accused*, and listed under "Suspects", if it could explain the mismatch by reading high. So is
any meter that's like it, as `sludge` is here. Any other meter that could explain it by reading low
is listed separately, and isn't accused. A meter that's given a range in either list is *named*.

Each suspect that has a range of ratios gets a table of flows. If nobody is accused, each meter that
could be reading low gets one instead.

Leave out the readings to see only the checks and the unchecked meters. The exit code is 0 if every
day balances, 1 if one doesn't, 2 for bad input and 3 if the report was cut short.

## A fault that lasts only some of the days

The *spell* runs from the first day with a mismatch to the last, including any between them that
balance. If no ratio of a meter's explains every day, but one explains each day of the spell, the
meter is named for the spell. It's accused if it read high, even if another explains every day. This
example has three meters in a line, called `in`, `mid` and `out`.

    $ tmp/main examples/mains.plant examples/spell.csv
    The mismatch is beyond the tolerances on 3 of 7 days.

    Suspects
      mid  explains Wed to Fri if it reads 7.82% to 12.23% high
           it could have begun as early as Tue
           it could have lasted until Sat
    [...]

A fault can hide within the tolerances, or on a day with no flow, as on Tue and Sat here. So the
report says how far your records may need correcting. The earliest day is the first from which one
ratio explains every day to the spell's end, and the latest is the last to which one explains every
day from the spell's start. Each is left out if it's the spell's own start or end.

The meter's table, "Flows if mid is at fault from Wed to Fri", has only the spell's days. The report
then ends with "Flows on the other days", which trusts every meter.

## A meter with the wrong sign

If there's a mismatch, but every day would balance with one meter's or gauge's signs reversed, the
report says so above the suspects, under "Could have the wrong sign". Look into that first: a tank
whose falls were entered as rises can make its outlet seem to read high.

## A reading that wasn't taken

To leave a gap, keep the commas and leave the cell empty, or only spaces. A zero is a reading. Text
such as `n/a`, a row with too few cells and a missing column are refused.

    $ cat examples/gaps.csv
    day,in,mid,out
    Mon,1000,1000,1000
    Tue,1200,,1200
    Wed,,,

That day is judged, and its mismatches are listed, as if that pipe had no meter or that tank no
gauge. The other days still use it, and "Checks" still lists the checks for a *full row*, which has
no gaps. A meter's own blank day counts as explained, at any ratio and with either sign, just when
that day balances.

    $ tmp/main examples/mains.plant examples/gaps.csv
    Every day balances within the tolerances. Nobody is accused.
    [...]

    Missing readings
      Tue  mid
      Wed  in, mid, out

    Flows
      day        in        mid       out
      Mon  1000.000   1000.000  1000.000
      Tue  1200.000  *1200.000  1200.000
      Wed         ?          ?         ?
      * inferred from the meters
      ? unknown, as the readings that were taken don't determine it

A gap is filled with the flow that the other meters give, and has a `*` unless its column's heading
does. Any flow that they don't determine that day is a `?`. If a full row wouldn't have given any of
a table's `?`s either, its note says "as it's on a loop that has no meter" instead.

A meter or gauge that's in no check on any day is listed as unchecked, even if it was never read. If
a full row would check it, the list says that "gaps leave it out of every day's checks". That
doesn't change the headline or the exit code.

Gaps can also make meters alike. If `mid` is blank on each day of the spell, nothing tells `in` from
`out`, so they're accused together. Days outside the spell don't count.

## Limits

- The rows must be in time order. A day's name is only a label, so nothing checks that they are.
- A meter that drifts, or goes wrong twice, may not be named. Nor may one whose signs are reversed
  on only some days, as a ratio is never negative.
- A meter that explains every day may really have been further out for fewer days.
- A small mismatch in an unrelated train, or route through the plant, can clear a plainly faulty
  meter. So can a trickle on a shut line, if the tolerance is only a percentage.
- "Flows on the other days" may fill a gap from the accused meter, on a day that its fault could
  have reached.
- A flow that runs backwards, such as an overflow of -4000, is shown but isn't pointed out, and
  isn't a mismatch.
- A `Total` row is taken for a day.
- A gap can hide a fault, as that day has fewer checks.
- A new meter only helps while the fault lasts.
- A pipe is only advised for suspects that a full row's checks can't tell apart. None is advised for
  those that only the tolerances or gaps confuse, even where one would help.
- The advice assumes a perfect meter, so a rough one may leave the same suspects.
- There's no limit on the number of tables. A year of readings takes about 0.2 s for 50 pipes, 2 s
  for 240 and 50 s for 1,200, if there are few tables. With 240 suspects on one header, it takes
  over a minute and 700 MB of memory, and the report is 200 MB long. It takes about 7 minutes if
  their ranges are so narrow that the other meters have to share most days' mismatches.
- Gaps add little time unless many pipes are unmetered. With 1,000 of those, a year that has
  different gaps every day takes about 6 s more for each table.

## What is proved, and what is only tested

`stet prove` proves the claims in the code for every input, and `stet test --scripts` runs the
tests. The proofs cover what the program works out. They stop short of the report that it prints.

### Proved

- Each row that's read after the header becomes a day. Each meter's reading comes from the column
  with its name, and is allowed its own tolerance on either side, rounded up to a thousandth. A
  meter has a gap exactly when its cell is blank.
- Leaving a reading blank never stops a day from balancing.
- A meter's own blank day is explained, at any ratio and with either sign, exactly when it balances.
- Meters that are alike on every day of the spell are accused together. That includes any that are
  alike in a full row.
- The unchecked meters are exactly those that are in no check on any day. If you give no readings,
  they're those that are in none of a full row's checks.
- A flow that's found to follow from the metered flows is the only one that they allow. They have
  tolerances, so it's no more exact than they are.
- A new meter on an advised pipe would put those suspects in different checks, on a day with no
  gaps.
- The least and the most that a check's "in - out" could be are added up exactly from its meters'
  readings and tolerances.

### Checked on every run

The search for flows isn't proved. Instead, the program verifies each of the search's answers, and
would stop without a report if one were wrong. It's proved that these things are true whenever it
doesn't stop.

- The flows add up exactly at every junction and tank. They keep every meter within its tolerance,
  apart from the one that a table takes to be at fault.
- That meter's flow is less than a thousandth from one that agrees with its reading, if it has one,
  at some ratio in its range.
- A day is called a mismatch exactly when it can't balance, and nobody is accused unless some day is
  one.
- An unchecked meter is never accused.
- If there's a mismatch, a meter is accused exactly when it, or one that's like it, has a ratio
  above 1 that explains each day of the spell.
- A named meter's range has exactly the ratios, from 0 up, that explain every day. If there are
  none, it has exactly those that explain the spell. Its earliest and latest days are as described
  above.
- Suppose that a mismatch comes from one meter being off by a constant ratio, from 0 up, for one
  unbroken run of days, and that every other reading is within its tolerance. Then that meter is
  named, and it's accused if it read high.
- If that meter is named for the spell, its range holds the true ratio, and the fault lies within
  its earliest and latest days. If it's said to explain every day, its range may miss the true
  ratio.
- A meter is said to possibly have the wrong sign exactly when there's a mismatch, and reversing
  just its readings would make every day balance.

### Only tested

The tests use worked examples, and most of these are also tried on random plants, against a slow and
simple model of the program.

- The program finishes, accepts good files, and never stops because the search was wrong.
- It reads the plant's file, splits the readings into rows and cells, and reads each number. It
  skips blank rows, and refuses bad files, such as one with a repeated header.
- It lists the right checks as a day's mismatches, and sums the right ones in one row.
- It gives tables to the right meters, for the right days, and shares out each mismatch.
- On a day that gets flows, it shows each flow that the trusted readings determine, and a `?` for
  each other one. It gives the right reason for a `?`, and it lists and marks the gaps.
- It advises every pipe that would put alike suspects in different checks, and a second meter in
  line with a suspect gives that one a check of its own.
- Where it says that a meter on a pipe "would tell" suspects apart, a perfect one clears those on
  one side. A real one has to be accurate enough, and the report doesn't say how accurate.
- The report and the exit code say what was worked out, and no two pipes or tanks print the same.
  The tests read each section of the report back.
