# Which Meter Is Lying

A command that balances a water plant's metered flows, infers the unmetered ones, and finds which
single meter, reading high by a constant ratio, could explain a mismatch, on every day or for a
spell.

    stet build
    tmp/main examples/works.plant examples/week.csv

    The mismatch is beyond the tolerances on 3 of 3 days.

    Suspects
      raw     explains every day if it reads 3.89% to 8.05% high
              the checks can't tell it from sludge
      sludge  explains every day if it reads 55.38% to 74.19% low
              the checks can't tell it from raw

    Another meter
      on dosed                would tell raw from sludge
      in line with a suspect  would tell that one from all the others

    Checks (in = out)
      inlet, clarifier, filters:  raw = sludge + filtered
      clearwell:                  filtered = change(clearwell) + supply + sample

    Unchecked meters (in no check, so a fault in one would go unseen)
      rinse

The report goes on with each day's failed checks, and a table of every flow for each suspect that
could be at fault. If nobody is accused, each meter that could be reading low gets a table.

If every day would balance with one meter's or gauge's signs reversed, the report says so above the
suspects, under "Could have the wrong sign". Look into that first: a tank whose falls were entered
as rises can make its outlet seem to read high.

Leave out the readings to see only the checks and the unchecked meters. The exit code is 0 if every
day balances, 1 if one doesn't, 2 for bad input and 3 if the report was cut short.

## A fault that lasts only some of the days

The *spell* runs from the first day with a mismatch to the last, including any between them that
balance. If no ratio of a meter's explains every day, but one explains each day of the spell, the
meter is named for the spell. It's accused if it read high, even if another explains every day.

    tmp/main examples/mains.plant examples/spell.csv

    The mismatch is beyond the tolerances on 3 of 7 days.

    Suspects
      mid  explains Wed to Fri if it reads 7.82% to 12.23% high
           it could have begun as early as Tue
           it could have lasted until Sat

A fault can hide within the tolerances, or on a day with no flow, as on Tue and Sat here. So the last
two lines say how far your records may need correcting. Each is left out if it's the spell's own
start or end. The meter's table, "Flows if mid is at fault from Wed to Fri", has only the spell's
days, and the report ends with "Flows on the other days", which trusts every meter.

## The plant

    # A small works. Volumes are in cubic meters.
    outside river town lagoon drain
    junction inlet clarifier filters lab
    tank clearwell gauge 15

    pipe raw       river     -> inlet      meter 1%
    pipe dosed     inlet     -> clarifier
    pipe sludge    clarifier -> lagoon     meter 5%
    pipe settled   clarifier -> filters
    pipe filtered  filters   -> clearwell  meter 1%
    pipe supply    clearwell -> town       meter 1% + 2
    pipe sample    clearwell -> lab        meter 0.5
    pipe rinse     town      -> lab        meter 2%
    pipe lab_waste lab       -> drain

- `outside` names where water comes from or goes to. Declare each place before its pipes.
- A pipe's name can't begin with `change(` or end with `*`, which the report uses as marks.
- A `#` begins a comment at the start of a line or after a space.
- A pipe with no `meter` is unmetered, and a tank with no `gauge` has its change inferred. Only
  a pipe has a meter and only a tank has a gauge, so a `junction` or `outside` line can't have
  either word. A gauge counts as a meter, and can be accused like any other.
- A tolerance is a percentage of the reading, a volume, or their sum. It's a hard limit, so allow for
  everything that a healthy meter may be out by. A leak that isn't described looks like a fault.

## The readings

    day,raw,sludge,filtered,clearwell,supply,sample,rinse
    Mon,5310,148,4860,120,4725,6,3
    Tue,5620,161,5135,-85,5230,6,4
    Wed,5085,139,4668,40,4610,5,3

The first column names the day, and the rows are in time order. Each meter has a column, and each
gauged tank has one for the rise in its contents, which is negative if they fell. Use one unit
throughout, with at most three decimal places, up to a trillion. A negative flow runs against its
pipe's arrow.

A row whose cells after the first are just the meters' and gauges' names, in any order, is refused
as a repeated header. If the names are numbers and real readings happen to match them, write one
another way, such as `101.0` for `101`.

## A reading that wasn't taken

To leave a gap, keep the commas and leave the cell empty, or only spaces. A zero is a reading. Text
such as `n/a`, a row with too few cells and a missing column are refused.

    day,in,mid,out
    Mon,1000,1000,1000
    Tue,1200,,1200
    Wed,,,

That day is judged, and its mismatches are listed, as if that pipe had no meter or that tank no
gauge. The other days still use it, and "Checks" still lists the checks for a full row. A meter's own
blank day counts as explained, at any ratio and with either sign, just when that day balances.

    tmp/main examples/mains.plant examples/gaps.csv

    Missing readings
      Tue  mid
      Wed  in, mid, out

    Flows
      day        in        mid       out
      Mon  1000.000   1000.000  1000.000
      Tue  1200.000  *1200.000  1200.000
      Wed         ?          ?         ?
      * inferred from the meters
      ? unknown, as the readings that were taken don't determine it

A gap is filled with the flow that the other meters give, and has a `*` unless its column's heading
does. Any flow that they don't determine that day is a `?`. If a full row wouldn't have given any of
a table's `?`s either, its note says "as it's on a loop that has no meter" instead.

A meter or gauge that's in no check on any day is listed as unchecked, even if it was never read. If
a full row would check it, the list says that "gaps leave it out of every day's checks". That
doesn't change the headline or the exit code.

Gaps can also make meters alike. If `mid` is blank on each day of the spell, nothing tells `in` from
`out`, so they're accused together. Days outside the spell don't count.

## Limits

- The rows must be in time order. A day's name is only a label, so nothing checks that they are.
- A meter that drifts, or goes wrong twice, may fit nothing. So may one whose signs are reversed on
  only some days, as a ratio is never negative.
- A meter that explains every day may really have been further out for fewer days.
- A small mismatch in an unrelated train can clear a plainly faulty meter. So can a trickle on a shut
  line, if the tolerance is only a percentage.
- "Flows on the other days" may fill a gap from the accused meter, on a day that its fault could have
  reached.
- A flow that runs backwards, such as an overflow of -4000, is shown but isn't pointed out, and isn't
  a mismatch.
- A `Total` row is taken for a day.
- A gap can hide a fault, as that day has fewer checks.
- A new meter only helps while the fault lasts.
- A pipe is only advised for suspects that a full row's checks can't tell apart. None is advised for
  those that only the tolerances or gaps confuse, even where one would help.
- The advice assumes a perfect meter, so a rough one may leave the same suspects.
- There's no limit on the number of tables. A year of readings takes about 0.2 s for 50 pipes, 2 s
  for 240 and 50 s for 1,200, if there are few tables. With 240 suspects on one header, it takes over
  a minute and 700 MB of memory, and the report is 200 MB long. It takes about 7 minutes if their
  ranges are so narrow that the other meters have to share most days' mismatches.
- Gaps add little time unless many pipes are unmetered. With 1,000 of those, a year that has
  different gaps every day takes about 6 s more for each table.

## How sure it is

A day's *checks* are the sets of places whose edge is only crossed by meters that were read. Two
meters are *alike* if, on each day of the spell, they enter every check in the same way, or every
check in opposite ways. A ratio *explains* a day if some flows balance, with that meter within its
tolerance of the ratio times its flow, and the rest within theirs. Flows *fit* a day if they balance
and keep every meter within its tolerance. A meter that wasn't read sets no limit on that day's
flows.

**Proved**
- Each row that's read after the header becomes a day. Each meter's allowed range there comes from
  the column with its name and from its own tolerance, on either side and rounded up to a
  thousandth. An unmetered link has none, and a meter has none just when its cell is blank.
- If some flows fit a day, then some still do with any of its readings blanked.
- A meter's own blank day is explained, at any ratio and with either sign, just when some flows fit
  it.
- Meters that are alike are accused together. That includes any that a full row can't tell apart.
- The unchecked meters are exactly those in no check on any day. Without readings, they're those in
  none of a full row's checks.
- An inferred flow is the only one that the metered flows allow. Those have tolerances, so it's no
  more exact than they are. Leaving out the meters that weren't read, and a suspect in its own table,
  when deciding which flows are a `?` is only tested, and so is the reason that's given for one.
- A new meter on an advised pipe puts those suspects in different checks, on a day with no gaps. The
  tolerances or a gap may still hide the fault, and the report's word on that is only tested.
- The least and the most that a check's "in - out" could be are added up exactly from its meters'
  allowed ranges.

**Checked on every run.** The search for flows isn't proved. Each of its answers is checked, and if
one were wrong, the program would stop and print no report. It's proved that passing those checks
means:
- The flows that are found balance exactly at every junction and tank, and keep every trusted meter
  within its tolerance.
- A day is a mismatch exactly when no flows fit it, so blanking a reading never makes it one.
  Nobody is accused unless some day is one.
- An unchecked meter is never accused.
- If there's a mismatch, a meter is accused exactly when it, or one that's like it, has a ratio
  above 1 that explains each day of the spell.
- A named meter's range holds all the ratios from 0 up that explain every day, and no others. If there
  are none, it holds just those that explain the spell.
- Its earliest day is the first from which one ratio explains every day to the spell's end. Its
  latest is the last to which one ratio explains every day from the spell's start.
- If a mismatch comes from one meter being off by a constant ratio, from 0 up, for one unbroken run
  of days, with every other reading within its tolerance, that meter is named. It's accused if it
  read high. If it's named for the spell, its range holds that ratio, and that run lies within its
  earliest and latest days. If it's said to explain every day, its range may miss that ratio.
- A meter is named as possibly having the wrong sign exactly when there's a mismatch, and every day
  would balance with its readings reversed and no others.
- In a meter's own table, its flow is less than a thousandth from one that agrees with that day's
  reading, if it has one, at some ratio in its range.

**Only tested,** with examples and against a slow model on random plants
- That the program finishes, accepts good files and never fails one of those checks.
- Reading the plant's file, splitting the CSV into rows and cells, skipping blank rows, refusing a
  repeated header, and reading a number from a cell.
- That every flow which could be known is shown, on the days that get flows.
- Which checks are listed as a day's mismatches, with or without gaps, which of them are summed in
  one row, and that gaps are listed and marked.
- That a file with no gaps gets the report that it did before gaps were accepted, unless it has a
  repeated header, and apart from the sums under "Mismatches".
- That every pipe which would put alike suspects in different checks is listed, and that a second
  meter in line with a suspect gives it a check of its own.
- That where the report says a meter on a pipe "would tell" suspects apart, a perfect one clears
  those on one side. A real one has to be accurate enough, and the report doesn't say how accurate.
- Which meters get tables, which days each table has, how a mismatch is shared, and that no two
  pipes or tanks print alike.
- The report and the exit code, since the proofs stop at the values that are passed to be printed.
  The tests read back the headline, the wrong signs, the suspects, their days and their ranges
  (rounded outward), the advice, the checks, the unchecked meters, the mismatches and each table of
  flows.
