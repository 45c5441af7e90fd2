# Which Meter Is Lying

A command that balances a water plant's metered flows, infers the unmetered ones, and finds which
single meter, reading high by a constant ratio, could explain a mismatch.

    stet build
    tmp/main examples/works.plant examples/week.csv

    The mismatch is beyond the tolerances on 3 of 3 days.

    Suspects
      raw     explains every day if it reads 3.89% to 8.05% high
              the checks can't tell it from sludge
      sludge  explains every day if it reads 55.38% to 74.19% low
              the checks can't tell it from raw

    Another meter
      on dosed                would tell raw from sludge
      in line with a suspect  would tell that one from all the others

    Checks (in = out)
      inlet, clarifier, filters:  raw = sludge + filtered
      clearwell:                  filtered = change(clearwell) + supply + sample

    Unchecked meters (in no check, so a fault in one would go unseen)
      rinse

The report goes on with each day's failed checks, and a table of every flow for each suspect that
could be at fault. Leave out the readings to see only the checks and the unchecked meters. The exit
code is 0 if every day balances, 1 if one doesn't, 2 for bad input and 3 if the report was cut short.

## The plant

    # A small works. Volumes are in cubic meters.
    outside river town lagoon drain
    junction inlet clarifier filters lab
    tank clearwell gauge 15

    pipe raw       river     -> inlet      meter 1%
    pipe dosed     inlet     -> clarifier
    pipe sludge    clarifier -> lagoon     meter 5%
    pipe settled   clarifier -> filters
    pipe filtered  filters   -> clearwell  meter 1%
    pipe supply    clearwell -> town       meter 1% + 2
    pipe sample    clearwell -> lab        meter 0.5
    pipe rinse     town      -> lab        meter 2%
    pipe lab_waste lab       -> drain

- `outside` names where water comes from or goes to. Declare each place before its pipes.
- A pipe with no `meter` is unmetered, and a tank with no `gauge` has its change inferred.
- A tolerance is a percentage of the reading, a volume, or their sum. It's a hard limit, so allow for
  everything that a healthy meter may be out by. A leak that isn't described looks like a fault.

## The readings

    day,raw,sludge,filtered,clearwell,supply,sample,rinse
    Mon,5310,148,4860,120,4725,6,3
    Tue,5620,161,5135,-85,5230,6,4
    Wed,5085,139,4668,40,4610,5,3

The first column names the day. Each meter has a column, and each gauged tank has one for the rise in
its contents, which is negative if they fell. Use one unit throughout, with at most three decimal
places, up to a trillion. A negative flow runs against its pipe's arrow.

A year of readings takes about 0.2 s for 50 pipes, 2 s for 240 and 45 s for 1,200.

## How sure it is

A *zone* is a set of places that unmetered pipes join, and each zone's balance is a check.

**Proved**
- Given the zones, meters that enter every check alike are accused together, and a meter that's in no
  check is never accused. No unmetered pipe is in a check. That zones are no larger than they need to
  be is only tested.
- A reading's allowed range is its tolerance on either side, rounded up to a thousandth.

**Checked on every run,** by checks that are proved to mean this. If one failed, the program would
stop and print no report.
- The flows that are found balance exactly at every junction and tank, and keep every trusted meter
  within its tolerance.
- A day is only called a mismatch if no such flows exist. It's proved that nobody is accused unless
  some day is a mismatch.

**Only tested,** with examples and against a slow model on random plants
- A meter that reads high by a constant ratio is accused if there's a mismatch, and the range given
  for its ratio is right.
- The list of unchecked meters is complete, and no flow is shown that the meters don't determine.
- A new meter in an advised place lets the checks tell those suspects apart. Whether a small fault
  then shows depends on that meter's tolerance.
- Reading the files, and printing the report, including that the printed flows balance.
