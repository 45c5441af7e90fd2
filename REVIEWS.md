# Reviews

## 2027-01-07, at a9b6c81

One small bug, in the advice's wording. No wrong flow, range or mismatch, and no panic.

### Bug: the advice blames the tolerances for what a gap hides

    outside river town
    junction a b
    pipe in     river -> a    meter 0
    pipe main   a     -> b
    pipe bypass a     -> b    meter 0
    pipe out    b     -> town meter 0

    day,in,bypass,out
    Mon,1100,,1000

- **Right:** a meter on `main` might not tell `in` from `out` because `bypass` wasn't read. Every
  tolerance is 0, so none can hide anything. With `bypass` at 100, the report says "would tell".
- **Printed:** `on main  might not tell in from out, as the tolerances could hide the fault`. It says
  the same with 1% meters and `in` at 2000. That sends the operator after better meters, or away from
  a good place for one, when reading `bypass` would do.

### For the owner to decide

README.md or NOTES.md names each of these, but they could hurt a user. The worst is first. The rows
are for examples/mains.plant, under `day,in,mid,out`.

1. **A meter that gaps leave in no check isn't called unchecked.** `Mon,99999,,` and `Tue,5,,` give
   "Every day balances", no unchecked meter and exit code 0, though nothing was compared. So does
   `Mon,,,` alone. Only "Missing readings" and the table hint at it. SPEC.md has "A meter that takes
   part in no check is reported as unchecked".
2. **Meters that gaps make alike aren't accused together.** `Mon,1000,,800` accuses `in` alone. `out`
   is only named as possibly low and gets no table, and there's no advice. With no meter on `mid`, the
   same readings accuse both and advise one there. The ticket judges such a day "as if that pipe had
   no meter". This is wider than the question in NOTES.md: one gap on the day of a one-day fault does
   it too, between full rows of 1000s.
3. **"Explains every day" can understate a short fault.** `Mon,1000,1000,1000` and
   `Tue,1000,1040,1000` give `mid` 1.94% to 2.03% high on every day. That it could be 4% high on Tue
   alone isn't mentioned.
4. **Rows that are out of order can clear a faulty meter, with no warning.** With `mid` 10% high on
   Jan9 and Jan10, rows sorted as text (Jan1, Jan10, Jan2, Jan9) name nobody.
5. **A meter that drifts isn't named,** even if it's the only one in both failed checks, as with
   `Mon,1000,1050,1000` and `Tue,1000,1200,1000`. Nor is one whose sign is reversed on one day of two.
6. **Many tables are slow, and gaps add to each.** A year with 1,000 unmetered pipes and 20 tables
   took 20 s, and 77 s with 2% of its cells blank. 240 suspects on one header took 38 s, for a report
   of 214 MB.

### What was tried

- About 39,500 random plants of up to 5 places and 6 days, against a separate model that tries every
  set of places in exact arithmetic. They had gaps, tanks, loops, spells, dead and reversed meters,
  tolerances from 0 to 100% and readings up to a trillion. The suspects, ranges, earliest and latest
  days, signs, missing readings, mismatches, "would tell", flows and marks all agreed.
- About 14,300 of those had no gaps, and got the same report from the program before the ticket.
- Odd cells (quoted blanks, tabs, a no-break space, `"1,200"`, `1e3`, `*1200`, `?`), odd names of days,
  a byte-order mark, CR LF, the plant given as the readings, a link, a pipe and a full disk. A file
  that's cut within its last number is read as it stands, and a `Total` row is taken for a day.
- A year of 1,200 meters and gauges with 0%, 5% and 50% of the cells blank took 4 to 6 s. With a fault
  it took 14 s, with or without 5% blank.

## 2027-01-07, a second review, at c62a83b

Two small bugs, in what's listed and how. No wrong suspect, range or flow, and no panic. The code
hasn't changed since the review above, so its bug and its cases still stand.

### Bug: a mismatch names places that have no part in it

This is examples/mains.plant with a second train, which shares no pipe or junction with the first.

    junction standby
    pipe s_in  river   -> standby meter 1%
    pipe s_out standby -> town    meter 1%

    day,in,mid,out,s_in,s_out
    Mon,1000,1015,1030,0,0

- **Right:** `Mon  a, b  -30.000  20.300`. NOTES.md has the report show the sum of the checks that
  "fail together". `standby` was shut, balances exactly and has no meter in common with `a` or `b`.
  It's rightly left out with `500,500` in place of `0,0`, or with `in` and `out` swapped.
- **Printed:** `Mon  a, b, standby  -30.000  20.300`, which sends the operator to the wrong train too.
- It can change the figures as well. With `9900,10100`, which just passes, the row is
  `a, b, standby  -230.000  220.300`.
- Two unrelated failures can also become one row. With a copy of the first train, through `c` and
  `d`, reading `100,101.5,103`, it's `a, b, c, d  -33.000  22.330`. With each train's first and last
  readings swapped, each gets its own row.
- Of 8,029 random plants with a mismatch, whose routes were each shut on about one day in five, 144
  had a row with places that pass and aren't joined to the rest of it. More left than entered in
  every such row.

### Bug: the headline writes its two counts in different ways

Give examples/mains.plant 1,000 days that each read `1000,1100,1000`. This only affects the looks.

- **Right:** `on 1,000 of 1,000 days`, or no comma in either.
- **Printed:** `on 1000 of 1,000 days`.

### For the owner to decide

These keep to the rules as they're written, but could hurt a user. The worst is first. The rows are
for examples/mains.plant unless another is named.

1. **A small mismatch anywhere else clears a plainly faulty meter.** With the two trains above,
   `Mon,1000,1100,1000,100,100` and `Tue,1000,1100,1000,100,103` name nobody, and show no flows on
   either day, though `mid` is 10% high on both and the trains don't meet.
2. **So does a trickle on a shut line,** if the tolerances are only percentages. `Tue,0,1,0` between
   two days of `1000,1100,1000` names nobody. Nor is anybody named for `Mon,0,500,0`, as no ratio
   turns 0 into 500.
3. **A gap can be filled from the accused meter alone.** After `Mon,1000,1000,1000` and
   `Tue,1000,1500,1000`, the row `Wed,,1500,` shows `*1500.000` for `in` and `out`. "Suspects" says
   that the fault could have lasted until Wed, but that day's row has no warning.
4. **A repeated header is read as a day, if the meters' names are numbers.** Name the pipes 101, 102
   and 201, and join two files that balance, each under `day,101,102,201`. Meter 201 is accused:
   "explains day if it reads 95.06% to 101.04% high". If 101 is 10% high in both, nobody is named.
5. **An impossible flow isn't pointed out.** At a junction with an unmetered overflow, 1000 in and
   5000 out give "Every day balances" and an overflow of -4000.000, though both meters are called
   unchecked. And a shut pipe may be shown running backwards: with examples/works.plant,
   `Tue,0,0,0,-500,510,0,0` under week.csv's header gives `sample` -0.200.

### What was tried

- 12,000 random plants of up to 30 junctions and 20 days, built from known flows with one meter high
  for a run of days, and with shut routes and gaps. Whenever there was a mismatch, that meter was
  accused. Every table balanced and kept to the tolerances, and every mismatch's figures added up.
- Each again with its declarations shuffled and half of its arrows reversed. The suspects, their
  ranges and their days never changed. The rows under "Mismatches" did in 143.
- Fitting a perfect meter where the report said that one "would tell" (1,354 plants), and in line
  with each suspect in turn (2,159). It always told them apart.
- Lines, trunks, trees, stars and grids, with every pipe metered. A year of about 240 pipes took at
  most 2.3 s, even with most meters out of tolerance. With 1,200 it took 13 to 23 s, or 33 to 91 s if
  a third of the readings were out of tolerance. 36,500 days of 20 pipes took 2.2 s.
- A pipe from a place to itself, a closed loop, places with no pipes, names such as `day`, `0`,
  `outside` and `"q"`, wide characters, 23 spellings of a tolerance, wrong arguments and a closed
  output. A plant given twice, semicolons, Latin-1, bare CRs and an empty last column are all refused.
