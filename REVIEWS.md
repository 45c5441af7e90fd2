# Reviews

## 2027-01-07, at a9b6c81

One small bug, in the advice's wording. No wrong flow, range or mismatch, and no panic.

### Bug: the advice blames the tolerances for what a gap hides

    outside river town
    junction a b
    pipe in     river -> a    meter 0
    pipe main   a     -> b
    pipe bypass a     -> b    meter 0
    pipe out    b     -> town meter 0

    day,in,bypass,out
    Mon,1100,,1000

- **Right:** a meter on `main` might not tell `in` from `out` because `bypass` wasn't read. Every
  tolerance is 0, so none can hide anything. With `bypass` at 100, the report says "would tell".
- **Printed:** `on main  might not tell in from out, as the tolerances could hide the fault`. It says
  the same with 1% meters and `in` at 2000. That sends the operator after better meters, or away from
  a good place for one, when reading `bypass` would do.

### For the owner to decide

README.md or NOTES.md names each of these, but they could hurt a user. The worst is first. The rows
are for examples/mains.plant, under `day,in,mid,out`.

1. **A meter that gaps leave in no check isn't called unchecked.** `Mon,99999,,` and `Tue,5,,` give
   "Every day balances", no unchecked meter and exit code 0, though nothing was compared. So does
   `Mon,,,` alone. Only "Missing readings" and the table hint at it. SPEC.md has "A meter that takes
   part in no check is reported as unchecked".
2. **Meters that gaps make alike aren't accused together.** `Mon,1000,,800` accuses `in` alone. `out`
   is only named as possibly low and gets no table, and there's no advice. With no meter on `mid`, the
   same readings accuse both and advise one there. The ticket judges such a day "as if that pipe had
   no meter". This is wider than the question in NOTES.md: one gap on the day of a one-day fault does
   it too, between full rows of 1000s.
3. **"Explains every day" can understate a short fault.** `Mon,1000,1000,1000` and
   `Tue,1000,1040,1000` give `mid` 1.94% to 2.03% high on every day. That it could be 4% high on Tue
   alone isn't mentioned.
4. **Rows that are out of order can clear a faulty meter, with no warning.** With `mid` 10% high on
   Jan9 and Jan10, rows sorted as text (Jan1, Jan10, Jan2, Jan9) name nobody.
5. **A meter that drifts isn't named,** even if it's the only one in both failed checks, as with
   `Mon,1000,1050,1000` and `Tue,1000,1200,1000`. Nor is one whose sign is reversed on one day of two.
6. **Many tables are slow, and gaps add to each.** A year with 1,000 unmetered pipes and 20 tables
   took 20 s, and 77 s with 2% of its cells blank. 240 suspects on one header took 38 s, for a report
   of 214 MB.

### What was tried

- About 39,500 random plants of up to 5 places and 6 days, against a separate model that tries every
  set of places in exact arithmetic. They had gaps, tanks, loops, spells, dead and reversed meters,
  tolerances from 0 to 100% and readings up to a trillion. The suspects, ranges, earliest and latest
  days, signs, missing readings, mismatches, "would tell", flows and marks all agreed.
- About 14,300 of those had no gaps, and got the same report from the program before the ticket.
- Odd cells (quoted blanks, tabs, a no-break space, `"1,200"`, `1e3`, `*1200`, `?`), odd names of days,
  a byte-order mark, CR LF, the plant given as the readings, a link, a pipe and a full disk. A file
  that's cut within its last number is read as it stands, and a `Total` row is taken for a day.
- A year of 1,200 meters and gauges with 0%, 5% and 50% of the cells blank took 4 to 6 s. With a fault
  it took 14 s, with or without 5% blank.
