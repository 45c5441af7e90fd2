# Notes

## Open questions about the spec
None.

## Rules that must always hold
1. The flows that I'm shown balance exactly at every junction and tank.
2. If the readings could all be right to within their tolerances, nobody is accused.
3. Meters that no day of the spell can tell apart are accused together.
4. A meter is reported as unchecked exactly when no day's checks include it, and is then never
   accused.
5. If one meter reading high by a constant ratio explains a mismatch on every day, it's accused.
6. I'm never shown a flow that the meters don't determine.
7. If I'm told that a new meter would tell suspects apart, a perfect one clears those on one side.
8. A meter's table never shows it carrying a flow that its reading and its printed range rule out.
   The flows that they allow may be rounded outward to a thousandth.
9. I'm told that a sign could be wrong exactly when reversing that one meter's readings would turn a
   mismatch into a balance on every day.
10. If a mismatch comes from one meter being off by a constant ratio for one unbroken run of days,
    with every other reading within its tolerance, that meter is named. It's accused if it read high.
11. If it's named for the spell, its range holds that ratio, and that run lies within the earliest
    and latest days that I'm given for it.
12. Blanking a reading never turns a day that balanced into a mismatch.
13. A file with no gaps gets the report that it got before gaps were accepted, unless it has a
    repeated header, and apart from the sums under "Mismatches".

## Other rules
- The rows are taken to be in time order. The *spell* runs from the first day with a mismatch to the
  last, including any between them that balance.
- A ratio *fits* a meter if it explains every day. If none does, one that explains each day of the
  spell fits it, and the meter is named for the spell. A ratio is never negative, so signs that are
  reversed on only some days may fit nothing.
- Only reading high accuses, and it does so for the spell even if another meter explains every day.
  A meter that fits by reading low is named beside the suspects, and is a suspect only if no day of
  the spell can tell it from one that could be reading high. Both lists are in the order of
  declaration.
- A meter that's named for the spell is given the earliest day from which one ratio explains every
  day to the spell's end, and the latest to which one does from the spell's start. Each is worked
  out alone, and is left out if it's the spell's own start or end.
- Alike meters are accused together even where a ratio fits only one, and the report says which.
- A meter's or gauge's cell that's empty, or only spaces, is a *gap*. That day is judged, and its
  mismatches are listed, as if that meter weren't there. A row with only a day's name is all gaps.
- A meter's own blank day is explained, at any ratio and with either sign, just when it balances.
- If gaps leave a meter out of a day's checks and the other meters agree, any ratio above 0 explains
  that day. A ratio of 0 does only if the reading is within its tolerance of 0.
- "Missing readings" comes straight before the place for "Mismatches", if there are any gaps. Its
  days are in the rows' order, and each day's meters in the order of declaration.
- In a table of flows, a gap has the flow that the other meters give, with `*` before it unless the
  column's heading has one. Any flow that the day's gaps leave undetermined is a plain `?` (rule 6),
  even a suspect's in its own table.
- A table has one note on `?`. It blames the readings that were taken if a full row would have given
  any of its `?`s, and otherwise a loop that has no meter.
- A tank's gauge is a meter like any other, and can be accused.
- The meters and gauges that could have the wrong sign come straight after the headline, in the
  order in which they're declared. That accuses nobody, clears nobody and adds no table.
- A day balances only if all of its checks can pass at once. Checks that each pass may still fail
  together, and then the report shows their sum. No place is in two of a day's rows, and the checks
  that are in none can all pass at once.
- Checks are summed in one row only if pipes among the row's own places join them all, and leaving
  out any one of them would make the row fail by less, or pass. A row fails by the size of its
  "in - out" less what's allowed. A day's sums follow its other rows, in their first places' order
  of declaration.
- A suspect's reading has to be within its tolerance of the ratio times its true flow, on every day
  that it's said to explain, including those that balance. The range of ratios is printed rounded
  outward.
- A mismatch within the tolerances is shared among the meters roughly in proportion to their
  tolerances. It isn't a least-squares fit. An unchecked meter keeps its reading.
- Each suspect that a ratio fits gets a table of flows. If nobody is accused, each meter that could
  be reading low gets one instead. If no ratio fits any meter, there's one plain table, in which a
  day with a mismatch has no flows.
- The table of a meter that's named for the spell has only the spell's days. If any such table is
  printed, the report ends with the plain table for the other days.
- In a meter's own table, it takes as much of each day's mismatch as its exact range of ratios
  allows, and the other meters share what's left. So the ratio can differ from day to day.
- An unmetered pipe on a loop of unmetered pipes has no known flow. All of the outside counts as one
  place, so an unmetered way in and an unmetered way out make such a loop.
- Water may run either way in any pipe, so a negative inferred flow is shown and isn't a mismatch.
- A meter on a pipe "would tell" suspects apart only if, on some day, the checks at its two ends
  couldn't both pass, whatever it read. Those are the checks that are left by that day's gaps.
  Otherwise it "might not", and is listed last. The reason that's given is "the tolerances or a gap"
  if any day of the spell has a gap, and otherwise "the tolerances".
- No pipe is advised for suspects that only the tolerances or gaps confuse, and the advice assumes a
  perfect meter.
- There's no limit on the number of tables.
- Text such as `n/a`, a row with too few cells, a missing column, a repeated day, a column that isn't
  a meter's and a plant with no meters are refused. Only rows that are wholly blank are skipped.
- A name is one word with no comma, `#` or control character. No two places share one, and nor do two
  pipes or tanks.
- The words `gauge` and `meter` are refused among the names on a `junction` or `outside` line.
- A pipe's name can't begin with `change(` or end with `*`, as the report marks tanks and inferred
  flows that way.
