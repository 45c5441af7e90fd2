# Notes

## Open questions about the spec
None.

## Rules that must always hold
The claims in src/ cite these by number. README.md explains their terms.

1. The flows that I'm shown balance exactly at every junction and tank.
2. If the readings could all be right to within their tolerances, nobody is accused. Blanking a
   reading never turns a day that balanced into a mismatch.
3. Meters that no day of the spell can tell apart are accused together, even where a ratio fits only
   one of them.
4. A meter is reported as unchecked exactly when no day's checks include it, and is then never
   accused.
5. If a mismatch comes from one meter being off by a constant ratio, on every day or for one unbroken
   run of days, with every other reading within its tolerance, that meter is named. It's accused if
   it read high. If it's named for the spell, its range holds that ratio, and that run lies within
   the earliest and latest days that I'm given for it.
6. I'm never shown a flow that the meters don't determine, even a suspect's in its own table.
7. If I'm told that a new meter would tell suspects apart, a perfect one clears those on one side.
8. A meter's table never shows it carrying a flow that its reading and its printed range rule out.
   The flows that they allow may be rounded outward to a thousandth.
9. I'm told that a sign could be wrong exactly when reversing that one meter's readings would turn a
   mismatch into a balance on every day.

## Other rules
These are the ones that neither SPEC.md nor README.md gives.

### The files
- A name is one word with no comma, `#` or control character. No two places share one, and nor do two
  pipes or tanks.
- A plant with no meters, a repeated day and a column that isn't a meter's are refused. Only rows
  that are wholly blank are skipped.

### Mismatches
- A day balances only if all of its checks can pass at once. Checks that each pass may still fail
  together, and then the report shows their sum. No place is in two of a day's rows, and the checks
  that are in none can all pass at once.
- Checks are summed in one row only if pipes among the row's own places join them all, and leaving
  out any one of them would make the row fail by less, or pass. A row fails by the size of its
  "in - out" less what's allowed. A day's sums follow its other rows, in their first places' order
  of declaration.
- "Missing readings" comes straight before the place for "Mismatches", if there are any gaps. Its
  days are in the rows' order, and each day's meters in the order of declaration.

### Suspects
- A meter that fits by reading low, and isn't accused, is named in a list of its own. The report says
  so of a suspect that no ratio fits. Both lists are in the order of declaration.
- A meter's ratio has to explain every day that it's named for, including those that balance.
- If gaps leave a meter out of a day's checks and the other meters agree, any ratio above 0 explains
  that day. A ratio of 0 does only if the reading is within its tolerance of 0.
- The meters that could have the wrong sign come straight after the headline, in the order of
  declaration. That accuses nobody, clears nobody and adds no table.

### Advice
- A meter on a pipe "would tell" suspects apart only if, on some day, the checks at its two ends
  couldn't both pass, whatever it read. Those are the checks that are left by that day's gaps.
  Otherwise it "might not", and is listed last. The reason that's given is "the tolerances or a gap"
  if any day of the spell has a gap, and otherwise "the tolerances".

### Tables of flows
- If no ratio fits any meter, there's one plain table, in which a day with a mismatch has no flows.
- A mismatch within the tolerances is shared among the meters roughly in proportion to their
  tolerances. It isn't a least-squares fit. An unchecked meter keeps its reading.
- In a meter's own table, it takes as much of each day's mismatch as its exact range of ratios
  allows, and the other meters share what's left. So the ratio can differ from day to day.
- An unmetered pipe on a loop of unmetered pipes has no known flow. All of the outside counts as one
  place, so an unmetered way in and an unmetered way out make such a loop.
