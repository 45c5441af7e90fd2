# Notes

## Open questions about the spec
- **Should a meter that reads low be accused?** The spec only tests for one that reads high, so only
  that accuses. A meter that would explain every day by reading low is named beside the suspects,
  and is a suspect only if the checks can't tell it from one that could be reading high.
- **What if the checks can't tell two meters apart, but a constant ratio fits only one?** The spec
  says "always accused together", so both are accused, and the report says which the ratio fits.
- **Can a tank's change in contents be wrong?** The spec doesn't say. A tank's gauge is treated as a
  meter, with a tolerance, and can be accused. Otherwise a bad gauge would put the blame on a pipe.

## Rules that must always hold
1. The flows that I'm shown balance exactly at every junction and tank.
2. If the readings could all be right to within their tolerances, nobody is accused.
3. Meters that the checks can't tell apart are accused together.
4. A meter that takes part in no check is reported as unchecked, and is never accused.
5. If one meter reading high by a constant ratio explains a mismatch on every day, it's accused.
6. I'm never shown a flow that the meters don't determine.
7. A new meter in a place that I'm advised does tell those suspects apart.
