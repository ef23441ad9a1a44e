# Notes

## Open questions about the spec
- **How much is "much worse", or "clearly worse"?** We take it as 10 percentage points (`min_gap`), together with a significance test on the held-back cases. A rise from 0.1% to 5% is therefore only reported if the caller lowers `min_gap`.
- **Which cases does the minimum size count?** We count all the cases that meet the condition, searched and held back together, so a spot's held-back share may be smaller. The rest that a spot is compared with has to reach that size too.
- **Is a group that only failed to improve a regression?** We say no. It has to be worse than its own previous version, and to have lost more ground than the rest.

## Rules that must always hold
1. Every count in a report is what I get by filtering my cases with that condition.
2. I'm shown a longer condition only if it's clearly worse than each of its simpler parts.
3. The cases that are held back have no say in which conditions are proposed.
4. I never see a group that's smaller than my minimum size.
5. I'm not sent after noise: a weak spot is also clearly worse than the rest on the held-back cases.
6. A group that I'm told has regressed really fails more often than it did before.
7. I get a few different weak spots, and not one of them several times over.
