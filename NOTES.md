# Notes

## Open questions about the spec
- **How much is "much worse", or "clearly worse"?** We take it as 10 percentage points (`min_gap`), together with a significance test on the held-back cases. A rise from 0.1% to 5% is therefore only reported if the caller lowers `min_gap`.
- **Which cases does the minimum size count?** We count all the cases that meet the condition, searched and held back together, so a spot's held-back share may be smaller. The rest that a spot is compared with has to reach that size too.
- **Is a group that only failed to improve a regression?** We say no. It has to be worse than its own previous version, and to have lost more ground than the rest.
- **When do two spots differ "only in their cut-offs"?** We say when they have the same terms, apart from the numbers after `<` and `>=`. So below `x >= 40 and x < 60`, the spot `x >= 40` needs just `min_size` new cases. The alternative is to ask for half wherever the two cut the same attributes.
- **Can cases be near copies of each other?** We take them to be independent. With ten copies of each case under different ids, pure noise gave a weak spot in 96% of runs. The alternative is to let a case name its family, and to hold back and test whole families.
- **Are there thousands of attribute names, as with tags or words?** We assume not, and keep a full column for each. 100,000 cases with 5 of 10,000 tags each take about 70 s and 2 GB. The alternative is a sparse table, which means rewriting the search's tables and their proofs.

## Rules that must always hold
Of the cases that are in no spot shown above a spot, its **new** cases meet its condition, and the others are **left**.
1. Every count in a report, the new ones too, is what I get by filtering my cases.
2. I'm shown a longer condition only if it's clearly worse than each of its simpler parts.
3. The cases that are held back have no say in which conditions are proposed.
4. I never see a group that's smaller than my minimum size. That includes a spot's new cases and those left.
5. Each weak spot tells me of failures that the spots above it don't, and the held-back cases bear that out: its new cases are clearly worse than those left. A spot that's dropped for `max_spots` sets no cases aside.
6. A group that I'm told has regressed really fails more often than it did before, and so do its new cases.
7. I get a few different weak spots, and not one of them several times over. Half of a spot's cases are new if it differs from one above it only in its cut-offs.

## Other rules
- Besides passing on the held-back cases, a spot's new cases have to pass the test against those left on all the cases, with no correction. That test isn't part of the p-value.
- A regression's p-value also takes in the tests that the whole spot got worse, and that its new cases did.
- A case that lacks an attribute meets only `is missing` for it, and not `!=`.
- An attribute may be a number in some cases and a category in others. A number then meets every `!=`, and a category meets no `<` or `>=`.
- Infinite numbers are allowed. Categories are compared exactly, with no trimming or change of case.
- A cut-off comes from the searched cases, and is printed in full. An attribute with more than 257 different numbers is cut near 256 quantiles, and more finely toward its ends.
- A category is printed as a JSON string. So is an attribute's name or an id that's empty, or has a space, a comma, a quote or a character that's unsafe to print. Those characters are escaped.
- A condition has at most one `>=`, one `<` and one `!=` for each attribute.
- A `!=` term is proposed as an `=` on the same attribute, if that picks the same searched cases and is as fit to propose.
- The order of the cases only affects which examples are shown.
- A decline that's spread evenly over all the cases is no weak spot. It shows in the report's overall counts.
