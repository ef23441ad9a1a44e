# Notes

## Open questions about the spec
- **Should a first spot such as `source != "web"` be split?** We leave it whole, since it meets every rule and no one `=` picks the same cases. With ocr failing 900/1000, api 600/1000, web 60/3000 and csv 4/200, it's the only spot, though it takes in the healthy CSV cases. The alternative is to try each category inside it first, which would turn one spot into many when most categories are weak.
- **When do two spots differ "only in their cut-offs"?** We say when they have the same terms, apart from the numbers after `<` and `>=`. So below `x >= 40 and x < 60`, the spot `x >= 40` needs just `min_size` new cases. The alternative is to ask for half wherever the two cut the same attributes.

## Rules that must always hold
Of the cases that are in no spot shown above a spot, its **new** cases meet its condition, and the others are **left**.
1. Every count in a report, the new ones too, is what I get by filtering my cases.
2. I'm shown a longer condition only if it's clearly worse than each of its simpler parts.
3. The cases that are held back have no say in which conditions are proposed.
4. I never see a group that's smaller than my minimum size. That includes a spot's new cases and those left.
5. Each weak spot tells me of failures that the spots above it don't, and the held-back cases bear that out: its new cases are clearly worse than those left. A spot that's dropped for `max_spots` sets no cases aside.
6. A group that I'm told has regressed really fails more often than it did before, and so do its new cases.
7. I get a few different weak spots, and not one of them several times over. Half of a spot's cases are new if it differs from one above it only in its cut-offs.

## Other rules
The owner has settled the first five.
- "Clearly worse" means worse by `min_gap`, together with a significance test on the held-back cases.
- The minimum size counts all the cases, searched and held back together, and holds for the rest too.
- Standing still while others improve is no regression.
- Cases are taken as independent.
- Thousands of attribute names may be slow.
- Besides passing on the held-back cases, a spot's new cases have to pass the test against those left on all the cases, with no correction. That test isn't part of the p-value.
- A regression's p-value also takes in the tests that the whole spot got worse, and that its new cases did.
- A case that lacks an attribute meets only `is missing` for it, and not `!=`.
- An attribute may be a number in some cases and a category in others. A number then meets every `!=`, and a category meets no `<` or `>=`.
- Infinite numbers are allowed. Categories are compared exactly, with no trimming or change of case.
- A cut-off comes from the searched cases, and is printed in full. An attribute with more than 257 different numbers is cut near 256 quantiles, and more finely toward its ends.
- A category is printed as a JSON string. So is an attribute's name or an id that's empty, or has a space, a comma, a quote or a character that's unsafe to print. Those characters are escaped.
- A condition has at most one `>=`, one `<` and one `!=` for each attribute.
- A `!=` term is proposed as an `=` on the same attribute, if that picks the same searched cases and is as fit to propose.
- The order of the cases only affects which examples are shown.
- A decline that's spread evenly over all the cases is no weak spot. It shows in the report's overall counts.
