# Notes
README.md explains the words that are used here.

## Open questions about the spec
None.

## Rules that must always hold
1. Every count in a report is what I get by filtering my cases.
2. I'm shown a longer condition only if it's clearly worse than each of its simpler parts. "Clearly worse" means worse by `min_gap`, together with a significance test on the held-back cases.
3. The cases that are held back have no say in which conditions are proposed, or in which categories are put together. They confirm or reject a set whole, and each set that's tried counts as a proposal.
4. I never see a group that's smaller than my minimum size. That includes a spot's rest, its new cases, those left and each entry of its breakdown.
5. Each spot tells me of failures that the spots above it don't: its new cases are clearly worse than those left. Half of its cases are new if it differs from one above only in its cut-offs. It's judged against just the spots shown above it, so one that's dropped for `max_spots` sets no cases aside.
6. A group that I'm told has regressed really fails more often than it did before, and so do its new cases.
7. A spot's set has from two to `max_categories` different categories, in byte order. Each earned its place, on the searched cases alone, against just the spots shown above. The set is one term, and its condition has no other on that attribute.
8. A breakdown has no say in which spots I get, or in their order, counts, p-values and examples.
9. Spots are listed worst first. One is below a milder one only if it couldn't be shown in that one's place.
10. When no group is really worse, my chance of being shown anything is at most `significance`.
11. A broad spot never takes a place that another spot needs.

## Other rules
### Cut-offs
- A cut-off comes from the searched cases, and is printed in full. An attribute with more than 257 different numbers is cut near 256 quantiles, more finely toward its ends, and at both ends of any narrow range that plainly stands out.
- Two spots differ only in their cut-offs if they have the same terms, apart from the numbers after `<` and `>=`. A range and a one-sided cut differ in more than that, and so do different sets.
- A condition isn't proposed if another differs only in looser or fewer cut-offs, and it doesn't stand out within that one once any worse groups inside it are set aside.

### Sets and `!=`
- A category that's only weak through a spot above stays out of a set, and the others are still reported. If just one remains, it's proposed as an `=`.
- With more weak categories than `max_categories`, those that stand out most fill the first set. Proposed sets that differ only in their categories are packed into as few as will hold them, unless some are worse than the others by `min_gap`. That's not done in a condition with two sets.
- A proposed set is shown in place of any spots that have only some of its categories, if their rates are within `min_gap` of its other categories' and every other spot still stands. Once spots have been dropped for `max_spots`, a broad set doesn't replace one that isn't broad.
- A `!=` stays if a set would only lose weak cases that it can't name. Beside weak api and ocr, a source that fails 4/4 leaves the spot as `source != "web"`.
- A `!=` whose weak categories are too many for one set gives way to several sets, if it takes in plainly healthier cases, `max_spots` sets could hold all the weak categories, and those are worse by twice `min_gap` than the cases that the first set leaves. Otherwise it stays, even with a healthy category.

### The search
- A condition has at most one `>=`, one `<` and one `!=` for each attribute.
- The search finds one strong condition at a time, which is called a lead, and sets its cases aside. After twice `max_spots` leads, it only follows those that would be among that many with the most extra failures, and skips a `!=` that takes in both weak categories and plainly healthier ones. After a lead that may be broad, it also follows any that could be shown without it, until it has `max_spots` of those.

### Printing
- A category is printed as a JSON string. So is an attribute's name or an id that's empty, or has a space, a comma, a quote or a character that's unsafe to print. Those characters are escaped.
- A set that I build is printed in byte order, whatever order I gave. An empty one matches nothing.
