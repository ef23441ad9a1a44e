# Notes

## Open questions about the spec
None.

## Rules that must always hold
Of the cases that are in no spot shown above a spot, its **new** cases meet its condition, and the others are **left**.
1. Every count in a report, the new ones and a breakdown's too, is what I get by filtering my cases.
2. I'm shown a longer condition only if it's clearly worse than each of its simpler parts.
3. The cases that are held back have no say in which conditions are proposed, or in which categories are put together. They confirm or reject a set whole, and each set that's tried counts as a proposal.
4. I never see a group that's smaller than my minimum size. That includes a spot's new cases, those left and each entry of its breakdown.
5. Each weak spot tells me of failures that the spots above it don't, and the held-back cases bear that out: its new cases are clearly worse than those left. A spot that's dropped for `max_spots` sets no cases aside.
6. A group that I'm told has regressed really fails more often than it did before, and so do its new cases.
7. I get a few different weak spots, and not one of them several times over. Half of a spot's cases are new if it differs from one above it only in its cut-offs.
8. Every category that a set names earned its place, on the searched cases alone, against just the spots shown above. At least five of the spot's searched cases have it. The new ones among those are worse by `min_gap` than the searched cases that are left, and for a regression they also got worse by `min_gap`.
9. A spot's set has from two to `max_categories` different categories, in byte order. It's one term, and its condition has no other on that attribute.
10. A breakdown changes nothing else. I get the same spots in the same order, with the same counts, p-values and examples.
11. Spots are listed worst first. One is below a milder one only if it couldn't be shown in that one's place. Wherever it comes, it's judged against just the spots above it.
12. When no group is really worse, my chance of being shown anything is at most `significance`.
13. A broad spot never takes a place that another spot needs. It's **broad** if more than nine tenths of all my cases meet its condition.

## Other rules
The owner has settled the first seventeen.
- "Clearly worse" means worse by `min_gap`, together with a significance test on the held-back cases.
- The minimum size counts all the cases, searched and held back together, and holds for the rest too.
- Standing still while others improve is no regression.
- Cases are taken as independent.
- Thousands of attribute names may be slow.
- Two spots differ only in their cut-offs if they have the same terms, apart from the numbers after `<` and `>=`. A range and a one-sided cut differ in more than that, and so do different sets.
- A spot's examples are the first of its new cases that failed, or for a regression broke.
- Categories that fail about equally often share a spot. Where some plainly fail more than twice as often as the others, and both groups can be spots, they stay apart. For regressions, the rises are compared.
- A `!=` gives way to a set that leaves out its healthy categories, and stays where the two pick the same searched cases.
- A category that's only weak through a spot above stays out of a set, and the others are still reported.
- A `!=` whose weak categories are too many for one set gives way to several sets, if it takes in plainly healthier cases, `max_spots` sets could hold all the weak categories, and those are worse by twice `min_gap` than the cases that the first set leaves. Otherwise it stays, even with a healthy category.
- A `!=` stays if a set would only lose weak cases that it can't name. Beside weak api and ocr, a source that fails 4/4 leaves the spot as `source != "web"`.
- An entry of a breakdown counts the cases that meet the spot's whole condition and have its category, even those that are also in a spot above. A spot with no set has no entries.
- Each set's entries stay together, in the order of the terms. The worst comes first, by its failure rate on all its cases, or for regressions by the rise. Equal rates go in the byte order of their categories.
- Entries are the last rows of a spot's table, labeled like `with country = "JP"`. A cell with no cases is `-`.
- A category below `min_size` has no entry in a breakdown, though its set names it.
- A group inside a spot is shown if it plainly fails more than twice as often as the rest of that spot, and could be a spot itself. For regressions, the rises are compared. What's around it follows, if that still stands.
- Besides passing on the held-back cases, a spot's new cases have to pass the test against those left on all the cases, with no correction. That test isn't part of the p-value.
- A regression's p-value also takes in the tests that the whole spot got worse, and that its new cases did.
- A case that lacks an attribute meets only `is missing` for it, and not `!=`.
- An attribute may be a number in some cases and a category in others. A number then meets every `!=` and no set, and a category meets no `<` or `>=`.
- Infinite numbers are allowed. Categories are compared exactly, with no trimming or change of case.
- A cut-off comes from the searched cases, and is printed in full. An attribute with more than 257 different numbers is cut near 256 quantiles, more finely toward its ends, and at both ends of any narrow range that plainly stands out.
- A condition isn't proposed if another differs only in looser or fewer cut-offs, and it doesn't stand out within that one once any worse groups inside it are set aside.
- After twice `max_spots` leads, the search only follows those that would be among that many with the most extra failures. It then skips a `!=` that takes in both weak categories and plainly healthier ones.
- After a lead that may be broad, the search also follows any that could be shown without it, until it has `max_spots` of those.
- A category is printed as a JSON string. So is an attribute's name or an id that's empty, or has a space, a comma, a quote or a character that's unsafe to print. Those characters are escaped.
- A condition has at most one `>=`, one `<` and one `!=` for each attribute.
- A `!=` term is proposed as an `=` on the same attribute, if that picks the same searched cases and is as fit to propose.
- With more weak categories than `max_categories`, those that stand out most make the first set, and the others make more sets.
- Proposed sets that differ only in their categories are packed into as few as will hold them, unless some are worse than the others by `min_gap`. That's not done in a condition with two sets.
- A proposed set is shown in place of any spots that have only some of its categories, if their rates are within `min_gap` of its other categories' and every other spot still stands. Once spots have been dropped for `max_spots`, a broad set doesn't replace one that isn't broad.
- A set that's trimmed to one category is proposed as an `=`.
- A set that I build is printed in byte order, whatever order I gave. An empty one matches nothing.
- The order of the cases only affects which examples are shown.
- A decline that's spread evenly over all the cases is no weak spot. It shows in the report's overall counts.
