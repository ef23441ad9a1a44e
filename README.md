# weakspots

A Stet package that searches labeled test results for short combinations of attributes under which a function does much worse, or got worse than its previous version.

Add it to your project with `stet add PATH/TO/THIS/FOLDER local/weakspots`. That checks some of its proofs, which can take a few minutes the first time. Then give it your results:

```stet
import local/weakspots { Case, Value }

fn main() {
  var cases = List<Case>()
  for n in 0..3000 {
    area = ["rural", "suburban", "urban"][n % 3]
    country = ["CN", "JP", "KR", "AU", "BR", "CA", "DE", "FR", "GB", "IE", "US"][n % 11]
    var attributes = Map<Text, Value>()
    attributes["area"] = :category(area)
    attributes["country"] = :category(country)
    if n % 7 == 0 { attributes["apartment"] = :number(F64(n % 40)) }

    // Run the function that you're testing here.
    is_unreadable = country is "CN" | "JP" | "KR" and n % 2 == 0
    passed = n % 50 != 0 and not is_unreadable and not (area == "rural" and attributes.has("apartment"))
    cases.push(Case { id: "address-{n}", attributes, passed })
  }

  report = weakspots.find_failures(cases)
  Console.print("{report}")
}
```
```text
Of 3,000 cases, 573 failed.
4 conditions were tried on the 1,470 held back.

1. apartment is present and area = "rural"
   failing                            all cases         held back
   here                        100.0% (143/143)    100.0% (76/76)
   in the rest                 15.1% (430/2857)  16.8% (234/1394)
   where apartment is present   43.6% (187/429)    42.7% (97/227)
   where area = "rural"        27.3% (273/1000)   30.9% (150/485)
   examples: address-0, address-21, address-42

2. country in ("CN", "JP", "KR")
   failing                    all cases        held back
   here                 52.4% (429/819)  54.1% (232/429)
   in the rest          6.6% (144/2181)   7.5% (78/1041)
   new here             50.0% (390/780)  51.5% (209/406)
   left after this       1.9% (40/2077)    2.5% (25/988)
   with country = "KR"  52.7% (144/273)   55.2% (79/143)
   with country = "CN"  52.4% (143/273)   52.9% (73/138)
   with country = "JP"  52.0% (142/273)   54.1% (80/148)
   examples: address-2, address-12, address-22
```

To compare two versions, set `passed_before` on every case and call `find_regressions`. demo/main.stet does both for a toy address parser, and demo/expected.txt has what it prints.

Of the cases that are in no spot shown above a spot, its **new** cases are those that meet its condition, and the others are **left**. Every spot but the first prints them as two more rows, `new here` and `left after this`.

Each of `report.spots` has its `condition`, the `counts` in it and in the `rest`, the counts of its `new` cases and of those `left`, the same four for the held-back cases alone (`held_back`, `held_back_rest`, `held_back_new` and `held_back_left`), the counts for its simpler `parts`, a `breakdown` of its sets, a `p_value` and some `examples` from its new cases. `spot.condition.matches(case)` filters your own cases. A set is a term whose `test` is `:one_of(categories)`, and you can build one, as in `weakspots.Term { attribute: "country", test: :one_of(["JP", "KR"]) }`. A search fails with `InvalidCase` if an id is repeated, a number is NaN, or it's for regressions and a case has no previous result.

## How it works
1. About half of the cases are **held back**, by a hash of their ids.
2. A search of the others **proposes** conditions. Their terms are `=` or `!=` a category, `in` a set of categories, `<` or `>=` a number, `is present` and `is missing`. A range takes two terms, whose cut-offs are found together. A group inside a proposal is proposed too, if it plainly fails more than twice as often as the rest of it, or for regressions has more than twice the rise. A `!=` gives way to an `=` that picks the same searched cases, if that's as fit to propose. If a proposal may turn out to be below `min_size`, the larger groups are searched again by themselves.
3. Each place in the report goes to the worst proposal that can be shown there, judged against just the spots above. So a spot that only stands out once a milder one is set aside comes below that one. A proposal is **confirmed** if its new cases are worse by `min_gap` than those left, and it's worse by `min_gap` than each of its simpler parts, both on all the cases and on the held-back ones alone. On those it also has to pass an exact test for each comparison, corrected for the number of proposals. For regressions, what's compared is the rise in the failure rate, and the spot and its new cases each have to have got worse by `min_gap`. Each comparison then also has to pass an approximate test that allows for some groups being flakier than others.
4. Each spot is **distinct**: it has `min_size` new cases, and leaves as many. If it differs from a spot above only in its cut-offs, half of its cases have to be new, so that one slope doesn't fill the report.
5. If there are too many, those whose new cases have the most extra failures are kept, measured against the cases that are in no spot. A spot that's dropped sets no cases aside, so one that only stood out beside it gives its place to the next. However many small spots stand out, the search goes on to look for larger ones.
6. A spot is **broad** if more than nine tenths of all the cases meet its condition, whatever its terms. That counts the searched and the held-back cases, and those in spots above. If there are too many spots, the others are kept first, and broad ones get any places that are left over, each by their extra failures as in step 5. A place is left over if none of the others could be shown in it, so a spot that only stands out below a broad one can't push that one out. A report with room for all its spots shows the broad ones too, and the order is always that of step 3.

### Sets
Weak categories of one attribute share a spot as a **set**, such as `country in ("CN", "JP", "KR")`. It counts as one term and is judged whole, so categories below `min_size` can make a spot together. A number or a missing attribute doesn't meet it.
- Each category **earns its place** on the searched cases alone. At least five of the spot's searched cases have it, and the new ones among those are worse by `min_gap` than the searched cases that are left. For a regression, they also got worse by `min_gap`.
- Categories that fail about equally often go together. Where some plainly fail more than twice as often as the others, and both groups can be spots, they stay apart. For regressions, the rises are compared. More than `max_categories` make several sets, which are filled in turn.
- A `!=` gives way to a set that leaves out its healthy categories. It stays where the two pick the same searched cases. It can also stay where sets would leave weak cases unreported, as NOTES.md describes.
- The held-back cases confirm or reject a set, and never change it. So where a category's place may depend on which spots are shown above, the set is proposed both with it and without it, and each counts as a proposal.

A small healthy category can get into a set by luck, and a small weak one can be missed. The p-value is about the set as a whole, and not about each of its categories.

### The breakdown
A spot's `breakdown` shows how each category of its sets does. A `BreakdownEntry` has the `attribute`, the `category`, the `counts` of the cases that meet the spot's whole condition and have that category, and the same for the `held_back` ones alone. That includes cases that are also in a spot above. The entries are the `with` rows at the end of a spot's table, where a cell with no cases is `-`.
- The worst entry comes first, by its failure rate on all its cases, or for regressions by the rise in that rate. Equal rates go in the byte order of their categories. Each set's entries stay together, in the order of the terms.
- **The entries have no significance test of their own,** so a difference between two of them may be luck. The search picked the categories on the other cases, so the held-back counts give the fairer estimate.
- A category with fewer than `min_size` of the spot's cases has no entry, since no group that small is shown. So the entries may not add up to the spot. A spot with no set has none.

### Options
Both functions take options, as in `find_failures(cases, weakspots.Options { min_size: 100 })`.

| Option | Default | What it sets |
|-|-|-|
| `min_size` | 30 | The fewest cases in a spot and in the rest, the fewest that are new and left, and the fewest in an entry of a breakdown |
| `min_gap` | 0.1 | How much worse a spot has to be. 0.1 is ten percentage points, so lower it for a function that seldom fails |
| `max_terms` | 3 | The longest condition, up to 6 |
| `max_spots` | 5 | The most spots in a report |
| `max_examples` | 3 | The most examples for a spot |
| `significance` | 0.05 | The accepted chance of reporting anything when no group is really worse |
| `held_back_percent` | 50 | The share of cases that's held back |
| `seed` | 0 | Which cases those are |
| `search_width` | 32 | How many conditions of each length are extended |
| `max_categories` | 8 | The most categories in a set, up to 64. With 1, there are no sets |

### Limits
The search doesn't try every condition, and a small group may have too few held-back cases to confirm it, so an empty report doesn't show that there are no weak spots. The p-values assume that cases are independent. Near copies of one case make a spot look surer than it is, and so does trying seeds until one appears.

A spot's simpler parts take in the cases of other spots, which can hide a mild spot of several terms. If rural flats fail 30% of the time, but a severe spot takes `area = "rural"` as a whole to 30% too, the flats aren't reported as a spot.

These can also hide a spot, or blur one:
- **Equally weak groups can hide each other,** since each is compared with a rest that has the others in it. If both ends of a number fail 25% of the time and its middle fifth 1%, the report is empty. A lower `min_gap` finds them, as a higher `max_categories` does for sixty weak categories of a hundred.
- **No term tells a number from a category.** If every `unit` such as "12B" fails and the plain numbers pass, nothing is reported while each of those categories is rare.
- **Two attributes that only matter together can get lost** among many unrelated ones. A higher `search_width` helps.
- **A `!=` can take in a healthy category,** and has no breakdown to show that. Twenty weak countries and two healthy ones may be reported as ruling out just one of the two.
- **A breakdown doesn't show a small category that got into a set by luck,** since one below `min_size` has no entry.
- **Equally weak categories can still take separate places,** if they barely earn a place in a set.

Time and memory grow with the number of cases times the number of attribute names. With 20 attributes, bench/main.stet takes about 1 s for 100,000 cases, and 6 s and 4.5 GB (with its input) for a million. Many overlapping sets take longer: where each of ten attributes matters, 100,000 cases take about 3 s, or 10 s with `max_spots` 20. Thousands of attribute names, as with tags or words, are slow: one search of 100,000 cases with 5 of 10,000 tags each takes over a minute and 2 GB.

## What's proved
These hold for every report from `find_failures` or `find_regressions`. They're about the spots that a report shows. **Nothing proves that a weak spot is found,** and an empty report would meet them all. Their claims are in weakspots.stet and src/rules.stet.
- **Counts.** Every count is what you get by filtering your cases. That covers a spot, its rest, its parts, its new cases, those left and its breakdown, on all the cases and on the held-back ones. What each kind of term matches is proved too.
- **Simpler parts.** A spot lists every condition that has only some of its terms, and no other. It's worse by `min_gap` than each of those, both on all the cases and on the held-back ones alone.
- **Held-back cases.** Each spot's condition, with any sets in it, is one that the search proposes when it's given no held-back cases at all. `proposal_count` is the number of those proposals. That the hash holds back about the right share is only tested.
- **Sizes.** A spot, its rest, its new cases, those left, each part and each entry of its breakdown all have at least `min_size` cases. Their held-back counts may be smaller. There are at most `max_spots` spots, of at most `max_terms` terms.
- **The p-value.** It's at most `significance`. It's the largest result of the tests on the held-back cases, multiplied by `proposal_count`. Those tests compare the new cases with those left, and the spot with each part. For a regression, they also compare the spot and its new cases with their own past. The new cases also pass their tests on all the cases, with no correction. The arithmetic inside the tests is only tested, against counting every draw and against values that were worked out separately.
- **Regressions.** A spot that regressed has more failures than it had before. It and its new cases each got worse by `min_gap`, both on all the cases and on the held-back ones alone.
- **Distinct spots.** A spot's new cases are worse by `min_gap` than those left, both on all the cases and on the held-back ones alone. No two spots have just the same cases, though they may overlap. If a spot differs from one above it only in its cut-offs, at least half of its cases are new.
- **Order.** Spots are listed worst first, by their failure rate on all their cases, or for regressions by the rise in it. The one exception is that a spot may be below a milder one if it would break one of these rules in that one's place.
- **Sets.** A spot's set has from two to `max_categories` different categories, in byte order, and its condition has no other term on that attribute. Each category earned its place, as described under [Sets](#sets), though it may have done so by luck. These are checked for every spot before it's reported, and a proposal that fails is dropped.
- **Breakdowns.** Each category of a spot's sets has one entry if at least `min_size` of the spot's cases have it, and there are no other entries. They're in the order described under [The breakdown](#the-breakdown).
- **Examples.** They're the first `max_examples` of your own cases that are new in the spot and failed, and for a regression also passed before. No two of a spot's examples have the same id.

It's also proved that a search ends, and that no index, sum or conversion in it can panic. That doesn't cover how long it takes, or running out of memory. It fails with `InvalidCase` exactly when an id is repeated, a number is NaN, or it's for regressions and a case has no previous result.

## What's only tested
- That real weak spots are found, and that noise and flaky groups seldom are. That covers mild spots beside severe ones, severe ones inside mild ones, and narrow ranges.
- Which spots are kept when there are too many, and that a broad one only gets a place that's left over.
- Which categories are put together, and that the others are still reported when one doesn't earn its place.
- That a `!=` gives way to an `=` or a set.
- That a breakdown changes nothing else in a report. No code that proposes, judges or orders spots reads one.
- That a search with many overlapping sets takes seconds, in test/speed.sh.
- That no part is listed twice, and that the order of the cases only changes the examples.
- The printed text, a breakdown's rows too, and which case and reason an `InvalidCase` names.
- That a new project can add the package, pass `stet prove` and run the example above. slow/importer.sh tries that. The gate doesn't run it, so run it after you change the code or its proofs.

## What's checked at run time
- The ranges of the options, where your code sets them.
- That an attribute's common categories and cut-offs fit in 32-bit codes. This is the one call of `panic` that `stet add` mentions, and it would take billions of cases to reach it.
