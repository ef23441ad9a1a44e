# weakspots

A Stet package that searches labeled test results for short combinations of attributes under which a function does much worse, or got worse than its previous version.

Add it to your project with `stet add PATH/TO/THIS/FOLDER local/weakspots`. That checks some of its proofs, which can take a minute the first time. Then give it your results:

```stet
import local/weakspots { Case, Value }

fn main() {
  var cases = List<Case>()
  for n in 0..3000 {
    area = ["rural", "suburban", "urban"][n % 3]
    var attributes = Map<Text, Value>()
    attributes["area"] = :category(area)
    if n % 7 == 0 { attributes["apartment"] = :number(F64(n % 40)) }

    // Run the function that you're testing here.
    passed = n % 50 != 0 and not (area == "rural" and attributes.has("apartment"))
    cases.push(Case { id: "address-{n}", attributes, passed })
  }

  report = weakspots.find_failures(cases)
  Console.print("{report}")
}
```
```text
Of 3,000 cases, 200 failed.
3 conditions were tried on the 1,470 held back.

1. apartment is present and area = "rural"
   failing                            all cases       held back
   here                        100.0% (143/143)  100.0% (76/76)
   in the rest                   2.0% (57/2857)  2.4% (33/1394)
   where apartment is present   34.7% (149/429)  34.8% (79/227)
   where area = "rural"        16.0% (160/1000)  18.1% (88/485)
   examples: address-0, address-21, address-42
```

To compare two versions, set `passed_before` on every case and call `find_regressions`. demo/main.stet does both for a toy address parser, and demo/expected.txt has what it prints.

Each of `report.spots` has its `condition`, the `counts` in it and in the `rest`, the same for the held-back cases alone, the counts for its simpler `parts`, a `p_value` and some `examples`. `spot.condition.matches(case)` filters your own cases. A search fails with `InvalidCase` if an id is repeated, a number is NaN, or it's for regressions and a case has no previous result.

## How it works
1. About half of the cases are **held back**, by a hash of their ids.
2. A search of the others **proposes** conditions. Their terms are `=` or `!=` a category, `<` or `>=` a number, `is present` and `is missing`. A range takes two terms. If a proposal may turn out to be below `min_size`, the larger groups are searched again by themselves.
3. A condition is **confirmed** if it's worse by `min_gap` than the rest and than each of its simpler parts, both on all the cases and on the held-back ones alone. On those it also has to pass an exact test for each comparison, corrected for the number of proposals. For regressions, what's compared is the rise in the failure rate, and the group itself has to have got worse. Each comparison then also has to pass an approximate test that allows for some groups being flakier than others.
4. Spots are listed worst first. Each is **distinct**: at least half of its cases are in no spot above it, and those cases are clearly worse than the ones that are left. If there are too many, those whose new cases have the most extra failures are kept, measured against the cases that are in no spot. One that's only distinct beside a spot that was left out gives its place to the next.

Both functions take options, as in `find_failures(cases, weakspots.Options { min_size: 100 })`.

| Option | Default | What it sets |
|-|-|-|
| `min_size` | 30 | The fewest cases in a spot, and in the rest |
| `min_gap` | 0.1 | How much worse a spot has to be. 0.1 is ten percentage points, so lower it for a function that seldom fails |
| `max_terms` | 3 | The longest condition, up to 6 |
| `max_spots` | 5 | The most spots in a report |
| `max_examples` | 3 | The most examples for a spot |
| `significance` | 0.05 | The accepted chance of reporting anything when no group is really worse |
| `held_back_percent` | 50 | The share of cases that's held back |
| `seed` | 0 | Which cases those are |
| `search_width` | 32 | How many conditions of each length are extended |

The search doesn't try every condition, and a small group may have too few held-back cases to confirm it, so an empty report doesn't show that there are no weak spots. The p-values assume that cases are independent. Near copies of one case make a spot look surer than it is, and so does trying seeds until one appears.

Time and memory grow with the number of cases times the number of attribute names. With 20 attributes, bench/main.stet takes about 1.5 s for 100,000 cases, and 14 s and 4.4 GB (with its input) for a million.

## What's proved
These hold for every report from `find_failures` or `find_regressions`. Their claims are in weakspots.stet and src/rules.stet.
- **Counts.** Each equals what filtering the cases with `condition.matches` gives, for a spot, its rest and its parts, on all the cases and on the held-back ones. What each kind of term matches is proved too.
- **Simpler parts.** A spot lists every condition that has only some of its terms, and no other. It's worse by `min_gap` than each of those and than the rest, on both sets of cases.
- **Held-back cases.** Each spot's condition is one that the search proposes when it's given no held-back cases at all, and `proposal_count` is the number of those proposals. That the hash holds back about the right share is only tested.
- **Sizes.** No spot, rest or part has fewer than `min_size` cases, though its held-back share may. There are at most `max_spots` spots, of at most `max_terms` terms.
- **The p-value.** It's the largest that the significance tests give for the spot's comparisons on the held-back counts, times `proposal_count`, and it's at most `significance`. The arithmetic inside those tests is only tested, against counting every draw and against values that were worked out separately.
- **Regressions.** A spot that regressed has more failures than it had before.
- **Distinct spots.** At least half of a spot's cases are in no spot above it, and those are worse by `min_gap` than the cases that are left. So no two spots have the same cases. They're listed worst first, by their rates as floats. That the new cases also pass a significance test is only tested.
- **Examples.** They're the first `max_examples` of your own cases that meet the condition and failed, and for a regression also passed before. No two of a spot's examples have the same id.

It's also proved that a search ends, that it refuses just the invalid cases that are named above, and that no index, sum or conversion in it can panic. That doesn't cover running out of memory.

## What's only tested
- That real weak spots are found, and that noise and flaky groups seldom are. The proofs would allow an empty report.
- Which spots are kept when there are too many.
- That no part is listed twice, and that the order of the cases only changes the examples.
- The printed text, and which case and reason an `InvalidCase` names.
- That a new project can add the package, pass `stet prove` and run the example above. slow/importer.sh tries that. The gate doesn't run it, so run it after you change the code or its proofs.

## What's checked at run time
- The ranges of the options, where your code sets them.
- That an attribute's common categories and cut-offs fit in 32-bit codes. This is the one call of `panic` that `stet add` mentions, and it would take billions of cases to reach it.
