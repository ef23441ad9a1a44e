# weakspots

A function can score well overall and still fail badly on one kind of input. An address parser may get most addresses right, and yet miss nearly every rural one that has an apartment number.

This Stet package finds such groups, which it calls weak spots. You give it your test results, along with some facts about each test. It tells you where the function fails much more often than elsewhere, or where it got worse than its previous version. It looks for weak spots in half of your results and checks them on the other half, so it seldom reports one that's only luck.

## Finding weak spots
Create a project and add the package to it. Adding it checks some of its proofs, which can take a few minutes the first time.

```sh
stet new addresses tool empty
cd addresses
stet add PATH/TO/THIS/FOLDER local/weakspots
```

Each test result is a **case**. It has an id of its own, says whether the test passed, and has **attributes** that describe the input. An attribute's value is either a number or a **category**, which is a piece of text such as "rural". Cases needn't all have the same attributes.

This program makes up 3,000 results for an address parser that has two faults, and searches them. Put it in src/main.stet.

```stet
import local/weakspots { Case, Value }

fn main() {
  var cases = List<Case>()
  for n in 0..3000 {
    area = ["rural", "suburban", "urban"][n % 3]
    country = ["CN", "JP", "KR", "AU", "BR", "CA", "DE", "FR", "GB", "IE", "US"][n % 11]
    var attributes = Map<Text, Value>()
    attributes["area"] = :category(area)
    attributes["country"] = :category(country)
    if n % 7 == 0 { attributes["apartment"] = :number(F64(n % 40)) }

    // Run the function that you're testing here.
    is_unreadable = country is "CN" | "JP" | "KR" and n % 2 == 0
    passed = n % 50 != 0 and not is_unreadable and not (area == "rural" and attributes.has("apartment"))
    cases.push(Case { id: "address-{n}", attributes, passed })
  }

  report = weakspots.find_failures(cases)
  Console.print("{report}")
}
```

`stet run` then prints this report.

```text
Of 3,000 cases, 573 failed.
4 conditions were tried on the 1,470 held back.

1. apartment is present and area = "rural"
   failing                            all cases         held back
   here                        100.0% (143/143)    100.0% (76/76)
   in the rest                 15.1% (430/2857)  16.8% (234/1394)
   where apartment is present   43.6% (187/429)    42.7% (97/227)
   where area = "rural"        27.3% (273/1000)   30.9% (150/485)
   examples: address-0, address-21, address-42

2. country in ("CN", "JP", "KR")
   failing                    all cases        held back
   here                 52.4% (429/819)  54.1% (232/429)
   in the rest          6.6% (144/2181)   7.5% (78/1041)
   new here             50.0% (390/780)  51.5% (209/406)
   left after this       1.9% (40/2077)    2.5% (25/988)
   with country = "KR"  52.7% (144/273)   55.2% (79/143)
   with country = "CN"  52.4% (143/273)   52.9% (73/138)
   with country = "JP"  52.0% (142/273)   54.1% (80/148)
   examples: address-2, address-12, address-22
```

## Reading the report
The cases are split in two, by a hash of their ids. The package looks through the **searched** cases for **conditions** under which many of them fail, such as `area = "rural"`. It then tries each of those conditions on the **held-back** cases, which had no say in picking them. Here it tried four, and reported two as **spots**. The worst spot normally comes first.

Each cell of a spot's table gives a failure rate, followed by the failures and the cases. The first column counts all of your cases, and the second counts just the held-back ones. The search favors conditions that happen to look bad on the searched cases, so the second column is the fairer estimate. A cell with no cases is `-`.

| Row | The cases that it counts |
|-|-|
| `here` | Those that meet the spot's condition. |
| `in the rest` | All the others, which are called the spot's **rest**. |
| `new here` | The spot's **new** cases, which are those that are in no spot above it. The first spot doesn't need this row or the next. |
| `left after this` | The cases that are **left**, because they're neither in this spot nor in one above it. |
| `where …` | Those that meet a **simpler part** of the condition. A condition is made of **terms** joined by `and`, and a simpler part has only some of them. |
| `with …` | The spot's cases that have one category of a **set**, which is a term that names several. These rows are the spot's **breakdown**. |

So the first spot says that all 143 rural addresses with an apartment failed, against 15.1% of the others. Apartments as a whole fail 43.6% of the time and rural addresses 27.3%, so it's the combination that matters.

The second spot says that three countries fail about half of the time, and about equally. That isn't just the first fault again, since 50.0% of its new cases fail too. Only 1.9% of the cases that are left fail, so the two spots explain nearly everything.

The examples are the ids of the first few new cases that failed.

## Comparing two versions
To see where a new version got worse, set `passed_before` on every case and call `weakspots.find_regressions(cases)`. It works in the same way, but compares the rise in the failure rate wherever `find_failures` compares the rate itself.

Each cell then shows both versions. For instance, `13.4% -> 100.0% (44 -> 329/329)` means that 44 of 329 cases failed before, and all of them fail now. The examples are cases that passed before.

A group that stood still while the others improved is no regression. A decline that's spread evenly over all the cases isn't a spot either, and only shows in the report's overall counts.

demo/main.stet runs both searches on a toy address parser, and demo/expected.txt has what it prints.

## Using a report in code
A `Report` has the `counts` of all your cases, the same for the `held_back` ones, and the `spots`. Its `proposal_count` is the number of conditions that were tried. Each spot has these fields.

| Field | What it holds |
|-|-|
| `condition` | The condition. Call `spot.condition.matches(case)` to filter your own cases. |
| `counts`, `rest`, `new`, `left` | The counts for the first four rows, on all the cases. |
| `held_back`, `held_back_rest`, `held_back_new`, `held_back_left` | The same, on the held-back cases. |
| `parts` | The `condition`, `counts` and `held_back` of each simpler part. |
| `breakdown` | An **entry** for each `with` row, which has its `attribute`, `category`, `counts` and `held_back`. |
| `p_value` | How easily luck could make the held-back cases look this bad, allowing for the number of conditions that were tried. A smaller one is surer. |
| `examples` | The example cases. |

Each of those counts says how many `cases` there are, and how many `failed`. Of the cases that have a previous result, it also says how many `failed_before`, how many `broke` and how many were `fixed`.

A search fails with `InvalidCase` if an id is repeated, if a number is NaN, or if it's for regressions and a case has no previous result. The failure names the first case that's at fault.

## Options
Both searches take options, as in `weakspots.find_failures(cases, weakspots.Options { min_size: 100 })`.

| Option | Default | What it sets |
|-|-|-|
| `min_size` | 30 | The fewest cases in a spot, in its rest, among its new cases, among those left, and in an entry of its breakdown. Searched and held-back cases both count. |
| `min_gap` | 0.1 | How much worse a spot's new cases have to be than those left, and the spot than each simpler part. 0.1 is ten percentage points, so lower it for a function that seldom fails. |
| `max_terms` | 3 | The most terms in a condition, up to 6. |
| `max_spots` | 5 | The most spots in a report. |
| `max_examples` | 3 | The most examples for a spot. |
| `significance` | 0.05 | The accepted chance of reporting anything when no group is really worse. |
| `held_back_percent` | 50 | The share of cases that's held back. |
| `seed` | 0 | Which cases those are. |
| `search_width` | 32 | How many conditions of each length the search tries adding a term to. More is slower, and misses less. |
| `max_categories` | 8 | The most categories in a set, up to 64. With 1, there are no sets. |

## Limits
The search doesn't try every condition, and a small group may have too few held-back cases to confirm it, so an empty report doesn't show that there are no weak spots.

The p-values assume that cases are independent. Near copies of one case make a spot look surer than it is, and so does trying seeds until one appears.

A spot's simpler parts take in the cases of other spots, which can hide a mild spot of several terms. If rural flats fail 30% of the time, but a severe spot takes `area = "rural"` as a whole to 30% too, the flats aren't reported as a spot.

These can also hide a spot, or blur one:
- **Equally weak groups can hide each other,** since each is compared with a rest that has the others in it. If both ends of a number fail 25% of the time and its middle fifth 1%, the report is empty. A lower `min_gap` finds them, as a higher `max_categories` does for sixty weak categories of a hundred.
- **No term tells a number from a category.** If every `unit` such as "12B" fails and the plain numbers pass, nothing is reported while each of those categories is rare.
- **Two attributes that only matter together can get lost** among many unrelated ones. A higher `search_width` helps.
- **A `!=` can take in a healthy category,** and has no breakdown to show that. Twenty weak countries and two healthy ones may be reported as ruling out just one of the two.
- **A breakdown doesn't show a small category that got into a set by luck,** since one below `min_size` has no entry.
- **Equally weak categories can still take separate places,** if they're barely weak enough for a set.

Time and memory grow with the number of cases times the number of attribute names. With 20 attributes, bench/main.stet takes about 1 s for 100,000 cases, and 6 s and 4.5 GB (with its input) for a million. Many overlapping sets take longer: where each of ten attributes matters, 100,000 cases take about 3 s, or 10 s with `max_spots` 20. Thousands of attribute names, as with tags or words, are slow: one search of 100,000 cases with 5 of 10,000 tags each takes over a minute and 2 GB.

## What's proved
Stet proves the following for every report from either search. The claims are in weakspots.stet and src/rules.stet. They're about the spots that a report shows, so an empty report would meet them all. **Nothing proves that a weak spot is found.**
- **Counts.** Every count is what you get by filtering your cases. That covers a spot, its rest, its parts, its new cases, those left and its breakdown, on all the cases and on the held-back ones. What each kind of term matches is proved too.
- **Simpler parts.** A spot lists all of its simpler parts, and nothing else as one. It's worse by `min_gap` than each of them, both on all the cases and on the held-back ones alone.
- **Held-back cases.** Each spot's condition, with any sets in it, is one that the search picks when it's given no held-back cases at all. `proposal_count` is the number of conditions that it picks then.
- **Sizes.** A spot, its rest, its new cases, those left, each part and each entry of its breakdown all have at least `min_size` cases. Their held-back counts may be smaller. There are at most `max_spots` spots, of at most `max_terms` terms.
- **Distinct spots.** A spot's new cases are worse by `min_gap` than those left, both on all the cases and on the held-back ones alone. No two spots have just the same cases, though they may overlap. If a spot differs from one above it only in its **cut-offs**, which are the numbers after `<` and `>=`, at least half of its cases are new.
- **Regressions.** A spot that regressed has more failures than it had before. It and its new cases each got worse by `min_gap`, both on all the cases and on the held-back ones alone.
- **The p-value.** A spot's p-value is at most `significance`. It's the largest result of the significance tests on the held-back cases, multiplied by `proposal_count`. Those tests compare the new cases with those left, and the spot with each part. For a regression, they also compare the spot and its new cases with their own past. Apart from the p-value, the new cases also pass their tests on all the cases, where the results aren't multiplied.
- **Sets.** A spot's set has from two to `max_categories` different categories, in byte order, and its condition has no other term on that attribute. Each category was weak enough on the searched cases, by the rule under [Sets](#sets), though that may have been luck. These are checked for every spot before it's reported, and a condition that fails is dropped.
- **Breakdowns.** Each category of a spot's sets has one entry if at least `min_size` of the spot's cases have it, and there are no other entries. They're in the order described under [Breakdowns](#breakdowns).
- **Examples.** A spot's examples are the first `max_examples` of your own cases that are new in it and failed, and for a regression also passed before. No two of them have the same id.
- **Order.** Spots are listed worst first, by their failure rate on all their cases, or for regressions by the rise in it. The one exception is that a spot may be below a milder one if it would break one of these rules in that one's place.

It's also proved that a search ends, and that no index, sum or conversion in it can panic. That doesn't cover how long it takes, or running out of memory. It fails with `InvalidCase` exactly when an id is repeated, a number is NaN, or it's for regressions and a case has no previous result.

## What's only tested
Tests check the following, and no proof does.
- Real weak spots are found. Noise is seldom reported, and the same goes for flaky groups, whose results merely flip between versions. The tests cover mild spots beside severe ones, severe ones inside mild ones, and narrow ranges.
- The arithmetic inside the significance tests agrees with counting every possible draw, and with values that were worked out separately.
- The hash holds back about the right share of the cases.
- The right spots are kept when there are [too many](#too-many-spots), and one that has nearly every case only gets a place that's left over.
- The right categories are put together, and the others are still reported when one isn't weak enough for their set. A `!=` gives way to an `=` or a set when it should.
- A breakdown changes nothing else in a report. No code that picks, judges or orders spots reads one.
- No simpler part is listed twice, and the order of the cases only changes the examples.
- A report is printed correctly, and an `InvalidCase` names the right case and reason.
- A search with many overlapping sets takes seconds. test/speed.sh times that.
- A new project can add the package, pass `stet prove` and run the example above. slow/importer.sh tries that.

Two more things are checked at run time. The options are checked against their ranges, where your code sets them. And a search panics if an attribute has too many common categories and cut-offs for a 32-bit code. That's the one call of `panic` that `stet add` mentions, and it would take billions of cases to reach it.

## The finer rules
You don't need these to get started, but they can explain a report that surprises you. NOTES.md has the rarer ones.

### Terms
| Term | It's met if the attribute |
|-|-|
| `area = "rural"` | is that category. Categories are compared exactly, with no trimming or change of case. |
| `area != "rural"` | is any other category, or a number. |
| `country in ("JP", "KR")` | is one of those categories. |
| `length < 49`, `length >= 49` | is a number on that side of the cut-off. A range takes two terms, whose cut-offs are found together. |
| `apartment is present` | has any value. |
| `apartment is missing` | has none. This is the only term on an attribute that a case without it meets. |

An attribute may be a number in some cases and a category in others, and a number may be infinite. You can build a term yourself, as in `weakspots.Term { attribute: "country", test: :one_of(["JP", "KR"]) }`.

### How spots are chosen
The conditions that the search picks are called **proposals**. A group inside a proposal is proposed too, if it plainly fails more than twice as often as the rest of that proposal. It's shown if it can be a spot itself, and what's around it follows if that's still a spot. If a proposal may turn out to be below `min_size`, the larger groups are searched again by themselves.

Each place in the report then goes to the worst proposal that can be shown there, judged against just the spots above. So a spot that only stands out once a milder one is set aside comes below that one. A proposal can be shown if all of these hold:
- It has `min_size` new cases, and leaves as many.
- Its new cases are worse by `min_gap` than those left, and it's worse by `min_gap` than each simpler part. For a regression, it and its new cases also each got worse by `min_gap`. All of that holds both on all the cases and on the held-back ones alone.
- On the held-back cases, each comparison passes an exact significance test, corrected for the number of proposals. For regressions, each also passes an approximate test that allows for some groups being flakier than others. The new cases pass their tests on all the cases too, with no correction.
- If it differs from a spot above only in its cut-offs, half of its cases are new. That keeps one gradual slope from filling the report.
- Each category in its sets earns its place, as described under [Sets](#sets).

### Too many spots
If there are more than `max_spots`, those with the most **extra failures** are kept. Those are the failures among a spot's new cases, less the number that they'd have at the rate of the cases that are in no spot. However many small spots stand out, the search goes on to look for larger ones. It goes by the searched cases, so among groups of about the same size it can pass over the largest. A spot that's dropped sets no cases aside, so one that only stood out beside it gives its place to the next.

A spot is **broad** if more than nine tenths of all the cases meet its condition, including those in spots above. It says little more than that the rest are healthy, so the other spots are kept first. Broad ones then get any places that are left over, again by their extra failures. A place is left over if none of the others could be shown in it, so a spot that only stands out below a broad one can't push that one out. A report with room for all its spots shows the broad ones too, and being broad never changes the order.

### Sets
A set counts as one term and is judged whole, so categories below `min_size` can make a spot together.
- Each category has to **earn its place** on the searched cases alone. At least five of the spot's searched cases have it, and the new ones among those are worse by `min_gap` than the searched cases that are left. For a regression, they also got worse by `min_gap`.
- Categories that fail about equally often go together. Where some plainly fail more than twice as often as the others, and both groups can be spots, they stay apart. More than `max_categories` make several sets.
- A `!=` gives way to a set that leaves out its healthy categories, and stays where the two pick the same searched cases. It can also stay where sets would leave weak cases unreported, as NOTES.md describes. It gives way to an `=` that picks the same searched cases, if that's as fit to propose.
- The held-back cases confirm or reject a set, and never change it. So where a category's place may depend on which spots are shown above, the set is proposed both with it and without it, and each counts as a proposal.

A small healthy category can get into a set by luck, and a small weak one can be missed. The p-value is about the set as a whole, and not about each of its categories.

### Breakdowns
An entry counts the cases that meet the spot's whole condition and have its category, even those that are also in a spot above. The entries are the last rows of a spot's table, and a spot with no set has none.
- The worst entry comes first, by its failure rate on all its cases, or for regressions by the rise in that rate. Equal rates go in the byte order of their categories. Each set's entries stay together, in the order of the terms.
- The entries have no significance test of their own, so a difference between two of them may be luck.
- A category with fewer than `min_size` of the spot's cases has no entry, since no group that small is shown. So the entries may not add up to the spot.

## Changing the package
The code in src/ has two halves, which `find` in weakspots.stet calls in turn.
- `search.propose` guesses conditions from the searched cases. It follows one lead after another (leads.stet), each built a term at a time (beam.stet), and then tidies the proposals (slices.stet, packing.stet and trimming.stet).
- `distinct.choose` trusts none of that, and counts each proposal again (counts.stet and marks.stet). It judges and orders them (spots.stet and lineup.stet), puts sets back together (pieces.stet), and cuts the report down to `max_spots` (crowding.stet).

The tests in tests/ go through the public interface, and share the helpers in tests/searching.tests and src/helpers.tests. After a change, run `stet prove --thorough` and `stet test --thorough --scripts`. Then run slow/importer.sh, which neither of those does.
