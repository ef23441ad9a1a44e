# Reviews

Bugs 1 to 5 have been mended since. README.md gives the gaps as limits.

## 2027-01-08, at 6afde2d
I called the package from a separate program. I tried 3,000 drawn inputs with planted spots (both searches; sets, ranges and missing attributes), 1,200 searches of noise, many equally weak categories, grids of two sets, odd text in a breakdown's rows, huge and tiny numbers, the ends of most options' ranges, and up to a million cases. I saw no panic and no bad printing. Noise gave a spot in 6 of the 1,200.

Below, options are the defaults unless they're given. Ids run c0, c1 and so on through the groups in order, and a group's failing cases come first. "310/1000" is 310 failing of 1,000.

### Bugs
**1. A weak spot vanishes from the report when it fails more often.**
- Input, by `source` and `country`: ocr US 2400/8000, web JP 310/1000, web US 10/1000.
- Right answer: `source = "ocr"` and `country = "JP"`. JP is the worst group, and the only cases in neither spot fail 1% of the time. With JP at 290/1000 or 300/1000 both are reported, so more failures in JP shouldn't remove it. README.md's limits don't name this gap. Mending it may touch the rule that spots are listed and judged worst first.
- What it did: it reported just `source = "ocr"`, with JP at 301, 310 and 350. At 370 both are back. So 310 of the 320 failures in the rest go unexplained, with four places free. At 310, ten seeds of ten do the same, as do `find_regressions` (if all passed before) and `max_spots` 20 with `search_width` 200. Drawn inputs hit it too, with overlapping spots that fail equally often.

**2. A narrow range of a number that always fails gets an empty report.**
- Input: one numeric attribute, `length`, with 100 cases for each of 0 to 199. Length 100 fails 100/100, and each other length 10/100.
- Right answer: `length >= 100 and length < 101`, or a range around it. It has over three times `min_size`, and beats the rest and both parts by about 90 points. There are fewer than 257 numbers, so each is a cut-off, and some other seeds report just that range. README.md says that the search doesn't try every condition, but this is the only spot, in the only attribute.
- What it did: "0 conditions were tried on the 9,988 held back. No weak spot was confirmed." Six seeds of twenty are empty. `search_width` 1000 doesn't help, and `find_regressions` (if all passed before) misses it too. With the other failures drawn at random, and the bad length anywhere in the middle, 11 inputs of 20 got an empty report. With the same values as categories, none did.

**3. A small input takes over a minute when there are sets.**
- Input: `a` in a0 to a99 and, within each, `b` in b0 to b99, with five cases for each pair (50,000 in all). A pair fails 4/5 if both its numbers are below 50, and otherwise 0/5. `max_spots` is 10.
- Right answer: a report in seconds. README.md says that time grows with the cases times the attribute names, and gives 1.5 s for twice the cases and ten times the attributes. The benchmark takes 1.7 s here.
- What it did: it took 86 s and tried 1,455 conditions (82 s with seed 1). It takes 4 s with `max_spots` 5, 5 s with 20, and 0.2 s or less with `max_spots` 10 and `max_categories` 1 or 64.
- More ordinary data is slow too. I drew 100,000 cases with six categorical attributes (3, 5, 10, 30, 50 and 200 values) and four numbers from 0 to 1. The log-odds of failing were -4, plus the numbers, plus a standard normal effect for each category. That took 21 s with the defaults, 81 s with `max_spots` 20, and 2 s with `max_categories` 1.

### Known gaps, for the owner to decide
Each is named in README.md or NOTES.md, and could hurt a user.
- **A breakdown hides the lucky categories that it was meant to show** (the open question in NOTES.md). Beside JP and KR at 100/200 and US at 100/2000, I drew 30 healthy countries of 14 cases each. In 7 inputs of 40, some got into the set, and they're too small to have rows. JP, KR and CN at 20/25 each make a spot with no rows at all.
- **A `!=` can blame a healthy category.** Twenty countries at 100/200 and two at 4/200 give just `country != "h0"`. It takes in the other healthy one, and has no breakdown to show that.
- **A severe spot hides a milder one of two terms.** Rural flats at 150/500 go unreported beside rural OCR houses at 490/500, though all the other cases fail 2% of the time.
- **Copies of cases turn noise into spots, with no warning.** With 300 cases of pure noise, each given ten times under different ids, 20 inputs of 20 had a spot. Someone who reruns a test suite and pools the results would meet this.
- **Tags are slow.** 100,000 cases with 5 of 10,000 tags each took 75 s.

## 2027-01-08, at 2729a77
The code is the same as in the review above, so its bugs stand, and I looked elsewhere. From a separate program I tried spots inside other spots, attributes that imply or copy each other, steps, bands and U shapes in a number, interactions of up to six terms, mixed numbers and categories, rare failures, regressions beside improvements, more spots than places, and up to 100,000 categories in an attribute. I saw no panic.

In 800 drawn inputs, shuffling the cases and their attributes changed no report (with examples off), and in the 400 for `find_failures`, nor did flipping `passed_before`. The 386 p-values from those agreed with Fisher's test, worked out separately in whole numbers.

Inputs are written as above. Where I name `find_regressions`, every case passed before.

### Bugs
**4. A group that always fails goes unreported inside a larger, milder spot.**
- Input, by `country` and `city`: JP Kyoto 200/200, JP Tokyo 600/2000, JP Osaka 600/2000, US Boston 40/2000, US Denver 40/2000.
- Right answer: `city = "Kyoto"`, and then `country = "JP"` or its other two cities. Kyoto is the worst group by 70 points, takes one term, and has over six times `min_size`. Without the `country` attribute, the same cases give Kyoto and then the set of Osaka and Tokyo, in twenty seeds of twenty. So telling the search more hides the worst spot. README.md's limits don't name this gap.
- What it did: it tried one condition, and reported just `country = "JP"` at 33.3% (1400/4200), with four places free. Nothing in the table hints at Kyoto.
- A number does the same. Take 100 cases for each `length` of 0 to 99, failing 2/100 below 50, 30/100 from 50 to 97, and 100/100 at 98 and 99. It reported just `length >= 50`. `length >= 98` should be above that, and is found if the lengths below 50 are left out. The rule on cut-offs allows both, since 96% of the wider spot would be new.
- Both inputs do this in twenty seeds of twenty, and also with `find_regressions`, and with `max_spots` 20 and `search_width` 1000.

**5. Ten small spots push the one with the most failures out of the report.**
- Input: ten groups of 200/200, each with `source` web and a flag of its own (`t0` to `t9`, the category "yes", missing in every other case). Then, with no flag, `source` ocr 1100/5000 and web 300/15000.
- Right answer: four of the flags, and `source = "ocr"`. README.md says that if there are too many spots, those with the most extra failures are kept. Against the healthy 2%, ocr has 1,000 and a flag has 196. Below four flags, it fails 22% against 9.3% in the cases left. With nine flags, twenty seeds of twenty report it.
- What it did: it reported five flags (`t9`, `t2`, `t6`, `t5` and `t0`) and not ocr, which has more failures than those five together. Nineteen seeds of twenty lose it, as with `find_regressions` or `search_width` 1000. With `max_spots` 6, none does.

### Gaps, for the owner to decide
These follow from rules or limits in README.md and NOTES.md, but each gives an empty report where failures plainly cluster.
- **Equally weak groups can hide each other.** With 100 cases for each `x` of 0 to 99, let 40 to 59 fail 1/100 and the others 25/100. Twenty seeds of twenty are empty, since each end is compared with a rest that has the other in it. `min_gap` 0.05 finds both. Likewise sixty categories at 40/200 and forty at 2/200 are empty in twenty seeds of twenty, and in none with `max_categories` 64.
- **No term tells a number from a category.** Let `unit` be each number of 0 to 199 at 1/50, and then each category of "0B" to "199B" at 3/3. All 600 units with a letter fail, and twenty seeds of twenty are empty.
- **Two attributes that only matter together get lost among others.** I drew 10,000 cases that fail 90% of the time where two attributes of two values differ, and 2% otherwise. Beside twenty unrelated attributes, 9 inputs of 20 got an empty report. Beside four, or with `search_width` 200, none did.
