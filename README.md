# coffee

A library for a coffee buying station's C program. It compiles a buyer's standard, grades a sample
by it, and prices the lot. For each better grade, it plans which beans to sort out and says how much
weight that loses. If the station has a dryer, it also plans the drying of a wet lot. It then advises
the plan that gains most after its costs, if any gains at all.

## Try it

    stet build --lib c coffee.stet -o dist/c
    cc -O2 -iquote dist/c hosts/c/station.c dist/c/coffee_rt.c dist/c/libcoffee.a -pthread -o dist/station
    dist/station hosts/c/mirador.standard < hosts/c/lot.txt

That prints [a grower's ticket](hosts/c/ticket.txt), which ends:

    For Excelso:
      sieve out 4.0 g from the pan
      pick out 6 black
      pick out 2 sour
      pick out 1 stone
      the sample loses 5.740 g, and the lot 8.200 kg
      491.800 kg of Excelso at 22500 pays 11065500
    Advice: sort for Excelso, and gain 915500 pesos after the cost of sorting

The scale at a sorting bench reads to a tenth of a gram, so a plan rounds what it sieves out of each
screen, and the pan, up to a tenth. Its picking, its losses, its payment and the advice follow from
the rounded amounts. Where that would be more than a screen holds, the plan just empties the screen,
and the station prints a line such as `sieve out all 8.938 g from the pan`.

## A wet lot

At 12.6% moisture, the same lot is too wet for both better grades. The reading `drying 50000 3000`
says that the station has a dryer, with a fee of 50,000 pesos a lot and a price of 3,000 per kg of
water.

    dist/station hosts/c/mirador.standard < hosts/c/wet_lot.txt

[Its ticket](hosts/c/wet_ticket.txt) ends:

    For Excelso:
      dry to 12.00%, which takes out 3.410 kg of water and costs 60230
      sieve out 3.9 g from the pan
      pick out 6 black
      pick out 2 sour
      pick out 1 stone
      the sample loses 8.018 g, and the lot 11.449 kg
      488.551 kg of Excelso at 22500 pays 10992397
    Advice: dry and sort for Excelso, and gain 782167 pesos after the cost of drying and sorting

A plan dries only if the coffee is too wet for its grade, and only to the wettest that the grade
allows. It then sorts the dried coffee, so what's to be sieved out is in dried weights. The losses
include the water. A plan that takes no beans out doesn't bear the cost of sorting.

Drying is taken to leave each bean on its screen, so beans that are large enough while wet stay large
enough. Real beans shrink a little as they dry.

## Writing a standard

```text
# Five broken beans count as one full defect.
defect black  counts 1 in primary
defect sour   counts 1 in primary
defect broken counts 1/5

grade Supremo pays 24000 per kg
  moisture 10% to 12%
  at least 95% on screen 17
  at most 1.5% under screen 14
  at most 8 defects per 350 g
  at most 1 primary defect per 350 g

grade Corriente pays 20000 per kg
```

- Grades go from best to worst, and none may pay more than the one above it. A grade's limits are the
  lines below it. A sample that's exactly at a limit meets it. Only the last grade can have no limits.
- A limit needs a line of its own. A grade's name is refused if it has the words `at least`, `at most`
  or `moisture`, and the next word starts with a digit.
- `on screen 17` is the sound beans that are too large to pass through that screen, and
  `under screen 14` is those that pass through, each as a share of the sound beans' weight.
- A limit on defects counts full defects: all of them, or those of one group or kind that's declared
  above. It scales with the sample's whole weight, so 8 per 350 g allows 4 in 175 g.
- Each group has to be named by a limit, in any grade, so that a misspelled one is refused. A limit on
  all defects, or on one of the group's kinds, doesn't name it. A mere label belongs in a comment.
- No two names of kinds or groups may look alike, as `black` and `Black` do.
- Nothing can notice a kind that's left out of its group, or put in the wrong one of two real groups.
- A number of defects can be written as `8`, `2.5` or `10/3`. Decimals have at most two places, and
  prices and grams are whole numbers. A flaw that the buyer ignores `counts 0`.

## Calling it from C

To take a sample's readings, weigh it whole, pick out its defective beans, and count and weigh each
kind. Then sieve the sound beans, and weigh what's on each screen and in the pan, which is screen 0.

The whole weight is optional, and the example station takes it as `weighed 350000`. If the screens,
the pan and the piles together miss it by more than 1% of it, the sample fails with `wrong_weight`,
which gives both weights.

Each screen that the standard names needs a reading, even of 0, and so does the pan if any grade
limits size. Otherwise a quote or an appraisal fails with `missing_screen` and that screen's number.
Only the whole weight can show that you used some other screen and forgot its reading.

Samples are weighed in milligrams and lots in grams. Moisture is in hundredths of a percent, and money
is in whole pesos.

| Call | Returns |
|-|-|
| `coffee_compile(source)` | A `Standard`, or the line and message of its first mistake |
| `coffee_Sample_new(moisture, sieves, defects)` | A `Sample`, or the reading that's wrong |
| `coffee_Sample_new_weighed(moisture, sieves, defects, whole_milligrams)` | The same, with the readings checked against the whole weight |
| `coffee_quote(&standard, &sample, lot_grams)` | The grade, price, payment and exact number of full defects |
| `coffee_appraise(&standard, &sample, lot_grams, sorting_cost)` | That quote, a plan for each better grade or the reason that there's none, and the advice |
| `coffee_appraise_with_dryer(&standard, &sample, lot_grams, sorting_cost, drying_fee, water_price)` | The same, with plans that dry the coffee first if it's too wet |

Each result has a `kind`, and then either `ok` or `failed`, which you free with its `coffee_drop_`
function if it has one. A plan holds the sample that it leaves, which you can pass to `coffee_quote`.
Its `drying`, if it has one, gives the new moisture, the water that the sample and the lot each lose,
and the cost. Its `takes_beans_out` is false if drying is enough. Each amount in its `sieve_out` is a
multiple of 100 mg, or else all that the screen holds.

Threads can share a standard. dist/c/coffee.h documents the types, and
[hosts/c/station.c](hosts/c/station.c) is a caller to start from.

A bad number, or a name that isn't UTF-8, comes back as a failure. But a lack of memory aborts the
program unless the call is inside `coffee_TRY`. NOTES.md lists the numbers' ranges.

## What goes unnoticed

Each of these can change the grade and the payment, with no warning:

- A slip that leaves the readings within 1% of the whole weight, such as a forgotten small pile. The
  example lot's six black beans weigh only 0.24% of its sample.
- A slip that doesn't change the total weight, such as a wrong count, screen or moisture.
- Any slip in the readings, if no whole weight is given. Give it first, so that readings that are cut
  short don't lose it.
- A standard that's cut short, and so has lost its last limits or grades.
- A limit in a grade's name that's spelled some other way, such as `At least 90%`.

## What's proved

These hold for every standard and every sample:

- A compiled standard has just the defects, grades, prices and limits that its text states, and each
  limit belongs to the grade that it's written below. Decimals and fractions are read exactly, and
  `under screen` limits the weight that passes through.
- A standard is accepted exactly when it has a grade, a limit names each of its groups, and each line
  is well formed and fits the lines above it. If a line doesn't, the refusal gives the number of the
  first such line. If the only fault is a group that no limit names, it gives the first line that
  puts a kind in such a group.
- Every grade but the last has a limit, and no grade's name has `at least`, `at most` or `moisture`
  before a word that starts with a digit.
- No two names of kinds or groups look alike. Which names do is only tested.
- Readings are accepted exactly when they meet the rules in NOTES.md, and the sample is then just
  what was read. A refusal names a fault that they really have.
- If a whole weight is given, good readings are accepted exactly when their total is within 1% of it,
  and make the same sample as without it. The refusal gives both weights, and any other fault in the
  readings comes first.
- A lot is refused only for a weight, a sorting cost or a charge for drying that's out of range, a
  defect that the standard doesn't have, or no reading for a screen or a pan that it needs. The
  refusal names one that applies. With a dryer, the sorting cost comes first and the charges next.
- If the standard limits size, no lot is graded without a reading for the pan. By any standard,
  leaving that reading out never raises what the lot is paid as it stands.
- A lot gets the best grade whose every limit it meets, and is paid that grade's price. Defects are
  compared with the limits as exact fractions. Prices never rise down a standard's list, so no other
  grade that the lot meets would pay more.
- The total of full defects in a quote is exactly what the sample's beans count for, in its lowest
  terms.
- The sample that a plan leaves can always be graded again, even if the plan empties the pan. It gets
  the plan's grade or a better one, and the payment that was promised.
- A plan dries exactly when there's a dryer and the coffee is too wet for its grade, and then to the
  wettest that the grade allows. The dried weights and the cost of drying are as NOTES.md says.
- If the beans meet a grade's size limits as they're brought, wet or not, its plan sieves nothing out,
  and they aren't called too small.
- No plan wets the coffee, or promises more dry coffee than the lot had.
- The water and the beans that a plan takes out, and what it leaves, add up to the sample. The lot's
  loss and what's paid for add up to the lot.
- A plan is advised exactly when one of the listed plans raises the payment by more than its own
  costs. It's the one that gains most, and of two with the same gain, the one for the better grade.
- The order of the readings never decides whether they're accepted. In any order, they get the same
  grade, the same beans sieved and picked, and the same losses, payments and advice. A plan lists its
  picking in the order that was read.
- Nothing overflows or panics, and compiling and appraising always end.

These are proved of sorting. If the coffee is dried first, they're about the dried sample and lot:

- Each better grade has a plan, unless the moisture rules it out, or no sorting that leaves some sound
  beans could reach it. The reason that's given is true: the coffee is too dry, it's too wet and can't
  be dried, or no beans are large enough.
- A plan takes beans out exactly when the sample doesn't meet its grade.
- A plan sieves nothing out if the sample meets its grade's size limits.
- A plan sieves out the least weight that meets the size limits, smallest beans first, and rounds each
  amount up to a tenth of a gram, but never to more than is there. Rounding adds less than 0.1 g in
  all.
- Putting back any one bean that a plan picks out would break a limit.
- Sorting takes the same share of the lot as of the sample, rounded up to a gram.

The proofs stop at these points:

- The advice is the best of the listed plans, and not of every way to treat the lot. Other picking
  (see below), or sorting before drying, can gain more, even when no plan is advised.
- What a standard's text means, and which lines are well formed, is written out in
  [src/wording.stet](src/wording.stet), [src/meaning.stet](src/meaning.stet) and the end of
  [src/numbers.stet](src/numbers.stet). Nothing proves that those say what this page does.
- They cover the Stet code, and rely on the claims of Stet's own library. They don't cover passing
  values to and from C, a lack of memory, or how long a call takes.

## What's only tested

- That a standard means what this page says, against a separate model on standards of many shapes.
- That the largest price, screen, weight and fraction that a standard can have are those in NOTES.md.
  The claims take them from the code's types.
- Which names look alike. The claims share that comparison with the code.
- The words of each message, and so which mistake a refused line is said to have.
- The order of the other reasons to refuse a lot, and so that a missing pan comes last.
- That a dryer leaves a plan exactly as it was if the coffee isn't too wet for its grade.
- The C programs.
- How close the picking is to the lightest of all. It isn't always the lightest, and no bound is
  proved, so a gain can be missed or understated. These are measured against an exact search:

  | Made-up samples | Plans | The lightest | The worst lost this much more |
  |-|-|-|-|
  | 350 g, seven kinds, up to 80 beans of a kind | 10,262 | 88% | 0.212 g, or 0.06% of the lot |
  | Under 17 g, three kinds, up to 5 beans of a kind | 2,210 | 95% | 0.335 g |

  Those samples are random. The worst that's known is one of 350 g with sticks, rocks and stones,
  whose plan loses 2.400 g more than the lightest, or 0.69% of the lot.

Plans take each defective bean to weigh the average of its kind, and the lot to be like its sample.
They may have no safety margin, so weigh and grade the dried or sorted lot before you pay for it.
