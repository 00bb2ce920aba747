# coffee

A grower who brings coffee to a buying station wants to know whether more sorting would pay. This
library answers that for the station's C program, which keeps the scales and the payments.

It takes a buyer's *standard*, which lists grades with their prices and limits, and the *readings* of
a small sample from the grower's *lot*. It grades and prices the lot as it stands. For each better
grade it makes a *plan*, which says how to dry the coffee, which beans to sort out, and how much
weight that loses. It then advises the plan that gains most after its costs, if any gains at all.

## Try it

Run these commands in this folder. They build the library and a small example station, and appraise
one lot by [the standard of a made-up buyer](hosts/c/mirador.standard).

    stet build --lib c coffee.stet -o dist/c
    cc -O2 -iquote dist/c hosts/c/station.c dist/c/coffee_rt.c dist/c/libcoffee.a -pthread -o dist/station
    dist/station hosts/c/mirador.standard < hosts/c/lot.txt

These are the readings in hosts/c/lot.txt:

    weighed 350000
    lot 500000
    sorting 150000
    moisture 1120
    sieve 17 182000
    sieve 15 121000
    sieve 14 30500
    sieve 0 9000
    defect black 6 840
    defect sour 5 750
    defect stone 1 600
    defect shell 7 630
    defect broken 32 2280
    defect insect 16 2400

They describe a sample of 350 g from a lot of 500 kg, which would cost 150,000 pesos to sort and has
11.2% moisture. Of the sample's sound beans, 182 g stayed on screen 17, and 9 g fell through every
screen into the pan. It also had six black beans that weighed 0.84 g together, and five other kinds
of defect. The station prints this ticket:

    Sample: 350.000 g with 23 1/3 full defects
    As it stands: 500.000 kg of Corriente at 20000 pays 10000000
    For Supremo:
      sieve out 111.5 g from screen 15
      sieve out 30.5 g from screen 14
      sieve out 9.0 g from the pan
      pick out 6 black
      pick out 5 sour
      pick out 1 stone
      pick out 7 shell
      pick out 18 broken
      the sample loses 155.103 g, and the lot 221.576 kg
      278.424 kg of Supremo at 24000 pays 6682176
    For Excelso:
      sieve out 4.0 g from the pan
      pick out 6 black
      pick out 2 sour
      pick out 1 stone
      the sample loses 5.740 g, and the lot 8.200 kg
      491.800 kg of Excelso at 22500 pays 11065500
    Advice: sort for Excelso, and gain 915500 pesos after the cost of sorting

At 12.6% moisture, the same lot is too wet for both better grades. Its readings in
[hosts/c/wet_lot.txt](hosts/c/wet_lot.txt) add `drying 50000 3000`, which says that the station has a
dryer, with a fee of 50,000 pesos a lot and a price of 3,000 per kg of water.

    dist/station hosts/c/mirador.standard < hosts/c/wet_lot.txt

That ticket ends with these lines:

    For Excelso:
      dry to 12.00%, which takes out 3.410 kg of water and costs 60230
      sieve out 3.9 g from the pan
      pick out 6 black
      pick out 2 sour
      pick out 1 stone
      the sample loses 8.018 g, and the lot 11.449 kg
      488.551 kg of Excelso at 22500 pays 10992397
    Advice: dry and sort for Excelso, and gain 782167 pesos after the cost of drying and sorting

A plan dries first, so what's to be sorted out is in dried weights, and the losses include the water.
A plan that only dries doesn't bear the cost of sorting.

## Taking the readings

Weigh the sample whole, pick out its defective beans, and count and weigh each kind. Then sieve the
sound beans, and weigh what's on each screen and in the pan, which is screen 0. Samples are weighed in
milligrams and lots in grams. Moisture is in hundredths of a percent, and money is in whole pesos.

Each screen that the standard names needs a reading, even of 0, and so does the pan if any grade
limits size. Otherwise a quote or an appraisal fails with `missing_screen` and that screen's number.

The whole weight is optional. If the screens, the pan and the piles of defects together miss it by
more than 1% of it, the sample fails with `wrong_weight`, which gives both weights.

## Writing a standard

```text
# Five broken beans count as one full defect.
defect black  counts 1 in primary
defect sour   counts 1 in primary
defect broken counts 1/5

grade Supremo pays 24000 per kg
  moisture 10% to 12%
  at least 95% on screen 17
  at most 1.5% under screen 14
  at most 8 defects per 350 g
  at most 1 primary defect per 350 g

grade Corriente pays 20000 per kg
```

- A standard needs at least one grade. Grades go from best to worst, and none may pay more than the
  one above it.
- A grade's limits are the lines below it, and a sample that's exactly at a limit meets it. Only the
  last grade can have no limits, and it then takes any coffee.
- A limit needs a line of its own. A grade's name is refused if it has the whole words `at least`,
  `at most` or `moisture`, and the next word starts with a digit from 0 to 9.
- `on screen 17` is the sound beans that are too large to pass through that screen, and
  `under screen 14` is those that pass through, each as a share of the sound beans' weight.
- A limit on defects counts full defects: all of them, or those of one group or kind that's declared
  above. It scales with the sample's whole weight, so 8 per 350 g allows 4 in 175 g.
- Each group, such as `primary`, has to be named by a limit in some grade, so that a misspelled one is
  refused. A limit on all defects, or on one of the group's kinds, doesn't name it.
- No two names of kinds or groups may look alike, as `black` and `Black` do.
- A number of defects can be written as `8`, `2.5` or `10/3`. Decimals have at most two places, and
  prices and grams are whole numbers. A flaw that the buyer ignores `counts 0`.

[NOTES.md](NOTES.md) has the finer rules, such as how weights are rounded and how large a number can be.

## Calling it from C

| Call | Returns |
|-|-|
| `coffee_compile(source)` | A `Standard`, or the line and message of its first mistake |
| `coffee_Sample_new(moisture, sieves, defects)` | A `Sample`, or the reading that's wrong |
| `coffee_Sample_new_weighed(moisture, sieves, defects, whole_milligrams)` | The same, with the readings checked against the whole weight |
| `coffee_quote(&standard, &sample, lot_grams)` | The grade, price, payment and exact number of full defects |
| `coffee_appraise(&standard, &sample, lot_grams, sorting_cost)` | That quote, a plan for each better grade or the reason that there's none, and the advice |
| `coffee_appraise_with_dryer(&standard, &sample, lot_grams, sorting_cost, drying_fee, water_price)` | The same, with plans that dry the coffee first if it's too wet |

Each result has a `kind`, and then either `ok` or `failed`, which you free with its `coffee_drop_`
function if it has one. A bad number, or a name that isn't UTF-8, comes back as a failure.

A plan holds the sample that it leaves, which you can pass to `coffee_quote`. Its `drying`, if it has
one, gives the new moisture, the water that the sample and the lot each lose, and the cost. Its
`takes_beans_out` is false if drying is enough. The scale at a sorting bench reads to a tenth of a
gram, so each amount in its `sieve_out` is a multiple of 100 mg, or else all that the screen holds.
Its `pick_out` lists the kinds in the order that they were read.

Threads can share a standard. dist/c/coffee.h documents the types, and
[hosts/c/station.c](hosts/c/station.c) is a caller to start from.

## What's proved

`stet prove` proves these for every standard and every sample, with a dryer or without:

- **A standard is read as it's written.** It has just the defects, grades, prices and limits that its
  text states. It's accepted exactly when it keeps the rules for a standard. A refusal gives the first
  bad line, or if there's no other mistake, the first line with a group that no limit names.
- **Good readings and lots are accepted, and bad ones are refused.** A sample is just what was read,
  and is within 1% of its whole weight if that was given. No lot is graded without a screen or a pan
  that its standard needs. A refusal names a fault that's really there.
- **A lot gets the best grade whose every limit it meets.** It's paid that grade's price, and no other
  grade that it meets would pay more. Its defects are added up and compared as exact fractions.
- **No better grade is missed.** Each has a plan, unless the coffee is too dry, it's too wet and can't
  be dried, or no beans are large enough. The reason that's given is true.
- **A plan works.** The sample that it leaves can always be graded again, and gets the plan's grade or
  a better one, and the payment that was promised.
- **A plan's losses add up.** What goes and what stays make up the sample, and likewise the lot.
  Sorting takes the same share of both, rounded up to a gram of the lot. No plan wets the coffee, or
  promises more dry coffee than the lot had.
- **A plan asks for no needless work.** It dries only coffee that's too wet, to the wettest that its
  grade allows, with the weights and the cost that NOTES.md gives. It sieves nothing out if the beans
  are large enough, wet or dried. Otherwise it sieves out the smallest beans, and less than 0.1 g more
  than the least that would do. Putting back any one bean that it picks out would break a limit.
- **The advice pays.** A plan is advised exactly when one of the listed plans raises the payment by
  more than its own costs. It's the one that gains most, and of two that tie, the better grade's.
- **The order of the readings doesn't matter.** In any order they're accepted alike, and get the same
  grade, the same beans sieved and picked, and the same losses, payments and advice.
- **Nothing overflows or panics,** and compiling and appraising always end.

The proofs cover the Stet code, and rely on the claims of Stet's own library.

## What's only tested

`stet test --scripts` tests these:

- A standard means what this page says. The proofs take its rules from
  [src/wording.stet](src/wording.stet), [src/meaning.stet](src/meaning.stet) and the end of
  [src/numbers.stet](src/numbers.stet), so tests also compare the library with a separate model.
- The names that look alike, and the largest numbers in a standard, are those that NOTES.md gives.
  The proofs take both from the code.
- Each message has the right words, so a refused line is said to have the right mistake.
- A missing pan comes after every other reason to refuse a lot.
- A dryer leaves a plan exactly as it was if the coffee isn't too wet for its grade.
- Values pass to and from C intact, and the example station reads and prints them correctly.
- Picking breaks a tie as NOTES.md says, and is usually the lightest of all. No bound on its extra
  loss is proved. These figures were measured against an exact search:

  | Made-up samples | Plans | The lightest | The worst lost this much more |
  |-|-|-|-|
  | Random, 350 g, seven kinds, up to 80 beans of a kind | 10,262 | 88% | 0.212 g, or 0.06% of the lot |
  | Random, under 17 g, three kinds, up to 5 beans of a kind | 2,210 | 95% | 0.335 g |

  [The worst picking that's known](tests/poor_picking.tests) is of a sample of 350 g with sticks, rocks
  and stones. Its plan loses 2.400 g more than the lightest, or 0.69% of the lot.

## Cautions

**Weigh and grade a dried or sorted lot before you pay for it.** A plan has no safety margin beyond
any that rounding gives. It takes the lot to be like its sample, and each defective bean to weigh the
average of its kind. It also takes each bean to stay on its screen as it dries, though real beans
shrink a little.

**The advice is the best of the listed plans, and not of every way to treat the lot.** A lighter
picking, or sorting before drying, can gain more, even when no plan is advised.

**Some slips in the readings change the payment with no warning.** Nothing notices a wrong count,
screen or moisture. Only the whole weight can show a wrong weight, a forgotten pile, or a forgotten
screen that the standard doesn't name. So give it, and give it first, where readings that are cut
short won't lose it. Even then a slip within 1% gets through, such as forgetting the example lot's six
black beans, which are 0.24% of its sample.

**Some slips in a standard do too.** Nothing notices a standard that's cut short, a kind that's left
out of its group or put in the wrong one, or a limit in a grade's name that's spelled another way,
such as `At least 90%`. A limit that every lot meets, such as `moisture 0% to 100%`, still counts as a
limit, so it can hide the grades below it.

**Memory and time aren't promised.** A lack of memory aborts the program, unless the call is inside
`coffee_TRY`. A sample that's far beyond a real one can be very slow.
