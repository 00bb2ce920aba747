# Reviews

## 2027-01-08, at af6c86c

**No bug found.** The first case for the owner is the nearest to one.

### What was tried

- About 20,000 random standards and lots through the C station, against a separate model in exact
  fractions. They had tied prices, empty screens, wet lots, the largest lots, prices and costs,
  defects named `per` or `grade`, CR LF, and shuffled readings. Every ticket agreed. The model took
  the picking from the ticket, and checked that each of the 21,276 plans reached its grade with no
  bean to spare.
- A search for poor picking under the Mirador standard, against the exact best. The worst lost
  0.120 g too much of 350 g.
- A C caller with extreme numbers, null slices, inputs freed early, and eight threads making 160,000
  appraisals of one sample, with sanitizers and without. No answer was wrong, and memory stayed under
  2 MB without them.
- Odd text: `24.000`, `90,5%`, `1 1/2`, `1/0`, a `#` in a grade's name, a no-break space, a lone CR, a
  zero byte, the readings twice, and a ticket as the readings. Each was refused with its line.

### For the owner to decide

These are gaps that README.md or NOTES.md name, apart from 3 and 4. "A and B" is this standard:

    grade A pays 24000 per kg
      moisture 10% to 12%
      at least 90% on screen 17
    grade B pays 20000 per kg

1. **A wet lot whose beans are large enough can be told to sieve, and that can reverse the advice.**
   Under A and B, these beans are exactly 90% on screen 17, and at 12% moisture they get A:

       lot 50000
       sorting 150000
       drying 50000 3000
       moisture 1290
       sieve 18 200000
       sieve 17 115000
       sieve 0 35000

   The plan says "sieve out 0.1 g from the pan", so it bears the whole cost of sorting, and the advice
   is "don't dry or sort". With the same 315 g all on screen 17, the advice is "dry for A, and gain
   136176 pesos". These weights are told to sieve at 4 of the 80 moistures from 12.1% to 20.0%.
   Mirador's Excelso can be lost in the same way.

   That breaks the ticket's "If my beans are already large enough for a grade, I'm not told to sieve
   any out", as a grower would read it. It isn't counted as a bug because two other rules of yours
   force it: each dried weight is rounded down, and a plan has to reach its grade. NOTES.md asks
   about the 0.1 g, but not about the cost. Which rule should give way?
2. **A forgotten reading can raise the payment, with no warning.** Under A and B, 500 kg with 280 g on
   screen 17, 60 g on screen 15 and 10 g in the pan misses A. Without the line for screen 15, it's paid
   12,000,000 as A, and not 10,000,000. A forgotten defect does the same. Should the station give the
   sample's whole weight, as a check?
3. **A file that's cut short can be accepted.** The example lot is Corriente, for 10,000,000. It's paid
   11,250,000 as Excelso if mirador.standard ends after line 19, or if lot.txt ends at `sieve 0 900`.
   Should each have a closing line?
4. **Two kinds of defect can have names that look alike,** though two groups can't. A standard may
   declare both `black` and `Black`, or `dañado` with its accent typed in two ways. A sample with 9
   `Black` then meets `at most 0 black defects per 350 g`. Should that standard be refused?
5. **A kind that's left out of its group escapes the group's limit.** If `sour` lacks its
   `in primary`, a sample with 9 sour meets `at most 0 primary defects per 350 g`.
6. **Picking that isn't the lightest can miss a small gain.** Under Mirador, take 500 kg at 11%, with
   341.770 g on screen 15, 0 on the others, 34 shell of 4.080 g, 20 immature of 2.800 g and 9 sour of
   1.350 g. Excelso's plan picks 2 shell and 8 sour, and pays 11,203,695. Picking just the 9 sour pays
   11,206,597. If sorting costs 1,205,000, the advice is "don't sort", though that would gain 1,597.
7. **Sorting before drying can be a little cheaper.** Under A and B, 500 kg at 14% with 300 g on screen
   17 and 50 g in the pan gains 934,308 at the costs in 1. Sieving out 16.7 g first would gain 935,214.
8. **A plan can have no margin.** Under A and B, 306 g on screen 17 and 44 g in the pan is told to sieve
   out 10.0 g, for 11,657,136. With 1 mg too much left in the pan, the sorted lot is B, for 9,714,280.
9. **A sample that's far beyond a real one is slow.** Take 100 kinds of 100,000 beans, and five grades
   that each limit every kind. That took 33 s with 100 kg of sound beans, and was stopped at 100 s
   with 1 mg. Twenty kinds of 100 beans, with six grades, took 0.02 s.
