# Reviews

## 2027-01-08, at af6c86c

**No bug found.** The first case for the owner is the nearest to one.

### What was tried

- About 20,000 random standards and lots through the C station, against a separate model in exact
  fractions. They had tied prices, empty screens, wet lots, the largest lots, prices and costs,
  defects named `per` or `grade`, CR LF, and shuffled readings. Every ticket agreed. The model took
  the picking from the ticket, and checked that each of the 21,276 plans reached its grade with no
  bean to spare.
- A search for poor picking under the Mirador standard, against the exact best. The worst lost
  0.120 g too much of 350 g.
- A C caller with extreme numbers, null slices, inputs freed early, and eight threads making 160,000
  appraisals of one sample, with sanitizers and without. No answer was wrong, and memory stayed under
  2 MB without them.
- Odd text: `24.000`, `90,5%`, `1 1/2`, `1/0`, a `#` in a grade's name, a no-break space, a lone CR, a
  zero byte, the readings twice, and a ticket as the readings. Each was refused with its line.

### For the owner to decide

These are gaps that README.md or NOTES.md name, apart from 3 and 4. "A and B" is this standard:

    grade A pays 24000 per kg
      moisture 10% to 12%
      at least 90% on screen 17
    grade B pays 20000 per kg

1. **A wet lot whose beans are large enough can be told to sieve, and that can reverse the advice.**
   Under A and B, these beans are exactly 90% on screen 17, and at 12% moisture they get A:

       lot 50000
       sorting 150000
       drying 50000 3000
       moisture 1290
       sieve 18 200000
       sieve 17 115000
       sieve 0 35000

   The plan says "sieve out 0.1 g from the pan", so it bears the whole cost of sorting, and the advice
   is "don't dry or sort". With the same 315 g all on screen 17, the advice is "dry for A, and gain
   136176 pesos". These weights are told to sieve at 4 of the 80 moistures from 12.1% to 20.0%.
   Mirador's Excelso can be lost in the same way.

   That breaks the ticket's "If my beans are already large enough for a grade, I'm not told to sieve
   any out", as a grower would read it. It isn't counted as a bug because two other rules of yours
   force it: each dried weight is rounded down, and a plan has to reach its grade. NOTES.md asks
   about the 0.1 g, but not about the cost. Which rule should give way?
2. **A forgotten reading can raise the payment, with no warning.** Under A and B, 500 kg with 280 g on
   screen 17, 60 g on screen 15 and 10 g in the pan misses A. Without the line for screen 15, it's paid
   12,000,000 as A, and not 10,000,000. A forgotten defect does the same. Should the station give the
   sample's whole weight, as a check?
3. **A file that's cut short can be accepted.** The example lot is Corriente, for 10,000,000. It's paid
   11,250,000 as Excelso if mirador.standard ends after line 19, or if lot.txt ends at `sieve 0 900`.
   Should each have a closing line?
4. **Two kinds of defect can have names that look alike,** though two groups can't. A standard may
   declare both `black` and `Black`, or `dañado` with its accent typed in two ways. A sample with 9
   `Black` then meets `at most 0 black defects per 350 g`. Should that standard be refused?
5. **A kind that's left out of its group escapes the group's limit.** If `sour` lacks its
   `in primary`, a sample with 9 sour meets `at most 0 primary defects per 350 g`.
6. **Picking that isn't the lightest can miss a small gain.** Under Mirador, take 500 kg at 11%, with
   341.770 g on screen 15, 0 on the others, 34 shell of 4.080 g, 20 immature of 2.800 g and 9 sour of
   1.350 g. Excelso's plan picks 2 shell and 8 sour, and pays 11,203,695. Picking just the 9 sour pays
   11,206,597. If sorting costs 1,205,000, the advice is "don't sort", though that would gain 1,597.
7. **Sorting before drying can be a little cheaper.** Under A and B, 500 kg at 14% with 300 g on screen
   17 and 50 g in the pan gains 934,308 at the costs in 1. Sieving out 16.7 g first would gain 935,214.
8. **A plan can have no margin.** Under A and B, 306 g on screen 17 and 44 g in the pan is told to sieve
   out 10.0 g, for 11,657,136. With 1 mg too much left in the pan, the sorted lot is B, for 9,714,280.
9. **A sample that's far beyond a real one is slow.** Take 100 kinds of 100,000 beans, and five grades
   that each limit every kind. That took 33 s with 100 kg of sound beans, and was stopped at 100 s
   with 1 mg. Twenty kinds of 100 beans, with six grades, took 0.02 s.

## 2027-01-08, at d5b5dac

A second look at the same code, where the review above didn't go. **No bug found.** Case 10 is the
nearest to one.

### What was tried

- 33,958 copies of mirador.standard with one byte added, changed or dropped, against a separate reader.
  They agreed on the line of each refusal, and on a random lot's payment under the 5,565 accepted.
- 58,884 lots through this build and the one before the last ticket. Plans that sieve nothing were the
  same, and each amount sieved grew by less than 0.1 g. Three older stations needed only rebuilding.
- 44,904 lots with stones, sticks and pods under made-up standards, against the exact best picking,
  and about 95,000 lots with their defects entered in two orders.
- Running out of memory inside `coffee_TRY`, at each limit below 40,000 bytes. Values made on one thread
  and freed on another, 80 KB stacks, a fork, other rounding modes and floating-point traps. No answer
  changed, and valgrind found nothing in a shorter run.
- The release build, and builds with seven sets of C flags, all gave the wet lot's example ticket.
- 109,200 very dirty samples, of 12 kinds with up to 3,000 beans each, took under 0.01 s each. Standards
  with 5,000 grades, 2,000 kinds or a million comments took under 0.5 s.
- A standard in UTF-16, one given twice, a folder as either input and a full disk were each reported.

### For the owner to decide

The numbers go on from those above, and "A and B" is the same standard.

10. **The order in which the defects are entered can change the plan, its payment and the advice.**
    Under Mirador, these readings get "don't sort", with a plan that picks 18 shell and 2 immature and
    pays 11,207,565:

        lot 500000
        sorting 1210000
        moisture 1100
        sieve 17 0
        sieve 15 336660
        sieve 14 0
        sieve 0 0
        defect insect 26 4940
        defect shell 18 1080
        defect sour 2 360
        defect immature 58 6960

    With the last four lines reversed, the plan picks 2 sour and 13 shell and pays 11,213,347, and the
    advice is to sort and gain 3,347. The order changed the loss in 11 of 30,000 lots under Mirador.
    Under made-up standards, the worst difference was 42,192 pesos on 500 kg. It isn't counted as a
    bug because both plans work, and you've settled that picking need not be the lightest. Should one
    sample always get one plan?
11. **Picking can lose more than the worst that README.md reports,** which is 1.964 g.

        defect stick counts 5
        defect rock counts 5
        defect stone counts 2
        defect sour counts 1
        grade A pays 24000 per kg
          at most 5 defects per 350 g
        grade B pays 20000 per kg

    Take 500 kg, with 333.960 g of sound beans, 2 stick of 0.720 g, 2 rock of 11.240 g, 2 stone of
    2.960 g and 8 sour of 1.120 g. The plan keeps 4 sour and pays 11,469,240. Keeping the 2 stone
    instead loses 2.400 g less, and pays 11,551,536. Five of the 44,904 lots were over 1.964 g.
12. **A sample of any weight is accepted, so a slip can raise the payment with no warning.** Under
    Mirador, one bean of 0.150 g on screen 17 has 500 kg paid as Supremo. The example lot without its
    stone is Corriente, for 10,000,000. With one zero too many, `sieve 17 1820000`, it's Excelso, for
    11,250,000. Should a standard be able to say what a sample has to weigh?
13. **A limit that's written inside a grade's line becomes part of its name.** The line
    `grade A at least 90% on screen 17 pays 24000 per kg` is accepted, and 500 kg with nothing on
    screen 17 is paid 12,000,000. The ticket does show the odd name. A grade with no limits is also
    accepted above other grades, which no lot can then get. Should either be refused?
14. **Beans that shrink as they dry can turn an advised gain into a loss.** README.md names this gap.
    In the ticket's case 5, if 0.150 g (one bean) drops from screen 17 to the pan, the dried and sorted
    lot is B, for 9,307,000, until it's sieved again. It was promised 11,168,400, and stood at
    10,000,000.
15. **A plan can fail if the pieces of one kind differ in weight.** README.md names this gap too. Say
    that a stone counts 2, and A allows 2 defects per 350 g. With 349 g of sound beans and stones of
    0.5 g and 1.5 g, the plan for 500 kg is "pick out 1 stone", for 11,965,800. A grower who picks the
    larger one is left with B, for 9,957,260.
16. **Amounts with three decimal places are common.** NOTES.md asks about "sieve out all 8.938 g", which
    departs from the ticket's one decimal place. Dried weights are seldom whole tenths, so it's the
    usual line when a wet lot's screen is emptied, and hosts/c/wet_ticket.txt has it twice. Emptying
    a screen needs no scale, so this is only a matter of wording.
