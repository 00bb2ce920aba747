# Notes

## Open questions
None.

## Rules that must always hold
1. **Best grade.** My lot gets a grade only if it meets every limit of that grade. It gets the best
   such grade, and no other grade that it meets would pay me more.
2. **Exact fractions.** My defects are never rounded. Three flaws of 1/3 are one defect, and four are
   more than one.
3. **Plans work.** If I dry and sort as a plan says, what's left can always be graded again, even if
   the plan empties the pan. It gets the plan's grade or a better one, and the promised payment.
4. **Honest loss.** A plan takes out only what my sample has, and I'm told all the weight that I lose.
5. **Only water.** Drying takes out only water. I'm never promised more dry coffee than I brought.
6. **No missed grade.** I get a plan for each better grade, unless no sorting could reach it.
   If my coffee is too wet for it and can be dried, that's any sorting of the dried sample.
7. **No needless sieving.** If my beans are large enough for a grade, wet or dried, I'm not told to
   sieve any out. If they aren't, rounding takes less than a tenth of a gram more from any screen, or
   from the pan, than the least sieving would.
8. **Advice pays.** I'm advised a plan only if it leaves me more money after its costs, and no other
   plan would leave me more.
9. **Any order.** The order of my readings never changes what I'm paid or advised.
10. **True reasons.** Good readings and good standards are never refused. If mine are, or I get no
    plan for a grade, the reason that I'm given is true.
11. **The pan.** If the standard limits size, my lot is never graded without a reading for the pan.
12. **Whole weight.** If I give my sample's whole weight, my lot is never graded on readings that miss
    it by more than 1%.
13. **As written.** The standard that grades my lot is the one that the buyer wrote. No line is
    dropped, misread or given to another grade, and nothing is added.
14. **Every group.** Every group in an accepted standard is named by one of its limits.
15. **No hidden grade.** Every grade in an accepted standard has a limit, apart from the last.

## Other rules

### Standards
- A standard can ask for large beans, but can't set a largest size.
- A standard can't repeat the name of a grade or a defect, give a defect and a group the same name,
  or give a grade two moisture ranges, or one with the wetter end first.
- Two names look alike if they differ only in case, in how an accent was typed, or in characters that
  don't show. The standard is refused at the line that brings in the second name.
- A standard's lines end in LF or CR LF. It's refused if there's another sort of line break inside a
  line, even in a comment, or if a grade's name goes on past a `per kg`.
- If a grade with no limits isn't the last, it's the next grade's line that's refused.
- A limit on all defects, or on a group, also counts the kinds that are declared below it.

### Readings
- A sample needs some sound beans, can't repeat a screen or a defect, and each of its defective beans
  has to weigh at least a milligram.
- A lot is refused if its sample names a defect that the standard doesn't, even with a count of 0.
  Names have to match exactly. A defect that the sample leaves out wasn't found.
- No readings match a whole weight of 0 or less. The sample that a plan leaves isn't held to the
  whole weight.
- Of several faults, one in the readings themselves is given first, and then a missed whole weight.
  The reasons to refuse the lot follow: first the cost of sorting, then a dryer's charges, and a
  missing pan last of all.
- The example station refuses readings that give the whole weight, the lot, the cost of sorting, the
  dryer or the moisture twice, or that have a zero byte.

### Payments and sorting
- A lot with no grade is worth nothing, and so are the beans that are sorted out.
- A payment is rounded down to a peso, and what's left of a picked pile down to a milligram.
- The cost of sorting is 0 or more, and is the same for every plan that takes beans out.
- A plan's picking is for the sample that the rounded sieving leaves, so rounding can cost a defective
  bean too.
- Between kinds whose picking would help equally, what they count for decides, and then their names.
- A plan that happens to reach a better grade than its target is paid for the better grade.

### Moisture and drying
- Sorting doesn't change moisture.
- Drying from m% to d% multiplies weights by (100 − m) / (100 − d). The sound beans as a whole, and
  each pile, are rounded down to a milligram, and the lot to a gram. Counts of beans stay the same.
- Of the dried sound beans, each screen together with those above it holds the same share as when wet,
  rounded up to a milligram. So a sample that was under a milligram short of a size limit may pass.
- Drying costs the dryer's fee, plus its price for the weight that the lot loses by it, rounded up to
  a peso.
- A sample can't be dried if that would leave no sound beans, or a defective bean under a milligram.
  The reason is then still that the coffee is too wet.
- If both the moisture and the size of the beans rule a grade out, the moisture is the reason that's
  given, unless a dryer can mend it. The size is then judged on the dried sample.

### Ranges
- So that the arithmetic stays exact, these are the largest numbers that are accepted: screen 64; 100
  kinds of defect in a sample; 100,000 beans and 100 kg in a reading; a lot of 1,000 tonnes;
  1,000,000,000 pesos per kg; limits per 100,000 g; a numerator of 100,000; and 1,000,000 for a
  denominator, or for the common denominator of a standard's defects. Those last are in lowest
  terms, and the numbers as they're written can be up to 2^56.
- A dryer's fee and its price are each from 0 to 1,000,000,000 pesos, even if the lot needs no drying.
