# Notes

## Open questions
None.

## Rules that must always hold
1. **Every limit.** My lot gets a grade only if it meets every limit of that grade, and it gets the
   best such grade.
2. **Exact fractions.** My defects are never rounded. Three flaws of 1/3 are one defect, and four are
   more than one.
3. **Plans work.** If I dry and sort as a plan says, my lot gets the plan's grade or a better one,
   and the promised payment.
4. **Honest loss.** A plan takes out only what my sample has, and I'm told all the weight that I lose.
5. **No missed grade.** I get a plan for each better grade, unless no sorting could reach it.
   If my coffee is too wet for it and can be dried, that's any sorting of the dried sample.
6. **Advice pays.** I'm advised a plan only if it leaves me more money after its costs, and no other
   plan would leave me more.
7. **True reasons.** Good readings and good standards are never refused. If mine are, or I get no
   plan for a grade, the reason that I'm given is true.
8. **Best price.** No other grade that my lot meets would pay me more.
9. **As written.** The standard that grades my lot is the one that the buyer wrote. No line is
   dropped, misread or given to another grade, and nothing is added.
10. **The pan.** If the standard limits size, my lot is never graded without a reading for the pan.
11. **Graded again.** The sample that a plan leaves can always be graded again, even if the plan
    empties the pan.
12. **Every group.** Every group in an accepted standard is named by one of its limits.
13. **Only water.** Drying takes out only water. I'm never promised more dry coffee than I brought.
14. **Close rounding.** Rounding takes less than a tenth of a gram more from any screen, or from the
    pan, than the least sieving would.
15. **No needless sieving.** If my beans are large enough for a grade, wet or dried, I'm not told to
    sieve any out.
16. **Whole weight.** If I give my sample's whole weight, my lot is never graded on readings that miss
    it by more than 1%.
17. **No hidden grade.** Every grade in an accepted standard has a limit, apart from the last.
18. **Any order.** The order of my readings never changes what I'm paid or advised.

## Other rules
- Only the sound beans are sieved, so a size limit is a share of their weight.
- Sorted-out beans earn nothing. The station gives the cost of sorting the lot, which may be 0, and
  it's the same for every plan that takes beans out. A plan that only dries doesn't bear it.
- A lot with no grade is worth nothing. A buyer who takes any coffee can end the standard with a
  grade that has no limits.
- A plan starts from the least sieving, which takes the smallest beans first. What that takes from
  each screen and from the pan, in dried weights if the plan dries, is rounded up to a tenth of a gram,
  but never to more than is there.
- A plan's picking is for the sample that the rounded sieving leaves, so rounding can cost a defective
  bean too. The picking need not be the lightest of all.
- The same readings, in any order, get the same beans picked. Between kinds that would help equally,
  what they count for decides, and then their names. A plan lists its picking in the order that was
  read.
- A plan has no safety margin, beyond any that rounding happens to give.
- A payment is rounded down to a peso, and what's left of a picked pile down to a milligram.
- A plan that happens to reach a better grade than its target is paid for the better grade.
- Of two plans with the same gain, the one for the better grade is advised.
- Sorting doesn't change moisture, and nothing is ever wetted. A plan dries only if there's a dryer
  and the coffee is too wet for its grade. It dries first, to the wettest that the grade allows.
- Drying from m% to d% multiplies weights by (100 − m) / (100 − d). The sound beans as a whole, and
  each pile, are rounded down to a milligram, and the lot to a gram. Counts of beans stay the same.
- Of the dried sound beans, each screen together with those above it holds the same share as when wet,
  rounded up to a milligram. So a sample that was under a milligram short of a size limit may pass.
- Drying costs the dryer's fee, plus its price for the weight that the lot loses by it, rounded up to
  a peso.
- A sample can't be dried if that would leave no sound beans, or a defective bean under a milligram.
  The reason is then still that the coffee is too wet.
- If both the moisture and the size of the beans rule a grade out, the moisture is the reason that's
  given, unless a dryer can mend it. The size is then judged on the dried sample.
- A dryer's fee and its price are each from 0 to 1,000,000,000 pesos, even if the lot needs no drying.
  That's checked straight after the cost of sorting, which comes first.
- A standard can ask for large beans, but can't set a largest size.
- A standard needs a grade. It can't repeat the name of a grade or a defect, give a defect and a
  group the same name, or give a grade two moisture ranges, or one with the wetter end first.
- A standard can't have two kinds, two groups, or a kind and a group, whose names differ only in case,
  in how an accent was typed, or in characters that don't show. It's refused at the line that brings
  in the second name. Grades' names aren't compared in this way.
- A group that no limit names is the reason that's given only if the standard has no other mistake.
- A standard's lines end in LF or CR LF. It's refused if there's another sort of line break inside a
  line, even in a comment, or if a grade's name goes on past a `per kg`.
- A grade's name can't have the whole words `at least`, `at most` or `moisture`, in that spelling,
  before a word that starts with a digit from 0 to 9.
- A grade's line is refused if the grade above it has no limits. Any limit will do, even one that
  every lot meets, such as `moisture 0% to 100%`.
- A limit on all defects, or on a group, also counts the kinds that are declared below it.
- A sample is refused if it names a defect that the standard doesn't, even with a count of 0. Names
  have to match exactly. A defect that the sample leaves out wasn't found.
- A sample is refused unless it has a reading, even of 0, for each screen that the standard names.
- A missing pan is the reason that's given only if there's no other reason to refuse the lot.
- A sample needs some sound beans, can't repeat a screen or a defect, and each of its defective beans
  has to weigh at least a milligram. Its defects' names have to be UTF-8.
- Readings that miss the whole weight are refused after the sample's other faults, and before any
  reason to refuse the lot. No readings match a whole weight of 0 or less. The sample that a plan
  leaves isn't held to that weight.
- The example station refuses readings that give the whole weight, the lot, the cost of sorting, the
  dryer or the moisture twice, or that have a zero byte.
- So that the arithmetic stays exact, these are the largest numbers that are accepted: screen 64; 100
  kinds of defect in a sample; 100,000 beans and 100 kg in a reading; a lot of 1,000 tonnes;
  1,000,000,000 pesos per kg; limits per 100,000 g; a numerator of 100,000; and 1,000,000 for a
  denominator, or for the common denominator of a standard's defects. Those last are in lowest
  terms, and the numbers as they're written can be up to 2^56.
- No time is promised for a sample that's far beyond a real one.
