// Facts about the order of a sample's readings, and about its weights.
part of samples

// **Any order.** The same readings make the same sample, apart from the order of its piles.
pub proof fn reading_ignores_order(
  moisture: Int,
  sieves: [SieveReading],
  defects: [DefectReading],
  other_sieves: [SieveReading],
  other_defects: [DefectReading],
) {
  require is_permutation(sieves, other_sieves) and is_permutation(defects, other_defects)

  claim are_good_readings(moisture, sieves, defects)
    == are_good_readings(moisture, other_sieves, other_defects)
  claim if Sample.new(moisture, sieves, defects) returns one
      and Sample.new(moisture, other_sieves, other_defects) returns other {
    is_reordering(one, other)
  }

  permutation_distinct(sieves, other_sieves, sieve => sieve.screen)
  if Sample.new(moisture, sieves, defects) returns one
      and Sample.new(moisture, other_sieves, other_defects) returns other {
    (stack, other_stack) = (check_sieves(sieves), check_sieves(other_sieves))
    same_items_are_a_permutation(stack, other_stack, sieve => sieve.screen)
    permutation_distinct(other.sieves, other_stack, sieve => sieve.screen)
    permutation_sorted(one.sieves, other.sieves, (a, b) => a.screen > b.screen)
    same_items_are_a_permutation(one.piles, other.piles, pile => pile.name)
  }
}

proof fn lighter_screens_weigh_no_more(lighter: [Sieve], sieves: [Sieve]) {
  about holds_no_more_than(lighter, sieves)
  claim if holds_no_more_than(lighter, sieves) {
    sound_weight(lighter) <= sound_weight(sieves)
      and every screen: Int { held_weight(lighter, screen) <= held_weight(sieves, screen) }
  }
}
