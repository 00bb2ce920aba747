// Facts about the order of a sample's readings, and about its weights.
part of samples

proof fn lighter_screens_weigh_no_more(lighter: [Sieve], sieves: [Sieve]) {
  about holds_no_more_than(lighter, sieves)
  claim if holds_no_more_than(lighter, sieves) {
    sound_weight(lighter) <= sound_weight(sieves)
      and every screen: Int { held_weight(lighter, screen) <= held_weight(sieves, screen) }
  }
}

pub proof fn the_stack_ignores_order(
  one: Sample,
  other: Sample,
  sieves: [SieveReading],
  other_sieves: [SieveReading],
) {
  require is_permutation(sieves, other_sieves)
  require check_sieves(sieves) returns checked and is_permutation(one.sieves, checked)
  require check_sieves(other_sieves) returns other_checked
    and is_permutation(other.sieves, other_checked)

  claim one.sieves == other.sieves

  (stack, other_stack) = (check_sieves(sieves), check_sieves(other_sieves))
  same_items_are_a_permutation(stack, other_stack, sieve => sieve.screen)
  permutation_sorted(one.sieves, other.sieves, (a, b) => a.screen > b.screen)
}
