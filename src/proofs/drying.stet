// Why drying doesn't depend on the order of the sample's piles.
part of drying

pub proof fn drying_ignores_order(one: Sample, other: Sample, moisture: Share) {
  require is_reordering(one, other) and moisture < one.moisture

  claim match dry(one, moisture) {
    some(a) => dry(other, moisture) is some(b) and is_reordering(a, b)
    none => dry(other, moisture) is none
  }

  a = dry(one, moisture) else return
  b = dry(other, moisture) else return
  has_the_dried_piles(a, one, b, other)
  has_the_dried_piles(b, other, a, one)
  same_items_are_a_permutation(a.piles, b.piles, pile => pile.name)
}

proof fn has_the_dried_piles(a: Sample, one: Sample, b: Sample, other: Sample) {
  require is_reordering(one, other) and a.moisture == b.moisture < one.moisture
  require is_dried_from(a, one) and is_dried_from(b, other)

  claim every pile in a.piles { b.piles.has(pile) }
}
