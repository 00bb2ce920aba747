// Why sieving doesn't depend on the sample's piles, or on their order.
part of sieving

pub proof fn sieving_ignores_the_piles(one: Sample, other: Sample, limits: [SizeLimit]) {
  require one.sieves == other.sieves

  claim if sieve(one, limits) is some(a) and sieve(other, limits) is some(b) {
    a.sieves == b.sieves
  }

  (most, other_most) = (most_that_can_stay(one, limits), most_that_can_stay(other, limits))
  if most == 0 { return }
  prove is_good_sieving(keep_largest(one, most).sieves, one.sieves, limits)
  prove is_good_sieving(keep_largest(other, other_most).sieves, one.sieves, limits)
  prove most == other_most
}
