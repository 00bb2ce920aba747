// Facts about plans, for the proofs that they work and add nothing.
part of plans

// A sorting that loses no weight has taken nothing out.
proof fn every_bean_has_weight(left: Sample, sample: Sample) {
  require is_sorted_from(left, sample)

  claim left == sample or whole_weight(left) < whole_weight(sample)
}

// Shares are rounded up, so drying breaks no size limit.
proof fn large_beans_stay_large(dried: Sample, wet: Sample, grade: Grade) {
  require has_same_shares(dried.sieves, wet.sieves)

  claim every limit in grade.size_limits {
    if satisfies_size(wet.sieves, limit) { satisfies_size(dried.sieves, limit) }
  }
}

// Drying leaves the lot no more dry coffee than it had, and sorting can only take some away.
pub proof fn a_plan_adds_no_coffee(
  plan: Plan,
  standard: Standard,
  rank: Size,
  sample: Sample,
  lot_grams: LotGrams,
  dryer: Dryer?,
) {
  require is_right_outcome(:planned(plan), standard, rank, sample, lot_grams, dryer)

  claim plan.quote.lot_grams * (10_000 - plan.remaining.moisture)
    <= lot_grams * (10_000 - sample.moisture)

  dried = if plan.drying is some(drying) {
    dry(sample, drying.moisture) else sample
  } else {
    sample
  }

  dried_grams = lot_grams - (plan.drying?.lot_grams_lost else 0)
  prove accounts_for_everything(plan, dried, dried_grams)
  prove dried_grams * (10_000 - plan.remaining.moisture) <= lot_grams * (10_000 - sample.moisture)
  prove 0 < whole_weight(plan.remaining) <= whole_weight(dried)
}

// Neither drying nor sorting drops a reading or adds a kind of defect.
pub proof fn what_is_left_is_gradable(
  plan: Plan,
  standard: Standard,
  rank: Size,
  sample: Sample,
  lot_grams: LotGrams,
  dryer: Dryer?,
) {
  require is_right_outcome(:planned(plan), standard, rank, sample, lot_grams, dryer)
  require is_gradable(sample, standard)

  claim is_gradable(plan.remaining, standard)

  prove plan.remaining.sieves.size == sample.sieves.size
    and every at, sieve in sample.sieves { plan.remaining.sieves[at].screen == sieve.screen }
  prove plan.remaining.piles.size == sample.piles.size
    and every at, pile in sample.piles { plan.remaining.piles[at].name == pile.name }
}
