// Why a plan doesn't depend on the order of the sample's piles, adds no coffee, and can be graded.
part of plans

pub proof fn planning_ignores_order(
  standard: Standard,
  rank: Size,
  one: Sample,
  other: Sample,
  lot_grams: LotGrams,
  dryer: Dryer?,
) {
  require is_reordering(one, other) and rank < standard.grades.size
  require plan_for(standard, rank, one, lot_grams, dryer) returns _
  require plan_for(standard, rank, other, lot_grams, dryer) returns _

  claim are_alike(
    plan_for(standard, rank, one, lot_grams, dryer),
    plan_for(standard, rank, other, lot_grams, dryer),
  )

  if dryer is some(station_dryer)
      and standard.grades[rank].moisture is some(range)
      and one.moisture > range.wettest {
    drying_ignores_order(one, other, range.wettest)
    a = dry(one, range.wettest) else return
    b = dry(other, range.wettest) else return
    drying = station_dryer.drying(one, a, lot_grams)
    prove drying == station_dryer.drying(other, b, lot_grams)
    sorting_ignores_order(standard, rank, a, b, lot_grams - drying.lot_grams_lost, drying)
  } else {
    sorting_ignores_order(standard, rank, one, other, lot_grams, none)
  }
}

proof fn sorting_ignores_order(
  standard: Standard,
  rank: Size,
  one: Sample,
  other: Sample,
  lot_grams: LotGrams,
  drying: Drying?,
) {
  require is_reordering(one, other) and rank < standard.grades.size
  require plan_sorting(standard, rank, one, lot_grams, drying) returns _
  require plan_sorting(standard, rank, other, lot_grams, drying) returns _

  claim are_alike(
    plan_sorting(standard, rank, one, lot_grams, drying),
    plan_sorting(standard, rank, other, lot_grams, drying),
  )

  grade = standard.grades[rank]
  sieving_ignores_the_piles(one, other, grade.size_limits)
  sieved = sieve(one, grade.size_limits) else return
  other_sieved = sieve(other, grade.size_limits) else return

  :planned(a) = plan_sorting(standard, rank, one, lot_grams, drying) else return
  :planned(b) = plan_sorting(standard, rank, other, lot_grams, drying) else return
  picking_ignores_order(sieved, other_sieved, grade.defect_limits, standard.defects)
  prove is_reordering(a.remaining, b.remaining)
  the_accounts_agree(a, b, standard, one, other, lot_grams)
}

// Two plans that leave the same beans, of the same beans, say the same.
proof fn the_accounts_agree(
  a: Plan,
  b: Plan,
  standard: Standard,
  one: Sample,
  other: Sample,
  lot_grams: LotGrams,
) {
  require is_reordering(one, other)
    and is_reordering(a.remaining, b.remaining)
    and a.drying == b.drying
  require accounts_for_everything(a, one, lot_grams)
    and accounts_for_everything(b, other, lot_grams)
  require is_right_quote(a.quote, standard, a.remaining)
    and is_right_quote(b.quote, standard, b.remaining)

  claim are_alike(:planned(a), :planned(b))

  prove whole_weight(one) == whole_weight(other) > 0
  prove whole_weight(a.remaining) == whole_weight(b.remaining)

  a_quote_ignores_order(a.quote, b.quote, standard, a.remaining, b.remaining)
  every_bean_has_weight(a.remaining, one)
  every_bean_has_weight(b.remaining, other)
  picks_the_same_beans(a, b, one, other)
  picks_the_same_beans(b, a, other, one)
  same_items_are_a_permutation(a.pick_out, b.pick_out, out => out.name)
}

proof fn picks_the_same_beans(a: Plan, b: Plan, one: Sample, other: Sample) {
  require is_reordering(one, other) and is_reordering(a.remaining, b.remaining)
  require is_sorted_from(a.remaining, one) and lists_picked_beans(a.pick_out, a.remaining, one)
  require is_sorted_from(b.remaining, other) and lists_picked_beans(b.pick_out, b.remaining, other)

  claim every out in a.pick_out { b.pick_out.has(out) }
}

// A sorting that loses no weight has taken nothing out.
proof fn every_bean_has_weight(left: Sample, sample: Sample) {
  require is_sorted_from(left, sample)

  claim left == sample or whole_weight(left) < whole_weight(sample)
}

// Shares are rounded up, so drying breaks no size limit.
proof fn large_beans_stay_large(dried: Sample, wet: Sample, grade: Grade) {
  require has_same_shares(dried.sieves, wet.sieves)

  claim every limit in grade.size_limits {
    if satisfies_size(wet.sieves, limit) { satisfies_size(dried.sieves, limit) }
  }
}

// Drying leaves the lot no more dry coffee than it had, and sorting can only take some away.
pub proof fn a_plan_adds_no_coffee(
  plan: Plan,
  standard: Standard,
  rank: Size,
  sample: Sample,
  lot_grams: LotGrams,
  dryer: Dryer?,
) {
  require is_right_outcome(:planned(plan), standard, rank, sample, lot_grams, dryer)

  claim plan.quote.lot_grams * (10_000 - plan.remaining.moisture)
    <= lot_grams * (10_000 - sample.moisture)

  dried = if plan.drying is some(drying) {
    dry(sample, drying.moisture) else sample
  } else {
    sample
  }

  dried_grams = lot_grams - (plan.drying?.lot_grams_lost else 0)
  prove accounts_for_everything(plan, dried, dried_grams)
  prove dried_grams * (10_000 - plan.remaining.moisture) <= lot_grams * (10_000 - sample.moisture)
  prove 0 < whole_weight(plan.remaining) <= whole_weight(dried)
}

// Neither drying nor sorting drops a reading or adds a kind of defect.
pub proof fn what_is_left_is_gradable(
  plan: Plan,
  standard: Standard,
  rank: Size,
  sample: Sample,
  lot_grams: LotGrams,
  dryer: Dryer?,
) {
  require is_right_outcome(:planned(plan), standard, rank, sample, lot_grams, dryer)
  require is_gradable(sample, standard)

  claim is_gradable(plan.remaining, standard)

  prove plan.remaining.sieves.size == sample.sieves.size
    and every at, sieve in sample.sieves { plan.remaining.sieves[at].screen == sieve.screen }
  prove plan.remaining.piles.size == sample.piles.size
    and every at, pile in sample.piles { plan.remaining.piles[at].name == pile.name }
}
