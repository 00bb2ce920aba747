// Why a plan doesn't depend on the order of the sample's piles.
part of plans

pub proof fn planning_ignores_order(
  standard: Standard,
  rank: Size,
  one: Sample,
  other: Sample,
  lot_grams: LotGrams,
  dryer: Dryer?,
) {
  require is_reordering(one, other) and rank < standard.grades.size
  require plan_for(standard, rank, one, lot_grams, dryer) returns _
  require plan_for(standard, rank, other, lot_grams, dryer) returns _

  claim are_alike(
    plan_for(standard, rank, one, lot_grams, dryer),
    plan_for(standard, rank, other, lot_grams, dryer),
  )

  if dryer is some(station_dryer)
      and standard.grades[rank].moisture is some(range)
      and one.moisture > range.wettest {
    drying_ignores_order(one, other, range.wettest)
    a = dry(one, range.wettest) else return
    b = dry(other, range.wettest) else return
    drying = station_dryer.drying(one, a, lot_grams)
    prove drying == station_dryer.drying(other, b, lot_grams)
    sorting_ignores_order(standard, rank, a, b, lot_grams - drying.lot_grams_lost, drying)
  } else {
    sorting_ignores_order(standard, rank, one, other, lot_grams, none)
  }
}

proof fn sorting_ignores_order(
  standard: Standard,
  rank: Size,
  one: Sample,
  other: Sample,
  lot_grams: LotGrams,
  drying: Drying?,
) {
  require is_reordering(one, other) and rank < standard.grades.size
  require plan_sorting(standard, rank, one, lot_grams, drying) returns _
  require plan_sorting(standard, rank, other, lot_grams, drying) returns _

  claim are_alike(
    plan_sorting(standard, rank, one, lot_grams, drying),
    plan_sorting(standard, rank, other, lot_grams, drying),
  )

  grade = standard.grades[rank]
  sieving_ignores_the_piles(one, other, grade.size_limits)
  sieved = sieve(one, grade.size_limits) else return
  other_sieved = sieve(other, grade.size_limits) else return

  :planned(a) = plan_sorting(standard, rank, one, lot_grams, drying) else return
  :planned(b) = plan_sorting(standard, rank, other, lot_grams, drying) else return
  picking_ignores_order(sieved, other_sieved, grade.defect_limits, standard.defects)
  prove is_reordering(a.remaining, b.remaining)
  the_accounts_agree(a, b, standard, one, other, lot_grams)
}

// Two plans that leave the same beans, of the same beans, say the same.
proof fn the_accounts_agree(
  a: Plan,
  b: Plan,
  standard: Standard,
  one: Sample,
  other: Sample,
  lot_grams: LotGrams,
) {
  require is_reordering(one, other)
    and is_reordering(a.remaining, b.remaining)
    and a.drying == b.drying
  require accounts_for_everything(a, one, lot_grams)
    and accounts_for_everything(b, other, lot_grams)
  require is_right_quote(a.quote, standard, a.remaining)
    and is_right_quote(b.quote, standard, b.remaining)

  claim are_alike(:planned(a), :planned(b))

  prove whole_weight(one) == whole_weight(other) > 0
  prove whole_weight(a.remaining) == whole_weight(b.remaining)

  a_quote_ignores_order(a.quote, b.quote, standard, a.remaining, b.remaining)
  every_bean_has_weight(a.remaining, one)
  every_bean_has_weight(b.remaining, other)
  picks_the_same_beans(a, b, one, other)
  picks_the_same_beans(b, a, other, one)
  same_items_are_a_permutation(a.pick_out, b.pick_out, out => out.name)
}

proof fn picks_the_same_beans(a: Plan, b: Plan, one: Sample, other: Sample) {
  require is_reordering(one, other) and is_reordering(a.remaining, b.remaining)
  require is_sorted_from(a.remaining, one) and lists_picked_beans(a.pick_out, a.remaining, one)
  require is_sorted_from(b.remaining, other) and lists_picked_beans(b.pick_out, b.remaining, other)

  claim every out in a.pick_out { b.pick_out.has(out) }
}
