// Why an appraisal doesn't depend on the order of the sample's piles.
part of proved

proof fn upgrades_ignore_order(
  a: Appraisal,
  b: Appraisal,
  standard: Standard,
  one: Sample,
  other: Sample,
  lot_grams: LotGrams,
  sorting_cost: Int,
  dryer: Dryer?,
) {
  require is_reordering(one, other)
  require is_right_appraisal(a, standard, one, lot_grams, sorting_cost, dryer)
  require is_right_appraisal(b, standard, other, lot_grams, sorting_cost, dryer)
  require has_the_plans(a, standard, one, dryer) and has_the_plans(b, standard, other, dryer)

  claim say_the_same(a, b)

  a_quote_ignores_order(a.quote, b.quote, standard, one, other)
  prove every rank, upgrade in a.upgrades {
    are_alike(upgrade.outcome, b.upgrades[rank].outcome)
  } by {
    planning_ignores_order(standard, rank, one, other, lot_grams, dryer)
  }

  advice_ignores_order(a, b, a.quote.payment, sorting_cost)
}

// Each upgrade has just the outcome that `plan_for` gives. That only repeats the code, but
// `upgrades_ignore_order` needs it, since more than one picking can be a right outcome.
spec fn has_the_plans(
  appraisal: Appraisal,
  standard: Standard,
  sample: Sample,
  dryer: Dryer?,
) -> Bool {
  appraisal.upgrades.size <= standard.grades.size and every rank, upgrade in appraisal.upgrades {
    plan_for(standard, rank, sample, appraisal.quote.lot_grams, dryer) returns _
      and upgrade.outcome == plan_for(standard, rank, sample, appraisal.quote.lot_grams, dryer)
  }
}

proof fn advice_ignores_order(a: Appraisal, b: Appraisal, payment: Int, sorting_cost: Int) {
  require a.upgrades.size == b.upgrades.size
  require every rank, upgrade in a.upgrades { are_alike(upgrade.outcome, b.upgrades[rank].outcome) }
  require is_best_advice(a.advice, a.upgrades, payment, sorting_cost)
  require is_best_advice(b.advice, b.upgrades, payment, sorting_cost)

  claim a.advice == b.advice
}
