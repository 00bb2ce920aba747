// Grades a coffee sample by a buyer's standard, and works out whether drying or sorting the lot
// would pay. C can call each `export fn` here and in the modules under src/.
// proved.stet has the promises that span several calls.
import ./src/compiler  // Nothing here calls it, but C only gets the modules that this file imports.
import ./src/drying { Charge, Dryer }
import ./src/plans { Outcome, Plan, is_right_outcome, plan_for, spares_large_beans }
import ./src/quotes { Offer, Quote, is_offer_in, is_right_quote, is_right_refusal, offer_at, quote }
import ./src/samples { Sample }
import ./src/standards { Refusal, Standard, is_gradable }

// A panic would end the station's program.
must not panic

// A better grade than the lot has, and how to reach it.
pub data Upgrade { target: Offer, outcome: Outcome }

// The advice to follow an upgrade's plan. `gain` is the extra pesos, after that plan's costs.
pub data Advice { upgrade: Size, gain: Int }

pub data Appraisal {
  // The lot as it stands.
  quote: Quote,
  // One for each better grade, with the best first.
  upgrades: List<Upgrade>,
  // This names the upgrade that gains most, or is none if it's best to sell the lot as it stands.
  advice: Advice?,
}

// Grades a lot, plans the sorting for each better grade, and says which plan pays, if any.
// `sorting_cost` is what the grower would spend on sorting this lot, in pesos, and may be 0.
export fn appraise(
  standard: Standard,
  sample: Sample,
  lot_grams: Int,
  sorting_cost: Int,
) -> Appraisal fails Refusal {
  claim terminates
  claim succeeds
    == (0 <= lot_grams <= 1_000_000_000 and sorting_cost >= 0 and is_gradable(sample, standard))
  claim if fails refusal {
    (refusal is :negative_sorting_cost and sorting_cost < 0)
      or is_right_refusal(refusal, standard, sample, lot_grams)
  }

  claim if succeeds {
    is_right_appraisal(result, standard, sample, lot_grams, sorting_cost, none)
  }

  // Without a dryer, each plan bears the cost of sorting and no other.
  claim if succeeds {
    every upgrade in result.upgrades {
      if upgrade.outcome is :planned(plan) { plan.takes_beans_out and plan.drying is none }
    }
  }

  if sorting_cost < 0 { fail :negative_sorting_cost }
  plan_upgrades(standard, sample, quote(standard, sample, lot_grams), sorting_cost, none)
}

// Appraises a lot at a station that has a dryer. If the coffee is too wet for a better grade, that
// grade's plan dries it first. That costs `drying_fee` pesos for the lot, and `water_price` for
// each kg of water.
export fn appraise_with_dryer(
  standard: Standard,
  sample: Sample,
  lot_grams: Int,
  sorting_cost: Int,
  drying_fee: Int,
  water_price: Int,
) -> Appraisal fails Refusal {
  spec are_good_charges = 0 <= drying_fee <= 1_000_000_000 and 0 <= water_price <= 1_000_000_000

  claim terminates
  claim succeeds
    == (0 <= lot_grams <= 1_000_000_000
      and sorting_cost >= 0
      and are_good_charges
      and is_gradable(sample, standard))
  claim if fails refusal {
    if sorting_cost < 0 {
      refusal is :negative_sorting_cost
    } else if not are_good_charges {
      refusal is :bad_drying_charge
    } else {
      is_right_refusal(refusal, standard, sample, lot_grams)
    }
  }

  claim if succeeds {
    dryer = Dryer { fee: drying_fee, water_price }
    is_right_appraisal(result, standard, sample, lot_grams, sorting_cost, dryer)
  }

  if sorting_cost < 0 { fail :negative_sorting_cost }
  dryer = Dryer {
    fee: Charge.of(drying_fee) else fail :bad_drying_charge,
    water_price: Charge.of(water_price) else fail :bad_drying_charge,
  }

  plan_upgrades(standard, sample, quote(standard, sample, lot_grams), sorting_cost, dryer)
}

fn plan_upgrades(
  standard: Standard,
  sample: Sample,
  take unsorted: Quote,
  sorting_cost: Int,
  dryer: Dryer?,
) -> Appraisal {
  proved require sorting_cost >= 0 and is_right_quote(unsorted, standard, sample)

  claim is_right_appraisal(result, standard, sample, old unsorted.lot_grams, sorting_cost, dryer)

  better_grades = unsorted.grade?.rank else standard.grades.size
  upgrades = List.filled_by(better_grades, rank => Upgrade {
    target: offer_at(standard, rank),
    outcome: plan_for(standard, rank, sample, unsorted.lot_grams, dryer),
  })

  advice = advise(upgrades, unsorted, sorting_cost)
  Appraisal { quote: unsorted, upgrades, advice }
}

fn advise(upgrades: [Upgrade], unsorted: Quote, sorting_cost: Int) -> Advice? {
  require sorting_cost >= 0

  claim is_best_advice(result, upgrades, unsorted.payment, sorting_cost)

  var best: Advice? = none
  for at, upgrade in upgrades {
    :planned(plan) = upgrade.outcome else continue

    // The cost of sorting can be any Int, so it's compared before it's subtracted.
    extra = plan.quote.payment - unsorted.payment - (plan.drying?.cost else 0)
    sorting = if plan.takes_beans_out { sorting_cost } else { 0 }
    if extra <= sorting { continue }

    gain = extra - sorting
    if gain > (best?.gain else 0) { best = Advice { upgrade: at, gain } }
  }

  best
}

// **Plans work, honest loss, no missed grade, no needless sieving** and **advice pays.**
pub spec fn is_right_appraisal(
  appraisal: Appraisal,
  standard: Standard,
  sample: Sample,
  lot_grams: Int,
  sorting_cost: Int,
  dryer: Dryer?,
) -> Bool {
  appraisal.quote.lot_grams == lot_grams
    and is_right_quote(appraisal.quote, standard, sample)
    and appraisal.upgrades.size == (appraisal.quote.grade?.rank else standard.grades.size)
    and (every rank, upgrade in appraisal.upgrades {
      upgrade.target.rank == rank
        and is_offer_in(upgrade.target, standard)
        and is_right_outcome(upgrade.outcome, standard, rank, sample, lot_grams, dryer)
        and spares_large_beans(upgrade.outcome, sample, standard.grades[rank])
    })
    and is_best_advice(appraisal.advice, appraisal.upgrades, appraisal.quote.payment, sorting_cost)
}

// The advised plan leaves more money than the lot is paid as it stands, and no other plan leaves
// more than it does. If there's no advice, no plan leaves more than that payment.
pub spec fn is_best_advice(
  advice: Advice?,
  upgrades: [Upgrade],
  payment: Int,
  sorting_cost: Int,
) -> Bool {
  most = payment + (advice?.gain else 0)
  if advice is some(chosen) {
    upgrade = upgrades.get(chosen.upgrade) else return false
    :planned(advised) = upgrade.outcome else return false
    if chosen.gain <= 0 or money_left(advised, sorting_cost) != most { return false }

    // Of two plans with the same gain, the better grade's is advised.
    if any better in upgrades[..chosen.upgrade] {
      better.outcome is :planned(plan) and money_left(plan, sorting_cost) == most
    } {
      return false
    }
  }

  every other in upgrades {
    if other.outcome is :planned(plan) { money_left(plan, sorting_cost) <= most }
  }
}

// A plan bears the cost of drying only if it dries, and of sorting only if it takes beans out.
spec fn money_left(plan: Plan, sorting_cost: Int) -> Int {
  plan.quote.payment
    - (if plan.drying is some(drying) { drying.cost } else { 0 })
    - (if plan.takes_beans_out { sorting_cost } else { 0 })
}
