// What growers and buyers are promised, where that's more than one function's claims can say.
part src/proofs/proved

import ./coffee { Appraisal, appraise, appraise_with_dryer, is_best_advice, is_right_appraisal }
import ./src/compiler { compile }
import ./src/drying { Dryer }
import ./src/meaning { are_read_from, rank_at }
import ./src/plans {
  Plan, a_plan_adds_no_coffee, are_alike, plan_for, planning_ignores_order,
  what_is_left_is_gradable,
}
import ./src/proofs/lists { same_items_are_a_permutation }
import ./src/quotes { LotGrams, a_quote_ignores_order, quote }
import ./src/samples {
  DefectReading, Sample, Sieve, SieveReading, are_good_readings, is_reordering, sound_weight,
  the_stack_ignores_order, whole_weight,
}
import ./src/standards {
  DefectLimit, SizeLimit, Standard, is_gradable, satisfies_defects, satisfies_size,
}
import ./src/statements { Statement }
import ./src/wording { most_under }

// A grower who follows any plan, from either call, and comes back to the station is treated fairly.
pub proof fn coming_back_is_as_promised(
  standard: Standard,
  sample: Sample,
  lot_grams: Int,
  sorting_cost: Int,
  dryer: Dryer?,
  before: Appraisal,
  at: Size,
  plan: Plan,
) {
  require match dryer {
    none => appraise(standard, sample, lot_grams, sorting_cost) returns given and given == before
    some(Dryer { fee, water_price }) => appraise_with_dryer(
      standard, sample, lot_grams, sorting_cost, fee, water_price,
    ) returns given and given == before
  }

  require before.upgrades.get(at)?.outcome == :planned(plan)

  // **Plans work.** They aren't turned away, and get the grade and the payment that were promised.
  claim quote(standard, plan.remaining, lot_grams - plan.lot_grams_lost) returns again
    and (again.grade is some(grade) and grade.rank <= at == before.upgrades[at].target.rank)
    and again.payment == plan.quote.payment

  // **Advice pays.** If it was the advised plan, they're better off.
  claim if before.advice?.upgrade == at {
    only_dries = dryer is not none and not plan.takes_beans_out
    costs = (plan.drying?.cost else 0) + (if only_dries { 0 } else { sorting_cost })
    plan.quote.payment - costs > before.quote.payment
  }

  // **Only water.** The coffee is no wetter, and there's no more of it once its water is left out.
  claim plan.remaining.moisture <= sample.moisture
  claim plan.quote.lot_grams * (10_000 - plan.remaining.moisture)
    <= lot_grams * (10_000 - sample.moisture)

  // **Honest loss.**
  claim plan.quote.lot_grams + plan.lot_grams_lost == lot_grams
  claim whole_weight(plan.remaining) + plan.sample_milligrams_lost == whole_weight(sample)

  a_plan_adds_no_coffee(plan, standard, at, sample, lot_grams, dryer)

  // Without this step, the proof takes a long search.
  what_is_left_is_gradable(plan, standard, at, sample, lot_grams, dryer)
}

// **Any order.** The same readings make the same sample, apart from the order of its piles.
pub proof fn reading_ignores_order(
  moisture: Int,
  sieves: [SieveReading],
  defects: [DefectReading],
  other_sieves: [SieveReading],
  other_defects: [DefectReading],
) {
  require is_permutation(sieves, other_sieves) and is_permutation(defects, other_defects)

  claim are_good_readings(moisture, sieves, defects)
    == are_good_readings(moisture, other_sieves, other_defects)
  claim if Sample.new(moisture, sieves, defects) returns one
      and Sample.new(moisture, other_sieves, other_defects) returns other {
    is_reordering(one, other)
  }

  if Sample.new(moisture, sieves, defects) returns one
      and Sample.new(moisture, other_sieves, other_defects) returns other {
    the_stack_ignores_order(one, other, sieves, other_sieves)
    same_items_are_a_permutation(one.piles, other.piles, pile => pile.name)
  }
}

// **Any order.** A grower is paid and advised the same, whichever defect the clerk enters first.
pub proof fn the_order_of_defects_changes_nothing(
  standard: Standard,
  one: Sample,
  other: Sample,
  lot_grams: Int,
  sorting_cost: Int,
  fee: Int,
  price: Int,
) {
  require is_reordering(one, other)

  claim if appraise(standard, one, lot_grams, sorting_cost) returns a
      and appraise(standard, other, lot_grams, sorting_cost) returns b {
    say_the_same(a, b)
  }

  claim if appraise_with_dryer(standard, one, lot_grams, sorting_cost, fee, price) returns a
      and appraise_with_dryer(standard, other, lot_grams, sorting_cost, fee, price) returns b {
    say_the_same(a, b)
  }

  // One is refused only if the other is.
  claim is_gradable(one, standard) == is_gradable(other, standard)

  if appraise(standard, one, lot_grams, sorting_cost) returns a
      and appraise(standard, other, lot_grams, sorting_cost) returns b {
    upgrades_ignore_order(a, b, standard, one, other, lot_grams, sorting_cost, none)
  }

  if appraise_with_dryer(standard, one, lot_grams, sorting_cost, fee, price) returns a
      and appraise_with_dryer(standard, other, lot_grams, sorting_cost, fee, price) returns b {
    upgrades_ignore_order(a, b, standard, one, other, lot_grams, sorting_cost, Dryer {
      fee,
      water_price: price,
    })
  }
}

spec fn say_the_same(a: Appraisal, b: Appraisal) -> Bool {
  a.quote.grade == b.quote.grade
    and a.quote.payment == b.quote.payment
    and a.advice == b.advice
    and a.upgrades.size == b.upgrades.size
    and every rank, upgrade in a.upgrades { are_alike(upgrade.outcome, b.upgrades[rank].outcome) }
}

// **The pan.** By any standard, a clerk who forgets the pan can't make the buyer pay too much.
pub proof fn a_forgotten_pan_never_pays_more(
  standard: Standard,
  sample: Sample,
  entered: Sample,
  lot_grams: Int,
) {
  require entered.moisture == sample.moisture and entered.piles == sample.piles
  require entered.sieves == sample.sieves.filter(sieve => sieve.screen != 0)

  claim if quote(standard, entered, lot_grams) returns paid {
    quote(standard, sample, lot_grams) returns due and paid.payment <= due.payment
  }

  // The sample seems lighter than it is, so it's allowed no more defects.
  prove whole_weight(entered) <= whole_weight(sample)
  prove every limit: DefectLimit {
    if satisfies_defects(entered, limit, standard.defects) {
      satisfies_defects(sample, limit, standard.defects)
    }
  }
}

// From a standard's text to the ticket: a buyer never pays for a grade if the sample breaks a limit
// that's written below that grade's name.
pub proof fn every_written_limit_is_met(source: [u8], sample: Sample, lot_grams: Int) {
  claim if compile(source) returns standard
      and quote(standard, sample, lot_grams) returns quoted
      and quoted.grade is some(grade) {
    any statements: [Statement] {
      are_read_from(statements, source.parts('\n')) and every at, statement in statements {
        if rank_at(statements, at) == grade.rank {
          match statement {
            :grade(name, price) => grade.name == name and quoted.payment == lot_grams * price / 1000
            :moisture(range) => range.driest <= sample.moisture <= range.wettest
            :size_limit(limit) => satisfies_size(sample.sieves, limit)
            :defect_limit(limit) => satisfies_defects(sample, limit, standard.defects)
            :blank | :defect(_, _) => true
          }
        }
      }
    }
  }
}

// A limit that's written with `under screen` does limit the weight that passes through.
pub proof fn under_screen_limits_the_small_beans(sieves: [Sieve], limit: SizeLimit) {
  spec small = sieves.sum(sieve => if sieve.screen < limit.screen { sieve.milligrams } else { 0 })
  claim satisfies_size(sieves, limit)
    == (small * 10_000 <= most_under(limit) * sound_weight(sieves))
}
