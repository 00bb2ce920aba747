// Plans the drying and sorting that would lift a lot to one grade.
part proofs/plans

import ./drying { Dryer, Drying, dry, drying_ignores_order, has_same_shares, is_right_drying }
import ./picking { has_none_to_spare, is_picked_from, pick, picking_ignores_order }
import ./proofs/lists { same_items_are_a_permutation }
import ./quotes { LotGrams, Quote, a_quote_ignores_order, is_right_quote, quote_checked_lot }
import ./samples {
  Sample, Sieve, SieveReading, holds_no_more_than, is_reordering, sound_weight, whole_weight,
}
import ./sieving {
  is_good_sieving, is_rounded_sieving, lacks_large_beans, sieve, sieving_ignores_the_piles,
}
import ./standards { Grade, Standard, is_gradable, satisfies, satisfies_moisture, satisfies_size }

// The beans that go from one pile, and what they weigh together.
pub data PickedBeans { name: Text, count: Int, milligrams: Int }

// What to take out of the sample. The lot is sorted in the same proportions. If the plan dries,
// that comes first, and the beans that go are given in dried weights.
pub data Plan {
  // The sound beans to take off each of the sample's screens, largest screen first. Some may be 0.
  // Each is a whole number of tenths of a gram, or else all that the screen holds.
  sieve_out: List<SieveReading>,
  // The beans to take from each of the sample's piles, in the order that they were read. Some may
  // be 0.
  pick_out: List<PickedBeans>,
  // The sample that's left.
  remaining: Sample,
  // These two include any water. The lot's is rounded up to a whole gram.
  sample_milligrams_lost: Int,
  lot_grams_lost: Int,
  // What the sorted lot would get, which may be a better grade than the plan aimed for.
  quote: Quote,
  // This is none unless the coffee is too wet for the grade.
  drying: Drying?,
  // This is false if drying is enough.
  takes_beans_out: Bool,
}

// A plan, or the reason that there's none.
pub type Outcome = planned(Plan) | too_dry | too_wet | beans_too_small

pub fn plan_for(
  standard: Standard,
  rank: Size,
  sample: Sample,
  lot_grams: LotGrams,
  dryer: Dryer? = none,
) -> Outcome {
  require rank < standard.grades.size

  claim is_right_outcome(result, standard, rank, sample, lot_grams, dryer)
  claim spares_large_beans(result, sample, standard.grades[rank])

  if dryer is some(station_dryer)
      and standard.grades[rank].moisture is some(range)
      and sample.moisture > range.wettest {
    dried = dry(sample, range.wettest) else return :too_wet
    proof large_beans_stay_large(dried, sample, standard.grades[rank])
    drying = station_dryer.drying(sample, dried, lot_grams)
    return plan_sorting(standard, rank, dried, lot_grams - drying.lot_grams_lost, drying)
  }

  plan_sorting(standard, rank, sample, lot_grams, none)
}

// From here on, the sample and the lot are as they are after any drying.
fn plan_sorting(
  standard: Standard,
  rank: Size,
  sample: Sample,
  lot_grams: LotGrams,
  drying: Drying?,
) -> Outcome {
  require rank < standard.grades.size

  claim is_right_sorting(result, standard, rank, sample, lot_grams, drying)
  claim spares_large_beans(result, sample, standard.grades[rank])

  grade = standard.grades[rank]
  if grade.is_too_dry(sample) { return :too_dry }
  if grade.is_too_wet(sample) { return :too_wet }

  // Sieving comes first. It lowers the defects that are allowed, while picking changes no sizes.
  sieved = sieve(sample, grade.size_limits) else return :beans_too_small
  remaining = pick(sieved, grade.defect_limits, standard.defects)
  prove is_sparing(remaining, sample, grade, standard)

  :planned(describe(remaining, standard, sample, lot_grams, drying))
}

fn describe(
  remaining: Sample,
  standard: Standard,
  sample: Sample,
  lot_grams: LotGrams,
  drying: Drying?,
) -> Plan {
  proved require is_sorted_from(remaining, sample)

  claim result.remaining == remaining and is_right_quote(result.quote, standard, remaining)
  claim result.drying == drying and accounts_for_everything(result, sample, lot_grams)

  sieve_out = List.filled_by(sample.sieves.size, at => SieveReading {
    screen: sample.sieves[at].screen,
    milligrams: sample.sieves[at].milligrams - remaining.sieves[at].milligrams,
  })

  pick_out = List.filled_by(sample.piles.size, at => PickedBeans {
    name: sample.piles[at].name,
    count: sample.piles[at].count - remaining.piles[at].count,
    milligrams: sample.piles[at].milligrams - remaining.piles[at].milligrams,
  })

  proof every_bean_has_weight(remaining, sample)
  sorted_out = sample.milligrams() - remaining.milligrams()
  grams_left = Int(i128(lot_grams) * remaining.milligrams() / sample.milligrams())
  Plan {
    sieve_out,
    pick_out,
    remaining,
    sample_milligrams_lost: (drying?.sample_milligrams_lost else 0) + sorted_out,
    lot_grams_lost: (drying?.lot_grams_lost else 0) + lot_grams - grams_left,
    quote: quote_checked_lot(standard, remaining, grams_left),
    drying,
    takes_beans_out: sorted_out > 0,
  }
}

// A plan dries just if there's a dryer and the coffee is too wet for the grade. The dried sample
// and the dried lot are then sorted as any others are.
pub spec fn is_right_outcome(
  outcome: Outcome,
  standard: Standard,
  rank: Int,
  sample: Sample,
  lot_grams: Int,
  dryer: Dryer?,
) -> Bool {
  grade = standard.grades.get(rank) else return false
  if dryer is some(station_dryer)
      and grade.moisture is some(range)
      and sample.moisture > range.wettest {
    dried = dry(sample, range.wettest) else return outcome is :too_wet
    :planned(plan) = outcome else return is_out_of_reach(outcome, dried, grade, standard)
    drying = plan.drying else return false
    dried_grams = lot_grams - drying.lot_grams_lost
    return is_right_drying(drying, station_dryer, sample, dried, lot_grams)
      and is_right_sorting(outcome, standard, rank, dried, dried_grams, drying)
  }

  is_right_sorting(outcome, standard, rank, sample, lot_grams, none)
}

spec fn is_right_sorting(
  outcome: Outcome,
  standard: Standard,
  rank: Int,
  sample: Sample,
  lot_grams: Int,
  drying: Drying?,
) -> Bool {
  grade = standard.grades.get(rank) else return false
  :planned(plan) = outcome else return is_out_of_reach(outcome, sample, grade, standard)

  // **Plans work.**
  satisfies(plan.remaining, grade, standard.defects)
    and is_right_quote(plan.quote, standard, plan.remaining)
    and (plan.quote.grade is some(reached) and reached.rank <= rank)
    and plan.drying == drying
    and accounts_for_everything(plan, sample, lot_grams)
    and is_sparing(plan.remaining, sample, grade, standard)
    and plan.takes_beans_out == not satisfies(sample, grade, standard.defects)
}

// **No needless sieving.** If the beans are large enough as they were brought, wet or not, none are
// sieved out, and they aren't called too small.
pub spec fn spares_large_beans(outcome: Outcome, sample: Sample, grade: Grade) -> Bool {
  (any limit in grade.size_limits { not satisfies_size(sample.sieves, limit) }) or match outcome {
    :planned(plan) => every out in plan.sieve_out { out.milligrams == 0 }
    :beans_too_small => false
    :too_dry | :too_wet => true
  }
}

// **No missed grade.**
spec fn is_out_of_reach(reason: Outcome, sample: Sample, grade: Grade, standard: Standard) -> Bool {
  is_right_reason(reason, sample, grade) and every other: Sample {
    if is_sorted_from(other, sample) { not satisfies(other, grade, standard.defects) }
  }
}

// **True reasons.** Beans are only called too small if the moisture is right, and a screen that has
// to hold some of them holds none.
spec fn is_right_reason(outcome: Outcome, sample: Sample, grade: Grade) -> Bool {
  match outcome {
    :planned(_) => false
    :too_dry => grade.moisture is some(range) and sample.moisture < range.driest
    :too_wet => grade.moisture is some(range) and sample.moisture > range.wettest
    :beans_too_small => satisfies_moisture(sample.moisture, grade)
      and lacks_large_beans(sample.sieves, grade.size_limits)
  }
}

// **No needless sieving.** No other sieving keeps as much as 0.1 g more in all, and no single
// picked bean could be put back.
spec fn is_sparing(left: Sample, sample: Sample, grade: Grade, standard: Standard) -> Bool {
  has_none_to_spare(1, left, sample, grade.defect_limits, standard.defects)
    and is_rounded_sieving(left.sieves, sample.sieves, grade.size_limits)
    and (left.sieves == sample.sieves
      or any limit in grade.size_limits { not satisfies_size(sample.sieves, limit) })
    and every other: [Sieve] {
      if is_good_sieving(other, sample.sieves, grade.size_limits) {
        sound_weight(other) < sound_weight(left.sieves) + 100
      }
    }
}

spec fn is_sorted_from(left: Sample, sample: Sample) -> Bool {
  left.moisture == sample.moisture
    and holds_no_more_than(left.sieves, sample.sieves)
    and is_picked_from(left.piles, sample.piles)
}

// **Honest loss.** What goes and what stays add up to what there was, and the lot loses the same
// share of its weight as the sample. The losses also count any water that was taken out before.
spec fn accounts_for_everything(plan: Plan, sample: Sample, lot_grams: Int) -> Bool {
  left = plan.remaining
  is_sorted_from(left, sample)
    and lists_sieved_beans(plan.sieve_out, left, sample)
    and lists_picked_beans(plan.pick_out, left, sample)
    and plan.takes_beans_out == (left != sample)
    and plan.sample_milligrams_lost + whole_weight(left)
      == whole_weight(sample) + (plan.drying?.sample_milligrams_lost else 0)
    and plan.lot_grams_lost + plan.quote.lot_grams
      == lot_grams + (plan.drying?.lot_grams_lost else 0)
    and 0
      <= lot_grams * whole_weight(left) - plan.quote.lot_grams * whole_weight(sample)
      < whole_weight(sample)
}

spec fn lists_sieved_beans(out: [SieveReading], left: Sample, sample: Sample) -> Bool {
  out.size == sample.sieves.size and every at, before in sample.sieves {
    out[at].screen == before.screen
      and out[at].milligrams + left.sieves[at].milligrams == before.milligrams
  }
}

spec fn lists_picked_beans(out: [PickedBeans], left: Sample, sample: Sample) -> Bool {
  out.size == sample.piles.size and every at, before in sample.piles {
    out[at].name == before.name
      and out[at].count + left.piles[at].count == before.count
      and out[at].milligrams + left.piles[at].milligrams == before.milligrams
  }
}

// **Any order.** The two differ at most in the order in which they list the piles.
pub spec fn are_alike(one: Outcome, other: Outcome) -> Bool {
  :planned(a) = one else return one == other
  :planned(b) = other else return false
  is_permutation(a.pick_out, b.pick_out)
    and is_reordering(a.remaining, b.remaining)
    and a.sieve_out == b.sieve_out
    and a.sample_milligrams_lost == b.sample_milligrams_lost
    and a.lot_grams_lost == b.lot_grams_lost
    and a.quote.grade == b.quote.grade
    and a.quote.payment == b.quote.payment
    and a.drying == b.drying
    and a.takes_beans_out == b.takes_beans_out
}
