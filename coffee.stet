// Grades a coffee sample by a buyer's standard, and works out whether sorting the lot would pay.
// C can call each `export fn` here and in the modules under src/.
import ./src/compiler { compile }
import ./src/meaning { are_read_from, rank_at }
import ./src/plans { Outcome, is_right_outcome, plan_for }
import ./src/quotes { Offer, Quote, is_offer_in, is_right_quote, is_right_refusal, offer_at, quote }
import ./src/samples { Sample, whole_weight }
import ./src/standards {
  DefectLimit, Refusal, Standard, is_gradable, satisfies_defects, satisfies_size,
}
import ./src/statements { Statement }

// A panic would end the station's program.
must not panic

// A better grade than the lot has, and how to reach it.
pub data Upgrade { target: Offer, outcome: Outcome }

// The advice to sort. `gain` is the extra pesos, after the cost of sorting.
pub data Advice { upgrade: Size, gain: Int }

pub data Appraisal {
  // The lot as it stands.
  quote: Quote,
  // One for each better grade, with the best first.
  upgrades: List<Upgrade>,
  // This names the upgrade that pays most, or is none if it's best to sell the lot as it stands.
  advice: Advice?,
}

// Grades a lot, plans the sorting for each better grade, and says which plan pays, if any.
// `sorting_cost` is what the grower would spend on sorting this lot, in pesos, and may be 0.
export fn appraise(
  standard: Standard,
  sample: Sample,
  lot_grams: Int,
  sorting_cost: Int,
) -> Appraisal fails Refusal {
  claim terminates
  claim succeeds
    == (0 <= lot_grams <= 1_000_000_000 and sorting_cost >= 0 and is_gradable(sample, standard))
  claim if fails refusal {
    (refusal is :negative_sorting_cost and sorting_cost < 0)
      or is_right_refusal(refusal, standard, sample, lot_grams)
  }

  claim if succeeds {
    result.quote.lot_grams == lot_grams and is_right_quote(result.quote, standard, sample)
  }

  // **Plans work, honest loss** and **no missed grade.**
  claim if succeeds {
    result.upgrades.size == (result.quote.grade?.rank else standard.grades.size)
  }

  claim if succeeds {
    every rank, upgrade in result.upgrades {
      upgrade.target.rank == rank
        and is_offer_in(upgrade.target, standard)
        and is_right_outcome(upgrade.outcome, standard, rank, sample, lot_grams, none)
    }
  }

  // **Sorting pays.**
  claim if succeeds {
    is_best_advice(result.advice, result.upgrades, result.quote.payment + sorting_cost)
  }

  if sorting_cost < 0 { fail :negative_sorting_cost }
  unsorted = quote(standard, sample, lot_grams)

  better_grades = unsorted.grade?.rank else standard.grades.size
  upgrades = List.filled_by(better_grades, rank => Upgrade {
    target: offer_at(standard, rank),
    outcome: plan_for(standard, rank, sample, unsorted.lot_grams),
  })

  advice = advise(upgrades, unsorted, sorting_cost)
  Appraisal { quote: unsorted, upgrades, advice }
}

fn advise(upgrades: [Upgrade], unsorted: Quote, sorting_cost: Int) -> Advice? {
  require sorting_cost >= 0

  claim is_best_advice(result, upgrades, unsorted.payment + sorting_cost)

  var best: Advice? = none
  for at, upgrade in upgrades {
    :planned(plan) = upgrade.outcome else continue
    extra = plan.quote.payment - unsorted.payment
    if extra <= sorting_cost { continue }

    gain = extra - sorting_cost
    if gain > (best?.gain else 0) { best = Advice { upgrade: at, gain } }
  }

  best
}

// The advised plan pays more than it takes to break even, and no other plan pays more than it does.
// If there's no advice, no plan does better than break even.
spec fn is_best_advice(advice: Advice?, upgrades: [Upgrade], break_even: Int) -> Bool {
  if advice is some(chosen) {
    upgrade = upgrades.get(chosen.upgrade) else return false
    :planned(advised) = upgrade.outcome else return false
    if chosen.gain <= 0 or advised.quote.payment != break_even + chosen.gain { return false }

    // Of two plans that pay the same, the better grade's is advised.
    if any better in upgrades[..chosen.upgrade] {
      better.outcome is :planned(plan) and plan.quote.payment == advised.quote.payment
    } {
      return false
    }
  }

  every other in upgrades {
    if other.outcome is :planned(plan) { plan.quote.payment <= break_even + (advice?.gain else 0) }
  }
}

// **Graded again.** A grower who follows any plan and comes back to the station isn't turned away,
// and gets the grade and the payment that were promised. If it was the advised plan, they're better
// off.
pub proof fn coming_back_is_as_promised(
  standard: Standard,
  sample: Sample,
  lot_grams: Int,
  sorting_cost: Int,
  at: Size,
) {
  claim if appraise(standard, sample, lot_grams, sorting_cost) returns before
      and before.upgrades.get(at) is some(upgrade)
      and upgrade.outcome is :planned(plan) {
    quote(standard, plan.remaining, lot_grams - plan.lot_grams_lost) returns again
      and (again.grade is some(grade) and grade.rank <= upgrade.target.rank)
      and again.payment == plan.quote.payment
      and (before.advice?.upgrade != at or again.payment - sorting_cost > before.quote.payment)
  }
}

// **The pan.** By any standard, a clerk who forgets the pan can't make the buyer pay too much.
pub proof fn a_forgotten_pan_never_pays_more(
  standard: Standard,
  sample: Sample,
  entered: Sample,
  lot_grams: Int,
) {
  require entered.moisture == sample.moisture and entered.piles == sample.piles
  require entered.sieves == sample.sieves.filter(sieve => sieve.screen != 0)

  claim if quote(standard, entered, lot_grams) returns paid {
    quote(standard, sample, lot_grams) returns due and paid.payment <= due.payment
  }

  // The sample seems lighter than it is, so it's allowed no more defects.
  prove whole_weight(entered) <= whole_weight(sample)
  prove every limit: DefectLimit {
    if satisfies_defects(entered, limit, standard.defects) {
      satisfies_defects(sample, limit, standard.defects)
    }
  }
}

// From a standard's text to the ticket: a buyer never pays for a grade if the sample breaks a limit
// that's written below that grade's name.
pub proof fn every_written_limit_is_met(source: [u8], sample: Sample, lot_grams: Int) {
  claim if compile(source) returns standard
      and quote(standard, sample, lot_grams) returns quoted
      and quoted.grade is some(grade) {
    any statements: [Statement] {
      are_read_from(statements, source.parts('\n')) and every at, statement in statements {
        if rank_at(statements, at) == grade.rank {
          match statement {
            :grade(name, price) => grade.name == name and quoted.payment == lot_grams * price / 1000
            :moisture(range) => range.driest <= sample.moisture <= range.wettest
            :size_limit(limit) => satisfies_size(sample.sieves, limit)
            :defect_limit(limit) => satisfies_defects(sample, limit, standard.defects)
            :blank | :defect(_, _) => true
          }
        }
      }
    }
  }
}
