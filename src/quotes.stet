// What a buyer pays for a lot as it stands.
part proofs/quotes

import ./defects { FullDefects, is_total_of }
import ./samples { Sample, is_reordering }
import ./standards { PesosPerKg, Refusal, Standard, is_gradable, is_real_mismatch, satisfies }

// At the highest price, the payment for a lot of this weight still fits in 64 bits.
export const max_lot_grams = 1_000_000_000

pub type LotGrams = Int where 0 <= it <= max_lot_grams
pub type Pesos = Int where 0 <= it <= 1_000_000_000_000_000

// One of a standard's grades. The best has rank 0.
pub data Offer { rank: Size, name: Text, price: PesosPerKg }

pub data Quote {
  // The best grade whose every limit the sample meets, if there is one.
  grade: Offer?,
  // All the defects in the sample, at its own weight.
  full_defects: FullDefects,
  lot_grams: LotGrams,
  // This is rounded down to a whole peso, and is 0 for a lot with no grade.
  payment: Pesos,
}

// Grades a lot by its sample, and works out the payment.
export fn quote(standard: Standard, sample: Sample, lot_grams: Int) -> Quote fails Refusal {
  claim succeeds == (0 <= lot_grams <= 1_000_000_000 and is_gradable(sample, standard))
  claim if fails refusal { is_right_refusal(refusal, standard, sample, lot_grams) }
  claim if succeeds {
    result.lot_grams == lot_grams and is_right_quote(result, standard, sample)
  }

  // **Best grade.** No grade that the sample meets would pay the grower more.
  claim if succeeds {
    every grade in standard.grades {
      if satisfies(sample, grade, standard.defects) {
        result.payment >= lot_grams * grade.price / 1000
      }
    }
  }

  if not 0 <= lot_grams <= max_lot_grams { fail :bad_lot_weight }
  if standard.find_mismatch(sample) is some(mismatch) { fail mismatch }
  quote_checked_lot(standard, sample, lot_grams)
}

// **True reasons.**
pub spec fn is_right_refusal(
  refusal: Refusal,
  standard: Standard,
  sample: Sample,
  lot_grams: Int,
) -> Bool {
  if refusal is :bad_lot_weight { return not 0 <= lot_grams <= 1_000_000_000 }
  is_real_mismatch(refusal, sample, standard)
}

// **Best grade.** The sample meets its grade and no better one, and is paid that grade's price.
// **Exact fractions.** The total of defects is the sample's own.
pub spec fn is_right_quote(quoted: Quote, standard: Standard, sample: Sample) -> Bool {
  if not is_total_of(quoted.full_defects, sample, standard.defects) { return false }

  grades = standard.grades
  match quoted.grade {
    some(offer) => is_offer_in(offer, standard)
      and satisfies(sample, grades[offer.rank], standard.defects)
      and (every better in 0..offer.rank {
        not satisfies(sample, grades[better], standard.defects)
      })
      and quoted.payment == quoted.lot_grams * offer.price / 1000
    none => quoted.payment == 0
      and every grade in grades { not satisfies(sample, grade, standard.defects) }
  }
}

pub spec fn is_offer_in(offer: Offer, standard: Standard) -> Bool {
  standard.grades.get(offer.rank) is some(grade)
    and offer.name == grade.name
    and offer.price == grade.price
}

pub fn quote_checked_lot(standard: Standard, sample: Sample, lot_grams: LotGrams) -> Quote {
  claim result.lot_grams == lot_grams and is_right_quote(result, standard, sample)

  full_defects = standard.defects.full_defects_in(sample)
  rank = standard.rank_of(sample)
    else return Quote { grade: none, full_defects, lot_grams, payment: 0 }
  offer = offer_at(standard, rank)
  Quote { grade: offer, full_defects, lot_grams, payment: lot_grams * offer.price / 1000 }
}

pub fn offer_at(standard: Standard, rank: Size) -> Offer {
  require rank < standard.grades.size

  grade = standard.grades[rank]
  Offer { rank, name: grade.name, price: grade.price }
}
