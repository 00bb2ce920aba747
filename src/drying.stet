// Works out what a sample and its lot weigh once they're dried, and what the dryer charges.
part proofs/drying

import ./proofs/lists { same_items_are_a_permutation }
import ./quotes { LotGrams }
import ./samples {
  Pile, Sample, Share, Sieve, held_weight, holds_no_more_than, is_possible_pile, is_reordering,
  is_stacked, max_milligrams, max_readings, sound_weight, whole_share, whole_weight,
}

// Whole pesos.
pub type Charge = Int where 0 <= it <= 1_000_000_000

// The fee is for each lot, and the price for each kg of water.
pub data Dryer { fee: Charge, water_price: Charge }

// The first step of a plan for a lot that's too wet.
pub data Drying {
  // The moisture to dry to, in hundredths of a percent.
  moisture: Share,
  // The water that the sample loses, and that the lot does.
  sample_milligrams_lost: Size,
  lot_grams_lost: LotGrams,
  // The fee and the price of the lot's water, rounded up to a whole peso.
  cost: Size,
}

// Describes the drying of a lot whose sample goes from `wet` to `dried`.
pub fn Dryer.drying(self, wet: Sample, dried: Sample, lot_grams: LotGrams) -> Drying {
  proved require dried.moisture < wet.moisture and whole_weight(dried) <= whole_weight(wet)

  claim is_right_drying(result, self, wet, dried, lot_grams)

  water_grams = lot_grams - dried_weight(lot_grams, wet.moisture, dried.moisture)
  Drying {
    moisture: dried.moisture,
    sample_milligrams_lost: wet.milligrams() - dried.milligrams(),
    lot_grams_lost: water_grams,
    cost: @fee + (water_grams * @water_price).ceil_div(1000),
  }
}

// Returns the sample at a lower moisture, with each bean still on its screen or in its pile. That's
// none if it would have no sound beans, or a defective bean under a milligram.
pub fn dry(sample: Sample, moisture: Share) -> Sample? {
  require moisture < sample.moisture

  claim (result is not none) == can_be_dried(sample, moisture)
  claim if result is some(dried) {
    dried.moisture == moisture
      and is_dried_from(dried, sample)
      and whole_weight(dried) <= whole_weight(sample)
  }

  // This only repeats the code. `drying_ignores_order` needs it, to know that the piles have no say
  // in what the dried screens hold.
  claim if result is some(dried) {
    dried.sieves == scale_sieves(sample.sieves, sound_weight(dried.sieves))
  }

  sound = dried_weight(sample.sound_milligrams(), sample.moisture, moisture)
  if sound == 0 { return none }

  var piles = List<Pile>()
  for pile in sample.piles {
    milligrams = dried_weight(pile.milligrams, sample.moisture, moisture)
    if not is_possible_pile(pile.count, milligrams) { return none }
    piles.push(Pile { ..pile, milligrams })
  }

  Sample.of_beans(moisture, scale_sieves(sample.sieves, sound), piles)
}

// Returns what some coffee weighs once it's dried from one moisture to another, rounded down.
fn dried_weight(weight: Int, from: Share, to: Share) -> Int {
  require 0 <= weight <= max_readings * max_milligrams and to < from

  claim is_dried_weight(result, weight, from, to) and 0 <= result <= weight

  weight * (whole_share - from) / (whole_share - to)
}

// Shares a lower weight of sound beans among the screens. Rounding each screen on its own could
// lower the share of large beans, and so make them miss a limit that they met.
fn scale_sieves(sieves: [Sieve], milligrams: Int) -> List<Sieve> {
  proved require sieves.size <= max_readings and is_stacked(sieves)
  proved require 0 < milligrams <= sound_weight(sieves)

  claim holds_no_more_than(result, sieves) and sound_weight(result) == milligrams
  claim has_same_shares(result, sieves)

  sound = sieves.sum(sieve => sieve.milligrams)
  var scaled = List<Sieve>(), held = 0, scaled_held = 0
  for at, sieve in sieves {
    invariant held == sound_weight(sieves[..at]) and scaled_held == sound_weight(scaled)
    invariant holds_no_more_than(scaled, sieves[..at])
    invariant is_same_share(scaled_held, milligrams, held, sound)
    invariant every screen: Int {
      is_same_share(
        held_weight(scaled, screen),
        milligrams,
        held_weight(sieves[..at], screen),
        sound,
      )
    }

    // A screen that holds these beans also holds all that came before them.
    prove every screen: Int {
      if screen <= sieve.screen {
        held_weight(sieves[..at], screen) == held and held_weight(scaled, screen) == scaled_held
      }
    }

    held += sieve.milligrams
    milligrams_so_far = Int((i128(held) * milligrams + sound - 1) / sound)
    scaled.push(Sieve { screen: sieve.screen, milligrams: milligrams_so_far - scaled_held })
    scaled_held = milligrams_so_far
  }

  scaled
}

// **Only water** and **honest loss.** The cost is the first whole peso that covers the charges.
pub spec fn is_right_drying(
  drying: Drying,
  dryer: Dryer,
  wet: Sample,
  dried: Sample,
  lot_grams: Int,
) -> Bool {
  drying.moisture == dried.moisture
    and drying.sample_milligrams_lost + whole_weight(dried) == whole_weight(wet)
    and drying.lot_grams_lost <= lot_grams
    and is_dried_weight(lot_grams - drying.lot_grams_lost, lot_grams, wet.moisture, dried.moisture)
    and 0 <= (drying.cost - dryer.fee) * 1000 - drying.lot_grams_lost * dryer.water_price < 1000
}

// The sound beans keep a milligram, and each pile keeps one for each of its beans.
spec fn can_be_dried(sample: Sample, moisture: Int) -> Bool {
  (before, after) = (10_000 - sample.moisture, 10_000 - moisture)
  sound_weight(sample.sieves) * before >= after
    and every pile in sample.piles { pile.milligrams * before >= pile.count * after }
}

// The screens, the piles and their counts are the same. The sound beans as a whole have lost just
// their water, and so has each pile.
spec fn is_dried_from(dried: Sample, wet: Sample) -> Bool {
  holds_no_more_than(dried.sieves, wet.sieves)
    and is_dried_weight(
      sound_weight(dried.sieves),
      sound_weight(wet.sieves),
      wet.moisture,
      dried.moisture,
    )
    and has_same_shares(dried.sieves, wet.sieves)
    and dried.piles.size == wet.piles.size
    and every at, pile in dried.piles {
      pile.name == wet.piles[at].name
        and pile.count == wet.piles[at].count
        and is_dried_weight(pile.milligrams, wet.piles[at].milligrams, wet.moisture, dried.moisture)
    }
}

// **Only water.** `dried` is the greatest weight that holds no more dry matter than there was.
spec fn is_dried_weight(dried: Int, weight: Int, from: Int, to: Int) -> Bool {
  dried * (10_000 - to) <= weight * (10_000 - from) < (dried + 1) * (10_000 - to)
}

// Each screen, together with those above it, holds the same share of the sound beans as it did.
pub spec fn has_same_shares(dried: [Sieve], wet: [Sieve]) -> Bool {
  every screen: Int {
    is_same_share(
      held_weight(dried, screen),
      sound_weight(dried),
      held_weight(wet, screen),
      sound_weight(wet),
    )
  }
}

// `part` is the least weight that's as large a share of `whole` as `wet_part` is of `wet_whole`.
spec fn is_same_share(part: Int, whole: Int, wet_part: Int, wet_whole: Int) -> Bool {
  (part - 1) * wet_whole < wet_part * whole <= part * wet_whole
}
