// Works out how much of the smallest beans to sieve out, to meet a grade's size limits.
part proofs/sieving

import ./samples { Sample, Sieve, held_weight, holds_no_more_than, sound_weight, whole_share }
import ./standards { SizeLimit, satisfies_size }

// The scale at a sorting bench reads to this many milligrams.
const tenth_of_a_gram = 100

// Sieving could leave `kept`, which still has some beans and meets every limit.
pub spec fn is_good_sieving(kept: [Sieve], sieves: [Sieve], limits: [SizeLimit]) -> Bool {
  holds_no_more_than(kept, sieves)
    and sound_weight(kept) > 0
    and every limit in limits { satisfies_size(kept, limit) }
}

// No good sieving keeps more than `least`, and it takes from a screen only if those below are
// empty.
spec fn is_least_sieving(least: [Sieve], sieves: [Sieve], limits: [SizeLimit]) -> Bool {
  is_good_sieving(least, sieves, limits)
    and (every other: [Sieve] {
      if is_good_sieving(other, sieves, limits) { sound_weight(other) <= sound_weight(least) }
    })
    and every below in 0..sieves.size {
      every above in 0..below {
        least[below].milligrams == 0 or least[above].milligrams == sieves[above].milligrams
      }
    }
}

// Each screen loses what the least sieving takes from it, rounded up.
pub spec fn is_rounded_sieving(kept: [Sieve], sieves: [Sieve], limits: [SizeLimit]) -> Bool {
  holds_no_more_than(kept, sieves) and any least: [Sieve] {
    is_least_sieving(least, sieves, limits) and is_rounded_from(kept, least, sieves)
  }
}

spec fn is_rounded_from(kept: [Sieve], least: [Sieve], sieves: [Sieve]) -> Bool {
  every at in 0..sieves.size {
    holds = sieves[at].milligrams
    (taken, needed) = (holds - kept[at].milligrams, holds - least[at].milligrams)

    // **No needless sieving.** Rounding takes less than 0.1 g more.
    taken == rounded_amount(needed, holds) and needed <= taken < needed + 100
  }
}

spec fn rounded_amount(needed: Int, holds: Int) -> Int { min((needed + 99) / 100 * 100, holds) }

pub spec fn lacks_large_beans(sieves: [Sieve], limits: [SizeLimit]) -> Bool {
  any limit in limits {
    limit.least_held > 0 and held_weight(sieves, limit.screen) == 0
  }
}

// Returns what's left of the sample, or none if it has no beans that are large enough.
pub fn sieve(sample: Sample, limits: [SizeLimit]) -> Sample? {
  claim (result is none) == lacks_large_beans(sample.sieves, limits)
  claim if result is some(left) {
    is_good_sieving(left.sieves, sample.sieves, limits)
      and is_rounded_sieving(left.sieves, sample.sieves, limits)
      and left.moisture == sample.moisture
      and left.piles == sample.piles
  }

  // **No missed grade.** If any sieving would do, this finds one that's within 0.1 g of it.
  claim every other: [Sieve] {
    if is_good_sieving(other, sample.sieves, limits) {
      result is some(left) and sound_weight(other) < sound_weight(left.sieves) + 100
    }
  }

  // **No needless sieving.**
  claim if every limit in limits { satisfies_size(sample.sieves, limit) } { result == sample }

  most = most_that_can_stay(sample, limits)
  if most == 0 { return none }

  left = keep_largest(sample, weight_after_rounding(sample, most))
  spec least = keep_largest(sample, most)
  prove is_least_sieving(least.sieves, sample.sieves, limits)
  prove is_rounded_from(left.sieves, least.sieves, sample.sieves)
  left
}

// Returns the sample with only this weight of its sound beans, after the smallest are taken out.
fn keep_largest(sample: Sample, milligrams: Int) -> Sample {
  proved require 0 < milligrams <= sample.sound_milligrams()

  claim result.moisture == sample.moisture and result.piles == sample.piles
  claim holds_no_more_than(result.sieves, sample.sieves)
  claim sound_weight(result.sieves) == milligrams
  claim every at, sieve in sample.sieves {
    result.sieves[at].milligrams == sieve.milligrams - weight_taken(sample.sieves, at, milligrams)
  }

  claim every screen: Int {
    held_weight(result.sieves, screen) == min(held_weight(sample.sieves, screen), milligrams)
  }

  var kept = List<Sieve>(), room = milligrams
  for at, sieve in sample.sieves {
    invariant room == max(milligrams - sound_weight(sample.sieves[..at]), 0)
    invariant every screen: Int {
      held_weight(kept, screen) == min(held_weight(sample.sieves[..at], screen), milligrams)
    }

    // A screen that holds these beans also holds all that came before them.
    prove every screen: Int {
      if screen <= sieve.screen {
        held_weight(sample.sieves[..at], screen) == sound_weight(sample.sieves[..at])
      }
    }

    staying = min(sieve.milligrams, room)
    kept.push(Sieve { screen: sieve.screen, milligrams: staying })
    room -= staying
  }

  Sample.of_beans(sample.moisture, kept, sample.piles)
}

// What goes from one screen, if the smallest beans go first until only `staying` is left.
spec fn weight_taken(sieves: [Sieve], at: Int, staying: Int) -> Int {
  holds = sieves[at].milligrams
  min(max(sound_weight(sieves[..at]) + holds - staying, 0), holds)
}

// Returns the weight of sound beans that stays, if what goes from each screen is rounded up. The
// smallest beans go first, so only one screen can lose a part of what it holds.
fn weight_after_rounding(sample: Sample, most: Int) -> Int {
  proved require 0 < most <= sample.sound_milligrams()

  claim most - 100 < result <= most
  claim every at, reading in sample.sieves {
    weight_taken(sample.sieves, at, result)
      == rounded_amount(weight_taken(sample.sieves, at, most), reading.milligrams)
  }

  // Rounding never reaches a screen that the least sieving leaves alone, so some beans stay.
  claim every screen: Int {
    if held_weight(sample.sieves, screen) <= most { held_weight(sample.sieves, screen) <= result }
  }

  var held = 0
  for at, reading in sample.sieves {
    invariant held == sound_weight(sample.sieves[..at]) and held <= most

    held += reading.milligrams
    if held > most {
      // **Honest loss.** A screen can't give more than it holds.
      return held - min((held - most).round_up(tenth_of_a_gram), reading.milligrams)
    }
  }

  held
}

// If the beans that a screen holds have to be 80% of what stays, at most 1/0.8 of their weight can.
fn most_that_can_stay(sample: Sample, limits: [SizeLimit]) -> Int {
  claim is_most_that_can_stay(result, sample.sieves, limits)
  claim (result == 0) == lacks_large_beans(sample.sieves, limits)
  claim result == 0 or any screen: Int { 0 < held_weight(sample.sieves, screen) <= result }

  var most = sample.sound_milligrams()
  for at, limit in limits {
    invariant is_most_that_can_stay(most, sample.sieves, limits[..at])

    if limit.least_held > 0 {
      most = min(most, sample.milligrams_held_by(limit.screen) * whole_share / limit.least_held)
    }
  }

  most
}

spec fn is_most_that_can_stay(most: Int, sieves: [Sieve], limits: [SizeLimit]) -> Bool {
  0 <= most <= sound_weight(sieves)
    and (every limit in limits {
      limit.least_held * most <= held_weight(sieves, limit.screen) * 10_000
    })
    and every other: [Sieve] {
      if is_good_sieving(other, sieves, limits) { sound_weight(other) <= most }
    }
}
