// A sample as it lies on the station's table. The defective beans have been picked into a pile for
// each kind, and the sound ones have been shaken through a stack of sieves.
part samples/readings, samples/refusals, proofs/samples

import ./proofs/lists { same_items_are_a_permutation }

// These limits are far beyond any real sample, and keep all the arithmetic exact.
export const max_milligrams = 100_000_000
export const max_count = 100_000
export const max_readings = 100

// A screen's number is the width of its holes in 64ths of an inch. The pan at the bottom is 0.
pub type Screen = Int where 0 <= it <= 64
pub type Milligrams = Int where 0 <= it <= max_milligrams
pub type Count = Int where 0 <= it <= max_count

pub const pan = 0

// A share is in hundredths of a percent, so 1150 is 11.5%.
pub const whole_share = 10_000
pub type Share = Int where 0 <= it <= whole_share

// These two are readings that have been checked. The readings themselves have plain Ints and bytes,
// because a value outside its type would stop the C program, and a scale or a clerk can give any.
pub data Sieve { screen: Screen, milligrams: Milligrams }

pub data Pile { name: Text, count: Count, milligrams: Milligrams }
  where is_possible_pile(count, milligrams)

// Beans that weighed nothing would make sorting look free.
pub fn is_possible_pile(count: Int, milligrams: Int) -> Bool {
  if count == 0 { milligrams == 0 } else { milligrams >= count }
}

// A sample whose readings have been checked. It can be graded by any number of standards.
pub type Sample {
  pub readonly moisture: Share,
  pub readonly sieves: List<Sieve>,
  pub readonly piles: List<Pile>,
} where sieves.size <= max_readings and piles.size <= max_readings
  claim is_stacked(@sieves)
  claim sound_weight(@sieves) > 0
  claim @piles.all_distinct(pile => pile.name)

// The largest screen comes first.
pub spec fn is_stacked(sieves: [Sieve]) -> Bool {
  every i in 0..sieves.size {
    every j in 0..i { sieves[j].screen >= sieves[i].screen }
  }
}

// The two samples differ at most in the order of their piles.
pub spec fn is_reordering(one: Sample, other: Sample) -> Bool {
  one.moisture == other.moisture
    and one.sieves == other.sieves
    and is_permutation(one.piles, other.piles)
}

// The weights that the claims speak of.
pub spec fn sound_weight(sieves: [Sieve]) -> Int { sieves.sum(sieve => sieve.milligrams) }

pub spec fn held_weight(sieves: [Sieve], screen: Int) -> Int {
  sieves.sum(sieve => if sieve.screen >= screen { sieve.milligrams } else { 0 })
}

pub spec fn whole_weight(sample: Sample) -> Int {
  sound_weight(sample.sieves) + sample.piles.sum(pile => pile.milligrams)
}

pub fn Sample.has_reading(self, screen: Screen) -> Bool {
  @sieves.any(sieve => sieve.screen == screen)
}

// Returns the weight of the whole sample, with its defective beans.
export fn Sample.milligrams(self) -> Int {
  claim result == whole_weight(self) and 0 < result <= 2 * max_readings * max_milligrams

  @sound_milligrams() + @piles.sum(pile => pile.milligrams)
}

pub fn Sample.sound_milligrams(self) -> Int {
  claim result == sound_weight(@sieves) and 0 < result <= max_readings * max_milligrams

  @sieves.sum(sieve => sieve.milligrams)
}

// Returns the weight of the sound beans that are too large to pass through a screen.
pub fn Sample.milligrams_held_by(self, screen: Screen) -> Int {
  claim result == held_weight(@sieves, screen) and 0 <= result <= @sound_milligrams()

  @sieves.sum(sieve => if sieve.screen >= screen { sieve.milligrams } else { 0 })
}

// The screens are the same, and none holds more than it did.
pub spec fn holds_no_more_than(lighter: [Sieve], sieves: [Sieve]) -> Bool {
  lighter.size == sieves.size and every at in 0..sieves.size {
    lighter[at].screen == sieves[at].screen and lighter[at].milligrams <= sieves[at].milligrams
  }
}

// Makes a sample of what drying or sieving leaves, which needs no checking as it runs.
pub fn Sample.of_beans(
  moisture: Share,
  take sieves: List<Sieve>,
  take piles: List<Pile>,
) -> Sample {
  proved require sieves.size <= max_readings and is_stacked(sieves) and sound_weight(sieves) > 0
  proved require piles.size <= max_readings and piles.all_distinct(pile => pile.name)

  Sample { moisture, sieves, piles }
}

pub fn Sample.with_pile(take self, at: Size, take pile: Pile) -> Sample {
  require at < @piles.size
  proved require pile.name == @piles[at].name

  claim result.moisture == old @moisture and result.sieves == old @sieves
  claim result.piles == (old @piles).with_item_at(at, old pile)

  @piles[at] = pile
  self
}

// Returns the sample with its piles in another order.
pub fn Sample.with_piles(self, take piles: List<Pile>) -> Sample {
  proved require is_permutation(piles, @piles)

  claim is_reordering(result, self) and result.piles == old piles

  Sample { moisture: @moisture, sieves: @sieves, piles }
}
