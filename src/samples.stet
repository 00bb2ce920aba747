// A sample as it lies on the station's table. The defective beans have been picked into a pile for
// each kind, and the sound ones have been shaken through a stack of sieves.
part proofs/sample_order

import ./proofs/lists { same_items_are_a_permutation }

// These limits are far beyond any real sample, and keep all the arithmetic exact.
export const max_milligrams = 100_000_000
export const max_count = 100_000
export const max_readings = 100

// A screen's number is the width of its holes in 64ths of an inch. The pan at the bottom is 0.
pub type Screen = Int where 0 <= it <= 64
pub type Milligrams = Int where 0 <= it <= max_milligrams
pub type Count = Int where 0 <= it <= max_count

pub const pan = 0

// A share is in hundredths of a percent, so 1150 is 11.5%.
pub const whole_share = 10_000
pub type Share = Int where 0 <= it <= whole_share

// The sound beans that stayed on one screen, after passing through the larger ones. The pan is
// screen 0.
pub data SieveReading { screen: Int, milligrams: Int }

// The beans that have one kind of defect, and what they weigh together. The name is in UTF-8.
pub data DefectReading { name: [u8], count: Int, milligrams: Int }

// Why readings were refused. A number is the position of the reading in its list, from 0.
pub type BadSample =
  | bad_moisture
  | too_many_readings
  | bad_sieve(Size)
  | repeated_sieve(Size)
  | bad_defect(Size)
  | repeated_defect(Size)
  | no_sound_beans
  | bad_name(Size)
  | wrong_weight(Weights)

// In milligrams, what a sample's readings add up to, and what it weighed before it was split.
pub data Weights { readings: Int, weighed: Int }

export fn BadSample.message(self) -> Text {
  match self {
    :bad_moisture => "the moisture isn't between 0% and 100%"
    :too_many_readings => "there are more than {max_readings} readings in a list"
    :bad_sieve(at) => "sieve reading {at + 1} has an impossible screen or weight"
    :repeated_sieve(at) => "sieve reading {at + 1} repeats a screen"
    :bad_defect(at) => "defect reading {at + 1} has an impossible count or weight"
    :repeated_defect(at) => "defect reading {at + 1} repeats a name"
    :no_sound_beans => "there are no sound beans on the sieves"
    :bad_name(at) => "defect reading {at + 1} has a name that isn't UTF-8"
    :wrong_weight(weights) => "the readings add up to {in_grams(weights.readings)} g, but the whole"
      + " sample weighed {in_grams(weights.weighed)} g"
  }
}

type Grams = Decimal(3)

fn in_grams(milligrams: Int) -> Text { Grams.units(milligrams).text().with_commas() }

// These two are readings that have been checked. The readings themselves have plain Ints and bytes,
// because a value outside its type would stop the C program, and a scale or a clerk can give any.
pub data Sieve { screen: Screen, milligrams: Milligrams }

pub data Pile { name: Text, count: Count, milligrams: Milligrams }
  where is_possible_pile(count, milligrams)

// Beans that weighed nothing would make sorting look free.
fn is_possible_pile(count: Int, milligrams: Int) -> Bool {
  if count == 0 { milligrams == 0 } else { milligrams >= count }
}

// A sample whose readings have been checked. It can be graded by any number of standards.
pub type Sample {
  pub readonly moisture: Share,
  pub readonly sieves: List<Sieve>,
  pub readonly piles: List<Pile>,
} where sieves.size <= max_readings and piles.size <= max_readings
  claim is_stacked(@sieves)
  claim sound_weight(@sieves) > 0
  claim @piles.all_distinct(pile => pile.name)

// The largest screen comes first.
pub spec fn is_stacked(sieves: [Sieve]) -> Bool {
  every i in 0..sieves.size {
    every j in 0..i { sieves[j].screen >= sieves[i].screen }
  }
}

// The two samples differ at most in the order of their piles.
pub spec fn is_reordering(one: Sample, other: Sample) -> Bool {
  one.moisture == other.moisture
    and one.sieves == other.sieves
    and is_permutation(one.piles, other.piles)
}

// The weights that the claims speak of.
pub spec fn sound_weight(sieves: [Sieve]) -> Int { sieves.sum(sieve => sieve.milligrams) }

pub spec fn held_weight(sieves: [Sieve], screen: Int) -> Int {
  sieves.sum(sieve => if sieve.screen >= screen { sieve.milligrams } else { 0 })
}

pub spec fn whole_weight(sample: Sample) -> Int {
  sound_weight(sample.sieves) + sample.piles.sum(pile => pile.milligrams)
}

// Checks the station's readings, which may come in any order. `moisture` is in hundredths of a
// percent. Each bean belongs to one reading, and a kind of defect that wasn't found can be left
// out.
export fn Sample.new(moisture: Int, sieves: [SieveReading], defects: [DefectReading]) -> Sample
    fails BadSample {
  // **True reasons.** Good readings are never refused, and a refusal names a real fault.
  claim succeeds == are_good_readings(moisture, sieves, defects)
  claim if fails bad { is_fault_in(bad, moisture, sieves, defects) }

  // The sample is just what was read.
  claim if succeeds {
    result.moisture == moisture
      and is_permutation(result.sieves, check_sieves(sieves))
      and result.piles == check_defects(defects)
  }

  share = Share.of(moisture) else fail :bad_moisture
  if sieves.size > max_readings or defects.size > max_readings { fail :too_many_readings }

  stack = check_sieves(sieves).sorted_by(sieve => -sieve.screen)
  piles = check_defects(defects)
  if stack.sum(sieve => sieve.milligrams) == 0 { fail :no_sound_beans }
  Sample { moisture: share, sieves: stack, piles }
}

// As `Sample.new`, for a station that weighed the whole sample before it was split. The
// readings are also refused if their total differs from that weight by more than 1% of it.
export fn Sample.new_weighed(
  moisture: Int,
  sieves: [SieveReading],
  defects: [DefectReading],
  whole_milligrams: Int,
) -> Sample fails BadSample {
  spec total = sieves.sum(sieve => sieve.milligrams) + defects.sum(defect => defect.milligrams)

  // **Whole weight.** The sample that's graded weighs from 99% to 101% of what was given.
  claim if succeeds { is_within_1_percent(whole_weight(result), whole_milligrams) }

  // The weight changes nothing else.
  claim if succeeds { result == Sample.new(moisture, sieves, defects) }

  // **True reasons.** Any other fault comes first.
  claim succeeds
    == (are_good_readings(moisture, sieves, defects)
      and is_within_1_percent(total, whole_milligrams))
  claim if fails bad {
    if are_good_readings(moisture, sieves, defects) {
      bad is :wrong_weight(weights)
        and weights.readings == total
        and weights.weighed == whole_milligrams
    } else {
      is_fault_in(bad, moisture, sieves, defects)
    }
  }

  sample = Sample.new(moisture, sieves, defects)
  total_milligrams = sample.milligrams()
  difference = i128(total_milligrams) - whole_milligrams
  if max(difference, -difference) * 100 > whole_milligrams {
    fail :wrong_weight(Weights { readings: total_milligrams, weighed: whole_milligrams })
  }

  sample
}

spec fn is_within_1_percent(total: Int, weighed: Int) -> Bool {
  99 * weighed <= 100 * total <= 101 * weighed
}

// These give NOTES.md's numbers again, so that a change to one of the code's limits is noticed.
pub spec fn are_good_readings(
  moisture: Int,
  sieves: [SieveReading],
  defects: [DefectReading],
) -> Bool {
  0 <= moisture <= 10_000
    and sieves.size <= 100
    and defects.size <= 100
    and are_good_sieves(sieves)
    and are_good_defects(defects)
    and any sieve in sieves { sieve.milligrams > 0 }
}

spec fn are_good_sieves(sieves: [SieveReading]) -> Bool {
  every at, sieve in sieves { is_possible_sieve(sieve) and not repeats_screen(sieves, at) }
}

spec fn are_good_defects(defects: [DefectReading]) -> Bool {
  every at, defect in defects {
    is_utf8(defect.name) and is_possible_defect(defect) and not repeats_name(defects, at)
  }
}

spec fn is_possible_sieve(sieve: SieveReading) -> Bool {
  0 <= sieve.screen <= 64 and 0 <= sieve.milligrams <= 100_000_000
}

spec fn is_possible_defect(defect: DefectReading) -> Bool {
  (defect.count == 0 and defect.milligrams == 0)
    or (1 <= defect.count <= 100_000 and defect.count <= defect.milligrams <= 100_000_000)
}

spec fn repeats_screen(sieves: [SieveReading], at: Int) -> Bool {
  any earlier in 0..at { sieves[earlier].screen == sieves[at].screen }
}

spec fn repeats_name(defects: [DefectReading], at: Int) -> Bool {
  any earlier in 0..at { defects[earlier].name == defects[at].name }
}

pub spec fn is_fault_in(
  bad: BadSample,
  moisture: Int,
  sieves: [SieveReading],
  defects: [DefectReading],
) -> Bool {
  match bad {
    :bad_moisture => not 0 <= moisture <= 10_000
    :too_many_readings => sieves.size > 100 or defects.size > 100
    :bad_sieve(_) | :repeated_sieve(_) => is_sieve_fault(bad, sieves)
    :bad_name(_) | :bad_defect(_) | :repeated_defect(_) => is_defect_fault(bad, defects)
    :no_sound_beans => every sieve in sieves { sieve.milligrams == 0 }
    :wrong_weight(_) => false
  }
}

spec fn is_sieve_fault(bad: BadSample, sieves: [SieveReading]) -> Bool {
  (bad is :bad_sieve(at) and at < sieves.size and not is_possible_sieve(sieves[at]))
    or (bad is :repeated_sieve(at) and at < sieves.size and repeats_screen(sieves, at))
}

spec fn is_defect_fault(bad: BadSample, defects: [DefectReading]) -> Bool {
  (bad is :bad_defect(at) and at < defects.size and not is_possible_defect(defects[at]))
    or (bad is :bad_name(at) and at < defects.size and not is_utf8(defects[at].name))
    or (bad is :repeated_defect(at) and at < defects.size and repeats_name(defects, at))
}

fn check_sieves(readings: [SieveReading]) -> List<Sieve> fails BadSample {
  claim succeeds == are_good_sieves(readings)
  claim if fails bad { is_sieve_fault(bad, readings) }
  claim if succeeds {
    result.size == readings.size and every at, sieve in result {
      sieve.screen == readings[at].screen and sieve.milligrams == readings[at].milligrams
    }
  }

  var sieves = List<Sieve>()
  for at, reading in readings {
    screen = Screen.of(reading.screen) else fail :bad_sieve(at)
    milligrams = Milligrams.of(reading.milligrams) else fail :bad_sieve(at)
    if sieves.any(sieve => sieve.screen == screen) { fail :repeated_sieve(at) }
    sieves.push(Sieve { screen, milligrams })
  }

  sieves
}

fn check_defects(readings: [DefectReading]) -> List<Pile> fails BadSample {
  claim succeeds == are_good_defects(readings)
  claim if fails bad { is_defect_fault(bad, readings) }
  claim if succeeds {
    result.size == readings.size and every at, pile in result {
      readings[at]
        == DefectReading { name: pile.name, count: pile.count, milligrams: pile.milligrams }
    }
  }

  var piles = List<Pile>()
  for at, reading in readings {
    name = reading.name.utf8() else fail :bad_name(at)
    count = Count.of(reading.count) else fail :bad_defect(at)
    milligrams = Milligrams.of(reading.milligrams) else fail :bad_defect(at)
    if not is_possible_pile(count, milligrams) { fail :bad_defect(at) }
    if piles.any(pile => pile.name == name) { fail :repeated_defect(at) }
    piles.push(Pile { name, count, milligrams })
  }

  piles
}

pub fn Sample.has_reading(self, screen: Screen) -> Bool {
  @sieves.any(sieve => sieve.screen == screen)
}

// Returns the weight of the whole sample, with its defective beans.
export fn Sample.milligrams(self) -> Int {
  claim result == whole_weight(self) and 0 < result <= 2 * max_readings * max_milligrams

  @sound_milligrams() + @piles.sum(pile => pile.milligrams)
}

pub fn Sample.sound_milligrams(self) -> Int {
  claim result == sound_weight(@sieves) and 0 < result <= max_readings * max_milligrams

  @sieves.sum(sieve => sieve.milligrams)
}

// Returns the weight of the sound beans that are too large to pass through a screen.
pub fn Sample.milligrams_held_by(self, screen: Screen) -> Int {
  claim result == held_weight(@sieves, screen) and 0 <= result <= @sound_milligrams()

  @sieves.sum(sieve => if sieve.screen >= screen { sieve.milligrams } else { 0 })
}

// The screens are the same, and none holds more than it did.
pub spec fn holds_no_more_than(kept: [Sieve], sieves: [Sieve]) -> Bool {
  kept.size == sieves.size and every at in 0..sieves.size {
    kept[at].screen == sieves[at].screen and kept[at].milligrams <= sieves[at].milligrams
  }
}

// What goes from one screen, if the smallest beans go first until only `staying` is left.
pub spec fn weight_taken(sieves: [Sieve], at: Int, staying: Int) -> Int {
  holds = sieves[at].milligrams
  min(max(sound_weight(sieves[..at]) + holds - staying, 0), holds)
}

// Returns the sample with only this weight of its sound beans, after the smallest are taken out.
pub fn Sample.keeping_largest(self, milligrams: Int) -> Sample {
  require 0 < milligrams <= @sound_milligrams()

  claim result.moisture == @moisture and result.piles == @piles
  claim holds_no_more_than(result.sieves, @sieves)
  claim sound_weight(result.sieves) == milligrams
  claim every at, sieve in @sieves {
    result.sieves[at].milligrams == sieve.milligrams - weight_taken(@sieves, at, milligrams)
  }

  claim every screen: Int {
    held_weight(result.sieves, screen) == min(held_weight(@sieves, screen), milligrams)
  }

  var kept = List<Sieve>(), room = milligrams
  for at, sieve in @sieves {
    invariant room == max(milligrams - sound_weight(@sieves[..at]), 0)
    invariant every screen: Int {
      held_weight(kept, screen) == min(held_weight(@sieves[..at], screen), milligrams)
    }

    // A screen that holds these beans also holds all that came before them.
    prove every screen: Int {
      if screen <= sieve.screen {
        held_weight(@sieves[..at], screen) == sound_weight(@sieves[..at])
      }
    }

    staying = min(sieve.milligrams, room)
    kept.push(Sieve { screen: sieve.screen, milligrams: staying })
    room -= staying
  }

  Sample { ..self, sieves: kept }
}

proof fn lighter_screens_weigh_no_more(kept: [Sieve], sieves: [Sieve]) {
  about holds_no_more_than(kept, sieves)
  claim if holds_no_more_than(kept, sieves) {
    sound_weight(kept) <= sound_weight(sieves)
      and every screen: Int { held_weight(kept, screen) <= held_weight(sieves, screen) }
  }
}

// The piles are the same, none has more beans than it did, and each has lost weight in proportion.
pub spec fn is_picked_from(kept: [Pile], piles: [Pile]) -> Bool {
  kept.size == piles.size and every at in 0..piles.size { is_part_of(kept[at], piles[at]) }
}

pub spec fn is_part_of(kept: Pile, pile: Pile) -> Bool {
  kept.name == pile.name
    and kept.count <= pile.count
    and kept.milligrams <= pile.milligrams
    and (pile.count == 0 or kept.milligrams == pile.milligrams * kept.count / pile.count)
}

// Returns this many of the pile's beans, each of which is taken to have the average weight.
pub fn Pile.keeping(self, count: Count) -> Pile {
  require count <= @count

  claim result.count == count and is_part_of(result, self)

  milligrams = if count == 0 { 0 } else { @milligrams * count / @count }
  Pile { name: @name, count, milligrams }
}

pub fn Sample.with_pile(take self, at: Size, take pile: Pile) -> Sample {
  require at < @piles.size
  proved require pile.name == @piles[at].name

  claim result.moisture == old @moisture and result.sieves == old @sieves
  claim result.piles == (old @piles).with_item_at(at, old pile)

  @piles[at] = pile
  self
}

// Returns the sample with its piles in another order.
pub fn Sample.with_piles(self, take piles: List<Pile>) -> Sample {
  proved require is_permutation(piles, @piles)

  claim is_reordering(result, self) and result.piles == old piles

  Sample { moisture: @moisture, sieves: @sieves, piles }
}

// Returns what some coffee weighs once it's dried from one moisture to another, rounded down.
pub fn dried_weight(weight: Int, from: Share, to: Share) -> Int {
  require 0 <= weight <= max_readings * max_milligrams and to < from

  claim is_dried_weight(result, weight, from, to) and 0 <= result <= weight

  weight * (whole_share - from) / (whole_share - to)
}

// **Only water.** `dried` is the greatest weight that holds no more dry matter than there was.
pub spec fn is_dried_weight(dried: Int, weight: Int, from: Int, to: Int) -> Bool {
  dried * (10_000 - to) <= weight * (10_000 - from) < (dried + 1) * (10_000 - to)
}

// Returns the sample at a lower moisture, with each bean still on its screen or in its pile. That's
// none if it would have no sound beans, or a defective bean under a milligram.
pub fn Sample.dried_to(self, moisture: Share) -> Sample? {
  require moisture < @moisture

  claim (result is not none) == can_be_dried(self, moisture)
  claim if result is some(dried) {
    dried.moisture == moisture
      and is_dried_from(dried, self)
      and whole_weight(dried) <= whole_weight(self)
      and dried.sieves == scale_sieves(@sieves, sound_weight(dried.sieves))
  }

  sound = dried_weight(@sound_milligrams(), @moisture, moisture)
  if sound == 0 { return none }

  var piles = List<Pile>()
  for pile in @piles {
    milligrams = dried_weight(pile.milligrams, @moisture, moisture)
    if not is_possible_pile(pile.count, milligrams) { return none }
    piles.push(Pile { ..pile, milligrams })
  }

  Sample { moisture, sieves: scale_sieves(@sieves, sound), piles }
}

// Shares a lower weight of sound beans among the screens. Rounding each screen on its own could
// lower the share of large beans, and so make them miss a limit that they met.
fn scale_sieves(sieves: [Sieve], milligrams: Int) -> List<Sieve> {
  proved require sieves.size <= max_readings and is_stacked(sieves)
  proved require 0 < milligrams <= sound_weight(sieves)

  claim holds_no_more_than(result, sieves) and sound_weight(result) == milligrams
  claim has_same_shares(result, sieves)

  sound = sieves.sum(sieve => sieve.milligrams)
  var scaled = List<Sieve>(), held = 0, scaled_held = 0
  for at, sieve in sieves {
    invariant held == sound_weight(sieves[..at]) and scaled_held == sound_weight(scaled)
    invariant holds_no_more_than(scaled, sieves[..at])
    invariant is_same_share(scaled_held, milligrams, held, sound)
    invariant every screen: Int {
      is_same_share(
        held_weight(scaled, screen),
        milligrams,
        held_weight(sieves[..at], screen),
        sound,
      )
    }

    // A screen that holds these beans also holds all that came before them.
    prove every screen: Int {
      if screen <= sieve.screen {
        held_weight(sieves[..at], screen) == held and held_weight(scaled, screen) == scaled_held
      }
    }

    held += sieve.milligrams
    milligrams_so_far = Int((i128(held) * milligrams + sound - 1) / sound)
    scaled.push(Sieve { screen: sieve.screen, milligrams: milligrams_so_far - scaled_held })
    scaled_held = milligrams_so_far
  }

  scaled
}

// Each screen, together with those above it, holds the same share of the sound beans as it did.
pub spec fn has_same_shares(dried: [Sieve], wet: [Sieve]) -> Bool {
  every screen: Int {
    is_same_share(
      held_weight(dried, screen),
      sound_weight(dried),
      held_weight(wet, screen),
      sound_weight(wet),
    )
  }
}

// `part` is the least weight that's as large a share of `whole` as `wet_part` is of `wet_whole`.
spec fn is_same_share(part: Int, whole: Int, wet_part: Int, wet_whole: Int) -> Bool {
  (part - 1) * wet_whole < wet_part * whole <= part * wet_whole
}

// The sound beans keep a milligram, and each pile keeps one for each of its beans.
pub spec fn can_be_dried(sample: Sample, moisture: Int) -> Bool {
  (before, after) = (10_000 - sample.moisture, 10_000 - moisture)
  sound_weight(sample.sieves) * before >= after
    and every pile in sample.piles { pile.milligrams * before >= pile.count * after }
}

// The screens, the piles and their counts are the same. The sound beans as a whole have lost just
// their water, and so has each pile.
pub spec fn is_dried_from(dried: Sample, wet: Sample) -> Bool {
  holds_no_more_than(dried.sieves, wet.sieves)
    and is_dried_weight(
      sound_weight(dried.sieves),
      sound_weight(wet.sieves),
      wet.moisture,
      dried.moisture,
    )
    and has_same_shares(dried.sieves, wet.sieves)
    and dried.piles.size == wet.piles.size
    and every at, pile in dried.piles {
      pile.name == wet.piles[at].name
        and pile.count == wet.piles[at].count
        and is_dried_weight(pile.milligrams, wet.piles[at].milligrams, wet.moisture, dried.moisture)
    }
}
