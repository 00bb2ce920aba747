// A buyer's standard once it's compiled, and the rule that gives a sample its grade.
import ./defects { Fraction, Scope, Table, is_name_in }
import ./names { are_lookalikes }
import ./samples {
  Sample, Screen, Share, Sieve, held_weight, pan, sound_weight, whole_share, whole_weight,
}

pub const max_price = 1_000_000_000
pub const max_basis_grams = 100_000

pub type PesosPerKg = Int where 0 <= it <= max_price
pub type BasisGrams = Int where 1 <= it <= max_basis_grams

// Both ends are allowed.
pub data MoistureRange { driest: Share, wettest: Share } where driest <= wettest

// This share of the sound beans' weight has to be too large to pass through the screen.
pub data SizeLimit { screen: Screen, least_held: Share }

// A sample may have this many full defects for each `per_grams` of its whole weight.
pub data DefectLimit { scope: Scope, most: Fraction, per_grams: BasisGrams }

pub data Grade {
  name: Text,
  price: PesosPerKg,
  moisture: MoistureRange? = none,
  size_limits: List<SizeLimit> = [],
  defect_limits: List<DefectLimit> = [],
}

// A buyer's compiled standard. Grading never changes it.
pub type Standard {
  pub readonly defects: Table,
  // The best comes first. A grade's position here is its *rank*.
  pub readonly grades: List<Grade>,
}
  claim prices_never_rise(@grades)
  claim limits_every_group(@grades, @defects)
  claim limits_all_but_the_last(@grades)
  claim has_no_lookalikes(@defects)

// **Best grade.** No grade pays more than a better one.
pub spec fn prices_never_rise(grades: [Grade]) -> Bool {
  every worse in 0..grades.size {
    every better in 0..worse { grades[better].price >= grades[worse].price }
  }
}

// **Every group.**
pub spec fn limits_every_group(grades: [Grade], defects: Table) -> Bool {
  every _, kind in defects.kinds {
    if kind.group is some(group) {
      any grade in grades {
        any limit in grade.defect_limits { limit.scope == :named(group) }
      }
    }
  }
}

// **No hidden grade.**
pub spec fn limits_all_but_the_last(grades: [Grade]) -> Bool {
  every rank in 0..grades.size - 1 {
    grade = grades[rank]
    grade.moisture is not none or grade.size_limits.size > 0 or grade.defect_limits.size > 0
  }
}

// **As written.** No defect can escape a limit by a name that only looks like the limit's.
pub spec fn has_no_lookalikes(defects: Table) -> Bool {
  opaque
  every one: Text {
    every other: Text {
      if is_name_in(one, defects) and is_name_in(other, defects) { not are_lookalikes(one, other) }
    }
  }
}

pub fn Standard.new(take defects: Table, take grades: List<Grade>) -> Standard {
  proved require prices_never_rise(grades)
  proved require limits_every_group(grades, defects)
  proved require limits_all_but_the_last(grades)
  proved require has_no_lookalikes(defects)

  Standard { defects, grades }
}

// What it means to meet every limit of a grade. The claims use this, and the code doesn't.
pub spec fn satisfies(sample: Sample, grade: Grade, defects: Table) -> Bool {
  satisfies_moisture(sample.moisture, grade)
    and (every limit in grade.size_limits { satisfies_size(sample.sieves, limit) })
    and (every limit in grade.defect_limits { satisfies_defects(sample, limit, defects) })
}

pub spec fn satisfies_moisture(moisture: Int, grade: Grade) -> Bool {
  if grade.moisture is some(range) { range.driest <= moisture <= range.wettest } else { true }
}

pub spec fn satisfies_size(sieves: [Sieve], limit: SizeLimit) -> Bool {
  held_weight(sieves, limit.screen) * 10_000 >= limit.least_held * sound_weight(sieves)
}

pub spec fn satisfies_defects(sample: Sample, limit: DefectLimit, defects: Table) -> Bool {
  parts = sample.piles.sum(pile => pile.count * defects.parts_each(pile.name, limit.scope))
  milligrams = whole_weight(sample)

  // This is (parts / parts_per_defect) / milligrams <= most / (per_grams * 1000), multiplied out.
  parts * limit.per_grams * 1000 * limit.most.denominator
    <= limit.most.numerator * defects.parts_per_defect * milligrams
}

// Returns the rank of the best grade that the sample meets.
pub fn Standard.rank_of(self, sample: Sample) -> Size? {
  // **Best grade.** The sample meets its grade, and no better one.
  claim if result is some(rank) {
    rank < @grades.size and satisfies(sample, @grades[rank], @defects)
  }

  claim every better in 0..(result else @grades.size) {
    not satisfies(sample, @grades[better], @defects)
  }

  @grades.find_where(grade => grade.admits(sample, @defects))
}

fn Grade.admits(self, sample: Sample, defects: Table) -> Bool {
  claim result == satisfies(sample, self, defects)

  not @is_too_dry(sample)
    and not @is_too_wet(sample)
    and @size_limits.all(limit => limit.admits(sample))
    and @defect_limits.all(limit => limit.excess_parts(sample, defects) == 0)
}

pub fn Grade.has_limits(self) -> Bool {
  @moisture is not none or not @size_limits.is_empty() or not @defect_limits.is_empty()
}

pub fn Grade.is_too_dry(self, sample: Sample) -> Bool {
  @moisture is some(range) and sample.moisture < range.driest
}

pub fn Grade.is_too_wet(self, sample: Sample) -> Bool {
  @moisture is some(range) and sample.moisture > range.wettest
}

fn SizeLimit.admits(self, sample: Sample) -> Bool {
  claim result == satisfies_size(sample.sieves, self)

  sample.milligrams_held_by(@screen) * whole_share >= @least_held * sample.sound_milligrams()
}

// Returns how many parts the sample has beyond what this limit allows at its weight, or else 0.
pub fn DefectLimit.excess_parts(self, sample: Sample, defects: Table) -> Int {
  claim 0 <= result <= defects.parts_in(sample, @scope)
  claim (result == 0) == satisfies_defects(sample, self, defects)

  // A sample's parts are a whole number, so rounding the allowance down changes no verdict.
  allowed = i128(@most.numerator * defects.parts_per_defect) * sample.milligrams()
    / (@per_grams * 1000 * @most.denominator)
  parts = defects.parts_in(sample, @scope)
  if parts > allowed { Int(parts - allowed) } else { 0 }
}

// Why a lot can't be graded.
pub type Refusal =
  | bad_lot_weight
  | negative_sorting_cost
  // Leaving out a defect with a misspelled name would raise the grade.
  | unknown_defect(Text)
  // Without this screen, nobody knows how many of the beans it would hold. The pan is screen 0.
  | missing_screen(Int)
  | bad_drying_charge

export fn Refusal.message(self) -> Text {
  match self {
    :bad_lot_weight => "the lot has to weigh from 0 to 1,000 tonnes"
    :negative_sorting_cost => "the cost of sorting is negative"
    :unknown_defect(name) => "the standard has no defect named '{name}'"
    :missing_screen(screen) if screen == pan => "the standard needs a reading for the pan"
    :missing_screen(screen) => "the standard needs a reading for screen {screen}"
    :bad_drying_charge => "a charge for drying has to be from 0 to 1,000,000,000 pesos"
  }
}

pub fn Standard.find_mismatch(self, sample: Sample) -> Refusal? {
  claim (result is none) == is_gradable(sample, self)
  claim if result is some(refusal) { is_real_mismatch(refusal, sample, self) }

  if sample.piles.first_where(pile => not @defects.kinds.has(pile.name)) is some(unknown) {
    return :unknown_defect(unknown.name)
  }

  for grade in @grades {
    for limit in grade.size_limits {
      if not sample.has_reading(limit.screen) { return :missing_screen(limit.screen) }
    }
  }

  // A size limit is a share of all the sound beans, so leaving out the smallest would help meet it.
  if not sample.has_reading(pan) and @grades.any(grade => not grade.size_limits.is_empty()) {
    return :missing_screen(pan)
  }

  none
}

pub spec fn is_gradable(sample: Sample, standard: Standard) -> Bool {
  (every pile in sample.piles { standard.defects.kinds.has(pile.name) })
    and every grade in standard.grades {
      every limit in grade.size_limits {
        any sieve in sample.sieves { sieve.screen == limit.screen }
      }
    }
    and (not limits_size(standard) or any sieve in sample.sieves { sieve.screen == 0 })
}

// **The pan.** A standard that does this needs a reading for screen 0.
pub spec fn limits_size(standard: Standard) -> Bool {
  any grade in standard.grades { grade.size_limits.size > 0 }
}

// **True reasons.** The defect or the screen that a refusal names is one that doesn't match.
pub spec fn is_real_mismatch(refusal: Refusal, sample: Sample, standard: Standard) -> Bool {
  match refusal {
    :unknown_defect(name) => not standard.defects.kinds.has(name)
      and any pile in sample.piles { pile.name == name }
    :missing_screen(screen) => (every sieve in sample.sieves { sieve.screen != screen })
      and ((screen == 0 and limits_size(standard)) or any grade in standard.grades {
        any limit in grade.size_limits { limit.screen == screen }
      })
    :bad_lot_weight | :negative_sorting_cost | :bad_drying_charge => false
  }
}
