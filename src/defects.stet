// A buyer's table of defects, which says how much of a full defect each flawed bean counts for.
//
// Nothing here is rounded. A table splits a full defect into enough equal *parts* that every kind
// of bean counts for a whole number of them: 15, if it has both thirds and fifths.
part proofs/defects

import ./samples { Sample, max_count, max_readings }

// With these limits, the parts in any sample fit in 64 bits.
pub const max_numerator = 100_000
pub const max_denominator = 1_000_000
pub const max_parts_each = max_numerator * max_denominator

pub type Numerator = Int where 0 <= it <= max_numerator
pub type Denominator = Int where 1 <= it <= max_denominator

// A number of full defects, as a standard writes it.
pub data Fraction { numerator: Numerator, denominator: Denominator }

// An exact number of full defects, in its lowest terms.
pub data FullDefects { numerator: Int, denominator: Int }

// A kind of defect. One such bean counts for `worth` full defects.
pub data Kind { worth: Fraction, group: Text? = none }

// The defects that a limit counts: all of them, or the kind or the group that has this name.
pub type Scope = all_kinds | named(Text)

pub type Table { pub readonly kinds: Map<Text, Kind>, pub readonly parts_per_defect: Denominator }
  claim can_count(@parts_per_defect, @kinds)
  claim every parts: Denominator {
    if can_count(parts, @kinds) { parts % @parts_per_defect == 0 }
  }

// Each kind counts for a whole number of parts, if a full defect has this many.
pub spec fn can_count(parts: Int, kinds: Map<Text, Kind>) -> Bool {
  every _, kind in kinds { parts % kind.worth.denominator == 0 }
}

// A kind or a group has this name.
pub spec fn is_name_in(name: Str, defects: Table) -> Bool {
  defects.kinds.has(name) or any _, kind in defects.kinds { kind.group == name }
}

pub fn Table.new() -> Table { Table { kinds: Map(), parts_per_defect: 1 } }

// Returns false, and changes nothing, if the fractions' common denominator would be too large.
pub fn Table.add(edit self, name: Str, take kind: Kind) -> Bool {
  require not @kinds.has(name)

  claim if result { @kinds.get(name) == old kind } else { identical(self, old self) }
  claim every other: Text {
    other == name or @kinds.get(other) == (old @kinds).get(other)
  }

  claim if result {
    every other: Text {
      is_name_in(other, self)
        == (is_name_in(other, old self) or other == name or old kind.group == other)
    }
  }

  // The parts are as few as they can be, so a kind is refused only if no table could count it.
  claim result == any parts: Denominator {
    can_count(parts, old @kinds) and parts % old kind.worth.denominator == 0
  }

  parts = least_common_multiple(@parts_per_defect, kind.worth.denominator)
  @parts_per_defect = Denominator.of(parts) else return false
  @kinds[name] = kind
  true
}

fn least_common_multiple(a: Denominator, b: Denominator) -> Int {
  claim result > 0 and result % a == 0 and result % b == 0
  claim every multiple: Denominator {
    if multiple % a == 0 and multiple % b == 0 { multiple % result == 0 }
  } by {
    divides_common_multiple(a, b, multiple)
  }

  a * (b / b.gcd(a))
}

pub fn Table.has_name(self, name: Str) -> Bool { @kinds.has(name) or @has_group(name) }

pub fn Table.has_group(self, name: Str) -> Bool { @kinds.any((_, kind) => kind.group == name) }

// Returns the parts that one bean of this kind counts for, which is 0 if it's outside the scope.
pub fn Table.parts_each(self, name: Str, scope: Scope) -> Int {
  claim 0 <= result <= max_parts_each

  // **Exact fractions.** The parts are just the fraction that the buyer wrote.
  claim if @kinds.get(name) is some(kind)
      and (scope is :all_kinds
        or (scope is :named(wanted) and (name == wanted or kind.group == wanted))) {
    result * kind.worth.denominator == kind.worth.numerator * @parts_per_defect
  } else {
    result == 0
  }

  kind = @kinds.get(name) else return 0
  if not scope.covers(name, kind) { return 0 }
  kind.worth.numerator * (@parts_per_defect / kind.worth.denominator)
}

fn Scope.covers(self, name: Str, kind: Kind) -> Bool {
  match self {
    :all_kinds => true
    :named(wanted) => name == wanted or kind.group == wanted
  }
}

pub fn Table.parts_in(self, sample: Sample, scope: Scope) -> Int {
  claim 0 <= result <= max_readings * max_count * max_parts_each

  sample.piles.sum(pile => pile.count * @parts_each(pile.name, scope))
}

pub fn Table.full_defects_in(self, sample: Sample) -> FullDefects {
  claim is_total_of(result, sample, self)

  (numerator, denominator) = lowest_terms(@parts_in(sample, :all_kinds), @parts_per_defect)
  FullDefects { numerator, denominator }
}

// **Exact fractions.** The total is what all of the sample's beans count for, in its lowest terms.
pub spec fn is_total_of(total: FullDefects, sample: Sample, defects: Table) -> Bool {
  parts = sample.piles.sum(pile => pile.count * defects.parts_each(pile.name, :all_kinds))
  total.denominator > 0
    and total.numerator * defects.parts_per_defect == parts * total.denominator
    and is_in_lowest_terms(total.numerator, total.denominator)
}

pub fn lowest_terms(above: Int, below: Int) -> (Int, Int) {
  require above >= 0 and below > 0

  claim result.0 >= 0 and result.1 > 0 and result.0 * below == above * result.1
  claim is_in_lowest_terms(result.0, result.1)
  claim every other: Fraction {
    if other.numerator * below == above * other.denominator
        and is_in_lowest_terms(other.numerator, other.denominator) {
      result.0 == other.numerator and result.1 == other.denominator
    }
  } by {
    lowest_terms_are_unique(other, result.0, result.1)
  }

  common = above.gcd(below)
  (numerator, denominator) = (above / common, below / common)

  // A factor that was left in both would make a greater common divisor.
  prove every factor: Int {
    if factor > 1 and numerator % factor == 0 and denominator % factor == 0 { false }
  } by {
    prove above % (factor * common) == 0 and below % (factor * common) == 0
  }

  (numerator, denominator)
}

pub spec fn is_in_lowest_terms(numerator: Int, denominator: Int) -> Bool {
  every factor: Int {
    if factor > 1 { numerator % factor != 0 or denominator % factor != 0 }
  }
}
