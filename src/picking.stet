// Works out which defective beans to pick out, to meet a grade's defect limits.
//
// Each bean that goes makes the sample lighter, so that it's allowed fewer defects. The limits are
// therefore always tried on the sample that's left.
//
// Finding the lightest choice of all is a knapsack problem. This takes the beans that shed the most
// defects for their weight, and then puts back any that turn out not to have been needed.
part proofs/picking

import ./defects { Scope, Table }
import ./proofs/lists { same_items_are_a_permutation }
import ./samples { Count, Pile, Sample, is_reordering, max_count }
import ./standards { DefectLimit, satisfies_defects }

// Returns what's left of the sample. There's always a way, since every defective bean could go.
pub fn pick(sample: Sample, limits: [DefectLimit], defects: Table) -> Sample {
  claim is_picking_of(result, sample)
  claim every limit in limits { satisfies_defects(result, limit, defects) }
  claim has_none_to_spare(1, result, sample, limits, defects)
  claim if every limit in limits { satisfies_defects(sample, limit, defects) } { result == sample }

  // This only repeats the code. `picking_ignores_order` needs it, to compare two calls.
  claim is_reordering(result, pick_in_order(in_picking_order(sample, defects), limits, defects))

  // A tie goes to the first pile, so the piles are put in an order that the clerk has no say in.
  ordered = in_picking_order(sample, defects)
  left = pick_in_order(ordered, limits, defects)
  restored = in_order_of(sample, left)
  proof reordering_keeps_a_picking(restored, sample, left, ordered, limits, defects)
  restored
}

// The kinds that count most come first, which leaves the lesser ones to make up the rest.
fn in_picking_order(sample: Sample, defects: Table) -> Sample {
  claim is_reordering(result, sample)
  claim result.piles.sorted((a, b) => comes_first(a, b, defects))

  var piles = copy sample.piles
  piles.sort_with((a, b) => comes_first(a, b, defects))
  sample.with_piles(piles)
}

fn comes_first(a: Pile, b: Pile, defects: Table) -> Bool {
  (a_parts, b_parts) =
    (defects.parts_each(a.name, :all_kinds), defects.parts_each(b.name, :all_kinds))
  a_parts > b_parts or (a_parts == b_parts and a.name < b.name)
}

fn pick_in_order(sample: Sample, limits: [DefectLimit], defects: Table) -> Sample {
  claim is_picking_of(result, sample)
  claim every limit in limits { satisfies_defects(result, limit, defects) }
  claim has_none_to_spare(1, result, sample, limits, defects)
  claim if every limit in limits { satisfies_defects(sample, limit, defects) } { result == sample }

  put_back_spare_beans(pick_enough(sample, limits, defects), sample, limits, defects)
}

// Returns `left` with its piles in the order of the sample's.
fn in_order_of(sample: Sample, left: Sample) -> Sample {
  proved require has_names_of(left.piles, sample.piles) and has_names_of(sample.piles, left.piles)

  claim is_reordering(result, left) and result.piles.size == sample.piles.size
  claim every at, pile in sample.piles { result.piles[at].name == pile.name }

  var piles = List<Pile>()
  for at, pile in sample.piles {
    invariant piles.size == at and every done in 0..at {
      piles[done].name == sample.piles[done].name and left.piles.has(piles[done])
    }

    piles.push(
      left.piles.first_where(kept => kept.name == pile.name) else panic("picking keeps every pile")
    )
  }

  proof same_items_are_a_permutation(piles, left.piles, pile => pile.name)
  left.with_piles(piles)
}

spec fn has_names_of(piles: [Pile], others: [Pile]) -> Bool {
  every other in others {
    any pile in piles { pile.name == other.name }
  }
}

pub spec fn is_picking_of(left: Sample, sample: Sample) -> Bool {
  left.moisture == sample.moisture
    and left.sieves == sample.sieves
    and is_picked_from(left.piles, sample.piles)
}

// The piles are the same, none has more beans than it did, and each has lost weight in proportion.
pub spec fn is_picked_from(kept: [Pile], piles: [Pile]) -> Bool {
  kept.size == piles.size and every at in 0..piles.size { is_part_of(kept[at], piles[at]) }
}

spec fn is_part_of(kept: Pile, pile: Pile) -> Bool {
  kept.name == pile.name
    and kept.count <= pile.count
    and kept.milligrams <= pile.milligrams
    and (pile.count == 0 or kept.milligrams == pile.milligrams * kept.count / pile.count)
}

// Putting back this many beans of any one pile would break a limit.
pub spec fn has_none_to_spare(
  beans: Int,
  left: Sample,
  sample: Sample,
  limits: [DefectLimit],
  defects: Table,
) -> Bool {
  every at in 0..sample.piles.size { not can_spare(beans, at, left, sample, limits, defects) }
}

spec fn can_spare(
  beans: Int,
  at: Int,
  left: Sample,
  sample: Sample,
  limits: [DefectLimit],
  defects: Table,
) -> Bool {
  count = left.piles[at].count + beans
  count <= sample.piles[at].count and every limit in limits {
    satisfies_defects(left.with_pile(at, keep_beans(sample.piles[at], count)), limit, defects)
  }
}

fn pick_enough(sample: Sample, limits: [DefectLimit], defects: Table) -> Sample {
  claim is_picking_of(result, sample)
  claim every limit in limits { satisfies_defects(result, limit, defects) }
  claim if every limit in limits { satisfies_defects(sample, limit, defects) } { result == sample }

  // A bean that has to go for a narrow limit helps with the wider ones too.
  narrowest_first = limits.sorted_by(limit => breadth(limit.scope, defects))

  var left = sample
  loop {
    decreases left.piles.sum(pile => pile.count)

    broken =
      narrowest_first.first_where(limit => limit.excess_parts(left, defects) > 0) else return left
    (at, beans) = choose_beans(left, broken, broken.excess_parts(left, defects), defects)
    smaller = keep_beans(sample.piles[at], left.piles[at].count - beans)
    left = left.with_pile(at, smaller)
  }
}

// A kind lies within its group, and a group within all the kinds.
fn breadth(scope: Scope, defects: Table) -> Int {
  match scope {
    :named(name) => if defects.kinds.has(name) { 0 } else { 1 }
    :all_kinds => 2
  }
}

// Returns the position of the pile to pick from next, and how many of its beans to take.
fn choose_beans(sample: Sample, limit: DefectLimit, excess: Int, defects: Table) -> (Size, Int) {
  proved require 0 < excess <= defects.parts_in(sample, limit.scope)

  claim result.0 < sample.piles.size and 0 < result.1 <= sample.piles[result.0].count

  // These floats only order the choices. They never decide whether a limit is met.
  allowed_per_milligram = F64(limit.most.numerator * defects.parts_per_defect)
    / F64(limit.per_grams * 1000 * limit.most.denominator)

  var choice: (Size, Int)? = none, most_help = 0.0
  for at, pile in sample.piles {
    invariant if choice is some((chosen, beans)) {
      chosen < at and 0 < beans <= sample.piles[chosen].count
    } else {
      sample.piles[..at].sum(each => each.count * defects.parts_each(each.name, limit.scope)) == 0
    }

    parts = defects.parts_each(pile.name, limit.scope)
    if pile.count == 0 or parts == 0 { continue }

    // A bean takes its weight's share of the allowance with it, so it may help little or not at
    // all. It gets no credit beyond the excess, so a chip can be preferred to a stone.
    weight = F64(pile.milligrams) / F64(pile.count)
    help = min(F64(parts) - weight * allowed_per_milligram, F64(excess))
    if choice is none or help / weight > most_help {
      choice = (at, (F64(excess) / help).to_int_clamped(1, pile.count))
      most_help = help / weight
    }
  }

  choice else panic("a sample with an excess has a bean that counts")
}

fn put_back_spare_beans(
  take picked: Sample,
  sample: Sample,
  limits: [DefectLimit],
  defects: Table,
) -> Sample {
  proved require is_picking_of(picked, sample)
  proved require every limit in limits { satisfies_defects(picked, limit, defects) }

  claim is_picking_of(result, sample)
  claim every limit in limits { satisfies_defects(result, limit, defects) }
  claim has_none_to_spare(1, result, sample, limits, defects)
  claim if old picked == sample { result == sample }

  // Handfuls come before single beans, so that a large pile takes few steps.
  var left = picked, handful = max_count
  while handful > 0 {
    decreases (handful, sample.piles.sum(pile => pile.count) - left.piles.sum(pile => pile.count))

    match put_back(handful, left, sample, limits, defects) {
      some(fuller) => left = fuller
      none => handful /= 2
    }
  }

  left
}

// Puts back this many beans of one pile, the heaviest that the limits allow, if any.
fn put_back(
  beans: Int,
  left: Sample,
  sample: Sample,
  limits: [DefectLimit],
  defects: Table,
) -> Sample? {
  proved require 0 < beans <= max_count and is_picking_of(left, sample)

  claim if result is some(fuller) { is_fuller(fuller, left, sample, limits, defects) }
  claim if result is none { has_none_to_spare(beans, left, sample, limits, defects) }

  var heaviest: Sample? = none
  for at, pile in sample.piles {
    invariant if heaviest is some(best) { is_fuller(best, left, sample, limits, defects) }
    invariant if heaviest is none {
      every tried in 0..at { not can_spare(beans, tried, left, sample, limits, defects) }
    }

    count = left.piles[at].count + beans
    if count > pile.count { continue }

    fuller = left.with_pile(at, keep_beans(pile, count))
    if heaviest is some(best) and best.milligrams() >= fuller.milligrams() { continue }
    if limits.all(limit => limit.excess_parts(fuller, defects) == 0) { heaviest = fuller }
  }

  heaviest
}

spec fn is_fuller(
  fuller: Sample,
  left: Sample,
  sample: Sample,
  limits: [DefectLimit],
  defects: Table,
) -> Bool {
  is_picking_of(fuller, sample)
    and fuller.piles.sum(pile => pile.count) > left.piles.sum(pile => pile.count)
    and every limit in limits { satisfies_defects(fuller, limit, defects) }
}

// Returns this many of the pile's beans, each of which is taken to have the average weight.
fn keep_beans(pile: Pile, count: Count) -> Pile {
  require count <= pile.count

  claim result.count == count and is_part_of(result, pile)

  milligrams = if count == 0 { 0 } else { pile.milligrams * count / pile.count }
  Pile { name: pile.name, count, milligrams }
}
