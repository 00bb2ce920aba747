// Why it's safe to pick from the piles in another order, and why their own order then can't matter.
part of picking

// `left` is picked from `ordered`, and `restored` is the same in the order of `sample`.
proof fn reordering_keeps_a_picking(
  restored: Sample,
  sample: Sample,
  left: Sample,
  ordered: Sample,
  limits: [DefectLimit],
  defects: Table,
) {
  require is_reordering(ordered, sample) and is_reordering(restored, left)
  require is_picking_of(left, ordered) and has_none_to_spare(1, left, ordered, limits, defects)
  require restored.piles.size == sample.piles.size
  require every at, pile in sample.piles { restored.piles[at].name == pile.name }

  claim is_picking_of(restored, sample)
  claim has_none_to_spare(1, restored, sample, limits, defects)
  claim if left == ordered { restored == sample }

  prove every at, pile in sample.piles {
    any moved, same in ordered.piles { same == pile and left.piles[moved] == restored.piles[at] }
  }

  prove every at, pile in sample.piles {
    every moved, same in ordered.piles {
      if same == pile and left.piles[moved] == restored.piles[at] {
        not can_spare(1, at, restored, sample, limits, defects)
      }
    }
  }
}

pub proof fn picking_ignores_order(
  one: Sample,
  other: Sample,
  limits: [DefectLimit],
  defects: Table,
) {
  require is_reordering(one, other)
  require pick(one, limits, defects) returns _ and pick(other, limits, defects) returns _

  claim is_reordering(pick(one, limits, defects), pick(other, limits, defects))

  // No two piles have the same name, so there's only one picking order.
  (a, b) = (in_picking_order(one, defects), in_picking_order(other, defects))
  prove a == b

  // Each answer is then a reordering of the same picking.
  left = pick_in_order(a, limits, defects)
  (from_one, from_other) = (pick(one, limits, defects), pick(other, limits, defects))
  prove is_reordering(from_one, left) and is_reordering(from_other, left)
  permutation_transitive(from_one.piles, left.piles, from_other.piles)
}
