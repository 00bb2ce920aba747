import ./fixtures { sample_of }

fn one_in(denominator: Denominator) -> Fraction { Fraction { numerator: 1, denominator } }

fn example_table() -> Table {
  var defects = Table()
  expect defects.add("black", Kind { worth: one_in(1) })
  expect defects.add("shell", Kind { worth: one_in(3), group: "minor" })
  expect defects.add("broken", Kind { worth: one_in(5), group: "minor" })
  expect defects.add("insect", Kind { worth: one_in(10) })
  defects
}

fn counted(piles: [(Str, Int, Int)]) -> (Int, Int) {
  total = example_table().full_defects_in(sample_of([(17, 1)], piles))
  (total.numerator, total.denominator)
}

test "minor flaws add up with no rounding" {
  expect counted([]) == (0, 1)
  expect counted([("shell", 3, 300)]) == (1, 1)
  expect counted([("shell", 4, 400)]) == (4, 3)
  expect counted([("broken", 1, 70), ("insect", 1, 150)]) == (3, 10)
  expect counted([("black", 2, 300), ("shell", 2, 200), ("broken", 4, 280)]) == (52, 15)
}

test "a scope counts one kind, one group or everything" {
  defects = example_table()
  sample = sample_of([(17, 1)], [("black", 1, 150), ("shell", 1, 100), ("broken", 1, 70)])
  expect defects.parts_per_defect == 30
  expect defects.parts_in(sample, :named("shell")) == 10
  expect defects.parts_in(sample, :named("minor")) == 16
  expect defects.parts_in(sample, :all_kinds) == 46
}

test "fractions share the least common denominator, which may be a million" {
  var defects = Table()
  for denominator in [64, 15_625, 1_000_000, 8_000] {
    expect defects.add("{denominator}", Kind { worth: one_in(denominator) })
  }

  expect defects.parts_per_defect == 1_000_000
}

test "a fraction that couldn't be counted exactly is refused" {
  var defects = example_table()
  expect not defects.add("odd", Kind { worth: one_in(99_991) })
  expect defects.parts_per_defect == 30 and not defects.kinds.has("odd")
}
