import ./defects { Kind }
import ./fixtures { sample_of }

fn whole(numerator: Int) -> Fraction { Fraction { numerator, denominator: 1 } }

// The first grade has one limit of each sort, and the second only allows 20 defects.
fn two_grades() -> Standard {
  var defects = Table()
  expect defects.add("black", Kind { worth: whole(1) })
  expect defects.add("shell", Kind { worth: Fraction { numerator: 1, denominator: 3 } })

  fine = Grade {
    name: "Fine",
    price: 200,
    moisture: MoistureRange { driest: 1000, wettest: 1200 },
    size_limits: [SizeLimit { screen: 17, least_held: 9500 }],
    defect_limits: [DefectLimit { scope: :all_kinds, most: whole(2), per_grams: 100 }],
  }

  common = Grade {
    name: "Common",
    price: 100,
    defect_limits: [DefectLimit { scope: :all_kinds, most: whole(20), per_grams: 100 }],
  }

  Standard(defects, [fine, common])
}

fn rank(sieves: [(Int, Int)], piles: [(Str, Int, Int)], moisture: Int = 1100) -> Size? {
  two_grades().rank_of(sample_of(sieves, piles, moisture))
}

test "both ends of the moisture range are allowed" {
  expect rank([(17, 100_000)], [], each(1000, 1200)) == 0
  expect rank([(17, 100_000)], [], each(999, 1201)) == 1
}

test "a milligram too many small beans costs the grade" {
  expect rank([(18, 5_000), (17, 90_000), (16, 5_000)], []) == 0
  expect rank([(18, 5_000), (17, 90_000), (16, 5_001)], []) == 1
}

test "a third of a defect too many costs the grade" {
  expect rank([(17, 99_500)], [("black", 1, 100), ("shell", 3, 400)]) == 0
  expect rank([(17, 99_500)], [("black", 1, 100), ("shell", 4, 400)]) == 1
}

test "the defects that are allowed go by the sample's weight" {
  expect rank([(17, 99_699)], [("black", 2, 300)]) == 1
  expect rank([(17, 199_400)], [("black", 4, 600)]) == 0
}

test "a sample may have no grade" { expect rank([(17, 97_000)], [("black", 21, 3_000)]) is none }

test "a sample has to have the standard's screens, and only its defects" {
  standard = two_grades()
  expect standard.find_mismatch(sample_of([(17, 0), (15, 9), (0, 0)], [("black", 1, 9)])) is none
  expect standard.find_mismatch(sample_of([(18, 9), (16, 9)], [])) == :missing_screen(17)
  expect standard.find_mismatch(sample_of([(17, 9)], [("blak", 1, 9)])) == :unknown_defect("blak")
}

fn message_for(refusal: Refusal) -> Text { refusal.message() }

test message_for {
  :bad_lot_weight         => "the lot has to weigh from 0 to 1,000 tonnes"
  :negative_sorting_cost  => "the cost of sorting is negative"
  :unknown_defect("blak") => "the standard has no defect named 'blak'"
  :missing_screen(15)     => "the standard needs a reading for screen 15"
  :missing_screen(0)      => "the standard needs a reading for the pan"
  :bad_drying_charge      => "a charge for drying has to be from 0 to 1,000,000,000 pesos"
}
