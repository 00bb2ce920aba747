import ./fixtures { sample_of, three_grades }

test "a lot is paid its grade's price" {
  sample = sample_of([(17, 99_490), (0, 0)], [("black", 2, 300), ("broken", 3, 210)])
  expect quote(three_grades(), sample, 125_500) == Quote {
    grade: Offer { rank: 1, name: "Excelso", price: 20_000 },
    full_defects: FullDefects { numerator: 13, denominator: 5 },
    lot_grams: 125_500,
    payment: 2_510_000,
  }
}

test "a lot with no grade is paid nothing" {
  quoted = quote(three_grades(), sample_of([(17, 90_000), (0, 0)], [("black", 50, 7_500)]), 125_000)
  expect quoted.grade is none and quoted.payment == 0
}

test "a lot that can't be graded is refused" {
  standard = three_grades()
  expect quote(standard, sample_of([(17, 9)], []), each(-1, 1_000_000_001)) fails :bad_lot_weight
  expect quote(standard, sample_of([(16, 9)], []), 5) fails :missing_screen(17)
}
