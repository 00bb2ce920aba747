import ./compiler { compile }
import ./fixtures { plan_in, sample_of, sieved_out, three_grades }

test "sieving can make picking necessary" {
  // The 2 defects are allowed in 100 g, but not in the 90.3 g that sieving leaves.
  sample = sample_of([(17, 81_000), (14, 16_700), (0, 2_000)], [("black", 2, 300)])
  plan = plan_in(plan_for(three_grades(), 0, sample, 125_000))

  expect plan.sieve_out.map(out => (out.screen, out.milligrams))
    == [(17, 0), (14, 7_700), (0, 2_000)]
  expect plan.pick_out == [PickedBeans { name: "black", count: 1, milligrams: 150 }]
  expect plan.sample_milligrams_lost == 9_850

  // 9.85% of the lot is 12,312.5 g.
  expect plan.lot_grams_lost == 12_313 and plan.quote.payment == 2_479_114
}

test "a grade that's out of reach comes with the reason" {
  standard = three_grades()
  expect plan_for(standard, 0, sample_of([(17, 9)], [], moisture: 999), 5) is :too_dry
  expect plan_for(standard, 0, sample_of([(17, 9)], [], moisture: 1201), 5) is :too_wet
  expect plan_for(standard, 0, sample_of([(17, 0), (16, 9)], []), 5) is :beans_too_small
}

test "the moisture is the reason that's given, if the beans are too small as well" {
  small = [(17, 0), (16, 9)]
  expect plan_for(three_grades(), 0, sample_of(small, [], moisture: 999), 5) is :too_dry
  expect plan_for(three_grades(), 0, sample_of(small, [], moisture: 1201), 5) is :too_wet
}

test "a plan that overshoots is paid for the grade that it reaches" {
  standard = compile("""
    defect stone counts 5
    grade A pays 3000 per kg
      at most 0 defects per 100 g
    grade B pays 2000 per kg
      at most 4 defects per 100 g
    """)
  plan = plan_in(plan_for(standard, 1, sample_of([(17, 99_000)], [("stone", 1, 1_000)]), 100_000))
  expect plan.quote.grade?.name == "A" and plan.quote.payment == 297_000
}

const dryer = Dryer { fee: 500, water_price: 30 }

fn for_supremo(sieves: [(Int, Int)], black: (Int, Int), moisture: Int) -> Outcome {
  sample = sample_of(sieves, [("black", black.0, black.1)], moisture)
  plan_for(three_grades(), 0, sample, 100_000, dryer)
}

test "a plan dries first, and gives what's to be sorted out in dried weights" {
  // Drying from 56% to 12% halves each weight.
  plan = plan_in(for_supremo([(17, 162_000), (14, 33_400), (0, 4_000)], (2, 600), 5600))
  expect plan.drying == Drying {
    moisture: 1200,
    sample_milligrams_lost: 100_000,
    lot_grams_lost: 50_000,
    cost: 2_000,
  }

  expect sieved_out(plan) == [0, 7_700, 2_000] and plan.takes_beans_out
  expect plan.pick_out == [PickedBeans { name: "black", count: 1, milligrams: 150 }]
  expect plan.sample_milligrams_lost == 109_850 and plan.lot_grams_lost == 54_925
  expect plan.remaining.moisture == 1200 and plan.quote.payment == 991_650
}

test "no beans are taken out if drying is enough" {
  plan = plan_in(for_supremo([(17, 180_000), (0, 20_000)], (2, 600), 5600))
  expect not plan.takes_beans_out and plan.lot_grams_lost == 50_000
  expect plan.remaining == sample_of([(17, 90_000), (0, 10_000)], [("black", 2, 300)], 1200)
}

test "a dryer changes nothing unless the coffee is too wet" {
  sample = sample_of([(17, 81_000), (0, 19_000)], [], moisture: each(999, 1000, 1200))
  expect plan_for(three_grades(), 0, sample, 5, dryer) == plan_for(three_grades(), 0, sample, 5)
}

test "drying doesn't round the last of the large beans away" {
  expect for_supremo([(17, 0), (0, 9_000)], (0, 0), 1201) is :beans_too_small
  expect for_supremo([(17, each(1, 2)), (0, 9_000)], (0, 0), 1201) is :planned(_)
}

test "a sample that can't be dried is too wet, even if its beans are too small as well" {
  expect for_supremo([(17, 0), (0, 9_000)], (5, 5), 1201) is :too_wet
}
