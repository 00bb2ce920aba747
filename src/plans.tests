import ./compiler { compile }
import ./fixtures { sample_of, three_grades }

fn planned(standard: Standard, rank: Size, sample: Sample, lot_grams: LotGrams = 125_000) -> Plan {
  :planned(plan) = plan_for(standard, rank, sample, lot_grams) else panic("there should be a plan")
  plan
}

test "sieving can make picking necessary" {
  // The 2 defects are allowed in 100 g, but not in the 90.3 g that sieving leaves.
  sample = sample_of([(17, 81_000), (14, 16_700), (0, 2_000)], [("black", 2, 300)])
  plan = planned(three_grades(), 0, sample)

  expect plan.sieve_out.map(out => (out.screen, out.milligrams))
    == [(17, 0), (14, 7_700), (0, 2_000)]
  expect plan.pick_out == [PickedBeans { name: "black", count: 1, milligrams: 150 }]
  expect plan.sample_milligrams_lost == 9_850

  // 9.85% of the lot is 12,312.5 g.
  expect plan.lot_grams_lost == 12_313 and plan.quote.payment == 2_479_114
}

test "a grade that's out of reach comes with the reason" {
  standard = three_grades()
  expect plan_for(standard, 0, sample_of([(17, 9)], [], moisture: 999), 5) is :too_dry
  expect plan_for(standard, 0, sample_of([(17, 9)], [], moisture: 1201), 5) is :too_wet
  expect plan_for(standard, 0, sample_of([(17, 0), (16, 9)], []), 5) is :beans_too_small
}

test "the moisture is the reason that's given, if the beans are too small as well" {
  small = [(17, 0), (16, 9)]
  expect plan_for(three_grades(), 0, sample_of(small, [], moisture: 999), 5) is :too_dry
  expect plan_for(three_grades(), 0, sample_of(small, [], moisture: 1201), 5) is :too_wet
}

test "a plan that overshoots is paid for the grade that it reaches" {
  standard = compile("""
    defect stone counts 5
    grade A pays 3000 per kg
      at most 0 defects per 100 g
    grade B pays 2000 per kg
      at most 4 defects per 100 g
    """)
  plan = planned(standard, 1, sample_of([(17, 99_000)], [("stone", 1, 1_000)]), 100_000)
  expect plan.quote.grade?.name == "A" and plan.quote.payment == 297_000
}
