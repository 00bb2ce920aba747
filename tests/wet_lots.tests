// Appraises wet lots at a station that has a dryer.
import /coffee { Advice, Appraisal, appraise, appraise_with_dryer }
import /src/compiler { compile }
import /src/drying { Drying }
import /src/fixtures { a_b, example_lot, mirador, picked_out, plan_at, sample_of, sieved_out }
import /src/quotes { quote }
import /src/samples { Sample }

const a_b_c = """
  defect black counts 1
  grade A pays 24000 per kg
    moisture 10% to 12%
    at least 90% on screen 17
    at most 8 defects per 350 g
  grade B pays 22000 per kg
    moisture 10% to 13%
    at most 20 defects per 350 g
  grade C pays 18000 per kg
  """

fn clean_lot(moisture: Int) -> Sample { sample_of([(17, 340_000), (0, 10_000)], [], moisture) }

fn with_dryer(
  sample: Sample,
  source: [u8] = a_b_c,
  sorting_cost: Int = 150_000,
  fee: Int = 50_000,
  price: Int = 3_000,
  lot_grams: Int = 500_000,
) -> Appraisal {
  appraise_with_dryer(compile(source), sample, lot_grams, sorting_cost, fee, price)
}

test "the example lot at 12.6% is dried and sorted for Excelso" {
  appraisal = with_dryer(example_lot(1260), mirador)
  expect appraisal.quote.grade?.name == "Corriente" and appraisal.quote.payment == 10_000_000
  expect appraisal.advice == Advice { upgrade: 1, gain: 782_167 }

  plan = plan_at(appraisal, 1)
  expect plan.drying is some(Drying { moisture: 1200, lot_grams_lost: 3_410, cost: 60_230, .. })
  expect sieved_out(plan) == [0, 0, 0, 3_900]
  expect picked_out(plan) == [6, 2, 1, 0, 0, 0]
  expect plan.sample_milligrams_lost == 8_018 and plan.lot_grams_lost == 11_449

  again = quote(compile(mirador), plan.remaining, 488_551)
  expect plan.remaining.moisture == 1200 and again == plan.quote
  expect again.grade?.name == "Excelso" and again.payment == 10_992_397
}

test "without a dryer, a wet lot has no plans" {
  appraisal = appraise(compile(mirador), example_lot(1260), 500_000, 150_000)
  expect appraisal.upgrades.map(upgrade => upgrade.outcome) == [:too_wet, :too_wet]
  expect appraisal.advice is none
}

test "a dryer changes nothing for a lot that isn't too wet" {
  sample = example_lot(each(1120, 1200))
  expect with_dryer(sample, mirador) == appraise(compile(mirador), sample, 500_000, 150_000)
}

test "a plan that only dries doesn't bear the cost of sorting" {
  appraisal = with_dryer(clean_lot(1400), sorting_cost: each(150_000, Int.max_value()))
  expect appraisal.quote.payment == 9_000_000
  expect appraisal.advice == Advice { upgrade: 0, gain: 2_643_172 }

  (a, b) = (plan_at(appraisal, 0), plan_at(appraisal, 1))
  expect a.drying == Drying {
    moisture: 1200,
    sample_milligrams_lost: 7_955,
    lot_grams_lost: 11_364,
    cost: 84_092,
  }

  expect b.drying
    == Drying { moisture: 1300, sample_milligrams_lost: 4_023, lot_grams_lost: 5_748, cost: 67_244 }
  expect (a.sample_milligrams_lost, a.lot_grams_lost, a.quote.payment)
    == (7_955, 11_364, 11_727_264)
  expect (b.sample_milligrams_lost, b.lot_grams_lost, b.quote.payment) == (4_023, 5_748, 10_873_544)
  expect not a.takes_beans_out and not b.takes_beans_out
}

// This has just as many defects as A allows, until it's dried.
fn at_the_limit() -> Sample {
  sample_of([(17, 338_800), (0, 10_000)], [("black", 8, 1_200)], 1400)
}

test "drying can make picking necessary" {
  appraisal = with_dryer(at_the_limit())
  expect appraisal.advice == Advice { upgrade: 0, gain: 2_488_108 }

  plan = plan_at(appraisal, 0)
  expect plan.drying == Drying {
    moisture: 1200,
    sample_milligrams_lost: 7_956,
    lot_grams_lost: 11_364,
    cost: 84_092,
  }

  expect plan.takes_beans_out and plan.pick_out[0].count == 1
  expect plan.sample_milligrams_lost == 8_103 and plan.lot_grams_lost == 11_575
  expect plan.quote.payment == 11_722_200
}

test "the greatest gain is advised, even if another plan has a higher payment" {
  appraisal = with_dryer(at_the_limit(), sorting_cost: each(1_500_000, Int.max_value()))
  expect appraisal.upgrades == with_dryer(at_the_limit()).upgrades
  expect appraisal.advice == Advice { upgrade: 1, gain: 1_806_300 }
}

test "of two plans with the same gain, the better grade's is advised" {
  expect with_dryer(at_the_limit(), sorting_cost: 831_808).advice
    == Advice { upgrade: 0, gain: 1_806_300 }
  expect with_dryer(at_the_limit(), sorting_cost: 831_809).advice?.upgrade == 1
}

test "drying isn't advised unless it earns more than it costs" {
  appraisal = with_dryer(clean_lot(1300), fee: 863_632, price: 0)
  plan = plan_at(appraisal, 0)
  expect appraisal.quote.payment == 11_000_000 and appraisal.advice is none
  expect plan.drying?.lot_grams_lost == 5_682 and plan.quote.payment == 11_863_632
  expect with_dryer(clean_lot(1300), fee: 863_631, price: 0).advice
    == Advice { upgrade: 0, gain: 1 }
}

test "the cost of drying is rounded up to a peso" {
  expect plan_at(with_dryer(clean_lot(1300), fee: 0, price: 1), 0).drying?.cost == 6
}

test "it's the dried amount that's rounded" {
  appraisal = with_dryer(sample_of([(17, 300_000), (0, 50_000)], [], 1400), a_b)
  expect appraisal.advice == Advice { upgrade: 0, gain: 934_308 }

  plan = plan_at(appraisal, 0)
  expect plan.drying is some(Drying { moisture: 1200, lot_grams_lost: 11_364, cost: 84_092, .. })
  expect sieved_out(plan) == [0, 16_300]
  expect plan.sample_milligrams_lost == 24_255 and plan.lot_grams_lost == 34_650
  expect plan.quote.payment == 11_168_400
}

test "beans that are large enough aren't sieved, though their dried weights aren't tenths" {
  appraisal = with_dryer(clean_lot(1400), a_b)
  expect appraisal.advice == Advice { upgrade: 0, gain: 1_643_172 }

  plan = plan_at(appraisal, 0)
  expect sieved_out(plan) == [0, 0] and not plan.takes_beans_out
}

// Exactly 90% of these are too large to pass through screen 17.
const just_large_enough: List<(Int, Int)> = [(18, 200_000), (17, 115_000), (0, 35_000)]

test "a wet lot whose beans are just large enough is only dried" {
  dry = sample_of(just_large_enough, [])
  expect appraise(compile(a_b), dry, 500_000, 150_000).quote.grade?.name == "A"

  appraisal = with_dryer(sample_of(just_large_enough, [], 1290), a_b, lot_grams: 50_000)
  expect appraisal.advice == Advice { upgrade: 0, gain: 136_176 }

  plan = plan_at(appraisal, 0)
  expect plan.drying is some(Drying { moisture: 1200, lot_grams_lost: 512, cost: 51_536, .. })
  expect plan.sample_milligrams_lost == 3_580 and plan.lot_grams_lost == 512
  expect plan.remaining == sample_of([(18, 197_955), (17, 113_823), (0, 34_642)], [], 1200)

  again = quote(compile(a_b), plan.remaining, 49_488)
  expect again == plan.quote and again.grade?.name == "A" and again.payment == 1_187_712
}

test "beans that are just large enough aren't sieved at any moisture" {
  for moisture in 1210..=2000 {
    plan = plan_at(with_dryer(sample_of(just_large_enough, [], moisture), a_b), 0)
    expect sieved_out(plan) == [0, 0, 0] and not plan.takes_beans_out
  }
}

test "a wet lot whose beans are a little too small is sieved" {
  appraisal = with_dryer(sample_of([(18, 200_000), (17, 115_000), (0, 35_100)], [], 1290), a_b)
  expect appraisal.advice == Advice { upgrade: 0, gain: 1_658_490 }

  plan = plan_at(appraisal, 0)
  expect sieved_out(plan) == [0, 0, 100] and plan.quote.payment == 11_873_832
  expect plan.sample_milligrams_lost == 3_681 and plan.lot_grams_lost == 5_257
}

// These would be large enough with less than a milligram more on screen 17.
const barely_too_small: List<(Int, Int)> = [(17, 315_000), (0, 35_001)]

test "a sample that's under a milligram short can pass once it's dried" {
  appraisal = with_dryer(sample_of(barely_too_small, [], 1290), a_b)
  expect appraisal.advice == Advice { upgrade: 0, gain: 1_811_922 }

  plan = plan_at(appraisal, 0)
  expect plan.drying?.moisture == 1200 and not plan.takes_beans_out
  expect plan.quote.payment == 11_877_264
}

test "at another moisture, that sample is still short once it's dried" {
  appraisal = with_dryer(sample_of(barely_too_small, [], 1300), a_b)
  expect appraisal.advice == Advice { upgrade: 0, gain: 1_643_154 }

  plan = plan_at(appraisal, 0)
  expect plan.drying?.moisture == 1200 and sieved_out(plan) == [0, 100]
  expect plan.quote.payment == 11_860_200
}

test "a plan that dries can overshoot its grade, for a lot that has none" {
  source = """
    defect stone counts 5
    grade A pays 24000 per kg
      moisture 10% to 13%
      at most 0 defects per 350 g
    grade B pays 22000 per kg
      moisture 10% to 12%
      at most 4 defects per 350 g
    """
  appraisal = with_dryer(sample_of([(17, 349_000)], [("stone", 1, 1_000)], 1400), source)
  expect appraisal.quote.grade is none
  expect appraisal.advice == Advice { upgrade: 0, gain: 11_610_916 }

  (a, b) = (plan_at(appraisal, 0), plan_at(appraisal, 1))
  expect picked_out(a) == [1] and picked_out(b) == [1]
  expect a.drying?.moisture == 1300 and a.quote.payment == 11_828_160
  expect b.drying?.moisture == 1200 and b.quote.payment == 11_693_760 and b.quote.grade?.name == "A"
}

test "drying doesn't make beans large enough" {
  appraisal = with_dryer(sample_of([(17, 0), (0, 350_000)], [], 1400))
  expect appraisal.upgrades[0].outcome is :beans_too_small
  expect appraisal.advice == Advice { upgrade: 1, gain: 1_806_300 }
}

test "nothing is wetted" {
  appraisal = with_dryer(clean_lot(900))
  expect appraisal.upgrades.map(upgrade => upgrade.outcome) == [:too_dry, :too_dry]
  expect appraisal.advice is none
}

test "a sample that can't be dried is still too wet" {
  specks = sample_of([(17, 340_000), (0, 10_000)], [("black", 5, 5)], 1400)
  appraisal = with_dryer(each(clean_lot(10_000), specks))
  expect appraisal.upgrades.map(upgrade => upgrade.outcome) == [:too_wet, :too_wet]
  expect appraisal.advice is none
}

test "a charge that's out of range is refused, straight after the cost of sorting" {
  bad = each(-1, 1_000_000_001)
  (fee, price) = each((bad, 0), (0, bad))
  sample = each(clean_lot(1400), clean_lot(1100), sample_of([(17, 340_000)], []))
  expect with_dryer(sample, fee: fee, price: price) fails :bad_drying_charge
  expect appraise_with_dryer(compile(a_b_c), sample, -1, 0, fee, price) fails :bad_drying_charge
  expect with_dryer(sample, a_b_c, -1, fee, price) fails :negative_sorting_cost
}

test "the largest charges are accepted, on the largest lot" {
  most = 1_000_000_000
  appraisal = appraise_with_dryer(compile(a_b_c), clean_lot(5600), most, 0, most, most)
  expect plan_at(appraisal, 0).drying?.cost == 500_001_000_000_000 and appraisal.advice is none
}
