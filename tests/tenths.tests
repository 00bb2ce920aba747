// Appraises lots whose sieving has to be rounded to tenths of a gram.
import /coffee { Advice, Appraisal, appraise, appraise_with_dryer }
import /src/compiler { compile }
import /src/dryers { Drying }
import /src/fixtures { a_b, example_lot, mirador, picked_out, plan_at, sample_of, sieved_out }
import /src/quotes { quote }

fn dry_lot(sieves: [(Int, Int)], sorting_cost: Int = 150_000) -> Appraisal {
  appraise(compile(a_b), sample_of(sieves, []), 500_000, sorting_cost)
}

fn wet_lot(sieves: [(Int, Int)], moisture: Int = 1400, lot_grams: Int = 500_000) -> Appraisal {
  sample = sample_of(sieves, [], moisture)
  appraise_with_dryer(compile(a_b), sample, lot_grams, 150_000, 50_000, 3_000)
}

test "the example lot's losses, payments and advice follow from the rounded amounts" {
  appraisal = appraise(compile(mirador), example_lot(1120), 500_000, 150_000)
  expect appraisal.advice == Advice { upgrade: 1, gain: 915_500 }

  supremo = plan_at(appraisal, 0)
  expect sieved_out(supremo) == [0, 111_500, 30_500, 9_000]
  expect supremo.sample_milligrams_lost == 155_103 and supremo.lot_grams_lost == 221_576
  expect supremo.quote.payment == 6_682_176

  excelso = plan_at(appraisal, 1)
  expect sieved_out(excelso) == [0, 0, 0, 4_000] and excelso.remaining.sieves[3].milligrams == 5_000
  expect excelso.pick_out.map(out => out.count) == [6, 2, 1, 0, 0, 0]
  expect excelso.sample_milligrams_lost == 5_740 and excelso.lot_grams_lost == 8_200
  expect excelso.quote.payment == 11_065_500
}

// Returns the milligrams that A's plan takes from the pan, the lot's loss and its payment.
fn sieving_for_a(on_17: Int, in_pan: Int) -> (Int, Int, Int) {
  appraisal = dry_lot([(17, on_17), (0, in_pan)])
  expect appraisal.quote.payment == 10_000_000

  plan = plan_at(appraisal, 0)
  (plan.sieve_out[1].milligrams, plan.lot_grams_lost, plan.quote.payment)
}

// A whole number of tenths stays as it is, and one milligram more makes another tenth.
test sieving_for_a {
  306_000, 44_000 => (10_000, 14_286, 11_657_136)
  306_000, 44_001 => (10_100, 14_429, 11_653_704)
  315_000, 35_001 => (100, 143, 11_996_568)
}

test "sorting isn't advised if it would only pay without the rounding" {
  sieves = [(17, 306_000), (0, 44_001)]
  expect dry_lot(sieves, 1_653_704).advice is none
  expect dry_lot(sieves, 1_653_703).advice == Advice { upgrade: 0, gain: 1 }
}

test "it's the dried amount that's rounded" {
  appraisal = wet_lot([(17, 300_000), (0, 50_000)])
  expect appraisal.advice == Advice { upgrade: 0, gain: 934_308 }

  plan = plan_at(appraisal, 0)
  expect plan.drying is some(Drying { moisture: 1200, lot_grams_lost: 11_364, cost: 84_092, .. })
  expect sieved_out(plan) == [0, 16_300]
  expect plan.sample_milligrams_lost == 24_255 and plan.lot_grams_lost == 34_650
  expect plan.quote.payment == 11_168_400
}

test "beans that are large enough aren't sieved, though their dried weights aren't tenths" {
  appraisal = wet_lot([(17, 340_000), (0, 10_000)])
  expect appraisal.advice == Advice { upgrade: 0, gain: 1_643_172 }

  plan = plan_at(appraisal, 0)
  expect sieved_out(plan) == [0, 0] and not plan.takes_beans_out
}

// Exactly 90% of these are too large to pass through screen 17.
const just_large_enough: List<(Int, Int)> = [(18, 200_000), (17, 115_000), (0, 35_000)]

test "a wet lot whose beans are just large enough is only dried" {
  expect dry_lot(just_large_enough).quote.grade?.name == "A"

  appraisal = wet_lot(just_large_enough, 1290, 50_000)
  expect appraisal.advice == Advice { upgrade: 0, gain: 136_176 }

  plan = plan_at(appraisal, 0)
  expect plan.drying is some(Drying { moisture: 1200, lot_grams_lost: 512, cost: 51_536, .. })
  expect plan.sample_milligrams_lost == 3_580 and plan.lot_grams_lost == 512
  expect plan.remaining == sample_of([(18, 197_955), (17, 113_823), (0, 34_642)], [], 1200)

  again = quote(compile(a_b), plan.remaining, 49_488)
  expect again == plan.quote and again.grade?.name == "A" and again.payment == 1_187_712
}

test "beans that are just large enough aren't sieved at any moisture" {
  for moisture in 1210..=2000 {
    plan = plan_at(wet_lot(just_large_enough, moisture), 0)
    expect sieved_out(plan) == [0, 0, 0] and not plan.takes_beans_out
  }
}

test "a wet lot whose beans are a little too small is sieved" {
  appraisal = wet_lot([(18, 200_000), (17, 115_000), (0, 35_100)], 1290)
  expect appraisal.advice == Advice { upgrade: 0, gain: 1_658_490 }

  plan = plan_at(appraisal, 0)
  expect sieved_out(plan) == [0, 0, 100] and plan.quote.payment == 11_873_832
  expect plan.sample_milligrams_lost == 3_681 and plan.lot_grams_lost == 5_257
}

// Returns the milligrams that A's plan takes from each of these.
fn taken_from(on_17: Int, on_14: Int, in_pan: Int) -> List<Int> {
  plan = plan_at(dry_lot([(17, on_17), (14, on_14), (0, in_pan)]), 0)
  expect plan.quote.grade?.name == "A"
  sieved_out(plan)
}

test "a screen that has to be emptied gives just what it holds" {
  expect taken_from(306_000, 40_050, 8_938) == [0, 6_100, 8_938]
  expect taken_from(306_000, 34_000, 8_938) == [0, 0, 8_938]
}

test "rounding stops at what a screen holds, and takes nothing from the one above" {
  expect taken_from(306_000, 33_962, 8_938) == [0, 0, 8_900]
  expect taken_from(306_000, 33_963, 8_938) == [0, 0, 8_938]
}

test "rounding leaves some beans, even of a sample that's under a tenth of a gram" {
  expect taken_from(9, 2, 1) == [0, 2, 1]
}

test "rounding can make picking necessary" {
  standard = compile("""
    defect black counts 1
    grade A pays 24000 per kg
      at least 90% on screen 17
      at most 8 defects per 341 g
    """)

  // The least sieving would leave 341 g, which is just enough for these 8 defects.
  sample = sample_of([(17, 306_000), (0, 44_001)], [("black", 8, 1_000)])
  plan = plan_at(appraise(standard, sample, 500_000, 0), 0)
  expect sieved_out(plan) == [0, 10_100] and plan.pick_out[0].count == 1
  expect plan.quote.grade?.name == "A"
}
