// Appraises lots whose sieving has to be rounded to tenths of a gram.
import /coffee { Advice, Appraisal, appraise }
import /src/compiler { compile }
import /src/fixtures { a_b, example_lot, mirador, picked_out, plan_at, sample_of, sieved_out }

fn dry_lot(sieves: [(Int, Int)], sorting_cost: Int = 150_000) -> Appraisal {
  appraise(compile(a_b), sample_of(sieves, []), 500_000, sorting_cost)
}

test "the example lot's losses, payments and advice follow from the rounded amounts" {
  appraisal = appraise(compile(mirador), example_lot(1120), 500_000, 150_000)
  expect appraisal.advice == Advice { upgrade: 1, gain: 915_500 }

  supremo = plan_at(appraisal, 0)
  expect sieved_out(supremo) == [0, 111_500, 30_500, 9_000]
  expect supremo.sample_milligrams_lost == 155_103 and supremo.lot_grams_lost == 221_576
  expect supremo.quote.payment == 6_682_176

  excelso = plan_at(appraisal, 1)
  expect sieved_out(excelso) == [0, 0, 0, 4_000] and excelso.remaining.sieves[3].milligrams == 5_000
  expect picked_out(excelso) == [6, 2, 1, 0, 0, 0]
  expect excelso.sample_milligrams_lost == 5_740 and excelso.lot_grams_lost == 8_200
  expect excelso.quote.payment == 11_065_500
}

// Returns the milligrams that A's plan takes from the pan, the lot's loss and its payment.
fn sieving_for_a(on_17: Int, in_pan: Int) -> (Int, Int, Int) {
  appraisal = dry_lot([(17, on_17), (0, in_pan)])
  expect appraisal.quote.payment == 10_000_000

  plan = plan_at(appraisal, 0)
  (plan.sieve_out[1].milligrams, plan.lot_grams_lost, plan.quote.payment)
}

// A whole number of tenths stays as it is, and one milligram more makes another tenth.
test sieving_for_a {
  306_000, 44_000 => (10_000, 14_286, 11_657_136)
  306_000, 44_001 => (10_100, 14_429, 11_653_704)
  315_000, 35_001 => (100, 143, 11_996_568)
}

test "sorting isn't advised if it would only pay without the rounding" {
  sieves = [(17, 306_000), (0, 44_001)]
  expect dry_lot(sieves, 1_653_704).advice is none
  expect dry_lot(sieves, 1_653_703).advice == Advice { upgrade: 0, gain: 1 }
}

// Returns the milligrams that A's plan takes from each of these.
fn taken_from(on_17: Int, on_14: Int, in_pan: Int) -> List<Int> {
  plan = plan_at(dry_lot([(17, on_17), (14, on_14), (0, in_pan)]), 0)
  expect plan.quote.grade?.name == "A"
  sieved_out(plan)
}

test "a screen that has to be emptied gives just what it holds" {
  expect taken_from(306_000, 40_050, 8_938) == [0, 6_100, 8_938]
  expect taken_from(306_000, 34_000, 8_938) == [0, 0, 8_938]
}

test "rounding stops at what a screen holds, and takes nothing from the one above" {
  expect taken_from(306_000, 33_962, 8_938) == [0, 0, 8_900]
  expect taken_from(306_000, 33_963, 8_938) == [0, 0, 8_938]
}

test "rounding leaves some beans, even of a sample that's under a tenth of a gram" {
  expect taken_from(9, 2, 1) == [0, 2, 1]
}

test "rounding can make picking necessary" {
  standard = compile("""
    defect black counts 1
    grade A pays 24000 per kg
      at least 90% on screen 17
      at most 8 defects per 341 g
    """)

  // The least sieving would leave 341 g, which is just enough for these 8 defects.
  sample = sample_of([(17, 306_000), (0, 44_001)], [("black", 8, 1_000)])
  plan = plan_at(appraise(standard, sample, 500_000, 0), 0)
  expect sieved_out(plan) == [0, 10_100] and plan.pick_out[0].count == 1
  expect plan.quote.grade?.name == "A"
}
