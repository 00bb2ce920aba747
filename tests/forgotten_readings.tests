// Appraises lots whose readings leave something out, such as the pan.
import /coffee { Advice, appraise }
import /src/compiler { compile }
import /src/defects { FullDefects }
import /src/fixtures { a_b, mirador, plan_at, sample_of, weighed_sample_of }
import /src/quotes { quote }

const without_pan: List<(Int, Int)> = [(17, 182_000), (15, 121_000), (14, 30_500)]

test "a forgotten pan is refused" {
  (standard, sample) = (compile(mirador), sample_of(without_pan, [], moisture: 1120))
  expect quote(standard, sample, 500_000) fails :missing_screen(0)
  expect appraise(standard, sample, 500_000, 0) fails :missing_screen(0)
}

test "a reading of 0 will do for the pan" {
  quoted = quote(compile(mirador), sample_of(without_pan + [(0, 0)], [], moisture: 1120), 500_000)
  expect quoted.grade?.name == "Excelso" and quoted.payment == 11_250_000
}

test "a sample can be graded again after a plan empties its pan" {
  standard = compile(mirador)
  sample = sample_of(without_pan + [(0, 9_000)], [], moisture: 1120)
  appraisal = appraise(standard, sample, 500_000, 0)
  expect appraisal.quote.grade?.name == "Corriente" and appraisal.quote.payment == 10_000_000

  plan = plan_at(appraisal, 0)
  expect plan.sieve_out.any(out => out.screen == 0 and out.milligrams == 9_000)

  again = quote(standard, plan.remaining, 279_562)
  expect again == plan.quote and again.grade?.name == "Supremo" and again.payment == 6_709_488
}

test "any other reason to refuse a lot comes before a forgotten pan" {
  (standard, sample) = (compile(mirador), sample_of(without_pan, []))
  expect quote(standard, sample, -1) fails :bad_lot_weight
  expect appraise(standard, sample, 500_000, -1) fails :negative_sorting_cost

  misspelled = sample_of(without_pan, [("blak", 1, 150)])
  expect quote(standard, misspelled, 500_000) fails :unknown_defect("blak")

  // Only the second grade names screen 15.
  without_15 = sample_of([(17, 182_000), (14, 30_500)], [], moisture: 1120)
  expect quote(standard, without_15, 500_000) fails :missing_screen(15)
  expect appraise(standard, without_15, 500_000, 0) fails :missing_screen(15)
}

test "only the whole weight catches a forgotten screen that the standard doesn't name" {
  sieves = [(17, 280_000), (0, 10_000)]
  expect weighed_sample_of(350_000, sieves, []) fails bad
    and bad.message() == "the readings add up to 290.000 g, but the whole sample weighed 350.000 g"

  quoted = quote(compile(a_b), sample_of(sieves, []), 500_000)
  expect quoted.grade?.name == "A" and quoted.payment == 12_000_000
}

test "the whole weight doesn't catch a forgotten small pile" {
  without_black = [
    ("sour", 5, 750),
    ("stone", 1, 600),
    ("shell", 7, 630),
    ("broken", 32, 2_280),
    ("insect", 16, 2_400),
  ]
  sample = weighed_sample_of(350_000, without_pan + [(0, 9_000)], without_black, 1120)
  expect sample.milligrams() == 349_160

  appraisal = appraise(compile(mirador), sample, 500_000, 150_000)
  expect appraisal.quote.full_defects == FullDefects { numerator: 52, denominator: 3 }
  expect plan_at(appraisal, 1).quote.payment == 11_092_117
  expect appraisal.advice == Advice { upgrade: 1, gain: 942_117 }
}
