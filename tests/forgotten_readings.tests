// Appraises lots whose readings leave something out, such as the pan.
import /coffee { appraise }
import /src/compiler { compile }
import /src/fixtures { mirador, plan_at, sample_of }
import /src/quotes { quote }

const without_pan: List<(Int, Int)> = [(17, 182_000), (15, 121_000), (14, 30_500)]

test "a forgotten pan is refused" {
  (standard, sample) = (compile(mirador), sample_of(without_pan, [], moisture: 1120))
  expect quote(standard, sample, 500_000) fails :missing_screen(0)
  expect appraise(standard, sample, 500_000, 0) fails :missing_screen(0)
}

test "a reading of 0 will do for the pan" {
  quoted = quote(compile(mirador), sample_of(without_pan + [(0, 0)], [], moisture: 1120), 500_000)
  expect quoted.grade?.name == "Excelso" and quoted.payment == 11_250_000
}

test "a sample can be graded again after a plan empties its pan" {
  standard = compile(mirador)
  sample = sample_of(without_pan + [(0, 9_000)], [], moisture: 1120)
  appraisal = appraise(standard, sample, 500_000, 0)
  expect appraisal.quote.grade?.name == "Corriente" and appraisal.quote.payment == 10_000_000

  plan = plan_at(appraisal, 0)
  expect plan.sieve_out.any(out => out.screen == 0 and out.milligrams == 9_000)

  again = quote(standard, plan.remaining, 279_562)
  expect again == plan.quote and again.grade?.name == "Supremo" and again.payment == 6_709_488
}

test "any other reason to refuse a lot comes before a forgotten pan" {
  (standard, sample) = (compile(mirador), sample_of(without_pan, []))
  expect quote(standard, sample, -1) fails :bad_lot_weight
  expect appraise(standard, sample, 500_000, -1) fails :negative_sorting_cost

  misspelled = sample_of(without_pan, [("blak", 1, 150)])
  expect quote(standard, misspelled, 500_000) fails :unknown_defect("blak")

  // Only the second grade names screen 15.
  without_15 = sample_of([(17, 182_000), (14, 30_500)], [], moisture: 1120)
  expect quote(standard, without_15, 500_000) fails :missing_screen(15)
  expect appraise(standard, without_15, 500_000, 0) fails :missing_screen(15)
}
