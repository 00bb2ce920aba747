// Which grades get a plan, and which plan is advised.
import ./src/compiler { compile }
import ./src/fixtures { plan_at, sample_of, three_grades }

// This is 100 kg of Corriente, worth 1,800,000 pesos. Its sample has 10 black beans in 100 g.
fn corriente(large_milligrams: Int, sorting_cost: Int = 0, moisture: Int = 1100) -> Appraisal {
  sieves = [(17, large_milligrams), (14, 98_500 - large_milligrams), (0, 0)]
  appraise(
    three_grades(),
    sample_of(sieves, [("black", 10, 1_500)], moisture),
    100_000,
    sorting_cost,
  )
}

test "each better grade gets a plan, and the one that pays most is advised" {
  appraisal = corriente(95_000)
  expect appraisal.quote.payment == 1_800_000
  expect appraisal.upgrades.map(upgrade => upgrade.target.name) == ["Supremo", "Excelso"]

  // Without 9 black beans, there are 98.65 kg at 22,000.
  expect appraisal.advice == Advice { upgrade: 0, gain: 370_300 }
}

test "a lower grade is advised if the best would lose too much weight, or can't be reached" {
  // Without 7 black beans, there are 98.95 kg at 20,000.
  expect corriente(60_000).advice == Advice { upgrade: 1, gain: 179_000 }
  expect corriente(95_000, moisture: 1250).advice == Advice { upgrade: 1, gain: 179_000 }
}

test "sorting isn't advised unless it earns more than it costs" {
  expect corriente(95_000, 370_299).advice == Advice { upgrade: 0, gain: 1 }
  expect corriente(95_000, each(370_300, Int.max_value())).advice is none
  expect corriente(95_000, -1) fails :negative_sorting_cost
}

test "a better price for less coffee is advised only if it comes to more" {
  standard =
    compile("grade A pays 2000 per kg\nat least 100% on screen 17\ngrade B pays 1000 per kg")
  expect appraise(standard, sample_of([(17, 499), (0, 501)], []), 1_000, 0).advice is none
  expect appraise(standard, sample_of([(17, 500), (0, 500)], []), 1_000, 0).advice is none
  expect appraise(standard, sample_of([(17, 501), (0, 499)], []), 1_000, 0).advice?.gain == 2
}

test "of two plans that pay the same, the better grade's is advised" {
  limit = "\nat least 100% on screen 17\n"
  standard = compile("grade A pays 1000 per kg{limit}grade B pays 1000 per kg{limit}")
  expect appraise(standard, sample_of([(17, 1), (0, 1)], []), 1_000, 0).advice?.upgrade == 0
}

test "a lot of the best grade has nothing to gain" {
  appraisal = appraise(three_grades(), sample_of([(17, 100_000), (0, 0)], []), 100_000, 0)
  expect appraisal.upgrades.is_empty() and appraisal.advice is none
}

test "a lot with no grade has a plan for every grade" {
  sample = sample_of([(17, 92_500), (0, 0)], [("black", 50, 7_500)])
  appraisal = appraise(three_grades(), sample, 1_000, 0)
  expect appraisal.upgrades.size == 3 and appraisal.advice == Advice { upgrade: 0, gain: 20_372 }
}

test "a lot that's sorted down to less than a gram can still be graded again" {
  appraisal = appraise(three_grades(), sample_of([(17, 500), (0, 500)], []), 1, 0)
  plan = plan_at(appraisal, 0)
  expect quote(three_grades(), plan.remaining, 0) == plan.quote and appraisal.advice is none
}
