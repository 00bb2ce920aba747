import ./src/compiler { compile }
import ./src/fixtures { mirador, plan_at, sample_of, three_grades }

// This is 100 kg of Corriente, worth 1,800,000 pesos. Its sample has 10 black beans in 100 g.
fn corriente(large_milligrams: Int, sorting_cost: Int = 0, moisture: Int = 1100) -> Appraisal {
  sieves = [(17, large_milligrams), (14, 98_500 - large_milligrams), (0, 0)]
  appraise(
    three_grades(),
    sample_of(sieves, [("black", 10, 1_500)], moisture),
    100_000,
    sorting_cost,
  )
}

test "each better grade gets a plan, and the one that pays most is advised" {
  appraisal = corriente(95_000)
  expect appraisal.quote.payment == 1_800_000
  expect appraisal.upgrades.map(upgrade => upgrade.target.name) == ["Supremo", "Excelso"]

  // Without 9 black beans, there are 98.65 kg at 22,000.
  expect appraisal.advice == Advice { upgrade: 0, gain: 370_300 }
}

test "a lower grade is advised if the best would lose too much weight, or can't be reached" {
  // Without 7 black beans, there are 98.95 kg at 20,000.
  expect corriente(60_000).advice == Advice { upgrade: 1, gain: 179_000 }
  expect corriente(95_000, moisture: 1250).advice == Advice { upgrade: 1, gain: 179_000 }
}

test "sorting isn't advised unless it earns more than it costs" {
  expect corriente(95_000, 370_299).advice == Advice { upgrade: 0, gain: 1 }
  expect corriente(95_000, each(370_300, Int.max_value())).advice is none
  expect corriente(95_000, -1) fails :negative_sorting_cost
}

test "a better price for less coffee is advised only if it comes to more" {
  standard =
    compile("grade A pays 2000 per kg\nat least 100% on screen 17\ngrade B pays 1000 per kg")
  expect appraise(standard, sample_of([(17, 499), (0, 501)], []), 1_000, 0).advice is none
  expect appraise(standard, sample_of([(17, 500), (0, 500)], []), 1_000, 0).advice is none
  expect appraise(standard, sample_of([(17, 501), (0, 499)], []), 1_000, 0).advice?.gain == 2
}

test "of two plans that pay the same, the better grade's is advised" {
  limit = "\nat least 100% on screen 17\n"
  standard = compile("grade A pays 1000 per kg{limit}grade B pays 1000 per kg{limit}")
  expect appraise(standard, sample_of([(17, 1), (0, 1)], []), 1_000, 0).advice?.upgrade == 0
}

test "a lot of the best grade has nothing to gain" {
  appraisal = appraise(three_grades(), sample_of([(17, 100_000), (0, 0)], []), 100_000, 0)
  expect appraisal.upgrades.is_empty() and appraisal.advice is none
}

test "a lot with no grade has a plan for every grade" {
  sample = sample_of([(17, 92_500), (0, 0)], [("black", 50, 7_500)])
  appraisal = appraise(three_grades(), sample, 1_000, 0)
  expect appraisal.upgrades.size == 3 and appraisal.advice == Advice { upgrade: 0, gain: 20_372 }
}

test "a lot that's sorted down to less than a gram can still be graded again" {
  appraisal = appraise(three_grades(), sample_of([(17, 500), (0, 500)], []), 1, 0)
  plan = plan_at(appraisal, 0)
  expect quote(three_grades(), plan.remaining, 0) == plan.quote and appraisal.advice is none
}

const without_pan: List<(Int, Int)> = [(17, 182_000), (15, 121_000), (14, 30_500)]

test "a forgotten pan is refused" {
  (standard, sample) = (compile(mirador), sample_of(without_pan, [], moisture: 1120))
  expect quote(standard, sample, 500_000) fails :missing_screen(0)
  expect appraise(standard, sample, 500_000, 0) fails :missing_screen(0)
}

test "a reading of 0 will do for the pan" {
  quoted = quote(compile(mirador), sample_of(without_pan + [(0, 0)], [], moisture: 1120), 500_000)
  expect quoted.grade?.name == "Excelso" and quoted.payment == 11_250_000
}

test "a sample can be graded again after a plan empties its pan" {
  standard = compile(mirador)
  sample = sample_of(without_pan + [(0, 9_000)], [], moisture: 1120)
  appraisal = appraise(standard, sample, 500_000, 0)
  expect appraisal.quote.grade?.name == "Corriente" and appraisal.quote.payment == 10_000_000

  plan = plan_at(appraisal, 0)
  expect plan.sieve_out.any(out => out.screen == 0 and out.milligrams == 9_000)

  again = quote(standard, plan.remaining, 279_562)
  expect again == plan.quote and again.grade?.name == "Supremo" and again.payment == 6_709_488
}

test "any other reason to refuse a lot comes before a forgotten pan" {
  (standard, sample) = (compile(mirador), sample_of(without_pan, []))
  expect quote(standard, sample, -1) fails :bad_lot_weight
  expect appraise(standard, sample, 500_000, -1) fails :negative_sorting_cost

  misspelled = sample_of(without_pan, [("blak", 1, 150)])
  expect quote(standard, misspelled, 500_000) fails :unknown_defect("blak")

  // Only the second grade names screen 15.
  without_15 = sample_of([(17, 182_000), (14, 30_500)], [], moisture: 1120)
  expect quote(standard, without_15, 500_000) fails :missing_screen(15)
  expect appraise(standard, without_15, 500_000, 0) fails :missing_screen(15)
}

// This is the worst case that a search found. README.md gives its figures.
test "a plan can lose 2 g more than the lightest, and so miss a gain" {
  standard = compile("""
    defect stone counts 5 in primary
    defect black counts 1/2 in primary
    defect broken counts 1/30
    defect insect counts 1/10
    grade A pays 24000 per kg
      at most 6 defects per 350 g
      at most 8 primary defects per 350 g
      at most 6 stone defects per 350 g
    grade B pays 23600 per kg
    """)
  sound = [(17, 339_396)]
  broken = ("broken", 38, 4_180)
  insect = ("insect", 4, 652)
  sample = sample_of(sound, [("stone", 3, 3_864), ("black", 12, 1_920), broken, insect])
  appraisal = appraise(standard, sample, 500_000, 0)
  plan = plan_at(appraisal, 0)
  expect plan.sample_milligrams_lost <= 6_468

  // Taking 3 stones and 4 black beans loses only 4.504 g, which leaves 493.565 kg.
  lightest = sample_of(sound, [("black", 8, 1_280), broken, insect])
  expect quote(standard, lightest, 493_565).payment == appraisal.quote.payment + 45_560
}
