// Samples whose plans pick out much more than the lightest picking would.
import /coffee { appraise }
import /src/compiler { compile }
import /src/fixtures { picked_out, plan_at, sample_of }
import /src/quotes { quote }

// This is the worst case that's known. README.md gives its figures.
test "a plan can lose 2.4 g more than the lightest" {
  standard = compile("""
    defect stick counts 5
    defect rock counts 5
    defect stone counts 2
    defect sour counts 1
    grade A pays 24000 per kg
      at most 5 defects per 350 g
    grade B pays 20000 per kg
    """)
  sound = [(17, 333_960)]
  stones = ("stone", 2, 2_960)
  sample = sample_of(sound, [("stick", 2, 720), ("rock", 2, 11_240), stones, ("sour", 8, 1_120)])
  plan = plan_at(appraise(standard, sample, 500_000, 150_000), 0)
  expect picked_out(plan) == [2, 2, 2, 4]
  expect plan.sample_milligrams_lost == 15_480 and plan.quote.payment == 11_469_240

  lightest = sample_of(sound, [stones])
  expect standard.rank_of(lightest) == 0
  expect lightest.milligrams() == plan.remaining.milligrams() + 2_400
}

test "a plan can lose 2 g more than the lightest, and so miss a gain" {
  standard = compile("""
    defect stone counts 5 in primary
    defect black counts 1/2 in primary
    defect broken counts 1/30
    defect insect counts 1/10
    grade A pays 24000 per kg
      at most 6 defects per 350 g
      at most 8 primary defects per 350 g
      at most 6 stone defects per 350 g
    grade B pays 23600 per kg
    """)
  sound = [(17, 339_396)]
  broken = ("broken", 38, 4_180)
  insect = ("insect", 4, 652)
  sample = sample_of(sound, [("stone", 3, 3_864), ("black", 12, 1_920), broken, insect])
  appraisal = appraise(standard, sample, 500_000, 0)
  plan = plan_at(appraisal, 0)
  expect plan.sample_milligrams_lost <= 6_468

  // Taking 3 stones and 4 black beans loses only 4.504 g, which leaves 493.565 kg.
  lightest = sample_of(sound, [("black", 8, 1_280), broken, insect])
  expect quote(standard, lightest, 493_565).payment == appraisal.quote.payment + 45_560
}
