// Appraises the same readings in different orders.
import random { Rng }
import /coffee { Advice, Appraisal, appraise, appraise_with_dryer }
import /src/compiler { compile }
import /src/fixtures { mirador, plan_at, sample_of }

test "a sample gets one plan and one advice, in all 24 orders of its defects" {
  var unread: List<(Str, Int, Int)> = [
    ("insect", 26, 4_940),
    ("shell", 18, 1_080),
    ("sour", 2, 360),
    ("immature", 58, 6_960),
  ]
  defects = List.filled_by(4, _ => unread.remove(each(0..unread.size)))
  sample = sample_of([(17, 0), (15, 336_660), (14, 0), (0, 0)], defects)
  appraisal = appraise(compile(mirador), sample, 500_000, 1_210_000)
  expect appraisal.advice == Advice { upgrade: 1, gain: 3_347 }

  plan = plan_at(appraisal, 1)
  expect plan.pick_out.map(out => out.name) == defects.map(defect => copy defect.0)
  expect plan.pick_out.sorted_by(out => out.name).map(out => out.count) == [0, 0, 13, 2]
  expect plan.quote.payment == 11_213_347
}

test "a tie between kinds goes by name" {
  standard = compile("""
    defect sour counts 1
    defect black counts 1
    grade A pays 24000 per kg
      at most 8 defects per 350 g
    grade B pays 20000 per kg
    """)
  sour = ("sour", 5, 750)
  black = ("black", 5, 750)
  sample = sample_of([(17, 348_500)], each([sour, black], [black, sour]))
  appraisal = appraise(standard, sample, 500_000, 150_000)
  expect appraisal.advice == Advice { upgrade: 0, gain: 1_834_568 }

  plan = plan_at(appraisal, 0)
  expect plan.pick_out.map(out => "{out.count} {out.name}").sorted() == ["0 sour", "3 black"]
  expect plan.quote.payment == 11_984_568
}

const names: [Str; 6] = ["black", "sour", "stone", "shell", "broken", "insect"]

// Worths and weights come from a few values, so that kinds often tie, and order could matter.
fn draw_standard(edit rng: Rng) -> Text {
  var source = ""
  for at, name in names {
    source.add(
      "defect {name} counts 1/{1 + rng.below(3)}{if at < 3 { " in primary" } else { "" }}\n"
    )
  }

  for rank in 0..3 {
    source.add("""
      grade {rank} pays {24_000 - 500 * rank} per kg
        moisture 10% to {11 + rank}%
        at least {90 - 5 * rank}% on screen 17
        at most {rng.below(10 + 20 * rank)} defects per 350 g
        at most {rng.below(10 + 10 * rank)} primary defects per 350 g

      """)
  }

  source
}

// Leaves out the order in which each plan lists its picking, once that's checked.
fn summary(appraisal: Appraisal, defects: [(Str, Int, Int)]) -> List<Text> {
  var lines: List<Text> = [
    "{appraisal.quote.payment} {appraisal.advice?.upgrade else -1} {appraisal.advice?.gain else 0}",
  ]
  for upgrade in appraisal.upgrades {
    :planned(plan) = upgrade.outcome else continue
    expect plan.pick_out.map(out => out.name) == defects.map(defect => copy defect.0)
    lines.push("{upgrade.target.rank} {plan.sieve_out} {plan.pick_out.sorted_by(out => out.name)}")
    lines.push("{plan.sample_milligrams_lost} {plan.lot_grams_lost} {plan.quote.payment}")
  }

  lines
}

test "shuffling the readings changes no picking, loss, payment or advice" (seed: u64) {
  var rng = random.new(seed)
  standard = compile(draw_standard(edit rng))
  (moisture, cost) = (1050 + rng.below(300), rng.below(200_000))
  var sieves: List<(Int, Int)> = [(17, 300_000), (14, rng.below(40_000)), (0, rng.below(20_000))]
  var defects = names.map(name => {
    count = rng.below(20)
    (name, count, count * 60 * (1 + rng.below(3)))
  })

  summaries = List.filled_by(5, _ => {
    rng.shuffle(edit sieves)
    rng.shuffle(edit defects)
    sample = sample_of(sieves, defects, moisture)
    summary(appraise(standard, sample, 500_000, cost), defects)
      + summary(appraise_with_dryer(standard, sample, 500_000, cost, 50_000, 3_000), defects)
  })

  for other in summaries { expect other == summaries[0] }
}
