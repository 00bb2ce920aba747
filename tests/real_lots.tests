// Measures the picking against the best of all, on samples of a real size.
import random { Rng }
import ./best_picking { extra_loss }
import ./model { Allowance, Beans, Buyer, Class, Flaw, Limit, compare, decimal_of, ratio, whole }

// The most beans that a sample has of a kind, and the range of their average weight in milligrams.
table Kind | is_primary: Bool | most: Int | lightest: Int | heaviest: Int {
  black    | true             | 40        | 90            | 160
  sour     | true             | 40        | 110           | 170
  stone    | true             | 3         | 150           | 1_500
  shell    | false            | 30        | 60            | 120
  broken   | false            | 80        | 40            | 110
  immature | false            | 50        | 90            | 140
  insect   | false            | 80        | 120           | 180
}

// The sample weighs 350 g in all.
fn draw_beans(edit rng: Rng) -> Beans {
  piles = Kind.all.map(kind => {
    count = rng.below(kind.most + 1)
    (count, count * kind.lightest + rng.below(count * (kind.heaviest - kind.lightest) + 1))
  })

  sound = 350_000 - piles.sum(pile => pile.1)
  (pan, middle) = (rng.below(10_000), rng.below(150_000))
  Beans { moisture: 1100, sieves: [(17, sound - middle - pan), (14, middle), (0, pan)], piles }
}

fn draw_flaw(edit rng: Rng, kind: Kind) -> Flaw {
  thirtieths: List<Int> = if kind.is_primary { [15, 30, 30, 60] } else { [1, 2, 3, 6, 10] }
  Flaw {
    name: kind.name,
    worth: ratio(thirtieths[rng.below(thirtieths.size)], 30),
    group: if kind.is_primary { "primary" } else { none },
  }
}

fn per_sample(most: Int, name: Text? = none) -> Limit {
  :defects(Allowance { most: whole(most), name, grams: 350 })
}

fn draw_buyer(edit rng: Rng, beans: Beans) -> Buyer {
  flaws = Kind.all.map(kind => draw_flaw(edit rng, kind))

  var grades = List<Class>(), total = 0, primary = 0
  for rank in 0..3 {
    total += 3 + rng.below(10 + 30 * rank)
    primary += rng.below(6 + 30 * rank)
    grades.push(Class {
      price: 24_000 - 1_000 * rank,
      limits: [
        :on_screen(whole(60 - 10 * rank), 17),
        :under_screen(decimal_of(15 + 10 * rank, 1), 14),
        per_sample(total),
        per_sample(primary, "primary"),
        per_sample(rng.below(2 + rank), "stone"),
      ],
    })
  }

  // The sample misses the last grade by less than a defect, which is where one bean matters most.
  thirtieths = Kind.all.sum(kind => beans.piles[Int(kind)].0 * flaws[Int(kind)].worth.above)
  grades.push(Class { price: 20_000, limits: [per_sample(thirtieths / 30)] })
  Buyer { flaws, grades }
}

test "picking a real sample comes close to the lightest of all" {
  set_time_limit(120s)
  var rng = random.new(1), losses = List<Int>()
  for _ in 0..3_000 {
    beans = draw_beans(edit rng)
    buyer = draw_buyer(edit rng, beans)
    for sorting in compare(buyer, beans, 500_000, 0) { losses.push(extra_loss(buyer, sorting)) }
  }

  // These are today's figures, so that a change can't make the plans worse unnoticed.
  expect losses.size == 10_262
  expect losses.count(extra => extra > 0) <= 1_146
  expect losses.all(extra => extra <= 212)
}
