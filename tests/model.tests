// Compares the library with a slow model, from a standard's text to the advice. The model is
// written from SPEC.md and README.md, and calls none of the library's code.
import random
import /coffee { appraise }
import /src/compiler { compile }
import /src/fixtures { sample_of }

type Few = Int where 0 <= it <= 5
type Several = Int where 1 <= it <= 7
type Percent = Int where 0 <= it <= 100
type BeanMilligrams = Int where 50 <= it <= 300
type SieveMilligrams = Int where 0 <= it <= 4_000

// The first two kinds are the primary ones.
const names: List<Text> = ["black", "sour", "broken"]

data Ratio { above: Few, below: Several }

// The limits on defects are for each 10 g.
data Limits {
  wettest: Few,
  on_17: Percent,
  under_14: Percent,
  total: Ratio,
  primary: Ratio,
  sour: Ratio,
}

data Buyer { worths: [Ratio; 3], grades: [Limits; 3] }

// `sieves` is what's on screen 17, on screen 14 and in the pan.
data Beans {
  moisture: Few,
  sieves: [SieveMilligrams; 3],
  counts: [Few; 3],
  bean_weights: [BeanMilligrams; 3],
}

fn price(rank: Int) -> Int { 23_999 - 1_000 * rank }

fn Ratio.written(self) -> Text { "{@above}/{@below}" }

fn Buyer.source(self) -> Text {
  var text = ""
  for kind, worth in @worths {
    group = if kind < 2 { " in primary" } else { "" }
    text.add("defect {names[kind]} counts {worth.written()}{group}\n")
  }

  for rank, limits in @grades {
    text.add("""
      grade {rank} pays {price(rank)} per kg
      moisture 1% to {limits.wettest + 3}%
      at least {limits.on_17}% on screen 17
      at most {limits.under_14}% under screen 14
      at most {limits.total.written()} defects per 10 g
      at most {limits.primary.written()} primary defects per 10 g
      at most {limits.sour.written()} sour defects per 10 g\n
      """)
  }

  text
}

fn Beans.weight(self) -> Int {
  @sieves.sum(sieve => Int(sieve)) + [0, 1, 2].sum(kind => @counts[kind] * @bean_weights[kind])
}

// Adds the fractions up as they're taught in school.
fn Buyer.equivalents(self, beans: Beans, kinds: [Int]) -> (Int, Int) {
  var above = 0, below = 1
  for kind in kinds {
    above = above * @worths[kind].below + beans.counts[kind] * @worths[kind].above * below
    below *= @worths[kind].below
  }

  (above, below)
}

fn Buyer.allows(self, beans: Beans, kinds: [Int], most: Ratio) -> Bool {
  (above, below) = @equivalents(beans, kinds)
  above * most.below * 10_000 <= most.above * below * beans.weight()
}

fn Buyer.accepts(self, beans: Beans, rank: Int) -> Bool {
  limits = @grades[rank]
  sound = beans.sieves.sum(sieve => Int(sieve))
  1 <= beans.moisture <= limits.wettest + 3
    and sound > 0
    and beans.sieves[0] * 100 >= limits.on_17 * sound
    and beans.sieves[2] * 100 <= limits.under_14 * sound
    and @allows(beans, [0, 1, 2], limits.total)
    and @allows(beans, [0, 1], limits.primary)
    and @allows(beans, [1], limits.sour)
}

fn Buyer.rank(self, beans: Beans) -> Size? { [0, 1, 2].find_where(rank => @accepts(beans, rank)) }

fn Buyer.payment(self, beans: Beans, lot_grams: Int) -> Int {
  if @rank(beans) is some(rank) { lot_grams * price(rank) / 1_000 } else { 0 }
}

// Tries every way to pick the defective beans, and returns the most weight that makes the grade.
fn Buyer.heaviest_picking(self, beans: Beans, rank: Int) -> Int {
  var heaviest = 0
  for black in 0..=beans.counts[0] {
    for sour in 0..=beans.counts[1] {
      for broken in 0..=beans.counts[2] {
        left = Beans { ..beans, counts: [black, sour, broken] }
        if @accepts(left, rank) { heaviest = max(heaviest, left.weight()) }
      }
    }
  }

  heaviest
}

// Returns how many milligrams each plan loses beyond the best picking of all.
fn compare(buyer: Buyer, beans: Beans, lot_grams: Int, cost: Int) -> List<Int> {
  sample = sample_of(
    [(0, beans.sieves[2]), (17, beans.sieves[0]), (14, beans.sieves[1])],
    [0, 1, 2].map(
      kind => (
        names[kind][..],
        Int(beans.counts[kind]),
        beans.counts[kind] * beans.bean_weights[kind],
      )
    ),
    beans.moisture * 100,
  )
  appraisal = appraise(compile(buyer.source()), sample, lot_grams, cost)

  unsorted = appraisal.quote
  (above, below) = buyer.equivalents(beans, [0, 1, 2])
  expect unsorted.full_defects.numerator * below == above * unsorted.full_defects.denominator
  expect unsorted.grade?.rank == buyer.rank(beans)
  expect unsorted.payment == buyer.payment(beans, lot_grams)
  expect appraisal.upgrades.size == (buyer.rank(beans) else 3)

  var best_gain = 0, extra_losses = List<Int>()
  for rank, upgrade in appraisal.upgrades {
    :planned(plan) = upgrade.outcome else {
      // Not even the largest sound beans would do, on their own.
      var largest = Beans { ..beans, sieves: [0, 0, 0], counts: [0, 0, 0] }
      largest.sieves[beans.sieves.find_where(sieve => sieve > 0) else panic("there are beans")] = 1
      expect not buyer.accepts(largest, rank)
      continue
    }

    var left = copy beans
    for at, out in plan.sieve_out { left.sieves[at] -= out.milligrams }
    heaviest = buyer.heaviest_picking(left, rank)
    for at, out in plan.pick_out { left.counts[at] -= out.count }

    grams_left = lot_grams * left.weight() / beans.weight()
    expect buyer.accepts(left, rank)
    expect plan.lot_grams_lost == lot_grams - grams_left
    expect plan.quote.payment == buyer.payment(left, grams_left)
    best_gain = max(best_gain, plan.quote.payment - cost - unsorted.payment)
    extra_losses.push(heaviest - left.weight())
  }

  expect appraisal.advice?.gain == if best_gain > 0 { best_gain } else { none }
  extra_losses
}

test "an appraisal agrees with the model" (buyer: Buyer, beans: Beans, lot_grams: u16, cost: u16) {
  if beans.sieves == [0, 0, 0] {
    expect compare(buyer, beans, lot_grams, cost) fails :no_sound_beans
  } else {
    _ = compare(buyer, beans, lot_grams, cost)
  }
}

fn three<T: Plain>(draw: fn() -> T) -> [T; 3] { [draw(), draw(), draw()] }

fn draw_ratio(edit rng: random.Rng, below: Int) -> Ratio {
  Ratio { above: 1 + rng.below(5), below: 1 + rng.below(below) }
}

fn draw_limits(edit rng: random.Rng) -> Limits {
  Limits {
    wettest: 5,
    on_17: rng.below(50),
    under_14: 20 + rng.below(50),
    total: draw_ratio(edit rng, 1),
    primary: draw_ratio(edit rng, 2),
    sour: draw_ratio(edit rng, 2),
  }
}

test "picking is nearly always the lightest of all, and never far from it" {
  var rng = random.new(1), extra_losses = List<Int>()
  for _ in 0..1_000 {
    buyer = Buyer {
      worths: three(() => Ratio { above: 1, below: 1 + rng.below(7) }),
      grades: three(() => draw_limits(edit rng)),
    }

    beans = Beans {
      moisture: 2,
      sieves: three(() => SieveMilligrams(1_000 + rng.below(3_000))),
      counts: three(() => Few(rng.below(6))),
      bean_weights: three(() => BeanMilligrams(50 + rng.below(250))),
    }

    extra_losses.append(compare(buyer, beans, 125_000, rng.below(100_000)))
  }

  // These are today's figures, so that a change can't make the plans worse unnoticed.
  expect extra_losses.size == 2_210
  expect extra_losses.count(extra => extra > 0) <= 102
  expect extra_losses.all(extra => extra <= 335)
}
