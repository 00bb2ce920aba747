// Compares the library with the model, on samples so small that every picking can be tried.
import random
import ./best_picking { extra_loss }
import ./model { Allowance, Beans, Buyer, Class, Flaw, Number, compare, part_of, ratio, whole }

type Few = Int where 0 <= it <= 5
type Several = Int where 1 <= it <= 7
type Percent = Int where 0 <= it <= 100
type BeanMilligrams = Int where 50 <= it <= 300
type SieveMilligrams = Int where 0 <= it <= 4_000

data Ratio { above: Few, below: Several }

// The limits on defects are for each 10 g.
data Limits {
  wettest: Few,
  on_17: Percent,
  under_14: Percent,
  total: Ratio,
  primary: Ratio,
  sour: Ratio,
}

data SmallBuyer { worths: [Ratio; 3], grades: [Limits; 3] }

// `sieves` is what's on screen 17, on screen 14 and in the pan.
data SmallSample {
  moisture: Few,
  sieves: [SieveMilligrams; 3],
  counts: [Few; 3],
  bean_weights: [BeanMilligrams; 3],
}

fn Ratio.number(self) -> Number { ratio(@above, @below) }

fn SmallBuyer.buyer(self) -> Buyer {
  Buyer {
    flaws: [
      Flaw { name: "black", worth: @worths[0].number(), group: "primary" },
      Flaw { name: "sour", worth: @worths[1].number(), group: "primary" },
      Flaw { name: "broken", worth: @worths[2].number() },
    ],
    grades: List.filled_by(3, rank => @grades[rank].at_price(23_999 - 1_000 * rank)),
  }
}

fn Limits.at_price(self, price: Int) -> Class {
  Class {
    price,
    limits: [
      :moisture(whole(1), whole(@wettest + 3)),
      :on_screen(whole(@on_17), 17),
      :under_screen(whole(@under_14), 14),
      :defects(Allowance { most: @total.number(), grams: 10 }),
      :defects(Allowance { most: @primary.number(), name: "primary", grams: 10 }),
      :defects(Allowance { most: @sour.number(), name: "sour", grams: 10 }),
    ],
  }
}

fn SmallSample.beans(self) -> Beans {
  Beans {
    moisture: @moisture * 100,
    sieves: [(0, @sieves[2]), (17, @sieves[0]), (14, @sieves[1])],
    piles: List.filled_by(3, kind => (Int(@counts[kind]), @counts[kind] * @bean_weights[kind])),
  }
}

// Tries every way to pick the defective beans, and returns the most weight that makes the grade.
fn try_every_picking(buyer: Buyer, beans: Beans, rank: Int) -> Int {
  var heaviest = 0, left = copy beans
  for black in 0..=beans.piles[0].0 {
    for sour in 0..=beans.piles[1].0 {
      for broken in 0..=beans.piles[2].0 {
        for kind, count in [black, sour, broken] {
          left.piles[kind] = part_of(beans.piles[kind], count)
        }

        if buyer.accepts(left, rank) { heaviest = max(heaviest, left.weight()) }
      }
    }
  }

  heaviest
}

// Returns how many milligrams each plan loses beyond the best picking of all.
fn extra_losses(small: SmallBuyer, sample: SmallSample, lot_grams: Int, cost: Int) -> List<Int> {
  buyer = small.buyer()
  compare(buyer, sample.beans(), lot_grams, cost).map(sorting => {
    extra = try_every_picking(buyer, sorting.sieved, sorting.rank) - sorting.picked.weight()
    expect extra_loss(buyer, sorting) == extra  // The real lots rely on that quicker search.
    extra
  })
}

test "an appraisal agrees with the model" (
  buyer: SmallBuyer,
  sample: SmallSample,
  lot_grams: u16,
  cost: u16,
) {
  if sample.sieves == [0, 0, 0] {
    expect extra_losses(buyer, sample, lot_grams, cost) fails :no_sound_beans
  } else {
    _ = extra_losses(buyer, sample, lot_grams, cost)
  }
}

fn three<T: Plain>(draw: fn() -> T) -> [T; 3] { [draw(), draw(), draw()] }

fn draw_ratio(edit rng: random.Rng, below: Int) -> Ratio {
  Ratio { above: 1 + rng.below(5), below: 1 + rng.below(below) }
}

fn draw_limits(edit rng: random.Rng) -> Limits {
  Limits {
    wettest: 5,
    on_17: rng.below(50),
    under_14: 20 + rng.below(50),
    total: draw_ratio(edit rng, 1),
    primary: draw_ratio(edit rng, 2),
    sour: draw_ratio(edit rng, 2),
  }
}

test "picking is nearly always the lightest of all, and never far from it" {
  var rng = random.new(1), losses = List<Int>()
  for _ in 0..1_000 {
    buyer = SmallBuyer {
      worths: three(() => Ratio { above: 1, below: 1 + rng.below(7) }),
      grades: three(() => draw_limits(edit rng)),
    }

    sample = SmallSample {
      moisture: 2,
      sieves: three(() => SieveMilligrams(1_000 + rng.below(3_000))),
      counts: three(() => Few(rng.below(6))),
      bean_weights: three(() => BeanMilligrams(50 + rng.below(250))),
    }

    losses.append(extra_losses(buyer, sample, 125_000, rng.below(100_000)))
  }

  // These are today's figures, so that a change can't make the plans worse unnoticed.
  expect losses.size == 2_210
  expect losses.count(extra => extra > 0) <= 94
  expect losses.all(extra => extra <= 335)
}
