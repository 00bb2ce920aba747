// A slow model of the library, from a standard's text to the advice. It's written from SPEC.md and
// README.md, and only `compare` calls the library's code.
import /coffee { appraise, appraise_with_dryer }
import /src/compiler { compile }
import /src/drying { Drying }
import /src/fixtures { sample_of }
import /src/plans { Outcome }
import /src/samples { Sample }

// A number, and the way that the buyer writes it.
pub data Number { above: Int, below: Int, written: Text }

pub fn whole(number: Int) -> Number { Number { above: number, below: 1, written: "{number}" } }

pub fn ratio(above: Int, below: Int) -> Number {
  Number { above, below, written: "{above}/{below}" }
}

pub fn decimal_of(digits: Int, places: Int) -> Number {
  below = 10.pow(places)
  Number { above: digits, below, written: "{digits / below}.{(digits % below).zero_pad(places)}" }
}

pub data Flaw { name: Text, worth: Number, group: Text? = none }

// At most this many defects in so many grams. Without a name, every kind counts.
pub data Allowance { most: Number, name: Text? = none, grams: Int }

// Moistures and shares of the sound beans are percentages.
pub type Limit =
  | moisture(Number, Number)
  | on_screen(Number, Int)
  | under_screen(Number, Int)
  | defects(Allowance)

pub data Class { price: Int, limits: List<Limit> }
pub data Buyer { flaws: List<Flaw>, grades: List<Class> }

// Each sieve is (screen, milligrams). There's a pile for each of the buyer's flaws, which is
// (count, milligrams).
pub data Beans { moisture: Int, sieves: List<(Int, Int)>, piles: List<(Int, Int)> }

fn Limit.written(self) -> Text {
  match self {
    :moisture(driest, wettest) => "moisture {driest.written}% to {wettest.written}%"
    :on_screen(share, screen) => "at least {share.written}% on screen {screen}"
    :under_screen(share, screen) => "at most {share.written}% under screen {screen}"
    :defects(limit) => {
      "at most {limit.most.written} {limit.name else ""} defects per {limit.grams} g"
    }
  }
}

pub fn Buyer.source(self) -> Text {
  var text = ""
  for flaw in @flaws {
    group = if flaw.group is some(name) { " in {name}" } else { "" }
    text.add("defect {flaw.name} counts {flaw.worth.written}{group}\n")
  }

  for rank, grade in @grades {
    text.add("\ngrade Tipo {rank} pays {grade.price} per kg  # at most 0 defects per 1 g\n")
    for limit in grade.limits { text.add("  {limit.written()}\n") }
  }

  text
}

// The first of the buyer's flaws whose group no limit names, as its line and that group.
pub fn Buyer.unused_group(self) -> (Int, Text)? {
  limits = @grades.flat_map(grade => grade.limits)
  for at, flaw in @flaws {
    group = flaw.group else continue
    if not limits.any(limit => limit is :defects(allowance) and allowance.name == group) {
      return (at + 1, group)
    }
  }

  none
}

// The first grade that has no limits, though there's another below it.
pub fn Buyer.catch_all(self) -> Size? {
  @grades[..@grades.size - 1].find_where(grade => grade.limits.is_empty())
}

pub fn Beans.weight(self) -> Int { @sieves.sum(sieve => sieve.1) + @piles.sum(pile => pile.1) }

// What this many of a pile's beans weigh, rounded down.
pub fn part_of(pile: (Int, Int), count: Int) -> (Int, Int) {
  (count, if count == 0 { 0 } else { pile.1 * count / pile.0 })
}

pub fn Flaw.goes_by(self, name: Text?) -> Bool { name is none or name == @name or name == @group }

// Adds the fractions up as they're taught in school.
fn Buyer.equivalents(self, beans: Beans, name: Text?) -> (i128, i128) {
  var above: i128 = 0, below: i128 = 1
  for at, flaw in @flaws {
    if not flaw.goes_by(name) { continue }
    above = above * flaw.worth.below + beans.piles[at].0 * flaw.worth.above * below
    below *= flaw.worth.below
  }

  (above, below)
}

fn Buyer.allows(self, beans: Beans, limit: Limit) -> Bool {
  sound = beans.sieves.sum(sieve => sieve.1)
  match limit {
    :moisture(driest, wettest) => beans.moisture * driest.below >= driest.above * 100
      and beans.moisture * wettest.below <= wettest.above * 100
    :on_screen(share, screen) => {
      large = beans.sieves.sum(sieve => if sieve.0 >= screen { sieve.1 } else { 0 })
      large * 100 * share.below >= share.above * sound
    }
    :under_screen(share, screen) => {
      small = beans.sieves.sum(sieve => if sieve.0 < screen { sieve.1 } else { 0 })
      small * 100 * share.below <= share.above * sound
    }
    :defects(allowance) => {
      (above, below) = @equivalents(beans, allowance.name)
      above * allowance.most.below * allowance.grams * 1_000
        <= below * allowance.most.above * beans.weight()
    }
  }
}

pub fn Buyer.accepts(self, beans: Beans, rank: Int) -> Bool {
  beans.sieves.any(sieve => sieve.1 > 0)
    and @grades[rank].limits.all(limit => @allows(beans, limit))
}

fn Buyer.rank(self, beans: Beans) -> Size? {
  List.filled_by(@grades.size, rank => @accepts(beans, rank)).find(true)
}

pub fn Buyer.payment(self, beans: Beans, lot_grams: Int) -> Int {
  if @rank(beans) is some(rank) { lot_grams * @grades[rank].price / 1_000 } else { 0 }
}

fn Buyer.reason(self, beans: Beans, rank: Int) -> Outcome {
  for limit in @grades[rank].limits {
    :moisture(driest, wettest) = limit else continue
    if beans.moisture * driest.below < driest.above * 100 { return :too_dry }
    if beans.moisture * wettest.below > wettest.above * 100 { return :too_wet }
  }

  :beans_too_small
}

// The first reading that the buyer needs and the beans lack. The pan is asked for last.
pub fn Buyer.missing_screen(self, beans: Beans) -> Int? {
  var needed = List<Int>()
  for limit in @grades.flat_map(grade => grade.limits) {
    if limit is :on_screen(_, screen) | :under_screen(_, screen) { needed.push(screen) }
  }

  if not needed.is_empty() { needed.push(0) }
  needed.first_where(screen => not beans.sieves.any(sieve => sieve.0 == screen))
}

// A dryer's fee for a lot, and its price for a kg of water.
pub data Tariff { fee: Int, price: Int }

fn Beans.held_by(self, screen: Int) -> Int {
  @sieves.filter(sieve => sieve.0 >= screen).sum(sieve => sieve.1)
}

// The same share of this weight as a screen and those above it hold, rounded up.
fn Beans.share_held_by(self, screen: Int, milligrams: Int) -> Int {
  (@held_by(screen) * milligrams).ceil_div(@held_by(0))
}

// Returns the beans and the lot's grams as a grade's plan starts to sort them. They're as they came
// unless they're too wet for the grade, and would still make a sample once they're dried.
fn Buyer.dry(self, beans: Beans, lot_grams: Int, rank: Int) -> (Beans, Int) {
  for limit in @grades[rank].limits {
    :moisture(_, wettest) = limit else continue
    moisture = wettest.above * 100 / wettest.below
    if beans.moisture <= moisture { continue }

    (above, below) = (10_000 - beans.moisture, 10_000 - moisture)
    sound = beans.held_by(0) * above / below
    sieves = beans.sieves.map(((screen, _)) => {
      (screen, beans.share_held_by(screen, sound) - beans.share_held_by(screen + 1, sound))
    })

    piles = beans.piles.map(((count, milligrams)) => (count, milligrams * above / below))
    if sound > 0 and piles.all(pile => pile.1 >= pile.0) {
      return (Beans { moisture, sieves, piles }, lot_grams * above / below)
    }
  }

  (beans, lot_grams)
}

fn Buyer.is_large_enough(self, beans: Beans, rank: Int) -> Bool {
  @grades[rank].limits.all(limit => limit is :moisture(_, _) | :defects(_) or @allows(beans, limit))
}

// Goes up from the pan until the beans will do, and searches for the most that each screen can
// keep.
fn Buyer.sieve_least(self, beans: Beans, rank: Int) -> Beans {
  var left = copy beans
  for at in List.filled_by(beans.sieves.size, i => i).sorted_by(i => beans.sieves[i].0) {
    if @is_large_enough(left, rank) { break }

    var kept = 0, too_much = beans.sieves[at].1 + 1
    while kept + 1 < too_much {
      tried = (kept + too_much) / 2
      left.sieves[at].1 = tried
      if @is_large_enough(left, rank) { kept = tried } else { too_much = tried }
    }

    left.sieves[at].1 = kept
  }

  left
}

// Takes 0.1 g at a time off each screen, until it's down to what the least sieving leaves.
fn Buyer.sieve_in_tenths(self, beans: Beans, rank: Int) -> Beans {
  var left = copy beans
  for at, least in @sieve_least(beans, rank).sieves {
    edit milligrams = left.sieves[at].1
    while milligrams > least.1 { milligrams -= min(100, milligrams) }
  }

  left
}

fn Buyer.sample(self, beans: Beans) -> Sample {
  piles = List.filled_by(beans.piles.size, at => {
    (@flaws[at].name[..], beans.piles[at].0, beans.piles[at].1)
  })

  sample_of(beans.sieves, piles, beans.moisture)
}

// The beans after a plan's sieving, and after its picking too.
pub data Sorting { rank: Int, sieved: Beans, picked: Beans }

// Checks an appraisal against the model, and returns what each of its plans does.
pub fn compare(
  buyer: Buyer,
  beans: Beans,
  lot_grams: Int,
  cost: Int,
  dryer: Tariff? = none,
) -> List<Sorting> {
  sample = buyer.sample(beans)
  standard = compile(buyer.source())
  appraisal = match dryer {
    some(tariff) => appraise_with_dryer(standard, sample, lot_grams, cost, tariff.fee, tariff.price)
    none => appraise(standard, sample, lot_grams, cost)
  }

  unsorted = appraisal.quote
  (above, below) = buyer.equivalents(beans, none)
  expect unsorted.full_defects.numerator * below == above * unsorted.full_defects.denominator
  expect unsorted.grade?.rank == buyer.rank(beans)
  expect unsorted.payment == buyer.payment(beans, lot_grams)
  expect appraisal.upgrades.size == (buyer.rank(beans) else buyer.grades.size)

  var best_gain = 0, best_rank: Int? = none, sortings = List<Sorting>()
  for rank, upgrade in appraisal.upgrades {
    expect upgrade.target.name == "Tipo {rank}"
    (dried, dried_grams) = if dryer is none {
      (beans, lot_grams)
    } else {
      buyer.dry(beans, lot_grams, rank)
    }

    :planned(plan) = upgrade.outcome else {
      // Not even the largest sound beans would do, on their own.
      largest = dried.sieves.filter(sieve => sieve.1 > 0).max() else panic("there are beans")
      alone = Beans { ..dried, sieves: [largest], piles: dried.piles.map(_ => (0, 0)) }
      expect not buyer.accepts(alone, rank)
      expect upgrade.outcome == buyer.reason(dried, rank)
      continue
    }

    var costs = 0
    if dryer is some(tariff) and dried.moisture != beans.moisture {
      water = lot_grams - dried_grams
      costs = tariff.fee + (water * tariff.price + 999) / 1_000
      expect plan.drying == Drying {
        moisture: dried.moisture,
        sample_milligrams_lost: beans.weight() - dried.weight(),
        lot_grams_lost: water,
        cost: costs,
      }
    } else {
      expect plan.drying is none
    }

    var sieved = copy dried
    for out in plan.sieve_out {
      edit sieve = sieved.sieves.first_where(sieve => sieve.0 == out.screen) else panic("no sieve")
      sieve.1 -= out.milligrams
    }

    expect sieved == buyer.sieve_in_tenths(dried, rank)
    if buyer.is_large_enough(beans, rank) { expect sieved == dried }

    var picked = copy sieved
    for at, out in plan.pick_out {
      picked.piles[at] = part_of(dried.piles[at], dried.piles[at].0 - out.count)
    }

    expect plan.takes_beans_out == (picked != dried)
    expect plan.takes_beans_out == not buyer.accepts(dried, rank)
    if picked != dried { costs += cost }

    grams_left = dried_grams * picked.weight() / dried.weight()
    expect buyer.accepts(picked, rank) and plan.remaining == buyer.sample(picked)
    expect plan.sample_milligrams_lost == beans.weight() - picked.weight()
    expect plan.lot_grams_lost == lot_grams - grams_left
    expect plan.quote.payment == buyer.payment(picked, grams_left)

    gain = plan.quote.payment - costs - unsorted.payment
    if gain > best_gain { (best_gain, best_rank) = (gain, rank) }
    sortings.push(Sorting { rank, sieved, picked })
  }

  expect appraisal.advice?.upgrade == best_rank and (appraisal.advice?.gain else 0) == best_gain
  sortings
}
