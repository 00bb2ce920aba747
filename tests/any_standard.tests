// Compares the library with the model, on standards of any shape: with none or several of each sort
// of limit, in any order, and with numbers that are written in each way.
import random { Rng }
import /src/compiler { BadStandard, compile }
import /src/standards { Refusal }
import ./model {
  Allowance, Beans, Buyer, Class, Flaw, Limit, Number, Tariff, compare, decimal_of, ratio, whole,
}

const screens: List<Int> = [14, 0, 64, 17, 1, 15]

// Returns a number from `least` to `most`, with no decimal places, or one or two.
fn draw_decimal(edit rng: Rng, least: Int, most: Int) -> Number {
  places = rng.below(3)
  digits = least * 10.pow(places) + rng.below((most - least) * 10.pow(places) + 1)
  if places == 0 { whole(digits) } else { decimal_of(digits, places) }
}

fn draw_defects(edit rng: Rng, most: Int) -> Number {
  if rng.below(2) == 0 { return draw_decimal(edit rng, 0, most) }
  below = 1 + rng.below(12)
  ratio(rng.below(most * below + 1), below)
}

fn draw_limit(edit rng: Rng, flaws: [Flaw]) -> Limit {
  screen = rng.choice(screens.filter(screen => screen > 0)) else panic("there are screens")
  grams = rng.choice([1, 100, 300, 350, 500, 1_000]) else panic("there are weights")
  most = draw_defects(edit rng, 1 + grams / 10)
  match rng.below(5) {
    0 => :on_screen(draw_decimal(edit rng, 0, 100), screen)
    1 => :under_screen(draw_decimal(edit rng, 0, 100), screen)
    2 => :defects(Allowance { most, name: rng.choice(flaws)?.name, grams })
    3 => :defects(Allowance { most, name: rng.choice(flaws)?.group, grams })
    else => :defects(Allowance { most, grams })
  }
}

// The standard may have a group that no limit names, or a grade with no limits above another.
fn draw_careless_buyer(edit rng: Rng) -> Buyer {
  flaws = List.filled_by(rng.below(8), at => Flaw {
    name: "daño{at}",
    worth: draw_defects(edit rng, 2),
    group: if rng.below(3) == 0 { none } else { "grupo{rng.below(2)}" },
  })

  var grades = List<Class>(), price = 24_001
  for _ in 0..=rng.below(5) {
    var limits = List.filled_by(rng.below(6), _ => draw_limit(edit rng, flaws))
    if rng.below(2) == 0 {
      limits.push(:moisture(draw_decimal(edit rng, 9, 11), draw_decimal(edit rng, 11, 13)))
    }

    rng.shuffle(edit limits)
    price -= 777 * rng.below(3)
    grades.push(Class { price, limits })
  }

  Buyer { flaws, grades }
}

fn draw_buyer(edit rng: Rng) -> Buyer {
  var buyer = draw_careless_buyer(edit rng)
  while buyer.catch_all() is some(rank) { add_limit_to(rank, edit buyer, edit rng) }
  while buyer.unused_group() is some((_, group)) { add_limit_on(group, edit buyer, edit rng) }
  buyer
}

fn add_limit_to(rank: Size, edit buyer: Buyer, edit rng: Rng) {
  limit = draw_limit(edit rng, buyer.flaws)
  buyer.grades[rank].limits.push(limit)
}

fn add_limit_on(group: Str, edit buyer: Buyer, edit rng: Rng) {
  allowance = Allowance { most: draw_defects(edit rng, 36), name: group, grams: 350 }
  buyer.grades[rng.below(buyer.grades.size)].limits.push(:defects(allowance))
}

fn draw_beans(edit rng: Rng, kinds: Int) -> Beans {
  var sieves = screens.map(screen => (screen, rng.below(2) * rng.below(150_000)))
  sieves[rng.below(sieves.size)].1 += 1
  piles = List.filled_by(kinds, _ => {
    count = rng.below(40)
    (count, count + rng.below(300 * count + 1))
  })

  Beans { moisture: 950 + rng.below(300), sieves, piles }
}

test "an appraisal by any standard agrees with the model" (seed: u64) {
  var rng = random.new(seed)
  buyer = draw_buyer(edit rng)
  for _ in 0..5 {
    beans = draw_beans(edit rng, buyer.flaws.size)
    _ = compare(buyer, beans, rng.below(1_000_000), rng.below(100_000))
  }
}

// Most are a little wet. The rest are so wet, or so light, that rounding decides what's left.
fn draw_wet_beans(edit rng: Rng, kinds: Int) -> Beans {
  var beans = draw_beans(edit rng, kinds)
  beans.moisture = match rng.below(8) {
    0 => rng.below(10_001)
    1 => 10_000 - rng.below(3)
    else => 1_100 + rng.below(400)
  }

  if rng.below(4) == 0 {
    for edit sieve in beans.sieves { sieve.1 = min(sieve.1, 1 + rng.below(3)) }
    for edit pile in beans.piles { pile.1 = min(pile.1, pile.0 + rng.below(8)) }
  }

  beans
}

test "an appraisal with a dryer agrees with the model" (seed: u64) {
  var rng = random.new(seed)
  buyer = draw_buyer(edit rng)
  for _ in 0..20 {
    beans = draw_wet_beans(edit rng, buyer.flaws.size)
    tariff = Tariff { fee: rng.below(2) * rng.below(500_000), price: rng.below(20_000) }
    _ = compare(buyer, beans, rng.below(1_000_000), rng.below(2) * rng.below(2_000_000), tariff)
  }
}

test "a sample that lacks some readings is refused just when the model needs one" (seed: u64) {
  var rng = random.new(seed)
  buyer = draw_buyer(edit rng)
  var beans = draw_beans(edit rng, buyer.flaws.size)
  while beans.sieves.any(sieve => sieve.1 > 0) {
    if buyer.missing_screen(beans) is some(screen) {
      expect compare(buyer, beans, 500_000, 0) fails Refusal.missing_screen(named)
        and named == screen
    } else {
      _ = compare(buyer, beans, 500_000, 0)
    }

    _ = beans.sieves.remove(rng.below(beans.sieves.size))
  }
}

test "a standard is refused until each group, and each grade but the last, has a limit" (
  seed: u64,
) {
  var rng = random.new(seed)
  var buyer = draw_careless_buyer(edit rng)
  while buyer.catch_all() is some(rank) {
    source = buyer.source()
    expect compile(source) fails bad
      and source.lines()[bad.line - 1].starts_with("grade Tipo {rank + 1} ")
      and bad.message == "no lot could get this grade, since 'Tipo {rank}' above it has no limits"
    add_limit_to(rank, edit buyer, edit rng)
  }

  while buyer.unused_group() is some((line, group)) {
    refusal = BadStandard { line, message: "no limit names the group '{group}'" }
    expect compile(buyer.source()) fails bad and bad == refusal
    add_limit_on(group, edit buyer, edit rng)
  }

  expect compile(buyer.source()).grades.size == buyer.grades.size
}

test "a standard is refused if any of its limits is moved into its grade's line" (seed: u64) {
  var rng = random.new(seed)
  lines = draw_buyer(edit rng).source().lines().map(line => "{line}")
  for at, limit in lines {
    if not limit.starts_with("  ") { continue }

    grade = lines[..at].find_last_where(line => line.starts_with("grade")) else panic("no grade")
    for word in ["Tipo", "pays"] {
      var moved = copy lines
      moved[grade] = lines[grade].replace(word, "{limit} {word}")
      _ = moved.remove(at)
      expect compile(moved.join("\n")) fails bad and bad.line == grade + 1
    }
  }
}
