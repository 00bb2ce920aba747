// Compiles the text of a buyer's standard. README.md describes the language.
import ./defects { Fraction, Kind, Scope, Table, max_denominator, max_numerator }
import ./numbers { parse_fraction, parse_share, parse_whole, whole_in }
import ./samples { Screen, Share, whole_share }
import ./standards {
  BasisGrams, DefectLimit, Grade, MoistureRange, PesosPerKg, SizeLimit, Standard, max_basis_grams,
  max_price, prices_never_rise,
}

// The first mistake in a standard. Lines count from 1.
pub data BadStandard { line: Int, message: Text }

// A mistake in the line that's being read.
type Mistake { message: Text }

// What the lines so far have declared.
type Draft { defects: Table, grades: List<Grade> }
  claim prices_never_rise(@grades)

// Compiles a standard from its UTF-8 text. Any bytes are safe to pass.
export fn compile(source: [u8]) -> Standard fails BadStandard {
  var draft = Draft { defects: Table(), grades: [] }
  for index, line in source.split('\n').list() {
    draft.read_line(line) catch mistake {
      fail BadStandard { line: index + 1, message: mistake.message }
    }
  }

  if draft.grades.is_empty() {
    fail BadStandard { line: 1, message: "the standard has no grades" }
  }

  Standard(draft.defects, draft.grades)
}

const byte_order_mark = "\u{feff}"

fn Draft.read_line(edit self, bytes: [u8]) fails Mistake {
  line = bytes.utf8() else fail Mistake { message: "this line isn't UTF-8" }
  (statement, _comment) = line.trim_prefix(byte_order_mark).cut('#')
  words = statement.words().list()

  match words {
    [] => {}
    ["defect", name, "counts", worth] => @add_kind(name, Kind { worth: read_fraction(worth) })
    ["defect", name, "counts", worth, "in", group] => {
      @add_kind(name, Kind { worth: read_fraction(worth), group })
    }
    ["grade", _, .., "pays", price, "per", "kg"] => {
      @add_grade(words[1..words.size - 4].join(" "), read_price(price))
    }
    ["moisture", driest, "to", wettest] => @set_moisture(read_share(driest), read_share(wettest))
    ["at", "least", share, "on", "screen", screen] => @add_size_limit(screen, read_share(share))
    ["at", "most", share, "under", "screen", screen] => {
      @add_size_limit(screen, whole_share - read_share(share))
    }
    ["at", "most", most, "defects" | "defect", "per", grams, "g"] => {
      @add_defect_limit(:all_kinds, most, grams)
    }
    ["at", "most", most, name, "defects" | "defect", "per", grams, "g"] => {
      @add_defect_limit(@scope_named(name), most, grams)
    }
    [first, ..] => fail Mistake { message: "expected {usage(first)}" }
  }
}

table usage(first_word: Str) -> Str {
  "defect"   => "a line like 'defect broken counts 1/5 in minor'"
  "grade"    => "a line like 'grade Supremo pays 24000 per kg'"
  "moisture" => "a line like 'moisture 10% to 12%'"
  "at"       => "a line like 'at least 95% on screen 17' or 'at most 8 defects per 350 g'"
  else       => "'defect', 'grade', 'moisture', 'at least' or 'at most'"
}

fn Draft.add_kind(edit self, name: Str, take kind: Kind) fails Mistake {
  if @is_declared(name) { fail Mistake { message: "'{name}' is already declared" } }
  if kind.group is some(group) and (group == name or @defects.kinds.has(group)) {
    fail Mistake { message: "'{group}' is a defect, so it can't be a group" }
  }

  if not @defects.add(name, kind) {
    fail Mistake { message: "the defects' common denominator is over {max_denominator}" }
  }
}

fn Draft.is_declared(self, name: Str) -> Bool {
  @defects.kinds.has(name) or @defects.has_group(name)
}

fn Draft.scope_named(self, name: Str) -> Scope fails Mistake {
  if not @is_declared(name) {
    fail Mistake { message: "no defect or group above is named '{name}'" }
  }

  :named(name)
}

fn Draft.add_grade(edit self, name: Str, price: PesosPerKg) fails Mistake {
  if @grades.any(grade => grade.name == name) {
    fail Mistake { message: "there's already a grade named '{name}'" }
  }

  // A lot gets the first grade that it meets, so it would be paid less for being better.
  if @grades.last() is some(above) and price > above.price {
    fail Mistake { message: "grades go from best to worst, but this pays more than '{above.name}'" }
  }

  @grades.push(Grade { name, price })
}

const outside_grade = "a limit has to come below its grade"

fn Draft.set_moisture(edit self, driest: Share, wettest: Share) fails Mistake {
  edit grade = @grades.last() else fail Mistake { message: outside_grade }
  if driest > wettest {
    fail Mistake { message: "the lower moisture has to come first" }
  }

  if grade.moisture is not none {
    fail Mistake { message: "this grade already has a moisture range" }
  }

  grade.moisture = MoistureRange { driest, wettest }
}

fn Draft.add_size_limit(edit self, screen: Str, least_held: Share) fails Mistake {
  edit grade = @grades.last() else fail Mistake { message: outside_grade }
  grade.size_limits.push(SizeLimit { screen: read_screen(screen), least_held })
}

fn Draft.add_defect_limit(edit self, take scope: Scope, most: Str, grams: Str) fails Mistake {
  edit grade = @grades.last() else fail Mistake { message: outside_grade }
  grade.defect_limits.push(DefectLimit {
    scope,
    most: read_fraction(most),
    per_grams: read_grams(grams),
  })
}

fn read_fraction(word: Str) -> Fraction fails Mistake {
  parse_fraction(word) else fail Mistake {
    message: "'{word}' isn't a number like 8, 2.5 or 1/3, or its numerator is over {max_numerator}"
      + " or its denominator over {max_denominator}",
  }
}

fn read_share(word: Str) -> Share fails Mistake {
  parse_share(word) else fail Mistake { message: "'{word}' isn't a percentage from 0% to 100.00%" }
}

fn read_price(word: Str) -> PesosPerKg fails Mistake { read_whole(word, 0, max_price) }
fn read_screen(word: Str) -> Screen fails Mistake { read_whole(word, 1, 64) }
fn read_grams(word: Str) -> BasisGrams fails Mistake { read_whole(word, 1, max_basis_grams) }

fn read_whole(word: Str, least: Int, most: Int) -> Int fails Mistake {
  claim if succeeds { least <= result <= most and whole_in(word) == result }

  if parse_whole(word) is some(number) and least <= number <= most { return number }
  fail Mistake { message: "'{word}' isn't a whole number from {least} to {most}" }
}
