// Reads one line of a standard, without looking at the lines above it.
import ./defects { Fraction, Kind, Scope, max_denominator, max_numerator }
import ./numbers { parse_fraction, parse_share, parse_whole, whole_in }
import ./samples { Screen, Share, whole_share }
import ./standards {
  BasisGrams, DefectLimit, MoistureRange, PesosPerKg, SizeLimit, max_basis_grams, max_price,
}
import ./wording { mentions_a_limit, says, words_say }

// What one line says. A blank one may have a comment.
pub type Statement =
  | blank
  | defect(Text, Kind)
  | grade(Text, PesosPerKg)
  | moisture(MoistureRange)
  | size_limit(SizeLimit)
  | defect_limit(DefectLimit)

// A mistake in the line that's being read.
pub data Mistake { message: Text }

const byte_order_mark = "\u{feff}"

// An editor may show what follows one of these as a line of its own. If it were read as part of a
// comment or a name, the buyer would see a limit that doesn't apply.
const other_line_breaks: [Str; 6] = ["\r", "\u{b}", "\u{c}", "\u{85}", "\u{2028}", "\u{2029}"]

pub fn read_statement(bytes: [u8]) -> Statement fails Mistake {
  // **As written.** A line is read as what it says, and is refused only if it says nothing.
  claim if succeeds { says(bytes, result) }
  claim every statement: Statement {
    if says(bytes, statement) { succeeds and result == statement }
  }

  line = bytes.utf8() else fail Mistake { message: "this line isn't UTF-8" }
  if other_line_breaks.any(line_break => bytes.trim().contains(line_break)) {
    fail Mistake { message: "this line has a line break in it that isn't LF or CR LF" }
  }

  (before_comment, _) = line.trim_prefix(byte_order_mark).cut('#')
  read_words(before_comment.words().list())
}

fn read_words(words: [Str]) -> Statement fails Mistake {
  claim if succeeds { words_say(words, result) }
  claim every statement: Statement {
    if words_say(words, statement) { succeeds and result == statement }
  }

  match words {
    [] => :blank
    ["defect", name, "counts", worth] => :defect(name, Kind { worth: read_fraction(worth) })
    ["defect", name, "counts", worth, "in", group] => {
      :defect(name, Kind { worth: read_fraction(worth), group })
    }
    ["grade", _, .., "pays", price, "per", "kg"] => {
      grade(words[1..words.size - 4], read_price(price))
    }
    ["moisture", driest, "to", wettest] => moisture(read_share(driest), read_share(wettest))
    ["at", "least", share, "on", "screen", screen] => size_limit(screen, read_share(share))
    ["at", "most", share, "under", "screen", screen] => {
      size_limit(screen, whole_share - read_share(share))
    }
    ["at", "most", most, "defects" | "defect", "per", grams, "g"] => {
      defect_limit(:all_kinds, most, grams)
    }
    ["at", "most", most, name, "defects" | "defect", "per", grams, "g"] => {
      defect_limit(:named(name), most, grams)
    }
    [first, ..] => fail Mistake { message: "expected {usage(first)}" }
  }
}

table usage(first_word: Str) -> Str {
  "defect"   => "a line like 'defect broken counts 1/5 in minor'"
  "grade"    => "a line like 'grade Supremo pays 24000 per kg'"
  "moisture" => "a line like 'moisture 10% to 12%'"
  "at"       => "a line like 'at least 95% on screen 17' or 'at most 8 defects per 350 g'"
  else       => "'defect', 'grade', 'moisture', 'at least' or 'at most'"
}

fn grade(words: [Str], price: PesosPerKg) -> Statement fails Mistake {
  // A name can be any words, so it would swallow the limits of lines that have run together.
  name = words.join(" ")
  if name.contains(" per kg") {
    fail Mistake { message: "each grade needs a line of its own" }
  }

  if name_hides_a_limit(words) {
    fail Mistake { message: "this grade's name has a limit in it, which needs a line of its own" }
  }

  :grade(name, price)
}

fn name_hides_a_limit(words: [Str]) -> Bool {
  claim result == mentions_a_limit(words)

  for at, word in words {
    is_number = word.bytes.first() is some(first) and first.is_digit()
    if is_number and words[..at] is [.., "moisture"] | [.., "at", "least" | "most"] { return true }
  }

  false
}

fn moisture(driest: Share, wettest: Share) -> Statement fails Mistake {
  if driest > wettest {
    fail Mistake { message: "the lower moisture has to come first" }
  }

  :moisture(MoistureRange { driest, wettest })
}

fn size_limit(screen: Str, least_held: Share) -> Statement fails Mistake {
  :size_limit(SizeLimit { screen: read_screen(screen), least_held })
}

fn defect_limit(take scope: Scope, most: Str, grams: Str) -> Statement fails Mistake {
  :defect_limit(DefectLimit { scope, most: read_fraction(most), per_grams: read_grams(grams) })
}

fn read_fraction(word: Str) -> Fraction fails Mistake {
  parse_fraction(word) else fail Mistake {
    message: "'{word}' isn't a number like 8, 2.5 or 1/3, or its numerator is over {max_numerator}"
      + " or its denominator over {max_denominator}",
  }
}

fn read_share(word: Str) -> Share fails Mistake {
  parse_share(word) else fail Mistake { message: "'{word}' isn't a percentage from 0% to 100.00%" }
}

fn read_price(word: Str) -> PesosPerKg fails Mistake { read_whole(word, 0, max_price) }
fn read_screen(word: Str) -> Screen fails Mistake { read_whole(word, 1, 64) }
fn read_grams(word: Str) -> BasisGrams fails Mistake { read_whole(word, 1, max_basis_grams) }

fn read_whole(word: Str, least: Int, most: Int) -> Int fails Mistake {
  claim if succeeds { least <= result <= most and whole_in(word) == result }
  claim if whole_in(word) is some(number) and least <= number <= most { succeeds }

  if parse_whole(word) is some(number) and least <= number <= most { return number }
  fail Mistake { message: "'{word}' isn't a whole number from {least} to {most}" }
}
