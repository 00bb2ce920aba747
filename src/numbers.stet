// Reads the numbers in a standard, with no rounding.
import ./defects { Denominator, Fraction, Numerator, is_in_lowest_terms, lowest_terms }
import ./samples { Share }

// Reads "8", "2.5" or "10/3".
pub fn parse_fraction(word: Str) -> Fraction? {
  // **Exact fractions.**
  claim if result is some(fraction) { says_fraction(word, fraction) }
  claim every fraction: Fraction {
    if says_fraction(word, fraction) { result == fraction }
  }

  (above, below) = match word.cut('/') {
    (top, some(bottom)) => (try parse_whole(top), try parse_whole(bottom))
    (_, none) => (try parse_hundredths(word), 100)
  }

  if below == 0 { return none }

  (numerator, denominator) = lowest_terms(above, below)
  Fraction { numerator: try Numerator.of(numerator), denominator: try Denominator.of(denominator) }
}

// Reads "95%" or "1.05%".
pub fn parse_share(word: Str) -> Share? {
  claim if result is some(share) { says_share(word, share) }
  claim every share: Share {
    if says_share(word, share) { result == share }
  }

  Share.of(try parse_hundredths(try word.strip_suffix("%")))
}

// More than two places are refused, even zeros, because in Colombia 1.000 is a thousand.
fn parse_hundredths(word: Str) -> Size? {
  claim if result is some(hundredths) { says_decimal(word, hundredths, 100) }
  claim every hundredths: Size {
    if says_decimal(word, hundredths, 100) { result == hundredths }
  }

  (whole, after_point) = word.cut('.')
  places = after_point else "00"
  if places.size > 2 { return none }

  scale = if places.size == 1 { 10 } else { 1 }
  Size.of((try parse_whole(whole)) * 100 + (try parse_whole(places)) * scale)
}

pub fn parse_whole(word: Str) -> Size? {
  claim result == whole_in(word)

  Size.of(try word.to_u64())
}

// What the numbers mean. The claims use these, and the code doesn't.

// A whole number is only digits. One that's over 2^56 isn't read.
pub spec fn whole_in(word: [u8]) -> Int? {
  if word.size == 0 or any byte in word { not '0' <= byte <= '9' } { return none }
  value = value_of_digits(word, 10)
  if value <= 1 << 56 { value } else { none }
}

// The word has at most two decimal places, and equals above / below.
spec fn says_decimal(word: [u8], above: Int, below: Int) -> Bool {
  (before_point, after_point) = word.cut('.')
  whole = whole_in(before_point) else return false
  places = after_point else return above == whole * below
  part = whole_in(places) else return false
  (places.size == 1 and above * 10 == (whole * 10 + part) * below)
    or (places.size == 2 and above * 100 == (whole * 100 + part) * below)
}

// A share is in hundredths of a percent.
pub spec fn says_share(word: [u8], share: Int) -> Bool {
  word.last() == '%' and says_decimal(word[..word.size - 1], share, 100)
}

pub spec fn says_fraction(word: [u8], fraction: Fraction) -> Bool {
  if not is_in_lowest_terms(fraction.numerator, fraction.denominator) { return false }

  (top, after_slash) = word.cut('/')
  bottom = after_slash else return says_decimal(word, fraction.numerator, fraction.denominator)
  whole_in(top) is some(above)
    and whole_in(bottom) is some(below)
    and below > 0
    and fraction.numerator * below == above * fraction.denominator
}
