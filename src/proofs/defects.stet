// Facts about divisors, for the proofs that fractions are exact.
part of defects

// a * b divides both multiple * a and multiple * b, so it divides multiple * gcd(a, b).
proof fn divides_common_multiple(a: Denominator, b: Denominator, multiple: Denominator) {
  require multiple % a == 0 and multiple % b == 0

  claim multiple % (a * (b / b.gcd(a))) == 0

  common = b.gcd(a)
  scaled = (multiple * a).gcd(multiple * b)
  gcd_scales(a, b, multiple)
  prove (multiple * a) % (a * b) == 0 and (multiple * b) % (a * b) == 0
  times = scaled / (a * b) * (common * multiple / scaled)
  prove multiple * common == a * b * times
  prove multiple == a * (b / common) * times
}

// The denominator divides `below`, so `above` and `below` are the same multiple of its two numbers.
proof fn lowest_terms_are_unique(fraction: Fraction, above: Int, below: Int) {
  require 0 <= above <= Int.max_value() and 0 < below <= Int.max_value()
  require fraction.numerator * below == above * fraction.denominator
  require is_in_lowest_terms(fraction.numerator, fraction.denominator)
  require is_in_lowest_terms(above, below)

  claim above == fraction.numerator and below == fraction.denominator

  (top, bottom) = (fraction.numerator, fraction.denominator)
  rest = below % bottom
  prove top * rest == bottom * (above - top * (below / bottom))
  prove (top * rest) % bottom == 0
  if rest > 0 {
    // The two have no common factor, so `bottom` would have to divide `rest`, which is smaller.
    prove top.gcd(bottom) == 1
    gcd_scales(top, bottom, rest)
    prove rest % bottom == 0
  }

  times = below / bottom
  prove below % times == 0 and above % times == 0

  // They're in their lowest terms too.
  prove times == 1
}

// Multiplying two numbers by `scale` multiplies their greatest common divisor by no more than that.
proof fn gcd_scales(a: Int, b: Denominator, scale: Denominator) {
  require 0 <= a <= max_denominator

  claim (b.gcd(a) * scale) % (a * scale).gcd(b * scale) == 0

  scaled = (a * scale).gcd(b * scale)
  factor = scaled / scale
  prove scaled == scale * factor and factor > 0
  prove a % factor == 0 and b % factor == 0
}
