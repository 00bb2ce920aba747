fn fraction_in(word: Str) -> (Int, Int)? {
  fraction = try parse_fraction(word)
  (fraction.numerator, fraction.denominator)
}

test fraction_in {
  "8"             => (8, 1)
  "007"           => (7, 1)
  "0"             => (0, 1)
  "0/7"           => (0, 1)
  "2.5"           => (5, 2)
  "2.50"          => (5, 2)
  "2.05"          => (41, 20)
  "10/3"          => (10, 3)
  "100000"        => (100_000, 1)
  "1/1000000"     => (1, 1_000_000)
  "200000/400000" => (1, 2)
  "1/1000001"     => none
  "1000.01"       => none
  ".5"            => none
  "1.5/2"         => none
}

test parse_share {
  "0%"      => 0
  "1.5%"    => 150
  "1.05%"   => 105
  "100.00%" => 10_000
  "100.01%" => none
  "1.000%"  => none
  "1/2%"    => none
  "5%%"     => none
  "5"       => none
  "%"       => none
}

test "a number that could be misread is refused" {
  word =
    each("", "-1", "+1", "1/0", "0/0", "1/", "/2", "1/2/3", "1.", "1.000", "1,5", "1e2", "100001")
  expect parse_fraction(word) is none
}
