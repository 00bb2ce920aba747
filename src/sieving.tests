import ./fixtures { sample_of }

// Returns the weights that stay on screens 18, 17, 14 and the pan. Each limit is (screen, share).
fn left_by(limits: [(Int, Int)]) -> List<Int>? {
  sample = sample_of([(18, 0), (17, 8_000), (14, 1_500), (0, 500)], [])
  left = try sieve(sample, limits.map(((screen, least_held)) => SizeLimit { screen, least_held }))
  left.sieves.map(kept => Int(kept.milligrams))
}

test "nothing goes if the limits are met" {
  expect left_by([(18, 0), (17, 8000), (14, 9500)]) == [0, 8_000, 1_500, 500]
}

test "the smallest beans go first, and only as many tenths of a gram as have to" {
  expect left_by([(17, 8200)]) == [0, 8_000, 1_500, 200]
  expect left_by([(17, 9000)]) == [0, 8_000, 800, 0]
  expect left_by([(17, 10_000)]) == [0, 8_000, 0, 0]
}

test "the strictest limit decides" {
  expect left_by([(17, 8200), (14, 9800)]) == [0, 8_000, 1_500, 100]
  expect left_by([(17, 8200), (14, 9900)]) == [0, 8_000, 1_500, 0]
}

test "sieving can't make beans larger" { expect left_by([(18, 1)]) is none }
