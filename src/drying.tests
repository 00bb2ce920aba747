import ./fixtures { sample_of }

test "drying rounds the sound beans and each pile down, and keeps every bean" {
  wet = sample_of(
    [(17, 338_800), (14, 0), (0, 10_000)],
    [("black", 8, 1_200), ("sour", 0, 0)],
    1400,
  )
  expect dry(wet, 1200)
    == sample_of([(17, 331_100), (14, 0), (0, 9_772)], [("black", 8, 1_172), ("sour", 0, 0)], 1200)
}

test "each dried screen, with those above it, keeps its share of the sound beans, rounded up" {
  // Drying from 56% to 12% halves these 41 mg to 20, of which 11, 22 and 33 in 41 are 6, 11 and 17.
  wet = sample_of([(18, 11), (17, 11), (14, 11), (0, 8)], [], 5600)
  expect dry(wet, 1200) == sample_of([(18, 6), (17, 5), (14, 6), (0, 3)], [], 1200)
}

test "a sample can't be dried if no sound beans would be left" {
  expect dry(sample_of([(17, 100_000_000)], [], 10_000), each(0, 9_999)) is none
  expect dry(sample_of([(17, 1), (0, 0)], [("black", 1, 150)], 1400), 1200) is none
  expect dry(sample_of([(17, 1), (0, 1)], [], 1400), 1200)?.milligrams() == 1
  expect dry(sample_of([(17, 1), (0, 2)], [], 1400), 1200)?.milligrams() == 2
}

test "a sample can't be dried if a defective bean would be under a milligram" {
  expect dry(sample_of([(17, 9_000)], [("black", 5, 5)], 1400), 1200) is none
  expect dry(sample_of([(17, 9_000)], [("black", 5, 6)], 1400), 1200)
    == sample_of([(17, 8_795)], [("black", 5, 5)], 1200)
}
