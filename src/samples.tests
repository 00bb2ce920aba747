import ./fixtures { sample_of, weighed_sample_of }

test "readings are weighed up, whatever their order" {
  sample = sample_of([(14, 30_000), (0, 2_000), (17, 300_000)], [("black", 3, 400), ("sour", 0, 0)])
  expect sample.sieves.map(sieve => sieve.screen) == [17, 14, 0]
  expect sample.milligrams() == 332_400 and sample.sound_milligrams() == 332_000
  expect sample.milligrams_held_by(14) == 330_000 and sample.milligrams_held_by(18) == 0
}

test "an impossible moisture is refused" {
  expect sample_of([(17, 1)], [], each(-1, 10_001)) fails :bad_moisture
}

test "an impossible sieve reading is refused" {
  reading = each((-1, 5), (65, 5), (14, -1), (14, 100_000_001))
  expect sample_of([(17, 1), reading], []) fails :bad_sieve(1)
}

test "an impossible defect reading is refused" {
  (count, milligrams) = each((-1, 5), (100_001, 200_000), (1, -1), (0, 150), (3, 0), (3, 2))
  expect sample_of([(17, 1)], [("black", count, milligrams)]) fails :bad_defect(0)
}

test "a name that isn't UTF-8 is refused" {
  latin_1 = concat(["da", [0xf1], "ado"])
  damaged = DefectReading { name: latin_1, count: 1, milligrams: 150 }
  expect Sample.new(1100, [SieveReading { screen: 17, milligrams: 1 }], [damaged]) fails :bad_name(
    0
  )
}

test "a reading that's entered twice is refused" {
  expect sample_of([(17, 1), (14, 1), (17, 1)], []) fails :repeated_sieve(2)
  expect sample_of([(17, 1)], [("sour", 1, 9), ("sour", 1, 9)]) fails :repeated_defect(1)
}

test "a sample needs some sound beans" {
  expect sample_of([], []) fails :no_sound_beans
  expect sample_of([(17, 0)], [("black", 1, 150)]) fails :no_sound_beans
}

expect sample_of(List.filled(101, (17, 1)), []) fails :too_many_readings

test "the largest readings are accepted" {
  sample = sample_of([(64, 100_000_000)], [("black", 100_000, 100_000_000)], each(0, 10_000))
  expect sample.milligrams() == 200_000_000
}

test "readings within 1% of the whole weight make the same sample as without it" {
  (sieves, defects) = ([(17, each(336_500, 340_000, 343_500)), (0, 9_000)], [("black", 7, 1_000)])
  expect weighed_sample_of(350_000, sieves, defects) == sample_of(sieves, defects)
}

test "readings that are a milligram further off are refused, with both weights" {
  (on_17, total) = each((336_499, 346_499), (343_501, 353_501))
  expect weighed_sample_of(350_000, [(17, on_17), (0, 9_000)], [("black", 7, 1_000)]) fails bad
    and bad == :wrong_weight(Weights { readings: total, weighed: 350_000 })
}

test "an impossible whole weight matches no readings" {
  weighed = each(0, -1, Int.min_value(), Int.max_value())
  expect weighed_sample_of(weighed, [(17, 1)], []) fails bad
    and bad == :wrong_weight(Weights { readings: 1, weighed })
}

test "any other fault in the readings comes before a wrong weight" {
  expect weighed_sample_of(350_000, [(17, 1)], [], -1) fails :bad_moisture
  expect weighed_sample_of(350_000, [(17, 1), (17, 1)], []) fails :repeated_sieve(1)
  expect weighed_sample_of(350_000, [(17, 1)], [("black", 3, 2)]) fails :bad_defect(0)
  expect weighed_sample_of(350_000, [(17, 0)], []) fails :no_sound_beans
}

fn message_for(bad: BadSample) -> Text { bad.message() }

// A message counts the readings from 1.
test message_for {
  :bad_moisture       => "the moisture isn't between 0% and 100%"
  :too_many_readings  => "there are more than 100 readings in a list"
  :bad_sieve(0)       => "sieve reading 1 has an impossible screen or weight"
  :repeated_sieve(1)  => "sieve reading 2 repeats a screen"
  :bad_defect(2)      => "defect reading 3 has an impossible count or weight"
  :repeated_defect(3) => "defect reading 4 repeats a name"
  :no_sound_beans     => "there are no sound beans on the sieves"
  :bad_name(4)        => "defect reading 5 has a name that isn't UTF-8"
}

fn wrong_weight_message(readings: Int, weighed: Int) -> Text {
  BadSample.wrong_weight(Weights { readings, weighed }).message()
}

test wrong_weight_message {
  1_987_400, 349_400 => "the readings add up to 1,987.400 g, but the whole sample weighed 349.400 g"
  50, -1             => "the readings add up to 0.050 g, but the whole sample weighed -0.001 g"
}
