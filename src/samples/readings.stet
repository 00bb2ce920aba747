// Checks a station's readings, and makes a sample of them.
part of samples

// The sound beans that stayed on one screen, after passing through the larger ones. The pan is
// screen 0.
pub data SieveReading { screen: Int, milligrams: Int }

// The beans that have one kind of defect, and what they weigh together. The name is in UTF-8.
pub data DefectReading { name: [u8], count: Int, milligrams: Int }

// Checks the station's readings, which may come in any order. `moisture` is in hundredths of a
// percent. Each bean belongs to one reading, and a kind of defect that wasn't found can be left
// out.
export fn Sample.new(moisture: Int, sieves: [SieveReading], defects: [DefectReading]) -> Sample
    fails BadSample {
  // **True reasons.** Good readings are never refused, and a refusal names a real fault.
  claim succeeds == are_good_readings(moisture, sieves, defects)
  claim if fails bad { is_fault_in(bad, moisture, sieves, defects, none) }

  // The sample is just what was read.
  claim if succeeds {
    result.moisture == moisture
      and is_permutation(result.sieves, check_sieves(sieves))
      and result.piles == check_defects(defects)
  }

  share = Share.of(moisture) else fail :bad_moisture
  if sieves.size > max_readings or defects.size > max_readings { fail :too_many_readings }

  stack = check_sieves(sieves).sorted_by(sieve => -sieve.screen)
  piles = check_defects(defects)
  if stack.sum(sieve => sieve.milligrams) == 0 { fail :no_sound_beans }
  Sample { moisture: share, sieves: stack, piles }
}

// As `Sample.new`, for a station that weighed the whole sample before it was split. The
// readings are also refused if their total differs from that weight by more than 1% of it.
export fn Sample.new_weighed(
  moisture: Int,
  sieves: [SieveReading],
  defects: [DefectReading],
  whole_milligrams: Int,
) -> Sample fails BadSample {
  // **Whole weight.** The sample that's graded weighs from 99% to 101% of what was given.
  claim if succeeds { is_within_1_percent(whole_weight(result), whole_milligrams) }

  // The weight changes nothing else.
  claim if succeeds { result == Sample.new(moisture, sieves, defects) }

  // **True reasons.**
  claim succeeds
    == (are_good_readings(moisture, sieves, defects)
      and is_within_1_percent(total_weight(sieves, defects), whole_milligrams))
  claim if fails bad {
    is_fault_in(bad, moisture, sieves, defects, whole_milligrams)
  }

  sample = Sample.new(moisture, sieves, defects)
  check_weight(sample.milligrams(), whole_milligrams)
  sample
}

fn check_weight(total_milligrams: Int, whole_milligrams: Int) fails BadSample {
  difference = i128(total_milligrams) - whole_milligrams
  if max(difference, -difference) * 100 > whole_milligrams {
    fail :wrong_weight(Weights { readings: total_milligrams, weighed: whole_milligrams })
  }
}

fn check_sieves(readings: [SieveReading]) -> List<Sieve> fails BadSample {
  claim succeeds == are_good_sieves(readings)
  claim if fails bad { is_sieve_fault(bad, readings) }
  claim if succeeds {
    result.size == readings.size and every at, sieve in result {
      sieve.screen == readings[at].screen and sieve.milligrams == readings[at].milligrams
    }
  }

  var sieves = List<Sieve>()
  for at, reading in readings {
    screen = Screen.of(reading.screen) else fail :bad_sieve(at)
    milligrams = Milligrams.of(reading.milligrams) else fail :bad_sieve(at)
    if sieves.any(sieve => sieve.screen == screen) { fail :repeated_sieve(at) }
    sieves.push(Sieve { screen, milligrams })
  }

  sieves
}

fn check_defects(readings: [DefectReading]) -> List<Pile> fails BadSample {
  claim succeeds == are_good_defects(readings)
  claim if fails bad { is_defect_fault(bad, readings) }
  claim if succeeds {
    result.size == readings.size and every at, pile in result {
      readings[at]
        == DefectReading { name: pile.name, count: pile.count, milligrams: pile.milligrams }
    }
  }

  var piles = List<Pile>()
  for at, reading in readings {
    name = reading.name.utf8() else fail :bad_name(at)
    count = Count.of(reading.count) else fail :bad_defect(at)
    milligrams = Milligrams.of(reading.milligrams) else fail :bad_defect(at)
    if not is_possible_pile(count, milligrams) { fail :bad_defect(at) }
    if piles.any(pile => pile.name == name) { fail :repeated_defect(at) }
    piles.push(Pile { name, count, milligrams })
  }

  piles
}

// These give NOTES.md's numbers again, so that a change to one of the code's limits is noticed.
pub spec fn are_good_readings(
  moisture: Int,
  sieves: [SieveReading],
  defects: [DefectReading],
) -> Bool {
  0 <= moisture <= 10_000
    and sieves.size <= 100
    and defects.size <= 100
    and are_good_sieves(sieves)
    and are_good_defects(defects)
    and any sieve in sieves { sieve.milligrams > 0 }
}

spec fn are_good_sieves(sieves: [SieveReading]) -> Bool {
  every at, sieve in sieves { is_possible_sieve(sieve) and not repeats_screen(sieves, at) }
}

spec fn are_good_defects(defects: [DefectReading]) -> Bool {
  every at, defect in defects {
    is_utf8(defect.name) and is_possible_defect(defect) and not repeats_name(defects, at)
  }
}

spec fn is_possible_sieve(sieve: SieveReading) -> Bool {
  0 <= sieve.screen <= 64 and 0 <= sieve.milligrams <= 100_000_000
}

spec fn is_possible_defect(defect: DefectReading) -> Bool {
  (defect.count == 0 and defect.milligrams == 0)
    or (1 <= defect.count <= 100_000 and defect.count <= defect.milligrams <= 100_000_000)
}

spec fn repeats_screen(sieves: [SieveReading], at: Int) -> Bool {
  any earlier in 0..at { sieves[earlier].screen == sieves[at].screen }
}

spec fn repeats_name(defects: [DefectReading], at: Int) -> Bool {
  any earlier in 0..at { defects[earlier].name == defects[at].name }
}

spec fn total_weight(sieves: [SieveReading], defects: [DefectReading]) -> Int {
  sieves.sum(sieve => sieve.milligrams) + defects.sum(defect => defect.milligrams)
}

spec fn is_within_1_percent(total: Int, weighed: Int) -> Bool {
  99 * weighed <= 100 * total <= 101 * weighed
}

// `weighed` is the whole weight, if one was given.
pub spec fn is_fault_in(
  bad: BadSample,
  moisture: Int,
  sieves: [SieveReading],
  defects: [DefectReading],
  weighed: Int?,
) -> Bool {
  match bad {
    :bad_moisture => not 0 <= moisture <= 10_000
    :too_many_readings => sieves.size > 100 or defects.size > 100
    :bad_sieve(_) | :repeated_sieve(_) => is_sieve_fault(bad, sieves)
    :bad_name(_) | :bad_defect(_) | :repeated_defect(_) => is_defect_fault(bad, defects)
    :no_sound_beans => every sieve in sieves { sieve.milligrams == 0 }
    // Any other fault comes first.
    :wrong_weight(weights) => are_good_readings(moisture, sieves, defects)
      and weights.readings == total_weight(sieves, defects)
      and weighed == weights.weighed
      and not is_within_1_percent(weights.readings, weights.weighed)
  }
}

spec fn is_sieve_fault(bad: BadSample, sieves: [SieveReading]) -> Bool {
  (bad is :bad_sieve(at) and at < sieves.size and not is_possible_sieve(sieves[at]))
    or (bad is :repeated_sieve(at) and at < sieves.size and repeats_screen(sieves, at))
}

spec fn is_defect_fault(bad: BadSample, defects: [DefectReading]) -> Bool {
  (bad is :bad_defect(at) and at < defects.size and not is_possible_defect(defects[at]))
    or (bad is :bad_name(at) and at < defects.size and not is_utf8(defects[at].name))
    or (bad is :repeated_defect(at) and at < defects.size and repeats_name(defects, at))
}
