// Short ways to write the tests' inputs.
import ./samples { DefectReading, Sample, SieveReading }

// Each sieve is (screen, milligrams), and each defect is (name, count, milligrams).
pub fn sample_of(sieves: [(Int, Int)], defects: [(Str, Int, Int)], moisture: Int = 1100) -> Sample {
  Sample.new(
    moisture,
    sieves.map(((screen, milligrams)) => SieveReading { screen, milligrams }),
    defects.map(((name, count, milligrams)) => DefectReading { name, count, milligrams }),
  )
}
