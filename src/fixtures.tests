// Short ways to write the tests' inputs.
import ./compiler { compile }
import ./samples { DefectReading, Sample, SieveReading }
import ./standards { Standard }

// Each sieve is (screen, milligrams), and each defect is (name, count, milligrams).
pub fn sample_of(sieves: [(Int, Int)], defects: [(Str, Int, Int)], moisture: Int = 1100) -> Sample {
  Sample.new(
    moisture,
    sieves.map(((screen, milligrams)) => SieveReading { screen, milligrams }),
    defects.map(((name, count, milligrams)) => DefectReading { name, count, milligrams }),
  )
}

pub fn three_grades() -> Standard {
  compile("""
    defect black counts 1
    defect broken counts 1/5

    grade Supremo pays 22000 per kg
      moisture 10% to 12%
      at least 90% on screen 17
      at most 2 defects per 100 g
    grade Excelso pays 20000 per kg
      moisture 10% to 12.5%
      at most 4 defects per 100 g
    grade Corriente pays 18000 per kg
      at most 20 defects per 100 g
    """)
}
