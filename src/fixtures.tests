// The standards, samples and helpers that several files of tests share.
import /coffee { Appraisal }
import ./compiler { compile }
import ./plans { Outcome, Plan }
import ./samples { DefectReading, Sample, SieveReading }
import ./standards { Standard }

// Each sieve is (screen, milligrams), and each defect is (name, count, milligrams).
pub fn sample_of(sieves: [(Int, Int)], defects: [(Str, Int, Int)], moisture: Int = 1100) -> Sample {
  Sample.new(moisture, sieves.map(sieve_reading), defects.map(defect_reading))
}

pub fn weighed_sample_of(
  whole_milligrams: Int,
  sieves: [(Int, Int)],
  defects: [(Str, Int, Int)],
  moisture: Int = 1100,
) -> Sample {
  Sample.new_weighed(
    moisture,
    sieves.map(sieve_reading),
    defects.map(defect_reading),
    whole_milligrams,
  )
}

fn sieve_reading(sieve: (Int, Int)) -> SieveReading {
  SieveReading { screen: sieve.0, milligrams: sieve.1 }
}

fn defect_reading(defect: (Str, Int, Int)) -> DefectReading {
  DefectReading { name: defect.0, count: defect.1, milligrams: defect.2 }
}

pub fn three_grades() -> Standard {
  compile("""
    defect black counts 1
    defect broken counts 1/5

    grade Supremo pays 22000 per kg
      moisture 10% to 12%
      at least 90% on screen 17
      at most 2 defects per 100 g
    grade Excelso pays 20000 per kg
      moisture 10% to 12.5%
      at most 4 defects per 100 g
    grade Corriente pays 18000 per kg
      at most 20 defects per 100 g
    """)
}

pub const a_b = """
  grade A pays 24000 per kg
    moisture 10% to 12%
    at least 90% on screen 17
  grade B pays 20000 per kg
  """

pub const mirador: [u8] = embed "../hosts/c/mirador.standard"

// The sample in hosts/c/lot.txt, at any moisture.
pub fn example_lot(moisture: Int) -> Sample {
  defects = [
    ("black", 6, 840),
    ("sour", 5, 750),
    ("stone", 1, 600),
    ("shell", 7, 630),
    ("broken", 32, 2_280),
    ("insect", 16, 2_400),
  ]
  sample_of([(17, 182_000), (15, 121_000), (14, 30_500), (0, 9_000)], defects, moisture)
}

pub fn plan_in(outcome: Outcome) -> Plan {
  :planned(plan) = outcome else panic("there should be a plan")
  plan
}

pub fn plan_at(appraisal: Appraisal, rank: Size) -> Plan {
  plan_in(appraisal.upgrades[rank].outcome)
}

// The milligrams that a plan takes from each screen, with the largest screen first.
pub fn sieved_out(plan: Plan) -> List<Int> { plan.sieve_out.map(out => out.milligrams) }

// The beans that a plan takes from each pile, in the order that they were read.
pub fn picked_out(plan: Plan) -> List<Int> { plan.pick_out.map(out => out.count) }
