import ./compiler { compile }
import ./fixtures { sample_of }

const kinds = """
  defect black counts 1 in primary
  defect stone counts 1 in primary
  defect broken counts 1/5
  defect silverskin counts 0
  grade A pays 1 per kg
  """

// The group needs a limit, even in a test that gives grade A none.
const lower_grade = "\ngrade B pays 1 per kg\nat most 9 primary defects per 100 g"

// Returns how many beans go from each pile, of a sample that weighs 100 g in all.
fn picked(limits: [Str], piles: [(Str, Int, Int)]) -> List<Int> {
  lines = limits.map(limit => "\nat most {limit} defects per 100 g")
  standard = compile(kinds + lines.join("") + lower_grade)
  sample = sample_of([(17, 100_000 - piles.sum(pile => pile.2))], piles)
  left = pick(sample, standard.grades[0].defect_limits, standard.defects)
  List.filled_by(piles.size, at => piles[at].1 - left.piles[at].count)
}

test "nothing goes if the limits are met" { expect picked(["8"], [("black", 8, 1200)]) == [0] }

test "the lighter sample is allowed fewer defects, so one more bean has to go" {
  expect picked(["8"], [("black", 10, 1500)]) == [3]
}

test "the beans that count most for their weight go first" {
  expect picked(["8.5"], [("broken", 25, 1750), ("black", 6, 900)]) == [0, 3]
}

test "a chip goes instead of a whole bean, if that's enough" {
  expect picked(["1.1"], [("black", 1, 150), ("broken", 1, 70)]) == [0, 1]
}

test "beans go back if a stone had to go anyway" {
  expect picked(["0.9"], [("broken", 3, 210), ("stone", 1, 2000)]) == [0, 1]
}

test "what goes for a narrow limit counts toward a wide one" {
  expect picked(["3.5", "0 stone"], [("black", 3, 450), ("stone", 1, 2000)]) == [0, 1]
}

test "a limit takes only the beans that it counts" {
  piles = [("black", 2, 300), ("broken", 9, 630), ("silverskin", 4, 600)]
  expect picked(["0 primary"], piles) == [2, 0, 0]
  expect picked(["0"], piles) == [2, 9, 0]
}

test "one black bean goes instead of dozens that barely help" {
  // An insect-damaged bean takes with it 0.0326 of the allowance, and sheds only 0.0333.
  standard = compile("""
    defect black counts 1
    defect insect counts 1/30
    grade A pays 1 per kg
      at most 76 defects per 350 g
    """)
  sample = sample_of([(17, 329_010)], [("black", 74, 11_840), ("insect", 61, 9_150)])
  left = pick(sample, standard.grades[0].defect_limits, standard.defects)
  expect left.piles.map(pile => Int(pile.count)) == [73, 61]
}

// Returns how many beans stay, of the largest sample that's allowed. Each pile has this weight.
fn left_of_ten_million(milligrams: Int) -> Int {
  names = List.filled_by(100, at => "kind{at}")
  declared = names.map(name => "defect {name} counts 1\n").join("")
  standard = compile("{declared}grade A pays 1 per kg\nat most 1 defect per 1 g")
  sample = sample_of([(17, 1)], names.map(name => (name[..], 100_000, milligrams)))
  pick(sample, standard.grades[0].defect_limits, standard.defects).piles.sum(pile => pile.count)
}

test "beans that barely help aren't picked a few at a time" {
  // A bean of 1 g would bring its own allowance. The sound beans make up for 1 mg that's short.
  short = 10.pow(each(0..8))
  expect left_of_ten_million(100_000_000 - short) == 100_000 / short
}
