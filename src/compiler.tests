import ./defects { Fraction }
import ./fixtures { sample_of }
import ./quotes { quote }

fn fraction(numerator: Int, denominator: Int) -> Fraction { Fraction { numerator, denominator } }

test "every sort of line is compiled" {
  standard = compile("""
    # A comment
    defect black counts 1 in primary
    defect broken counts 2/10  # and another

    grade Excelso Nariño pays 24500 per kg
      moisture 10% to 12.5%
      at least 95% on screen 17
      at most 1.05% under screen 14
      at most 2.5 defects per 350 g
      at most 1 primary defect per 500 g
      at most 10/3 broken defects per 100 g
    grade Pasilla pays 9000 per kg
    """)

  expect standard.defects.kinds == Map.of_pairs([
    ("black", Kind { worth: fraction(1, 1), group: "primary" }),
    ("broken", Kind { worth: fraction(1, 5) }),
  ])

  excelso = Grade {
    name: "Excelso Nariño",
    price: 24_500,
    moisture: MoistureRange { driest: 1000, wettest: 1250 },
    size_limits: [
      SizeLimit { screen: 17, least_held: 9500 },
      SizeLimit { screen: 14, least_held: 9895 },
    ],
    defect_limits: [
      DefectLimit { scope: :all_kinds, most: fraction(5, 2), per_grams: 350 },
      DefectLimit { scope: :named("primary"), most: fraction(1, 1), per_grams: 500 },
      DefectLimit { scope: :named("broken"), most: fraction(10, 3), per_grams: 100 },
    ],
  }

  expect standard.grades == [excelso, Grade { name: "Pasilla", price: 9000 }]
}

test "a file from a Windows editor is accepted" {
  standard = compile("\u{feff}grade A pays 5 per kg\r\n\tmoisture 1% to 2%\r\n")
  expect standard.grades[0].moisture == MoistureRange { driest: 100, wettest: 200 }
}

test "a line break that hides nothing is accepted" {
  ending = each("\r\r\n", "\n\r", "\n\u{c}\n")
  best = "grade A pays 5 per kg # Best{ending}moisture 1% to 2%{ending}"
  expect compile("{best}grade B pays 4 per kg\r").grades.size == 2
}

test "a limit can't be lost in a comment that ends in some other line break" {
  line_break = each("\r", "\u{b}", "\u{c}", "\u{85}", "\u{2028}", "\u{2029}")
  expect compile(
    "grade A pays 5 per kg\n# Dry coffee only{line_break}moisture 1% to 2%\n"
  ) fails BadStandard {
    line: 2,
    message: "this line has a line break in it that isn't LF or CR LF",
  }
}

test "lines that have run together aren't taken for a grade's name" {
  lines = ["grade A pays 9 per kg", "moisture 1% to 2%", "grade B pays 5 per kg"]
  expect compile(lines.join(each("\r", " ", "; ", ""))) fails BadStandard { line: 1, .. }
}

const limit_in_name = "this grade's name has a limit in it, which needs a line of its own"

test "a limit in a grade's line isn't taken for part of its name" {
  limit = each("at least 90% on screen 17", "moisture 10% to 12%", "at most 8 defects")
  below = each("", "at most 9 defects per 350 g\n")
  source = "grade A {limit} pays 24000 per kg\n{below}grade B pays 20000 per kg"
  expect compile(source) fails bad and bad == BadStandard { line: 1, message: limit_in_name }
}

test "a grade's name can have numbers, or the words of a limit" {
  name = each(
    "Arabica 100%",
    "Low moisture",
    "Excelso 15",
    "at least",
    "at most ten",
    "Moisture 12",
    "At least 90%",
    "Flat most 8",
    "at 8 least 9",
    "Low-moisture 12",
    "moisture No2",
  )
  expect compile("grade {name} pays 24000 per kg").grades[0].name == name
}

test "only the last grade can have no limits" {
  first = "grade A pays 24000 per kg\n"
  expect compile(first).grades.size == 1
  expect compile("{first}grade B pays 20000 per kg\nmoisture 10% to 12%") fails BadStandard {
    line: 2,
    message: "no lot could get this grade, since 'A' above it has no limits",
  }
}

test "a limit that every lot meets is still a limit" {
  standard = compile("grade A pays 24000 per kg\nmoisture 0% to 100%\ngrade B pays 20000 per kg")
  sample = sample_of([(17, 350_000)], [], moisture: 1500)
  expect quote(standard, sample, 500_000).payment == 12_000_000
}

// Returns the message for a line that comes after four good ones.
fn mistake_in(line: Str) -> Text {
  start = "defect black counts 1/11 in primary\ngrade A pays 100 per kg\nmoisture 1% to 2%\n"
    + "at most 1 primary defect per 9 g\n"
  _ = compile(start + line) catch bad {
    expect bad.line == 5
    return bad.message
  }

  "accepted"
}

test mistake_in {
  "defect black counts 1"            => "'black' is already declared"
  "defect primary counts 1"          => "'primary' is already declared"
  "defect sour counts 1 in black"    => "'black' is a defect, so it can't be a group"
  "defect sour counts 1 in sour"     => "'sour' is a defect, so it can't be a group"
  "defect a counts 1 in PRIMARY"     => "'PRIMARY' looks like a group above, but isn't typed the same way"
  "defect a counts 1 in primáry"     => "no limit names the group 'primáry'"
  "defect sour counts 1/99991"       => "the defects' common denominator is over 1000000"
  "grade A pays 90 per kg"           => "there's already a grade named 'A'"
  "grade B pays 101 per kg"          => "grades go from best to worst, but this pays more than 'A'"
  "grade B pays 100 per kg"          => "accepted"
  "grade B pays 24.000 per kg"       => "'24.000' isn't a whole number from 0 to 1000000000"
  "grade pays 90 per kg"             => "expected a line like 'grade Supremo pays 24000 per kg'"
  "grade B 9 per kg pays 5 per kg"   => "each grade needs a line of its own"
  "grade Pays de pays pays 9 per kg" => "accepted"
  "moisture 12% to 10%"              => "the lower moisture has to come first"
  "moisture 10% to 12%"              => "this grade already has a moisture range"
  "at least 100.01% on screen 17"    => "'100.01%' isn't a percentage from 0% to 100.00%"
  "at least 95 on screen 17"         => "'95' isn't a percentage from 0% to 100.00%"
  "at least 95% on screen 0"         => "'0' isn't a whole number from 1 to 64"
  "at most 1 defect per 0 g"         => "'0' isn't a whole number from 1 to 100000"
  "at most 2 sour defects per 350 g" => "no defect or group above is named 'sour'"
  "defect sour counts 1/0"           => "'1/0' isn't a number like 8, 2.5 or 1/3, or its numerator is over 100000 or its denominator over 1000000"
  "defect sour"                      => "expected a line like 'defect broken counts 1/5 in minor'"
  "moisture 10%"                     => "expected a line like 'moisture 10% to 12%'"
  "at most 5% on screen 17"          => "expected a line like 'at least 95% on screen 17' or 'at most 8 defects per 350 g'"
  "price 5"                          => "expected 'defect', 'grade', 'moisture', 'at least' or 'at most'"
}

// Each of these defects has several mistakes, and gets the message for the first that's checked.
test mistake_in {
  "defect primary counts 1 in black"   => "'primary' is already declared"
  "defect Black counts 1 in black"     => "'black' is a defect, so it can't be a group"
  "defect Black counts 1 in Black"     => "'Black' is a defect, so it can't be a group"
  "defect Black counts 1 in BLACK"     => "'BLACK' looks like a defect above, but isn't typed the same way"
  "defect Primary counts 1 in primary" => "'primary' looks like its defect, but isn't typed the same way"
  "defect Black counts 1/99991"        => "'Black' looks like a defect above, but isn't typed the same way"
}

test "a standard needs a grade above its limits" {
  expect compile("") fails BadStandard { message: "the standard has no grades", .. }

  limit = each("moisture 1% to 2%", "at least 5% on screen 14", "at most 2 defects per 9 g")
  expect compile(limit) fails BadStandard {
    line: 1,
    message: "a limit has to come below its grade",
  }
}

test "a file in Latin-1 is refused at its first accent" {
  expect compile(concat(["\ngrade Nari", [0xf1], "o pays 5 per kg"])) fails BadStandard {
    line: 2,
    message: "this line isn't UTF-8",
  }
}

test "a limit on a group counts a kind that joins it further down" {
  standard = compile("""
    defect black counts 1 in primary
    grade A pays 5 per kg
      at most 0 primary defects per 350 g
    defect sour counts 1 in primary
    """)
  expect standard.rank_of(sample_of([(17, 1_000)], [("sour", 0, 0)])) == 0
  expect standard.rank_of(sample_of([(17, 1_000)], [("sour", 1, 150)])) is none
}

test "a kind can't slip out of its group by a name that only looks the same" {
  group = each("Daño", "daño\u{a0}", "dan\u{303}o", "da\u{200b}ño", "\u{feff}daño")
  source = "defect black counts 1 in daño\ndefect sour counts 1 in {group}\ngrade A pays 5 per kg"
  expect compile("{source}\nat most 0 daño defects per 350 g") fails BadStandard {
    line: 2,
    message: "'{group}' looks like a group above, but isn't typed the same way",
  }
}

// The grades to put below a test's defects. A allows none of this kind or group.
fn grades_banning(name: Str) -> Text {
  """

    grade A pays 24000 per kg
      at most 0 {name} defects per 350 g
    grade B pays 20000 per kg
    """
}

test "a kind can't look like another kind, or like a group" {
  (first, second, line, likeness) = each(
    ("black counts 1", "Black counts 1", 2, "'Black' looks like a defect above"),
    ("black counts 1", "sour counts 1 in Black", 2, "'Black' looks like a defect above"),
    ("sour counts 1 in black", "Black counts 1", 2, "'Black' looks like a group above"),
    ("dañado counts 1", "dan\u{303}ado counts 1", 2, "'dan\u{303}ado' looks like a defect above"),
    ("black counts 1 in Black", "sour counts 1", 1, "'Black' looks like its defect"),
  )
  expect compile("defect {first}\ndefect {second}" + grades_banning("black")) fails bad
    and bad == BadStandard { line, message: "{likeness}, but isn't typed the same way" }
}

test "two kinds can differ by just an accent" {
  expect compile("defect black counts 1\ndefect bláck counts 1" + grades_banning("black")) succeeds
}

test "grades' names can look like any others, and a sample's names have to match exactly" {
  source = "defect black counts 1\ndefect sour counts 1" + grades_banning("black")
  standard = compile(source.replace("grade A", "grade Black").replace("grade B ", "grade BLACK "))
  sample = sample_of([(17, 348_000)], [("Black", 9, 1_200)])
  expect quote(standard, sample, 500_000) fails :unknown_defect("Black")
}

test "two groups can differ by just an accent" {
  defects = "defect black counts 1 in primary\ndefect sour counts 1 in primáry"
  limit = "\nat most 1 primáry defect per 9 g"
  expect compile(defects + grades_banning("primary") + limit).defects.has_group("primáry")
}

test "a kind counts against its group, and a standard with no size limit needs no pan" {
  defects = "defect black counts 1 in primary\ndefect sour counts 1 in primary"
  sample = sample_of([(17, 342_500)], [("sour", 50, 7_500)])
  quoted = quote(compile(defects + grades_banning("primary")), sample, 500_000)
  expect quoted.grade?.name == "B" and quoted.payment == 10_000_000
}

test "a kind can't slip out of its group by a misspelling" {
  defects = "defect black counts 1 in primary\ndefect sour counts 1 in primry"
  expect compile(defects + grades_banning("primary")) fails BadStandard {
    line: 2,
    message: "no limit names the group 'primry'",
  }
}

test "any other mistake comes before a group that no limit names" {
  defects = "defect black counts 1 in primary\ndefect sour counts 1 in primry"
  source = defects + grades_banning("primary")
  expect compile(source.replace("20000", "25000")) fails BadStandard {
    line: 5,
    message: "grades go from best to worst, but this pays more than 'A'",
  }

  expect compile(source.lines()[..2].join("\n")) fails BadStandard {
    line: 1,
    message: "the standard has no grades",
  }
}

test "each group needs a limit of its own, in any grade" {
  var source = """
    defect broken counts 1/5 in minor
    defect shell counts 1/3 in light
    defect insect counts 1/10 in minor
    grade A pays 24000 per kg
      at most 8 defects per 350 g
      at most 2 broken defects per 350 g
    grade B pays 20000 per kg
    """
  expect compile(source) fails BadStandard { line: 1, message: "no limit names the group 'minor'" }

  source += "\nat most 9 minor defects per 350 g"
  expect compile(source) fails BadStandard { line: 2, message: "no limit names the group 'light'" }

  source += "\nat most 9 light defects per 350 g"
  expect compile(source).grades.size == 2
}
