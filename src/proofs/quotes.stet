// Why a quote doesn't depend on the order of the sample's piles.
part of quotes

pub proof fn a_quote_ignores_order(
  a: Quote,
  b: Quote,
  standard: Standard,
  one: Sample,
  other: Sample,
) {
  require is_reordering(one, other) and a.lot_grams == b.lot_grams
  require is_right_quote(a, standard, one) and is_right_quote(b, standard, other)

  claim a.grade == b.grade and a.payment == b.payment

  prove every grade in standard.grades {
    satisfies(one, grade, standard.defects) == satisfies(other, grade, standard.defects)
  }
}
