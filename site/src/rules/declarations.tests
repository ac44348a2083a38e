fn month(number: time.Month) -> YearMonth { YearMonth { year: 2026, month: number } }

// These are out of order, with a gap in July and an overlap in October.
const filed: List<Declaration> = [
  Declaration { supplier: "Ash", first: month(10), last: month(11) },
  Declaration { supplier: "Ash", first: month(3), last: month(6) },
  Declaration { supplier: "Ash", first: month(8), last: month(10) },
  Declaration { supplier: "Birch", first: month(1), last: month(2) },
]

test "a declaration is valid in its first and last months, and not beyond them" {
  valid = YearMonth.through(month(1), month(12)).filter(at => declared_in(filed, at).has("Ash"))
  expect valid.map(at => Int(at.month)) == [3, 4, 5, 6, 8, 9, 10, 11]
}

test "a supplier's status names the latest month that it has covered" {
  expect status_of(filed, "Ash", month(2)) == :missing
  expect status_of(filed, "Ash", month(6)) == :valid(month(6))
  expect status_of(filed, "Ash", month(7)) == :expired(month(6))
  expect status_of(filed, "Ash", month(10)) == :valid(month(11))
  expect status_of(filed, "Ash", month(12)) == :expired(month(11))
  expect status_of(filed, "Cedar", month(6)) == :missing
}

test "a declaration is ending in its last three months, unless a longer one has begun" {
  ending = YearMonth.through(month(1), month(12)).filter(at => ends_within(filed, "Ash", at, 3))
  expect ending.map(at => Int(at.month)) == [4, 5, 6, 8, 9, 10, 11]
  expect ends_within(filed, "Ash", month(10), 2) and not ends_within(filed, "Ash", month(10), 1)
}
