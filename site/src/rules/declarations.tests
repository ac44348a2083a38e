fn month(number: time.Month) -> YearMonth { YearMonth { year: 2026, month: number } }

// These are out of order, with a gap in July and an overlap in October.
const filed: List<Declaration> = [
  Declaration { supplier: "Ash", first: month(10), last: month(11) },
  Declaration { supplier: "Ash", first: month(3), last: month(6) },
  Declaration { supplier: "Ash", first: month(8), last: month(10) },
  Declaration { supplier: "Birch", first: month(1), last: month(2) },
]

test "a declaration is valid in its first and last months, and not beyond them" {
  valid = YearMonth.through(month(1), month(12)).filter(at => declared_in(filed, at).has("Ash"))
  expect valid.map(at => Int(at.month)) == [3, 4, 5, 6, 8, 9, 10, 11]
}

test "a supplier's status names the latest month that it has covered" {
  expect status_of(filed, "Ash", month(2)) == :missing
  expect status_of(filed, "Ash", month(6)) == :valid(month(6))
  expect status_of(filed, "Ash", month(7)) == :expired(month(6))
  expect status_of(filed, "Ash", month(10)) == :valid(month(11))
  expect status_of(filed, "Ash", month(12)) == :expired(month(11))
  expect status_of(filed, "Cedar", month(6)) == :missing
}

test "a cover is ending in its last three months" {
  ending = YearMonth.through(month(1), month(12)).filter(at => ends_within(filed, "Ash", at, 3))
  expect ending.map(at => Int(at.month)) == [4, 5, 6, 9, 10, 11]
  expect ends_within(filed, "Ash", month(10), 2) and not ends_within(filed, "Ash", month(10), 1)
}

fn ash(first: time.Month, last: time.Month) -> Declaration {
  Declaration { supplier: "Ash", first: month(first), last: month(last) }
}

test "a cover runs through any number of renewals in any order, and stops at one uncovered month" {
  chain: List<Declaration> = [ash(7, 8), ash(10, 12), ash(4, 6), ash(5, 5), ash(3, 3), ash(1, 2)]
  listed = if each(false, true) { chain.reversed() } else { chain }
  expect status_of(listed, "Ash", month(1)) == :valid(month(8))
  expect status_of(listed, "Ash", month(9)) == :expired(month(8))
  ending = YearMonth.through(month(1), month(12)).filter(at => ends_within(listed, "Ash", at, 3))
  expect ending.map(at => Int(at.month)) == [6, 7, 8, 10, 11, 12]
}

test "another supplier's declaration doesn't carry a cover on" {
  expect status_of(filed, "Birch", month(1)) == :valid(month(2))
}

test "a cover runs on into a new year, and as far as the calendar goes" {
  (january, end) = (YearMonth { year: 2027, month: 1 }, YearMonth { year: 9999, month: 12 })
  listed = [Declaration { supplier: "Ash", first: january, last: end }, ash(11, 12)]
  expect status_of(listed, "Ash", month(11)) == :valid(end)
  expect not ends_within(listed, "Ash", month(12), 3) and ends_within(listed, "Ash", end, 3)
}
