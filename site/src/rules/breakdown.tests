import ./ledger { lines_of }
import ./money { one_euro }
import ./samples { declared_by, electric_car }

// Ten cars are built in a month. Without Ash's declaration, nothing in the battery is regional.
fn chart(facet: Facet, filters: [Filter]) -> List<Text> {
  lines = lines_of(electric_car(), declared_by(["Birch"]))
  bars(visible(lines, filters, facet), facet)
    .map(bar => "{bar.label} {bar.foreign() / one_euro} of {bar.total() / one_euro}")
}

test "bars add up a month's spending, with the most foreign first" {
  expect chart(:country, []) == ["Japan 42000 of 42000", "Poland 18000 of 58000"]
  expect chart(:component, [])
    == ["Battery 40000 of 40000", "Far part 20000 of 20000", "Body 0 of 40000"]
}

test "a filter narrows the other charts, but not its own" {
  filters = [
    Filter { facet: :country, label: "Japan" },
    Filter { facet: :component, label: "Battery" },
  ]
  expect chart(:supplier, filters) == ["Far 22000 of 22000"]
  expect chart(:country, filters) == ["Japan 22000 of 22000", "Poland 18000 of 18000"]
}
