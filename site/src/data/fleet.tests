import ../rules/breakdown { Facet, bars }
import ../rules/content { qualifies }
import ../rules/duty { duty_owed }
import ../rules/ledger { lines_of }
import ../rules/money { currency_count }
import ../rules/parts { Part }
import ../rules/scenario { WhatIf, conditions_in, max_shift }
import ./rates { months }
import ./suppliers { filings, supplier_named }

test "no two models share a name" { expect Set.of(models.map(it => it.name)).size == models.size }

test "every month has models on both sides of the threshold" {
  under = conditions_in(months[each(0..24)], filings, WhatIf {})
  expect 0 < models.count(it => qualifies(it, under)) < models.size
}

test "the harshest what-if can be worked out without overflow" {
  under = conditions_in(months[each(0..24)], filings, WhatIf {
    threshold: 100,
    shifts: [max_shift; currency_count],
  })

  expect duty_owed(models, under) > 0
}

fn parts_of(items: [Item]) -> List<Part> {
  items.flat_map(item => match item {
    :part(part) => List.filled(1, part)
    :assembly(_, inner) => parts_of(inner)
  })
}

// The impact panel says that nothing is at stake for a supplier abroad, without working it out.
test "no supplier abroad has a declaration, or makes a part in the region" {
  expect filings.all(filed => supplier_named(filed.supplier).country.is_in_region)
  for part in models.flat_map(model => parts_of(model.components)) {
    expect supplier_named(part.supplier).country.is_in_region or not part.made_in.is_in_region
  }
}

// A declaration names its supplier, so one would otherwise cover the other's parts.
test "no two suppliers share a name" {
  expect Set.of(Supplier.all.map(it => Text(it.label))).size == Supplier.all.size
}

test "no declaration ends before it begins" { expect filings.all(it => it.first <= it.last) }

test "the longest bar that a chart can have is worked out without overflow" {
  under =
    conditions_in(months[each(0..24)], filings, WhatIf { shifts: [max_shift; currency_count] })
  lines = models.flat_map(model => lines_of(model, under))
  expect bars(lines, each(Facet.supplier, :country, :component)).all(bar => bar.total() > 0)
}
