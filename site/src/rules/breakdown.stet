// A month's spending on parts, by supplier, country or component.
import ./ledger { Line, Origin }

pub type Facet = supplier | country | component

pub fn key_of(line: Line, facet: Facet) -> Str {
  match facet {
    :supplier => line.part.supplier
    :country => line.part.made_in.label
    :component => line.component
  }
}

// Keeps only the lines that have this key.
pub data Filter { facet: Facet, label: Text }

// A chart leaves out its own filter, so that its other bars are still there to be chosen.
pub fn visible(lines: [Line], filters: [Filter], chart: Facet) -> List<Line> {
  lines.filter(
    line => filters.all(
      filter => filter.facet == chart or key_of(line, filter.facet) == filter.label
    )
  )
}

// `amounts` has the spending of each origin, in the order of that table.
pub data Bar { key label: Text, amounts: [Int; 4] }

pub fn Bar.amount(self, origin: Origin) -> Int { @amounts[Int(origin)] }

pub fn Bar.total(self) -> Int { @amounts.sum() }

pub fn Bar.foreign(self) -> Int { @amount(:imported) + @amount(:undeclared) }

spec fn length(bar: Bar) -> Int {
  bar.amounts[0] + bar.amounts[1] + bar.amounts[2] + bar.amounts[3]
}

// The bars with the most that counts as foreign come first.
pub fn bars(lines: [Line], facet: Facet) -> List<Bar> {
  // No line's cost is left out of a chart, or is in it twice.
  claim result.sum(length) == lines.sum(line => line.cost * line.cars)

  var by_key = Map<Text, Bar>()
  for at, line in lines {
    invariant by_key.values().sum(length) == lines[..at].sum(done => done.cost * done.cars)

    label = key_of(line, facet)
    edit bar = by_key.get_or_insert(label, Bar { label, amounts: [0; 4] })
    bar.amounts[Int(line.origin)] += line.cost * line.cars
  }

  by_key.values().sorted_by(bar => (-bar.foreign(), -bar.total()))
}
