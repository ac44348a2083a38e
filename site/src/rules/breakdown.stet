// A month's spending on parts, by supplier, country or component.
import ./ledger { Line, Origin }

pub type Facet = supplier | country | component

pub fn key_of(line: Line, facet: Facet) -> Str {
  match facet {
    :supplier => line.part.supplier
    :country => line.part.made_in.label
    :component => line.component
  }
}

spec fn is_under(line: Line, facet: Facet, label: Str) -> Bool {
  (facet == :supplier and line.part.supplier == label)
    or (facet == :country and line.part.made_in.label == label)
    or (facet == :component and line.component == label)
}

// Keeps only the lines that have this key.
pub data Filter { facet: Facet, label: Text }

// A chart leaves out its own filter, so that its other bars are still there to be chosen.
pub fn visible(lines: [Line], filters: [Filter], chart: Facet) -> List<Line> {
  claim result == lines.filter(line => {
    every filter in filters {
      filter.facet == chart or is_under(line, filter.facet, filter.label)
    }
  })

  lines.filter(
    line => filters.all(
      filter => filter.facet == chart or key_of(line, filter.facet) == filter.label
    )
  )
}

// `amounts` has the spending of each origin, in the order of that table.
pub data Bar { key label: Text, amounts: [Int; 4] }

pub fn Bar.amount(self, origin: Origin) -> Int { @amounts[Int(origin)] }

pub fn Bar.total(self) -> Int {
  claim result == length(self)

  @amounts.sum()
}

pub fn Bar.foreign(self) -> Int {
  claim result
    == Origin.all.sum(origin => if origin.is_regional { 0 } else { @amounts[Int(origin)] })

  @amount(:imported) + @amount(:undeclared)
}

spec fn length(bar: Bar) -> Int {
  bar.amounts[0] + bar.amounts[1] + bar.amounts[2] + bar.amounts[3]
}

// A month's spending on the lines that have this label and this origin.
spec fn spent(lines: [Line], facet: Facet, label: Str, origin: Origin) -> Int {
  lines.sum(line => {
    if is_under(line, facet, label) and line.origin == origin { line.cost * line.cars } else { 0 }
  })
}

// The bars with the most that counts as foreign come first.
pub fn bars(lines: [Line], facet: Facet) -> List<Bar> {
  // No line's cost is left out of a chart, or is in it twice.
  claim result.sum(length) == lines.sum(line => line.cost * line.cars)

  // Each label has one bar, which has just its own lines.
  claim every bar in result {
    every origin: Origin {
      bar.amounts[Int(origin)] == spent(lines, facet, bar.label, origin)
    }
  }

  claim every line in lines {
    any bar in result { is_under(line, facet, bar.label) }
  }

  claim every bar in result {
    any line in lines { is_under(line, facet, bar.label) }
  }

  claim every later in 0..result.size {
    every earlier in 0..later { result[earlier].label != result[later].label }
  }

  var by_key = Map<Text, Bar>()
  for at, line in lines {
    invariant by_key.values().sum(length) == lines[..at].sum(done => done.cost * done.cars)
    invariant every label, bar in by_key { bar.label == label }
    invariant every label: Text {
      by_key.has(label) == any done in lines[..at] { is_under(done, facet, label) }
    }

    invariant every label: Text {
      every origin: Origin {
        spent(lines[..at], facet, label, origin)
          == if by_key.get(label) is some(bar) { bar.amounts[Int(origin)] } else { 0 }
      }
    }

    label = key_of(line, facet)
    edit bar = by_key.get_or_insert(label, Bar { label, amounts: [0; 4] })
    bar.amounts[Int(line.origin)] += line.cost * line.cars
  }

  by_key.values().sorted_by(bar => (-bar.foreign(), -bar.total()))
}
