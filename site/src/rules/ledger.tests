import ./money { one_euro }
import ./samples { declared_by, electric_car }

fn origins(suppliers: [Text]) -> List<Origin> {
  lines_of(electric_car(), declared_by(suppliers)).map(line => line.origin)
}

test "each part has one line, under the component at the top of its branch" {
  lines = lines_of(electric_car(), declared_by([]))
  expect lines.map(line => "{line.component} {line.cost / one_euro}")
    == ["Battery 1800", "Battery 1200", "Battery 1000", "Body 3000", "Body 1000", "Far part 2000"]
}

test "a foreign part is rolled up by any assembly above it that qualifies" {
  expect origins(["Ash", "Birch"])
    == [:declared, :rolled_up, :rolled_up, :declared, :rolled_up, :imported]
  expect origins(["Cedar"])
    == [:undeclared, :imported, :imported, :undeclared, :declared, :imported]
}
