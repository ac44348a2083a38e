import ./money { Currency, one_euro }
import ./samples { car, declared_by, electric_car, imported, part }

fn in_euros(model: Model, under: Conditions) -> (Int, Int) {
  content = content_of(model.components, under)
  (content.regional / one_euro, content.total / one_euro)
}

test "assemblies that qualify count as wholly regional, at every level" {
  under = declared_by(["Ash", "Birch", "Cedar"])
  expect in_euros(electric_car(), under) == (8000, 10_000)
  expect margin_of(electric_car(), under) == 1000
}

test "an undeclared part is foreign, and takes its assemblies down with it" {
  expect in_euros(electric_car(), declared_by(["Birch", "Cedar"])) == (4000, 10_000)
}

test "an undeclared part costs nothing while its assembly still qualifies" {
  expect in_euros(electric_car(), declared_by(["Ash", "Birch"])) == (8000, 10_000)
}

test "an assembly that fails still adds the regional parts that it has" {
  expect in_euros(electric_car(), declared_by(["Ash", "Cedar"])) == (5000, 10_000)
}

test "a declaration doesn't make an import regional" {
  expect in_euros(car("Import", [imported(500)]), declared_by(["Far"])) == (0, 500)
}

test "a car exactly at the threshold qualifies, and one a hair under doesn't" {
  under = declared_by(["Ash"])
  exact = car("Exact", [part("Ash", 7_000_000), imported(3_000_000)])
  short = car("Short", [part("Ash", 6_999_999), imported(3_000_000)])
  expect qualifies(exact, under) and margin_of(exact, under) == 0
  expect not qualifies(short, under) and margin_of(short, under) == -1
}

test "a rise of a billionth in the yen is enough to tip an assembly" {
  var under = declared_by(["Ash", "Birch", "Cedar"])
  under.rates[Int(Currency.yen)] += 1
  expect in_euros(electric_car(), under) == (5800, 10_000)
}

test "a car with no parts doesn't qualify" {
  expect not qualifies(car("Empty", [Item.assembly("Nothing", [])]), declared_by([]))
}
