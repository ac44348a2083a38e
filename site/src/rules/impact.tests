import ./samples { car, declared_by, electric_car, imported, part }

fn falls_without(suppliers: [Text]) -> List<Fall> {
  before = declared_by(["Ash", "Birch", "Cedar"])
  fallen_assemblies(electric_car().components, before, before.without(suppliers))
}

test "a fallen assembly can topple the one that it's in" {
  expect falls_without(["Ash"]) == [
    Fall { name: "Cells", before: 6000, after: 0 },
    Fall { name: "Battery", before: 7500, after: 0 },
  ]
}

test "an assembly that has enough to spare doesn't fall" {
  expect falls_without(["Cedar"]).is_empty()
}

test "a car that was already failing doesn't fall again" {
  models = [car("Import", [part("Ash", 100), imported(400)]), electric_car()]
  fallen = fallen_cars(models, declared_by(["Ash", "Birch"]), declared_by(["Birch"]))
  expect fallen.map(model => model.name) == ["Electric"]
}
