import ./samples { declared_by, electric_car }

test "each branch names its parent, and each part has its own line" {
  found = branches_of(electric_car(), declared_by([]))
  expect found.map(branch => branch.parent else -1) == [-1, 0, 1, 1, 0, -1, 5, 5, -1]
  for branch in found {
    if branch.holding is :part(line) { expect line.part.name == branch.name }
  }
}
