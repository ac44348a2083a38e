import ./samples { car, declared_by, electric_car, imported, part }

// The electric car owes €1,000 a car if it fails, the van €300 and the import €50.
fn fleet() -> List<Model> {
  van = car("Van", [part("Birch", 2200), part("Cedar", 500), imported(300)])
  [electric_car(), van, car("Import", [part("Ash", 100), imported(400)])]
}

fn everyone() -> Conditions { declared_by(["Ash", "Birch", "Cedar"]) }

test "only the cars that fail owe duty, on their whole value" {
  expect duty_owed(fleet(), everyone()) == 500
  expect duty_owed(fleet(), declared_by([])) == 13_500
}

test "duty is rounded for each car, before it's multiplied" {
  expect monthly_duty(car("Low", [imported(14)]), everyone()) == 10
  expect monthly_duty(car("High", [imported(15)]), everyone()) == 20
}

test "a car that already fails has nothing at stake" {
  expect duty_at_stake(fleet(), everyone(), ["Ash"]) == 10_000
}

test "a car that either of two suppliers would sink is counted once" {
  expect duty_at_stake(fleet(), everyone(), ["Birch"]) == 13_000
  expect duty_at_stake(fleet(), everyone(), ["Ash", "Birch", "Ash"]) == 13_000
  expect duty_at_stake(fleet(), everyone(), ["Ash", "Birch", "Cedar"]) == 13_000
}

test "a declaration saves the duty of only those cars that it makes qualify" {
  expect duty_saved(fleet(), declared_by(["Birch"]), ["Ash"]) == 10_000
  expect duty_saved(fleet(), declared_by([]), ["Ash"]) == 0
  expect duty_saved(fleet(), declared_by([]), ["Ash", "Birch", "Birch"]) == 13_000
}

test "two suppliers can sink a car that neither would alone" {
  pair = [car("Pair", [part("Ash", 200), part("Birch", 200), part("Cedar", 600)])]
  expect duty_at_stake(pair, everyone(), ["Ash"]) == 0
  expect duty_at_stake(pair, everyone(), ["Birch"]) == 0
  expect duty_at_stake(pair, everyone(), ["Ash", "Birch"]) == 1000
}
