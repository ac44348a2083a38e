import time { YearMonth }
import ./money { currency_count }
import ./samples { car, declared_by, imported, part }

fn month_at(quote: Int) -> Month {
  Month { date: YearMonth { year: 2026, month: 1 }, quotes: [quote; currency_count] }
}

fn mixed(name: Str, regional: Int, foreign: Int) -> Model {
  car(name, [part("Ash", regional, currency: :zloty), imported(foreign)])
}

fn tipping(models: [Model], currency: Currency, from: Shift = 0) -> List<Tipping> {
  var under = declared_by(["Ash"])
  under.rates[Int(currency)] = 10_000_000 * (100 + from)
  first_to_tip(models, currency, under, month_at(10_000_000), from)
}

test "a foreign currency that has doubled costs points, and a regional one wins them" {
  (model, under, base) = (mixed("Mixed", 600, 400), declared_by(["Ash"]), month_at(5_000_000))
  expect effect_of(:yen, model, under, base) == -15.0
  expect effect_of(:zloty, model, under, base).round_to(2) == 17.14
  expect effect_of(:won, model, under, base) == 0.0
}

test "the nearest shift that tips a car is found, in either direction" {
  models = [mixed("Safer", 770, 300), mixed("Nearer", 735, 300)]

  // With the yen up 5%, the nearer car is exactly at its threshold, and still qualifies.
  expect tipping(models, :yen) == [Tipping { shift: 6, models: ["Nearer"] }]
  expect tipping(models, :zloty) == [Tipping { shift: -5, models: ["Nearer"] }]
  expect tipping(models, :won) == []
}

test "the search starts from the shift that's already supposed" {
  // One car fails if the yen is up by more than 5%, and the other if it's up by more than 15%.
  models = [mixed("Nearer", 735, 300), mixed("Safer", 805, 300)]
  expect tipping(models, :yen, from: 8) == [Tipping { shift: 5, models: ["Nearer"] }]
  expect tipping(models, :yen, from: 13) == [Tipping { shift: 16, models: ["Safer"] }]
  expect tipping(models[1..], :yen, from: -20) == [Tipping { shift: 16, models: ["Safer"] }]
}

test "a failing car can be tipped back" {
  expect tipping([mixed("Short", 630, 300)], :yen) == [Tipping { shift: -10, models: ["Short"] }]
}

test "cars that the same move tips are all named, in the order given" {
  models = [mixed("Second", 738, 300), mixed("Safer", 770, 300), mixed("First", 735, 300)]
  expect tipping(models, :yen) == [Tipping { shift: 6, models: ["Second", "First"] }]
}

test "a fall and a rise that are as near are both named" {
  // One car qualifies again if the yen is up by just 5%, and the other fails if it's up by 17%.
  models = [mixed("Nearer", 735, 300), mixed("Safer", 812, 300)]
  expect tipping(models, :yen, from: 11)
    == [Tipping { shift: 5, models: ["Nearer"] }, Tipping { shift: 17, models: ["Safer"] }]
}
