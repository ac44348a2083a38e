import time { YearMonth }
import ./samples { car, declared_by, imported, part }

fn month_at(quote: Int) -> Month {
  Month { date: YearMonth { year: 2026, month: 1 }, quotes: [quote; 9] }
}

fn mixed(name: Str, regional: Int, foreign: Int) -> Model {
  car(name, [part("Ash", regional, currency: :zloty), imported(foreign)])
}

fn tipping(models: [Model], currency: Currency, from: Shift = 0) -> Tipping? {
  var under = declared_by(["Ash"])
  under.rates[Int(currency)] = 10_000_000 * (100 + from)
  first_to_tip(models, currency, under, month_at(10_000_000), from)
}

test "a foreign currency that has doubled costs points, and a regional one wins them" {
  (model, under, base) = (mixed("Mixed", 600, 400), declared_by(["Ash"]), month_at(5_000_000))
  expect effect_of(:yen, model, under, base) == -15.0
  expect effect_of(:zloty, model, under, base).round_to(2) == 17.14
  expect effect_of(:won, model, under, base) == 0.0
}

test "the nearest shift that tips a car is found, in either direction" {
  models = [mixed("Safer", 770, 300), mixed("Nearer", 735, 300)]

  // With the yen up 5%, the nearer car is exactly at its threshold, and still qualifies.
  expect tipping(models, :yen) == Tipping { model: "Nearer", shift: 6 }
  expect tipping(models, :zloty) == Tipping { model: "Nearer", shift: -5 }
  expect tipping(models, :won) is none
}

test "the search starts from the shift that's already supposed" {
  // One car fails if the yen is up by more than 5%, and the other if it's up by more than 15%.
  models = [mixed("Nearer", 735, 300), mixed("Safer", 805, 300)]
  expect tipping(models, :yen, from: 8) == Tipping { model: "Nearer", shift: 5 }
  expect tipping(models, :yen, from: 13) == Tipping { model: "Safer", shift: 16 }
  expect tipping(models[1..], :yen, from: -20) == Tipping { model: "Safer", shift: 16 }
}

test "a failing car can be tipped back" {
  expect tipping([mixed("Short", 630, 300)], :yen) == Tipping { model: "Short", shift: -10 }
}
