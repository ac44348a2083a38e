import time { YearMonth }
import ./money { currency_count }
import ./parts { Item }
import ./samples { car, declared_by, imported, part }

const month = Month {
  date: YearMonth { year: 2026, month: 1 },
  quotes: [10_000_000; currency_count],
}

fn is_exposed_at(model: Model, yen: Shift) -> Bool {
  var shifts: Shifts = [0; currency_count]
  shifts[Int(Currency.yen)] = yen
  is_exposed(model, repriced(declared_by(["Ash"]), :yen, month, yen), month, shifts)
}

// It's wholly regional until the yen is up by more than this, and then its one assembly fails.
fn holding_until(percent: Int) -> Model {
  car("Car", [Item.assembly("Pack", [part("Ash", 15 * (100 + percent)), imported(1000)])])
}

test "a move of 5 from the slider counts, and one of 6 doesn't" {
  expect is_exposed_at(holding_until(4), 0) and not is_exposed_at(holding_until(5), 0)
  expect is_exposed_at(holding_until(5), 1) and not is_exposed_at(holding_until(4), -1)
}

test "a move past the slider's end doesn't count" {
  expect is_exposed_at(holding_until(19), 18) and not is_exposed_at(holding_until(20), 18)
}

test "a car that fails, or is on the edge, isn't exposed" {
  expect not is_exposed_at(holding_until(4), 5)
  expect not is_exposed_at(car("Edge", [part("Ash", 701), imported(299)]), 0)
}

test "the euro isn't moved" {
  // This would fail if the euro fell by 3%, but holds if the yen or the won rises by 5%.
  pack = Item.assembly("Pack", [
    part("Ash", 615),
    imported(200),
    part("Far", 200, made_in: :korea, currency: :won),
  ])
  expect not is_exposed_at(car("Car", [pack]), 0)
}
