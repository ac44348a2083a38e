import ./money { Currency }
import ./samples { car, declared_by, imported, offer_of, part, taking_each }

// Ten are built in a month. Each is 60% regional, and so owes €100.
fn van() -> Model { car("Van", [part("Ash", 600), imported(400)]) }

test "an outlay has the duty only if the car owes it" {
  under = declared_by(["Ash"])
  expect outlay(van(), under) == 11_000
  expect outlay(van(), Conditions { ..under, threshold: 60 }) == 10_000
}

test "a month's parts are rounded once, and not for each car" {
  var under = declared_by([])
  under.rates[Int(Currency.yen)] = 1_250_000_000
  expect monthly_parts(car("Toy", [imported(1)]), under) == 13
}

test "an offer that cures a car saves its duty, less the premium" {
  choice = taking_each([offer_of(1, "Far", "Ash", 10)])
  expect appraise(van(), choice, declared_by(["Ash"])) == Appraisal {
    margin_without: -1000,
    margin_with: 3000,
    extra_cost: 400,
    duty_saved: 1000,
    net_saving: 600,
  }
}

test "a dearer part with no declaration adds to the duty too" {
  choice = taking_each([offer_of(1, "Far", "Elm", 50)])
  expect appraise(van(), choice, declared_by(["Ash"])) == Appraisal {
    margin_without: -1000,
    margin_with: -2000,
    extra_cost: 2000,
    duty_saved: -200,
    net_saving: -2200,
  }
}
