// What a model costs in a month, and what a choice of offers would do to that.
import fields
import ./conditions { Conditions }
import ./content { content_of, margin_of, value_of }
import ./duty { bill, duty_owed }
import ./money { Euros, one_euro, to_euros }
import ./offers { Choice, planned }
import ./parts { Model }

// A month's parts, to the nearest euro, and the duty that's owed on them.
pub spec fn outlay_on(model: Model, under: Conditions) -> Int {
  exact = model.components.sum(item => value_of(item, under)) * model.cars_a_month
  (2 * exact + one_euro) / (2 * one_euro) + bill([model], under)
}

fn monthly_parts(model: Model, under: Conditions) -> Euros {
  // It's rounded once, so it's never more than half a euro out, however many cars are built.
  spec exact = model.components.sum(item => value_of(item, under)) * model.cars_a_month
  claim -one_euro < 2 * (result * one_euro - exact) <= one_euro

  to_euros(content_of(model.components, under).total * model.cars_a_month)
}

pub fn outlay(model: Model, under: Conditions) -> Euros {
  claim result == outlay_on(model, under)

  monthly_parts(model, under) + duty_owed([model], under)
}

// The margins are in hundredths of a point, and the rest are euros a month. Any may be negative.
pub data Appraisal {
  margin_without: Int,
  margin_with: Int,
  extra_cost: Int,
  duty_saved: Int,
  net_saving: Int,
}

pub Appraisal is fields.Fields

pub fn appraise(model: Model, choice: Choice, under: Conditions) -> Appraisal {
  spec after = planned(model, choice)
  claim result.net_saving == result.duty_saved - result.extra_cost
  claim result.net_saving == outlay(model, under) - outlay(after, under)
  claim result.duty_saved == bill([model], under) - bill([after], under)

  car = planned(model, choice)
  Appraisal {
    margin_without: margin_of(model, under),
    margin_with: margin_of(car, under),
    extra_cost: monthly_parts(car, under) - monthly_parts(model, under),
    duty_saved: duty_owed([model], under) - duty_owed([car], under),
    net_saving: outlay(model, under) - outlay(car, under),
  }
}
