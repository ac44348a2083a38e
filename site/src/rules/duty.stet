// The duty that cars owe in a month, and the duty that hangs on declarations.
import ./agreement { duty_percent }
import ./conditions { Conditions }
import ./content { content_of, is_duty_free, qualifies, value_of }
import ./money { Euros, one_euro }
import ./parts { Model }

// What a month's cars of a model pay if it doesn't qualify, by the agreement. Customs charge each
// car to the nearest euro.
pub spec fn duty_on(model: Model, under: Conditions) -> Int {
  value = model.components.sum(item => value_of(item, under))
  (value * duty_percent + 50 * one_euro) / (100 * one_euro) * model.cars_a_month
}

// What a month's cars pay in all.
pub spec fn bill(models: [Model], under: Conditions) -> Int {
  models.sum(model => if is_duty_free(model, under) { 0 } else { duty_on(model, under) })
}

// What the cars pay that qualify under the first conditions, but not under the second.
pub spec fn loss(models: [Model], before: Conditions, after: Conditions) -> Int {
  models.sum(model => {
    if is_duty_free(model, before) and not is_duty_free(model, after) {
      duty_on(model, before)
    } else {
      0
    }
  })
}

pub fn duty_per_car(model: Model, under: Conditions) -> Euros {
  // It's never more than half a euro from a tenth of the car's value.
  spec value = model.components.sum(item => value_of(item, under))
  claim -5 * one_euro < 10 * result * one_euro - value <= 5 * one_euro
  claim result * model.cars_a_month == duty_on(model, under)

  (content_of(model.components, under).total * duty_percent + 50 * one_euro) / (100 * one_euro)
}

pub fn monthly_duty(model: Model, under: Conditions) -> Euros {
  claim result == duty_on(model, under)

  duty_per_car(model, under) * model.cars_a_month
}

pub fn duty_owed(models: [Model], under: Conditions) -> Euros {
  claim result == bill(models, under)

  var owed = 0
  for model in models {
    if not qualifies(model, under) { owed += monthly_duty(model, under) }
  }

  owed
}

// The duty on the cars that qualify under the first conditions, but not under the second.
pub fn duty_lost(models: [Model], before: Conditions, after: Conditions) -> Euros {
  claim result == loss(models, before, after)

  var lost = 0
  for model in models {
    if qualifies(model, before) and not qualifies(model, after) {
      lost += monthly_duty(model, before)
    }
  }

  lost
}

// The duty that would fall due if these suppliers all lost their declarations. It goes by car and
// not by supplier, so a car that several of them would sink is counted once.
pub fn duty_at_stake(models: [Model], under: Conditions, suppliers: [Text]) -> Euros {
  duty_lost(models, under, under.without(suppliers))
}

// The duty that would no longer be owed if these suppliers all had declarations.
pub fn duty_saved(models: [Model], under: Conditions, suppliers: [Text]) -> Euros {
  duty_lost(models, under.including(suppliers), under)
}
