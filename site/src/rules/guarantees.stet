// What must never happen to an analyst, proved for every tree of parts and every set of rates.
import ./band { Band }
import ./conditions { Conditions }
import ./content { content_of, is_duty_free, margin_of, qualifies, regional_value_of, value_of }
import ./declarations { Declaration }
import ./duty { bill, duty_at_stake, duty_on, duty_owed, duty_saved, loss }
import ./exchange { repriced }
import ./exposure { is_exposed }
import ./money { Currency }
import ./parts { Item, Model, parts_in }
import ./ranking { verdict_for }
import ./scenario { Month, WhatIf, conditions_in }

// However deeply its parts are nested, and whatever rolls up, a car is worth the sum of their
// costs.
pub proof fn each_cost_counts_once(model: Model, under: Conditions) {
  spec parts = model.components.flat_map(item => parts_in(item))
  claim content_of(model.components, under).total
    == parts.sum(part => part.price * under.rates[Int(part.currency)])

  items_sum_their_parts(model.components, under)
}

// A car can't be made to qualify by taking declarations away.
pub proof fn losing_declarations_never_helps(model: Model, under: Conditions, suppliers: [Text]) {
  claim if qualifies(model, under.without(suppliers)) { qualifies(model, under) }

  car_fares_no_better(model, under.without(suppliers), under)
}

// Rolling up can't make regional content out of nothing.
pub proof fn undeclared_car_never_qualifies(model: Model, under: Conditions) {
  require every name: Text { not under.declared.has(name) }
  claim not qualifies(model, under)

  prove every item in model.components { regional_value_of(item, under) == 0 } by {
    undeclared_item_counts_nothing(item, under)
  }
}

// The duty at stake is just what the bill would rise by, so none is counted twice or left out.
pub proof fn stake_is_the_rise_in_duty(models: [Model], under: Conditions, suppliers: [Text]) {
  claim duty_owed(models, under) + duty_at_stake(models, under, suppliers)
    == duty_owed(models, under.without(suppliers))

  loss_is_the_rise_in_duty(models, under, under.without(suppliers))
}

// Wherever the brush is, no more is at stake on the models under it than on them all.
pub proof fn brushing_never_adds_to_a_stake(
  models: [Model],
  band: Band,
  under: Conditions,
  suppliers: [Text],
) {
  claim duty_at_stake(band.select(models, under), under, suppliers)
    <= duty_at_stake(models, under, suppliers)

  spec fewer = under.without(suppliers)
  prove every model in models { fares_no_better(model, fewer, under) } by {
    car_fares_no_better(model, fewer, under)
  }
}

// The duty that's saved is just what the bill would fall by.
pub proof fn saving_is_the_fall_in_duty(models: [Model], under: Conditions, suppliers: [Text]) {
  claim duty_owed(models, under) - duty_saved(models, under, suppliers)
    == duty_owed(models, under.including(suppliers))

  loss_is_the_rise_in_duty(models, under.including(suppliers), under)
}

// A car that's shown as "Clear", with no mark, pays no duty after a small move of any one slider.
pub proof fn unmarked_is_safe(
  model: Model,
  month: Month,
  declarations: [Declaration],
  before: WhatIf,
  after: WhatIf,
  moved: Currency,
) {
  spec under = conditions_in(month, declarations, before)

  require verdict_for(margin_of(model, under)) == :clear
  require not is_exposed(model, under, month, before.shifts)
  require moved != :euro and after.threshold == before.threshold
  require every at in 0..9 {
    (after.shifts[at] - before.shifts[at]).abs() <= if at == Int(moved) { 5 } else { 0 }
  }

  claim is_duty_free(model, conditions_in(month, declarations, after))

  spec tried = repriced(under, moved, month, after.shifts[Int(moved)])
  prove is_duty_free(model, tried)
  prove every at in 0..9 {
    tried.rates[at] == conditions_in(month, declarations, after).rates[at]
  } by {
    prove Int(Currency.all[at]) == at
  }

  car_fares_no_better(model, tried, conditions_in(month, declarations, after))
}

// Whether two sets of conditions are the same, but for declarations that the first one lacks.
pub spec fn has_no_more(fewer: Conditions, more: Conditions) -> Bool {
  fewer.rates == more.rates and fewer.threshold == more.threshold and every name: Text {
    if fewer.declared.has(name) { more.declared.has(name) }
  }
}

pub proof fn loss_is_the_rise_in_duty(models: [Model], more: Conditions, fewer: Conditions) {
  require has_no_more(fewer, more)
  claim bill(models, more) + loss(models, more, fewer) == bill(models, fewer)
  claim loss(models, more, fewer) >= 0

  prove every model in models { fares_no_better(model, fewer, more) } by {
    car_fares_no_better(model, fewer, more)
  }
}

pub spec fn fares_no_better(model: Model, fewer: Conditions, more: Conditions) -> Bool {
  0 <= duty_on(model, fewer) == duty_on(model, more)
    and (is_duty_free(model, more) or not is_duty_free(model, fewer))
}

pub proof fn car_fares_no_better(model: Model, fewer: Conditions, more: Conditions) {
  require has_no_more(fewer, more)
  claim fares_no_better(model, fewer, more)

  prove every item in model.components { is_no_better(item, fewer, more) } by {
    fewer_declarations_count_less(item, fewer, more)
  }
}

proof fn items_sum_their_parts(items: [Item], under: Conditions) {
  spec parts = items.flat_map(item => parts_in(item))
  claim items.sum(item => value_of(item, under))
    == parts.sum(part => part.price * under.rates[Int(part.currency)])

  if items.size > 0 {
    if items[0] is :assembly(_, inner) { items_sum_their_parts(inner, under) }
    items_sum_their_parts(items[1..], under)
  }
}

spec fn is_no_better(item: Item, fewer: Conditions, more: Conditions) -> Bool {
  value_of(item, fewer) == value_of(item, more)
    and 0 <= regional_value_of(item, fewer) <= regional_value_of(item, more) <= value_of(item, more)
}

proof fn fewer_declarations_count_less(item: Item, fewer: Conditions, more: Conditions) {
  require fewer.rates == more.rates
  require every name: Text {
    if fewer.declared.has(name) { more.declared.has(name) }
  }

  claim is_no_better(item, fewer, more)

  if item is :assembly(_, items) {
    prove every inner in items { is_no_better(inner, fewer, more) } by {
      fewer_declarations_count_less(inner, fewer, more)
    }
  }
}

proof fn undeclared_item_counts_nothing(item: Item, under: Conditions) {
  require every name: Text { not under.declared.has(name) }
  claim regional_value_of(item, under) == 0 and value_of(item, under) >= 0

  if item is :assembly(_, items) {
    prove every inner in items {
      regional_value_of(inner, under) == 0 and value_of(inner, under) >= 0
    } by {
      undeclared_item_counts_nothing(inner, under)
    }
  }
}
