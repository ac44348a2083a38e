// What must never happen to an analyst, proved for every tree of parts and every set of rates.
// inquiry.stet and history.stet each end with two more, about picked suppliers and about Undo.
import ./band { Band }
import ./conditions { Conditions }
import ./content { content_of, is_duty_free, margin_of, qualifies, regional_value_of }
import ./declarations { Declaration }
import ./duty { duty_at_stake, duty_owed, duty_saved }
import ./exchange { repriced }
import ./exposure { is_exposed }
import ./lemmas {
  car_fares_no_better, equal_conditions_agree, fares_no_better, items_sum_their_parts,
  loss_is_the_rise_in_duty, undeclared_item_counts_nothing,
}
import ./money { Currency, currency_count }
import ./parts { Model, parts_in }
import ./ranking { verdict_for }
import ./scenario { Month, WhatIf, conditions_in }

// However deeply its parts are nested, and whatever rolls up, a car is worth the sum of their
// costs.
pub proof fn each_cost_counts_once(model: Model, under: Conditions) {
  spec parts = model.components.flat_map(item => parts_in(item))
  claim content_of(model.components, under).total
    == parts.sum(part => part.price * under.rates[Int(part.currency)])

  items_sum_their_parts(model.components, under)
}

// A car can't be made to qualify by taking declarations away.
pub proof fn losing_declarations_never_helps(model: Model, under: Conditions, suppliers: [Text]) {
  claim if qualifies(model, under.without(suppliers)) { qualifies(model, under) }

  car_fares_no_better(model, under.without(suppliers), under)
}

// Rolling up can't make regional content out of nothing.
pub proof fn undeclared_car_never_qualifies(model: Model, under: Conditions) {
  require every name: Text { not under.declared.has(name) }
  claim not qualifies(model, under)

  prove every item in model.components { regional_value_of(item, under) == 0 } by {
    undeclared_item_counts_nothing(item, under)
  }
}

// The duty at stake is just what the bill would rise by, so none is counted twice or left out.
pub proof fn stake_is_the_rise_in_duty(models: [Model], under: Conditions, suppliers: [Text]) {
  claim duty_owed(models, under) + duty_at_stake(models, under, suppliers)
    == duty_owed(models, under.without(suppliers))

  loss_is_the_rise_in_duty(models, under, under.without(suppliers))
}

// Wherever the brush is, no more is at stake on the models under it than on them all.
pub proof fn brushing_never_adds_to_a_stake(
  models: [Model],
  band: Band,
  under: Conditions,
  suppliers: [Text],
) {
  claim duty_at_stake(band.select(models, under), under, suppliers)
    <= duty_at_stake(models, under, suppliers)

  spec fewer = under.without(suppliers)
  prove every model in models { fares_no_better(model, fewer, under) } by {
    car_fares_no_better(model, fewer, under)
  }
}

// The duty that's saved is just what the bill would fall by.
pub proof fn saving_is_the_fall_in_duty(models: [Model], under: Conditions, suppliers: [Text]) {
  claim duty_owed(models, under) - duty_saved(models, under, suppliers)
    == duty_owed(models, under.including(suppliers))

  loss_is_the_rise_in_duty(models, under.including(suppliers), under)
}

// A car that's shown as "Clear", with no mark, pays no duty after a small move of any one slider.
pub proof fn unmarked_is_safe(
  model: Model,
  month: Month,
  declarations: [Declaration],
  before: WhatIf,
  after: WhatIf,
  moved: Currency,
) {
  spec under = conditions_in(month, declarations, before)

  require verdict_for(margin_of(model, under)) == :clear
  require not is_exposed(model, under, month, before.shifts)
  require moved != :euro and after.threshold == before.threshold

  // This 5 is the owner's, and is written out so that a smaller `small_move` fails the proof.
  require every at in 0..currency_count {
    (after.shifts[at] - before.shifts[at]).abs() <= if at == Int(moved) { 5 } else { 0 }
  }

  claim is_duty_free(model, conditions_in(month, declarations, after))

  // The check for exposure tried this very move, and the slider leads to the same conditions.
  spec tried = repriced(under, moved, month, after.shifts[Int(moved)])
  prove is_duty_free(model, tried)
  prove every at in 0..currency_count {
    tried.rates[at] == conditions_in(month, declarations, after).rates[at]
  } by {
    prove Int(Currency.all[at]) == at
  }

  equal_conditions_agree(model, tried, conditions_in(month, declarations, after))
}
