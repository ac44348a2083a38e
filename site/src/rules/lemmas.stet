// Steps in the proofs of guarantees.stet and inquiry.stet. None of these is a rule of its own.
import ./conditions { Conditions }
import ./content { is_duty_free, regional_value_of, value_of }
import ./duty { bill, duty_on, loss }
import ./parts { Item, Model, parts_in }

// Whether two sets of conditions are the same, but for declarations that the first one lacks.
pub spec fn has_no_more(fewer: Conditions, more: Conditions) -> Bool {
  fewer.rates == more.rates and fewer.threshold == more.threshold and every name: Text {
    if fewer.declared.has(name) { more.declared.has(name) }
  }
}

pub proof fn loss_is_the_rise_in_duty(models: [Model], more: Conditions, fewer: Conditions) {
  require has_no_more(fewer, more)
  claim bill(models, more) + loss(models, more, fewer) == bill(models, fewer)
  claim loss(models, more, fewer) >= 0

  prove every model in models { fares_no_better(model, fewer, more) } by {
    car_fares_no_better(model, fewer, more)
  }
}

pub spec fn fares_no_better(model: Model, fewer: Conditions, more: Conditions) -> Bool {
  0 <= duty_on(model, fewer) == duty_on(model, more)
    and (is_duty_free(model, more) or not is_duty_free(model, fewer))
}

pub proof fn car_fares_no_better(model: Model, fewer: Conditions, more: Conditions) {
  require has_no_more(fewer, more)
  claim fares_no_better(model, fewer, more)

  prove every item in model.components { is_no_better(item, fewer, more) } by {
    fewer_declarations_count_less(item, fewer, more)
  }
}

// Equal conditions needn't be identical, since their sets may be in different orders. So this goes
// by way of the lemma above, with no declaration lost.
pub proof fn equal_conditions_agree(model: Model, one: Conditions, other: Conditions) {
  require one.rates == other.rates and one.threshold == other.threshold
  require every name: Text { one.declared.has(name) == other.declared.has(name) }
  claim if is_duty_free(model, one) { is_duty_free(model, other) }

  car_fares_no_better(model, one, other)
}

pub proof fn items_sum_their_parts(items: [Item], under: Conditions) {
  spec parts = items.flat_map(item => parts_in(item))
  claim items.sum(item => value_of(item, under))
    == parts.sum(part => part.price * under.rates[Int(part.currency)])

  if items.size > 0 {
    if items[0] is :assembly(_, inner) { items_sum_their_parts(inner, under) }
    items_sum_their_parts(items[1..], under)
  }
}

spec fn is_no_better(item: Item, fewer: Conditions, more: Conditions) -> Bool {
  value_of(item, fewer) == value_of(item, more)
    and 0 <= regional_value_of(item, fewer) <= regional_value_of(item, more) <= value_of(item, more)
}

proof fn fewer_declarations_count_less(item: Item, fewer: Conditions, more: Conditions) {
  require fewer.rates == more.rates
  require every name: Text {
    if fewer.declared.has(name) { more.declared.has(name) }
  }

  claim is_no_better(item, fewer, more)

  if item is :assembly(_, items) {
    prove every inner in items { is_no_better(inner, fewer, more) } by {
      fewer_declarations_count_less(inner, fewer, more)
    }
  }
}

pub proof fn undeclared_item_counts_nothing(item: Item, under: Conditions) {
  require every name: Text { not under.declared.has(name) }
  claim regional_value_of(item, under) == 0 and value_of(item, under) >= 0

  if item is :assembly(_, items) {
    prove every inner in items {
      regional_value_of(inner, under) == 0 and value_of(inner, under) >= 0
    } by {
      undeclared_item_counts_nothing(inner, under)
    }
  }
}
