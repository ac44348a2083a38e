// Regional content: how much of an assembly or a car counts as regional, and whether that's enough.
import ./agreement { Percent, assembly_threshold }
import ./conditions { Conditions }
import ./money { Value }
import ./parts { Item, Model }

pub data Content { total: Value, regional: Value } where regional <= total

// This multiplies and doesn't divide, so nothing is rounded. A thing of no value never qualifies.
pub fn Content.meets(self, threshold: Percent) -> Bool {
  @total > 0 and @regional * 100 >= @total * threshold
}

// The regional share in hundredths of a percent, for showing. It's rounded down, so that a car
// that just misses is never shown as being at the threshold.
pub fn Content.share(self) -> Int {
  claim 0 <= result <= 10_000
  claim if @total > 0 {
    result * @total <= @regional * 10_000 < (result + 1) * @total
  }

  claim every threshold: Percent {
    (result >= threshold * 100) == (@total > 0 and @regional * 100 >= @total * threshold)
  }

  if @total == 0 { 0 } else { Int(i128(@regional) * 10_000 / @total) }
}

// An item's value, by the agreement.
pub spec fn value_of(item: Item, under: Conditions) -> Int {
  match item {
    :part(part) => part.price * under.rates[Int(part.currency)]
    :assembly(_, items) => items.sum(inner => value_of(inner, under))
  }
}

// How much of that the agreement counts as regional.
pub spec fn regional_value_of(item: Item, under: Conditions) -> Int {
  match item {
    :part(part) => {
      is_declared = part.made_in.is_in_region and under.declared.has(part.supplier)
      if is_declared { value_of(item, under) } else { 0 }
    }
    :assembly(_, items) => {
      whole = value_of(item, under)
      inside = items.sum(inner => regional_value_of(inner, under))
      if inside * 100 >= whole * assembly_threshold { whole } else { inside }
    }
  }
}

// The regional share of these items, in hundredths of a percent and rounded down.
pub spec fn share_of(items: [Item], under: Conditions) -> Int {
  value = items.sum(item => value_of(item, under))
  if value <= 0 {
    0
  } else {
    items.sum(item => regional_value_of(item, under)) * 10_000 / value
  }
}

// Whether an assembly of these items counts as wholly regional.
pub spec fn rolls_up(items: [Item], under: Conditions) -> Bool {
  value = items.sum(item => value_of(item, under))
  value > 0
    and items.sum(item => regional_value_of(item, under)) * 100 >= value * assembly_threshold
}

// Whether the agreement lets a car off its duty.
pub spec fn is_duty_free(model: Model, under: Conditions) -> Bool {
  value = model.components.sum(item => value_of(item, under))
  regional = model.components.sum(item => regional_value_of(item, under))
  value > 0 and regional * 100 >= value * under.threshold
}

// What an item adds to whatever it's fitted in. An assembly that qualifies is wholly regional.
pub fn counted(item: Item, under: Conditions) -> Content {
  claim result.total == value_of(item, under)
  claim result.regional == regional_value_of(item, under)

  match item {
    :part(part) => {
      cost = under.cost(part)
      Content { total: cost, regional: if under.is_regional(part) { cost } else { 0 } }
    }
    :assembly(_, items) => {
      inside = content_of(items, under)
      if inside.meets(assembly_threshold) {
        Content { ..inside, regional: inside.total }
      } else {
        inside
      }
    }
  }
}

// The content of the assembly or the car that's made of these items.
pub fn content_of(items: [Item], under: Conditions) -> Content {
  claim result.total == items.sum(item => value_of(item, under))
  claim result.regional == items.sum(item => regional_value_of(item, under))

  var total = 0, regional = 0
  for item in items {
    content = counted(item, under)
    total += content.total
    regional += content.regional
  }

  Content { total, regional }
}

pub fn qualifies(model: Model, under: Conditions) -> Bool {
  claim result == is_duty_free(model, under)

  content_of(model.components, under).meets(under.threshold)
}

// How far a car is above its threshold, in hundredths of a point. It's negative if it's below.
pub fn margin_of(model: Model, under: Conditions) -> Int {
  claim result == share_of(model.components, under) - under.threshold * 100
  claim (result >= 0) == is_duty_free(model, under)

  content_of(model.components, under).share() - under.threshold * 100
}
