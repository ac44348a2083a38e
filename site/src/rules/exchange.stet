// What each currency has done to a car's margin, and how far it would have to move to tip the car.
import ./conditions { Conditions }
import ./content { content_of, is_duty_free, qualifies }
import ./money { Currency }
import ./parts { Model }
import ./scenario { Month, Shift, max_shift }

// The same conditions, but with one currency at a month's rate, moved by `shift`.
pub fn repriced(under: Conditions, currency: Currency, month: Month, shift: Shift) -> Conditions {
  claim every other: Currency {
    result.rates[Int(other)]
      == if other == currency {
        month.quotes[Int(other)] * (100 + shift)
      } else {
        under.rates[Int(other)]
      }
  }

  claim identical(result.declared, under.declared) and result.threshold == under.threshold

  var rates = under.rates
  rates[Int(currency)] = month.quotes[Int(currency)] * (100 + shift)
  Conditions { ..under, rates }
}

// The points that a car has gained through one currency's move since `base`, with the others left
// as they are now. An assembly that the move has tipped is part of it.
pub fn effect_of(currency: Currency, model: Model, under: Conditions, base: Month) -> F64 {
  exact_share(model, under) - exact_share(model, repriced(under, currency, base, 0))
}

fn exact_share(model: Model, under: Conditions) -> F64 {
  whole = content_of(model.components, under)
  if whole.total == 0 { 0.0 } else { F64(whole.regional) * 100.0 / F64(whole.total) }
}

// The models whose verdicts change when a currency is shifted this far from its month's rate.
pub data Tipping { shift: Shift, models: List<Text> }

spec fn tips(
  model: Model,
  currency: Currency,
  under: Conditions,
  month: Month,
  shift: Shift,
) -> Bool {
  is_duty_free(model, repriced(under, currency, month, shift)) != is_duty_free(model, under)
}

// The shift nearest to `from` that changes any of these models' verdicts, or a fall and then a rise
// if they're as near. Every shift is tried, since a currency can help one assembly while it harms
// another.
pub fn first_to_tip(
  models: [Model],
  currency: Currency,
  under: Conditions,
  month: Month,
  from: Shift,
) -> List<Tipping> {
  // A move that's named comes with just the models that it tips, and there's at least one.
  claim every found in result {
    found.models.size > 0
      and found.models
        == models.filter(it => tips(it, currency, under, month, found.shift)).map(it => it.name)
  }

  // No smaller move tips any of them.
  claim every found in result {
    every shift: Shift {
      if 0 < (shift - from).abs() < (found.shift - from).abs() {
        every model in models { not tips(model, currency, under, month, shift) }
      }
    }
  }

  // A move that tips one is only left out if a smaller one is named.
  claim every shift: Shift {
    if shift != from and any model in models { tips(model, currency, under, month, shift) } {
      any found in result {
        found.shift == shift or (found.shift - from).abs() < (shift - from).abs()
      }
    }
  }

  for distance in 1..2 * max_shift + 1 {
    invariant every tried: Shift {
      if 0 < (tried - from).abs() < distance {
        every model in models { not tips(model, currency, under, month, tried) }
      }
    }

    var nearest = List<Tipping>()
    if tipping_at(models, currency, under, month, from - distance) is some(fall) {
      nearest.push(fall)
    }

    if tipping_at(models, currency, under, month, from + distance) is some(rise) {
      nearest.push(rise)
    }

    if not nearest.is_empty() { return nearest }
  }

  []
}

// This is none if the move tips no model, or is beyond the slider's ends.
fn tipping_at(
  models: [Model],
  currency: Currency,
  under: Conditions,
  month: Month,
  move: Int,
) -> Tipping? {
  claim (result is not none)
    == (Shift.of(move) is some(shift)
      and any it in models { tips(it, currency, under, month, shift) })
  claim if result is some(found) {
    found.shift == move
      and found.models.size > 0
      and found.models
        == models.filter(it => tips(it, currency, under, month, found.shift)).map(it => it.name)
  }

  shift = try Shift.of(move)
  moved = repriced(under, currency, month, shift)
  var tipped = List<Text>()
  for at, model in models {
    invariant tipped
      == models[..at].filter(it => tips(it, currency, under, month, shift)).map(it => it.name)

    if qualifies(model, moved) != qualifies(model, under) { tipped.push(model.name) }
  }

  if tipped.is_empty() { none } else { Tipping { shift, models: tipped } }
}
