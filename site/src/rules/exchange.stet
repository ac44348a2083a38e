// What each currency has done to a car's margin, and how far it would have to move to tip the car.
import ./conditions { Conditions }
import ./content { content_of, is_duty_free, qualifies }
import ./money { Currency }
import ./parts { Model }
import ./scenario { Month, Shift, max_shift }

// The same conditions, but with one currency at a month's rate, moved by `shift`.
fn repriced(under: Conditions, currency: Currency, month: Month, shift: Shift) -> Conditions {
  claim every other: Currency {
    result.rates[Int(other)]
      == if other == currency {
        month.quotes[Int(other)] * (100 + shift)
      } else {
        under.rates[Int(other)]
      }
  }

  claim identical(result.declared, under.declared) and result.threshold == under.threshold

  var rates = under.rates
  rates[Int(currency)] = month.quotes[Int(currency)] * (100 + shift)
  Conditions { ..under, rates }
}

// The points that a car has gained through one currency's move since `base`, with the others left
// as they are now. An assembly that the move has tipped is part of it.
pub fn effect_of(currency: Currency, model: Model, under: Conditions, base: Month) -> F64 {
  exact_share(model, under) - exact_share(model, repriced(under, currency, base, 0))
}

fn exact_share(model: Model, under: Conditions) -> F64 {
  whole = content_of(model.components, under)
  if whole.total == 0 { 0.0 } else { F64(whole.regional) * 100.0 / F64(whole.total) }
}

// A model whose verdict changes when a currency is shifted this far from its month's rate.
pub data Tipping { model: Text, shift: Shift }

spec fn tips(
  model: Model,
  currency: Currency,
  under: Conditions,
  month: Month,
  shift: Shift,
) -> Bool {
  is_duty_free(model, repriced(under, currency, month, shift)) != is_duty_free(model, under)
}

// The shift nearest to `from` that changes any of these models' verdicts. Every shift is tried,
// since a currency can help one assembly while it harms another.
pub fn first_to_tip(
  models: [Model],
  currency: Currency,
  under: Conditions,
  month: Month,
  from: Shift,
) -> Tipping? {
  // The move that's named does tip the model that's named.
  claim if result is some(found) {
    any model in models {
      model.name == found.model and tips(model, currency, under, month, found.shift)
    }
  }

  // No smaller move tips any of them, and if none is named, no move at all does.
  spec safe = if result is some(found) { (found.shift - from).abs() } else { 2 * max_shift + 1 }
  claim every shift: Shift {
    if 0 < (shift - from).abs() < safe {
      every model in models { not tips(model, currency, under, month, shift) }
    }
  }

  // No car that's tipped by as small a move, either way, goes unnamed.
  claim every shift: Shift {
    every model in models {
      if 0 < (shift - from).abs() <= safe and tips(model, currency, under, month, shift) {
        result == Tipping { model: model.name, shift }
      }
    }
  }

  verdicts = models.map(model => qualifies(model, under))
  for distance in 1..2 * max_shift + 1 {
    invariant every tried: Shift {
      if 0 < (tried - from).abs() < distance {
        every model in models { not tips(model, currency, under, month, tried) }
      }
    }

    candidates = [from + distance, from - distance]
    for side, candidate in candidates {
      invariant every tried: Shift {
        if candidates[..side].has(tried) {
          every model in models { not tips(model, currency, under, month, tried) }
        }
      }

      shift = Shift.of(candidate) else continue
      moved = repriced(under, currency, month, shift)
      for at, model in models {
        invariant every done in models[..at] { not tips(done, currency, under, month, shift) }

        if qualifies(model, moved) != verdicts[at] { return Tipping { model: model.name, shift } }
      }
    }
  }

  none
}
