// What each currency has done to a car's margin, and how far it would have to move to tip the car.
import ./conditions { Conditions }
import ./content { content_of, qualifies }
import ./money { Currency }
import ./parts { Model }
import ./scenario { Month, Shift, max_shift }

// The same conditions, but with one currency at a month's rate, moved by `shift`.
fn repriced(under: Conditions, currency: Currency, month: Month, shift: Shift) -> Conditions {
  var rates = under.rates
  rates[Int(currency)] = month.quotes[Int(currency)] * (100 + shift)
  Conditions { ..under, rates }
}

// The points that a car has gained through one currency's move since `base`, with the others left
// as they are now. An assembly that the move has tipped is part of it.
pub fn effect_of(currency: Currency, model: Model, under: Conditions, base: Month) -> F64 {
  exact_share(model, under) - exact_share(model, repriced(under, currency, base, 0))
}

fn exact_share(model: Model, under: Conditions) -> F64 {
  whole = content_of(model.components, under)
  if whole.total == 0 { 0.0 } else { F64(whole.regional) * 100.0 / F64(whole.total) }
}

// A model whose verdict changes when a currency is shifted this far from its month's rate.
pub data Tipping { model: Text, shift: Shift }

// The shift nearest to `from` that changes any of these models' verdicts. Every shift is tried,
// since a currency can help one assembly while it harms another.
pub fn first_to_tip(
  models: [Model],
  currency: Currency,
  under: Conditions,
  month: Month,
  from: Shift,
) -> Tipping? {
  verdicts = models.map(model => qualifies(model, under))
  for distance in 1..=2 * max_shift {
    for candidate in [from + distance, from - distance] {
      shift = Shift.of(candidate) else continue
      moved = repriced(under, currency, month, shift)
      for at, model in models {
        if qualifies(model, moved) != verdicts[at] { return Tipping { model: model.name, shift } }
      }
    }
  }

  none
}
