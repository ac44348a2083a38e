// The cars that look safe by their margins, though a small move in one currency would sink them.
import ./conditions { Conditions }
import ./content { is_duty_free, margin_of, qualifies, share_of }
import ./exchange { repriced }
import ./money { Currency }
import ./parts { Model }
import ./ranking { verdict_for }
import ./scenario { Month, Shift, Shifts }

// A small move is at most this many whole percentages from a currency's slider.
pub const small_move = 5

// `shifts` has the sliders' places. Values are in euros, so the euro itself never moves.
pub fn is_exposed(model: Model, under: Conditions, month: Month, shifts: Shifts) -> Bool {
  // The 2 and the 5 are the owner's. They're written out to pin `edge_points` and `small_move`, so
  // that a change to either fails the proof.
  claim result
    == (share_of(model.components, under) >= (under.threshold + 2) * 100
      and any currency: Currency {
        currency != :euro and any shift: Shift {
          (shift - shifts[Int(currency)]).abs() <= 5
            and not is_duty_free(model, repriced(under, currency, month, shift))
        }
      })

  verdict_for(margin_of(model, under)) == :clear and Currency.all.any(currency => {
    currency != :euro and sinks(currency, model, under, month, shifts[Int(currency)])
  })
}

// Every move is tried, since a currency can help one assembly while it harms another.
fn sinks(currency: Currency, model: Model, under: Conditions, month: Month, from: Shift) -> Bool {
  claim result == any shift: Shift {
    (shift - from).abs() <= small_move
      and not is_duty_free(model, repriced(under, currency, month, shift))
  }

  for move in from - small_move..=from + small_move {
    shift = Shift.of(move) else continue
    if not qualifies(model, repriced(under, currency, month, shift)) { return true }
  }

  false
}
