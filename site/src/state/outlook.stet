// The month that's on show, and the conditions that every car is judged under.
import ../data/fleet { models }
import ../data/rates { months }
import ../data/suppliers { filings }
import ../rules/ranking { ranked }
import ../rules/scenario { WhatIf, conditions_in }

pub var month_index = months.size - 1
pub var what_if = WhatIf {}

pub live month = months[@month_index]
pub live under = conditions_in(@month, filings, @what_if)
pub live lineup = ranked(models, @under)

pub fn show_month(index: Int) {
  if 0 <= index < months.size { @month_index = index }
}
