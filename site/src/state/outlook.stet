// The month that's on show, and the conditions that every car is judged under.
import ../data/rates { months }
import ../data/suppliers { filings }
import ../rules/agreement { Percent }
import ../rules/money { Currency }
import ../rules/ranking { ranked }
import ../rules/scenario { Shift, WhatIf, conditions_in }
import ./planning

pub var month_index = months.size - 1
pub var is_playing = false
pub var what_if = WhatIf {}

pub live is_supposing = @what_if != WhatIf {} or planning.is_applied
pub live monthly_conditions = months.map(it => conditions_in(it, filings, @what_if))
pub live month = months[@month_index]
pub live under = @monthly_conditions[@month_index]
pub live lineup = ranked(planning.cars, @under)

pub fn show_month(index: Int) {
  @is_playing = false
  if 0 <= index < months.size { @month_index = index }
}

pub fn shift_of(currency: Currency) -> Shift { @what_if.shifts[Int(currency)] }

pub fn set_shift(currency: Currency, shift: Shift) { @what_if.shifts[Int(currency)] = shift }

pub fn set_threshold(threshold: Percent) { @what_if.threshold = threshold }

pub fn reset_what_if() { @what_if = WhatIf {} }

pub fn toggle_play() {
  if not @is_playing and @month_index == months.size - 1 { @month_index = 0 }
  @is_playing = not @is_playing
}

task play {
  run while @is_playing

  loop {
    await sleep(600ms)
    @month_index += 1
    if @month_index == months.size - 1 {
      @is_playing = false
      return
    }
  }
}
