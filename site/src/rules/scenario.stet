// Turns a month's records, and whatever the analyst supposes, into the conditions to judge cars
// under.
import time { YearMonth }
import ./agreement { Percent, car_threshold }
import ./conditions { Conditions }
import ./declarations { Declaration, declared_in }
import ./money { Rates, currency_count }

// A published rate, in ten-millionths of a euro.
pub type Quote = Int where 1 <= it <= 50_000_000

// A quote for each currency, in the order of their table. `Shifts` is in that order too.
pub type Quotes = [Quote; currency_count]

pub data Month { date: YearMonth, quotes: Quotes }

pub const max_shift = 20

// How many percent stronger a currency is supposed to be than it was.
pub type Shift = Int where -max_shift <= it <= max_shift

pub type Shifts = [Shift; currency_count]

pub data WhatIf { threshold: Percent = car_threshold, shifts: Shifts = [0; currency_count] }

pub fn conditions_in(month: Month, declarations: [Declaration], what_if: WhatIf) -> Conditions {
  claim every at in 0..currency_count {
    result.rates[at] == month.quotes[at] * (100 + what_if.shifts[at])
  }

  claim result.threshold == what_if.threshold
  claim every supplier: Text {
    result.declared.has(supplier) == any filed in declarations {
      filed.supplier == supplier and filed.first <= month.date and month.date <= filed.last
    }
  }

  var rates: Rates = [1; currency_count]
  for at in 0..currency_count { rates[at] = month.quotes[at] * (100 + what_if.shifts[at]) }
  Conditions {
    rates,
    declared: declared_in(declarations, month.date),
    threshold: what_if.threshold,
  }
}
