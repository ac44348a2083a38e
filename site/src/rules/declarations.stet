// Suppliers' declarations of origin, and the months in which they're valid.
import time { YearMonth }

// It covers all of a supplier's parts that are made in the region, from the first month to the
// last.
pub data Declaration { supplier: Text, first: YearMonth, last: YearMonth }

pub type Status = valid(until: YearMonth) | expired(after: YearMonth) | missing

fn Declaration.covers(self, month: YearMonth) -> Bool { @first <= month and month <= @last }

// The suppliers who have a valid declaration in a month.
pub fn declared_in(declarations: [Declaration], month: YearMonth) -> Set<Text> {
  claim every supplier: Text {
    result.has(supplier) == any filed in declarations {
      filed.supplier == supplier and filed.first <= month and month <= filed.last
    }
  }

  var declared = Set<Text>()
  for filed in declarations {
    if filed.covers(month) { declared.add(filed.supplier) }
  }

  declared
}

// Where a supplier stands in a month. A declaration that hasn't begun yet is as good as missing.
pub fn status_of(declarations: [Declaration], supplier: Str, month: YearMonth) -> Status {
  claim (result is :valid(_)) == any filed in declarations {
    filed.supplier == supplier and filed.first <= month and month <= filed.last
  }

  claim (result is :missing)
    == every filed in declarations { filed.supplier != supplier or month < filed.first }

  // The month that's named is the last that any declaration which has begun covers.
  claim if result is :valid(last) | :expired(last) {
    (any filed in declarations {
      filed.supplier == supplier and filed.first <= month and filed.last == last
    })
      and every filed in declarations {
        if filed.supplier == supplier and filed.first <= month { filed.last <= last }
      }
  }

  begun = declarations.filter(filed => filed.supplier == supplier and filed.first <= month)
  longest = begun.max_by(filed => filed.last) else return :missing
  if month <= longest.last { :valid(longest.last) } else { :expired(longest.last) }
}

// Whether a supplier is declared, but by nothing that will still be valid some months from now.
pub fn ends_within(
  declarations: [Declaration],
  supplier: Str,
  month: YearMonth,
  months: Int,
) -> Bool {
  claim result
    == (is_declared(declarations, supplier, month) and every filed in declarations {
      if filed.supplier == supplier and filed.first <= month {
        count_of(filed.last) < count_of(month) + months
      }
    })

  // No declaration lapses in that time without a warning.
  claim every later: YearMonth {
    if count_of(month) <= count_of(later) <= count_of(month) + months {
      result
        or is_declared(declarations, supplier, later)
        or not is_declared(declarations, supplier, month)
    }
  }

  status_of(declarations, supplier, month) is :valid(until) and month.months_until(until) < months
}

spec fn count_of(month: YearMonth) -> Int { Int(month.year) * 12 + month.month }

spec fn is_declared(declarations: [Declaration], supplier: Str, month: YearMonth) -> Bool {
  any filed in declarations {
    filed.supplier == supplier and filed.first <= month and month <= filed.last
  }
}
