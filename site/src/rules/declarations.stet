// Suppliers' declarations of origin, and the months in which they're valid.
import time { YearMonth }

// It covers all of a supplier's parts that are made in the region, from the first month to the
// last.
pub data Declaration { supplier: Text, first: YearMonth, last: YearMonth }

pub type Status = valid(until: YearMonth) | expired(after: YearMonth) | missing

// A supplier abroad can't file a declaration, so it has no status.
pub type Standing = abroad | in_region(Status)

fn Declaration.covers(self, month: YearMonth) -> Bool { @first <= month and month <= @last }

// Whether it carries on a cover that runs through this month, with no month in between.
fn Declaration.extends(self, until: YearMonth) -> Bool {
  until.months_until(@first) <= 1 and until < @last
}

// The suppliers who have a valid declaration in a month.
pub fn declared_in(declarations: [Declaration], month: YearMonth) -> Set<Text> {
  claim every supplier: Text {
    result.has(supplier) == any filed in declarations {
      filed.supplier == supplier and filed.first <= month and month <= filed.last
    }
  }

  var declared = Set<Text>()
  for filed in declarations {
    if filed.covers(month) { declared.add(filed.supplier) }
  }

  declared
}

// Where a supplier stands in a month. A declaration that hasn't begun yet can lengthen a cover that
// it leaves no gap in, but is otherwise as good as missing.
pub fn status_of(declarations: [Declaration], supplier: Str, month: YearMonth) -> Status {
  claim (result is :valid(_)) == any filed in declarations {
    filed.supplier == supplier and filed.first <= month and month <= filed.last
  }

  claim (result is :missing)
    == every filed in declarations { filed.supplier != supplier or month < filed.first }

  // Every month is covered from this one to the one that's named, and the next isn't.
  claim if result is :valid(last) {
    month <= last
      and (every at in count_of(month)..=count_of(last) { is_declared(declarations, supplier, at) })
      and not is_declared(declarations, supplier, count_of(last) + 1)
  }

  // The month that's named is the last that any declaration which has begun covers.
  claim if result is :expired(last) {
    (any filed in declarations {
      filed.supplier == supplier and filed.first <= month and filed.last == last
    })
      and every filed in declarations {
        if filed.supplier == supplier and filed.first <= month { filed.last <= last }
      }
  }

  begun = declarations.filter(filed => filed.supplier == supplier and filed.first <= month)
  longest = begun.max_by(filed => filed.last) else return :missing
  if longest.last < month { return :expired(longest.last) }

  var until = longest.last
  loop {
    renewal = declarations.first_where(filed => filed.supplier == supplier and filed.extends(until))
      else return :valid(until)
    until = renewal.last
  }
}

// Whether a supplier is declared now, and won't be in one of the next few months.
pub fn ends_within(
  declarations: [Declaration],
  supplier: Str,
  month: YearMonth,
  months: Int,
) -> Bool {
  spec now = count_of(month)
  claim result
    == (is_declared(declarations, supplier, now) and any later in (now + 1)..=(now + months) {
      not is_declared(declarations, supplier, later)
    })

  // No declaration lapses in that time without a warning.
  claim every later: YearMonth {
    if now <= count_of(later) <= now + months {
      result
        or declared_in(declarations, later).has(supplier)
        or not declared_in(declarations, month).has(supplier)
    }
  }

  status_of(declarations, supplier, month) is :valid(until) and month.months_until(until) < months
}

spec fn count_of(month: YearMonth) -> Int { Int(month.year) * 12 + month.month }

// The month is given as its count.
spec fn is_declared(declarations: [Declaration], supplier: Str, month: Int) -> Bool {
  any filed in declarations {
    filed.supplier == supplier and count_of(filed.first) <= month <= count_of(filed.last)
  }
}
