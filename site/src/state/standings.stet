// Where the suppliers stand in the month on show.
import ../data/suppliers { filings, is_abroad, regional_suppliers }
import ../rules/declarations { Standing, ends_within, status_of }
import ./outlook

// A declaration ends soon if it won't be valid this many months from now.
pub const months_ahead = 3

pub live ending_soon =
  regional_suppliers.filter(name => ends_within(filings, name, outlook.month.date, months_ahead))

pub live undeclared = regional_suppliers.filter(name => not outlook.under.declared.has(name))

pub fn of(supplier: Str) -> Standing {
  if is_abroad(supplier) { return :abroad }
  :in_region(status_of(filings, supplier, outlook.month.date))
}
