// Where the suppliers stand in the month on show.
import ../data/suppliers { Supplier, filings, supplier_named }
import ../rules/declarations { ends_within, status_of }
import ../state/outlook
import ../wording { status_text }

// A declaration ends soon if it won't be valid this many months from now.
pub const months_ahead = 3

pub live regional = Supplier.all.filter(it => it.country.is_in_region).map(it => Text(it.label))

pub live ending_soon =
  @regional.filter(name => ends_within(filings, name, outlook.month.date, months_ahead))

pub view Standing(supplier: Str) {
  if supplier_named(supplier).country.is_in_region {
    {status_text(status_of(filings, supplier, outlook.month.date))}
  } else {
    "Outside the region"
  }
}
