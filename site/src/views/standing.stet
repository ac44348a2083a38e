// Where a supplier stands in the month on show, for the impact panel and the offers.
import ../data/suppliers { filings, supplier_named }
import ../rules/declarations { status_of }
import ../state/outlook
import ../wording { status_text }

pub view Standing(supplier: Str) {
  if supplier_named(supplier).country.is_in_region {
    {status_text(status_of(filings, supplier, outlook.month.date))}
  } else {
    "Outside the region"
  }
}
