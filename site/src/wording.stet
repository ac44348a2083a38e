// How the page writes its figures.
import time { YearMonth }
import ./rules/agreement { car_threshold }
import ./rules/declarations { Standing }
import ./rules/money { Currency }
import ./rules/scenario { WhatIf }

const month_names: List<Text> = [
  "January", "February", "March", "April", "May", "June", "July", "August", "September", "October",
  "November", "December",
]

pub fn month_name(month: YearMonth) -> Text { "{month_names[month.month - 1]} {month.year}" }

pub fn short_month(month: YearMonth) -> Text {
  "{month_names[month.month - 1].first_bytes(3)} {month.year}"
}

pub fn standing_text(standing: Standing) -> Text {
  match standing {
    :in_region(:valid(until)) => "Declaration valid through {short_month(until)}"
    :in_region(:expired(after)) => "Declaration expired after {short_month(after)}"
    :in_region(:missing) => "No declaration on file"
    :abroad => "Outside the region"
  }
}

// This and the next two take hundredths.
fn two_places(hundredths: Int) -> Text { "{hundredths / 100}.{(hundredths % 100).zero_pad(2)}" }

pub fn percent(hundredths: Int) -> Text { "{two_places(hundredths)}%" }

pub fn points(hundredths: Int) -> Text { "{sign(hundredths)}{two_places(hundredths.abs())}" }

pub fn signed(number: Int) -> Text {
  if number == 0 { "0" } else { "{sign(number)}{number.abs()}" }
}

// A change that rounds to nothing has no sign.
pub fn change(amount: F64, places: Int = 2) -> Text {
  size = amount.abs().to_fixed(places)
  if size == 0.0.to_fixed(places) { size } else if amount < 0.0 { "−{size}" } else { "+{size}" }
}

// Lists what differs from the records, and is empty if nothing does.
pub fn what_if_text(what_if: WhatIf, is_planned: Bool) -> Text {
  moved = Currency.all.filter(currency => what_if.shifts[Int(currency)] != 0)
  var changes = moved.map(currency => "{currency.code} {signed(what_if.shifts[Int(currency)])}%")
  if what_if.threshold != car_threshold { changes.push("threshold {what_if.threshold}%") }
  if is_planned { changes.insert(0, "the sourcing plan") }
  changes.join(", ")
}

pub fn who(suppliers: [Text]) -> Text {
  if suppliers is [only] { only } else { "{suppliers.size} suppliers" }
}

pub fn in_a_list(names: [Text]) -> Text {
  if names.size < 2 { return names.join("") }
  "{names[..names.size - 1].join(", ")} and {names[names.size - 1]}"
}

fn sign(number: Int) -> Str {
  if number < 0 { "−" } else { "+" }
}

pub fn euros(amount: Int) -> Text {
  "{if amount < 0 { "−" } else { "" }}€{amount.abs().with_commas()}"
}

// A sum for a chart, where there's no room for all its digits.
pub fn short_euros(amount: Int) -> Text {
  if amount < 1000 { return euros(amount) }
  if amount < 999_500 { return "€{(amount + 500) / 1000}k" }
  tenths = (amount + 50_000) / 100_000
  "€{tenths / 10}.{tenths % 10}m"
}

expect [-0.004, -0.006, 1.5].map(amount => change(amount)) == ["0.00", "−0.01", "+1.50"]
expect [-1, 0, 1205].map(points) == ["−0.01", "+0.00", "+12.05"]

expect [999, 1500, 999_499, 999_500, 15_250_000].map(short_euros)
  == ["€999", "€2k", "€999k", "€1.0m", "€15.3m"]
