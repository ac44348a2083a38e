// Currencies, and sums of money that are never rounded.

pub table Currency | code: Str | label: Str {
  euro             | "EUR"     | "Euro"
  zloty            | "PLN"     | "Złoty"
  koruna           | "CZK"     | "Koruna"
  krona            | "SEK"     | "Krona"
  pound            | "GBP"     | "Pound"
  yuan             | "CNY"     | "Yuan"
  yen              | "JPY"     | "Yen"
  won              | "KRW"     | "Won"
  dollar           | "USD"     | "Dollar"
}

pub const currency_count = Currency.all.size

// Values are counted in billionths of a euro. A published rate has seven decimal places, and moving
// it by a whole percentage adds two, so a price times a rate is always a whole number of these.
pub const one_euro = 1_000_000_000

pub type Value = Int where it >= 0
pub type Euros = Int where it >= 0

// The value of one unit of a currency.
pub type Rate = Int where 1 <= it <= 10 * one_euro

// A rate for each currency, in the order of the table above.
pub type Rates = [Rate; currency_count]

// Rounds to the nearest euro, with halves going up. It's for showing a value, and never for
// judging.
pub fn to_euros(value: Value) -> Euros {
  claim -one_euro < 2 * (result * one_euro - value) <= one_euro

  (value + one_euro / 2) / one_euro
}

expect to_euros(1_499_999_999) == 1 and to_euros(1_500_000_000) == 2
