// Made-up monthly exchange rates. rates.csv has the euros that one unit of each currency is worth.
import time { YearMonth }
import ../rules/money { Currency, currency_count }
import ../rules/scenario { Month, Quotes }

type Cell = Decimal(7)

const sheet: [u8] = embed "rates.csv"

pub const months: List<Month> = sheet.utf8_lossy().lines()[1..].map(line => read_month(line))

fn read_month(line: Str) -> Month {
  cells = line.split(',').list()
  var quotes: Quotes = [1; currency_count]
  for currency in Currency.all {
    quote = Cell.read(cells[Int(currency) + 1]) else panic("each cell is a rate")
    quotes[Int(currency)] = quote.units
  }

  Month { date: YearMonth.parse(cells[0]) else panic("each row begins with its month"), quotes }
}

test "the sheet's columns are in the order of the currencies" {
  expect sheet.utf8_lossy().lines()[0]
    == "month,{Currency.all.map(currency => currency.code).join(",")}"
}

test "no month is missing" {
  expect months.map(month => month.date)
    == months[0].date.through(YearMonth { year: 2026, month: 12 })
}

test "a rate is read to its last digit, and the euro is always worth one" {
  expect months[1].quotes
    == [10_000_000, 2_342_490, 400_015, 886_493, 11_849_141, 1_293_349, 61_451, 6626, 9_563_191]
  expect months.all(month => month.quotes[Int(Currency.euro)] == 10_000_000)
}
