// Small cars for the rules' tests, whose figures can be worked out in one's head.
import ./agreement { Country }
import ./conditions { Conditions }
import ./money { Currency, currency_count, one_euro }
import ./offers { Choice, Offer }
import ./parts { Item, Model, Part, Price }

// Every currency is worth a euro.
pub fn declared_by(suppliers: [Text]) -> Conditions {
  Conditions { rates: [one_euro; currency_count], declared: Set.of(suppliers), threshold: 70 }
}

pub fn part(
  supplier: Str,
  price: Price,
  made_in: Country = :poland,
  currency: Currency = :euro,
) -> Item {
  :part(Part { name: "{supplier} part", supplier, made_in, currency, price })
}

pub fn imported(price: Price) -> Item { part("Far", price, made_in: :japan, currency: :yen) }

pub fn car(name: Str, components: List<Item>) -> Model {
  Model { name, cars_a_month: 10, components }
}

// With every declaration, the cells are 60% regional and roll up, which makes the battery 75%
// regional, so that rolls up too. The car is then 80% regional, though just 58% of it is declared.
pub fn electric_car() -> Model {
  cells = Item.assembly("Cells", [part("Ash", 1800), imported(1200)])
  battery = Item.assembly("Battery", [cells, imported(1000)])
  body = Item.assembly("Body", [part("Birch", 3000), part("Cedar", 1000)])
  car("Electric", [battery, body, imported(2000)])
}

// An offer of the part that `part` makes for the supplier `from`.
pub fn offer_of(
  number: Int,
  from: Str,
  supplier: Str,
  premium: Int,
  made_in: Country = :poland,
) -> Offer {
  Offer {
    number,
    part: "{from} part",
    supplier,
    made_in,
    currency: :euro,
    premium,
    quotes: [10_000_000; currency_count],
  }
}

pub fn taking_each(offers: [Offer]) -> Choice {
  var choice = Choice()
  for offer in offers { choice = choice.taking(offer) }
  choice
}
