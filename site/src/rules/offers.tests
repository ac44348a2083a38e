import ./ledger { lines_of }
import ./samples { declared_by, electric_car, offer_of, taking_each }

fn bought(choice: Choice) -> List<Text> {
  lines_of(planned(electric_car(), choice), declared_by([])).map(line => {
    "{line.component} {line.part.supplier} {line.part.price} {line.part.in_place_of else "-"}"
  })
}

test "an offer is open to a model that buys its part, however deep, from someone else" {
  expect offer_of(1, "Ash", "Elm", 10).is_open_to(electric_car())
  expect not offer_of(1, "Ash", "Ash", 10).is_open_to(electric_car())
  expect not offer_of(1, "Oak", "Elm", 10).is_open_to(electric_car())
}

test "a new part takes the old one's place, wherever that's fitted" {
  expect bought(taking_each([offer_of(1, "Far", "Elm", 50), offer_of(2, "Cedar", "Oak", -30)])) == [
    "Battery Ash 1800 -", "Battery Elm 1800 Far", "Battery Elm 1500 Far", "Body Birch 3000 -",
    "Body Oak 700 Cedar", "Far part Elm 3000 Far",
  ]
  expect planned(electric_car(), Choice()) == electric_car()
}

// It's worth €11.25. Rounding after the premium, or after the rate, would make that €10.
test "a price is converted with its premium, and rounded down once" {
  var offer = offer_of(1, "Far", "Elm", 50, made_in: :sweden)
  offer.quotes[Int(Currency.yen)] = 15_000_000
  part = Part { name: "Far part", supplier: "Far", made_in: :japan, currency: :yen, price: 5 }
  expect offer.replacement(part) == Part {
    name: "Far part",
    supplier: "Elm",
    made_in: :sweden,
    currency: :euro,
    price: 11,
    in_place_of: "Far",
  }
}

test "a second offer for a part replaces the first, and a second click takes an offer out" {
  (elm, oak) = (offer_of(2, "Far", "Elm", 50), offer_of(3, "Far", "Oak", 20))
  choice = Choice().toggled(offer_of(4, "Ash", "Elm", 5)).toggled(elm)
  expect choice.numbers() == [2, 4]
  expect choice.toggled(oak).numbers() == [3, 4]
  expect choice.toggled(elm).numbers() == [4]
}
