// What a car is made of.
import ./agreement { Country }
import ./money { Currency }

// A price is in whole units of the currency that the supplier bills in.
pub type Price = Int where 1 <= it <= 100_000_000

// The price is for as many of the part as one car needs at this place in its tree. A part that
// comes from an offer has the supplier that it was taken from in `in_place_of`.
pub data Part {
  name: Text,
  supplier: Text,
  made_in: Country,
  currency: Currency,
  price: Price,
  in_place_of: Text? = none,
}

// An assembly has no price of its own, so there's no second copy of a cost to count by mistake.
pub type Item = part(Part) | assembly(name: Text, items: List<Item>)

// A model's components are the items at the top of its tree, such as the body and the battery.
pub data Model { name: Text, cars_a_month: u16, components: List<Item> }

pub fn Item.title(self) -> Str {
  claim if self is :part(part) { result == part.name }
  claim if self is :assembly(name, _) { result == name }

  match self {
    :part(part) => part.name
    :assembly(name, _) => name
  }
}

// Every part in an item, once for each place where it's fitted.
pub spec fn parts_in(item: Item) -> [Part] {
  match item {
    :part(part) => [part]
    :assembly(_, items) => items.flat_map(inner => parts_in(inner))
  }
}
