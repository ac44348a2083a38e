// Offers to supply a part, and the car that a choice of them would make.
import ./agreement { Country }
import ./money { Currency }
import ./parts { Item, Model, Part, parts_in }
import ./scenario { Quotes }

// The premium is in percent of the old price, and `quotes` are the rates that it's converted at.
pub data Offer {
  number: Int,
  part: Text,
  supplier: Text,
  made_in: Country,
  currency: Currency,
  premium: Int,
  quotes: Quotes,
}

fn Offer.fits(self, part: Part) -> Bool { part.name == @part and part.supplier != @supplier }

fn Offer.fits_in(self, item: Item) -> Bool {
  claim result == any part in parts_in(item) { @fits(part) }

  match item {
    :part(part) => @fits(part)
    :assembly(_, items) => items.any(inner => @fits_in(inner))
  }
}

pub fn Offer.is_open_to(self, model: Model) -> Bool {
  claim result == any part in model.components.flat_map(item => parts_in(item)) {
    part.name == @part and part.supplier != @supplier
  }

  model.components.any(item => @fits_in(item))
}

// The new price is never worth more than the old one with the premium, or a whole unit less.
spec fn Offer.turns(self, before: Part, after: Part) -> Bool {
  asked = before.price * @quotes[Int(before.currency)] * (100 + @premium)
  unit = @quotes[Int(@currency)] * 100
  after.name == before.name
    and after.in_place_of == before.supplier
    and after.supplier == @supplier
    and after.made_in == @made_in
    and after.currency == @currency
    and after.price * unit <= asked < (after.price + 1) * unit
}

fn Offer.replacement(self, part: Part) -> Part {
  claim @turns(part, result)

  worth = part.price * (100 + @premium) * @quotes[Int(part.currency)]
  Part {
    name: part.name,
    supplier: @supplier,
    made_in: @made_in,
    currency: @currency,
    price: worth / (100 * @quotes[Int(@currency)]),
    in_place_of: part.supplier,
  }
}

// The offers that one model takes. No two are for the same part.
pub type Choice { pub readonly offers: List<Offer> }
  claim every later in 0..@offers.size {
    every earlier in 0..later { @offers[earlier].part != @offers[later].part }
  }

pub fn Choice.new() -> Choice { Choice { offers: [] } }

pub fn Choice.numbers(self) -> List<Int> { @offers.map(offer => offer.number).sorted() }

// A second offer for a part replaces the first.
pub fn Choice.taking(self, offer: Offer) -> Choice {
  claim every it: Offer {
    result.offers.has(it) == (it == offer or (@offers.has(it) and it.part != offer.part))
  }

  var offers = @offers.filter(other => other.part != offer.part)
  offers.push(offer)
  Choice { offers }
}

// What a click on an offer's tick leaves.
pub fn Choice.toggled(self, offer: Offer) -> Choice {
  claim result.offers.has(offer) != @offers.has(offer)
  claim every it: Offer {
    if it.part != offer.part { result.offers.has(it) == @offers.has(it) }
  }

  // Unticking drops that offer alone.
  claim every it: Offer {
    if @offers.has(offer) { result.offers.has(it) == (@offers.has(it) and it != offer) }
  }

  if not @offers.has(offer) { return @taking(offer) }
  Choice { offers: @offers.filter(other => other != offer) }
}

// A part is replaced if there's an offer for it, and is otherwise left alone.
spec fn Choice.buys(self, before: Part, after: Part) -> Bool {
  (every offer in @offers {
    if offer.fits(before) { offer.turns(before, after) }
  }) and (after == before or any offer in @offers { offer.fits(before) })
}

// The two trees have the same assemblies, and one part in each place.
spec fn Choice.rebuilds(self, before: Item, after: Item) -> Bool {
  match before {
    :part(part) => after is :part(bought) and @buys(part, bought)
    :assembly(name, items) => after is :assembly(same, rebuilt)
      and same == name
      and rebuilt.size == items.size
      and every at in 0..items.size { @rebuilds(items[at], rebuilt[at]) }
  }
}

pub spec fn Choice.makes(self, model: Model, car: Model) -> Bool {
  car.name == model.name
    and car.cars_a_month == model.cars_a_month
    and car.components.size == model.components.size
    and every at in 0..car.components.size { @rebuilds(model.components[at], car.components[at]) }
}

fn Choice.part_for(self, part: Part) -> Part {
  claim @buys(part, result)

  offer = @offers.first_where(it => it.fits(part)) else return part
  offer.replacement(part)
}

fn Choice.item_for(self, item: Item) -> Item {
  claim @rebuilds(item, result)
  claim if @offers.is_empty() { identical(result, item) }

  // No old part is left beside its replacement.
  claim every part in parts_in(result) {
    every offer in @offers { not offer.fits(part) }
  }

  match item {
    :part(part) => :part(@part_for(part))
    :assembly(name, items) => :assembly(name, items.map(inner => @item_for(inner)))
  }
}

// The car with each new part in its old one's place.
pub fn planned(model: Model, choice: Choice) -> Model {
  claim choice.makes(model, result)
  claim if choice.offers.is_empty() { identical(result, model) }

  // A car never has both an old part and its replacement.
  claim every part in result.components.flat_map(item => parts_in(item)) {
    every offer in choice.offers { part.name != offer.part or part.supplier == offer.supplier }
  }

  Model { ..model, components: model.components.map(item => choice.item_for(item)) }
}

// The same offers make the same car, in whatever order they're taken.
pub proof fn order_is_of_no_account(
  model: Model,
  one: Choice,
  car: Model,
  other: Choice,
  twin: Model,
) {
  require every offer: Offer { one.offers.has(offer) == other.offers.has(offer) }
  require one.makes(model, car) and other.makes(model, twin)
  claim identical(car, twin)

  prove every at in 0..car.components.size {
    identical(car.components[at], twin.components[at])
  } by {
    items_agree(model.components[at], one, car.components[at], other, twin.components[at])
  }
}

proof fn items_agree(item: Item, one: Choice, first: Item, other: Choice, second: Item) {
  require every offer: Offer { one.offers.has(offer) == other.offers.has(offer) }
  require one.rebuilds(item, first) and other.rebuilds(item, second)
  claim identical(first, second)

  if item is :assembly(_, items)
      and first is :assembly(_, these)
      and second is :assembly(_, those) {
    prove every at in 0..items.size { identical(these[at], those[at]) } by {
      items_agree(items[at], one, these[at], other, those[at])
    }
  }
}
