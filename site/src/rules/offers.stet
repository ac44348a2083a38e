// Offers to supply a part, and the car that a choice of them would make.
import ./agreement { Country }
import ./money { Currency }
import ./parts { Item, Model, Part, parts_in }
import ./scenario { Quote }

// The premium is in percent of the old price, and `quotes` are the rates that it's converted at.
pub data Offer {
  number: Int,
  part: Text,
  supplier: Text,
  made_in: Country,
  currency: Currency,
  premium: Int,
  quotes: [Quote; 9],
}

fn Offer.fits(self, part: Part) -> Bool { part.name == @part and part.supplier != @supplier }

fn Offer.fits_in(self, item: Item) -> Bool {
  claim result == any part in parts_in(item) { @fits(part) }

  match item {
    :part(part) => @fits(part)
    :assembly(_, items) => items.any(inner => @fits_in(inner))
  }
}

pub fn Offer.is_open_to(self, model: Model) -> Bool {
  claim result == any part in model.components.flat_map(item => parts_in(item)) {
    part.name == @part and part.supplier != @supplier
  }

  model.components.any(item => @fits_in(item))
}

fn Offer.replacement(self, part: Part) -> Part {
  claim result.name == part.name and result.in_place_of == part.supplier
  claim result.supplier == @supplier and result.made_in == @made_in and result.currency == @currency

  // The new price is never worth more than the old one with the premium, or a whole unit less.
  spec asked = part.price * @quotes[Int(part.currency)] * (100 + @premium)
  spec unit = @quotes[Int(@currency)] * 100
  claim result.price * unit <= asked < (result.price + 1) * unit

  worth = part.price * (100 + @premium) * @quotes[Int(part.currency)]
  Part {
    name: part.name,
    supplier: @supplier,
    made_in: @made_in,
    currency: @currency,
    price: worth / (100 * @quotes[Int(@currency)]),
    in_place_of: part.supplier,
  }
}

// The offers that one model takes. No two are for the same part.
pub type Choice { pub readonly offers: List<Offer> }
  claim every later in 0..@offers.size {
    every earlier in 0..later { @offers[earlier].part != @offers[later].part }
  }

pub fn Choice.new() -> Choice { Choice { offers: [] } }

pub fn Choice.numbers(self) -> List<Int> { @offers.map(offer => offer.number).sorted() }

// A second offer for a part replaces the first.
pub fn Choice.taking(self, offer: Offer) -> Choice {
  claim every it: Offer {
    result.offers.has(it) == (it == offer or (@offers.has(it) and it.part != offer.part))
  }

  var offers = @offers.filter(other => other.part != offer.part)
  offers.push(offer)
  Choice { offers }
}

// What a click on an offer's tick leaves.
pub fn Choice.toggled(self, offer: Offer) -> Choice {
  claim result.offers.has(offer) != @offers.has(offer)
  claim every it: Offer {
    if it.part != offer.part { result.offers.has(it) == @offers.has(it) }
  }

  if not @offers.has(offer) { return @taking(offer) }
  Choice { offers: @offers.filter(other => other != offer) }
}

fn Choice.part_for(self, part: Part) -> Part {
  offer = @offers.first_where(it => it.fits(part)) else return part
  offer.replacement(part)
}

fn Choice.item_for(self, item: Item) -> Item {
  claim parts_in(result) == parts_in(item).map(part => @part_for(part))
  claim if @offers.is_empty() { result == item }

  match item {
    :part(part) => :part(@part_for(part))
    :assembly(name, items) => :assembly(name, items.map(inner => @item_for(inner)))
  }
}

// The car with each new part in its old one's place.
pub fn planned(model: Model, choice: Choice) -> Model {
  spec before = model.components.flat_map(item => parts_in(item))
  claim result.components.flat_map(item => parts_in(item)) == before.map(it => choice.part_for(it))
  claim result.name == model.name and result.cars_a_month == model.cars_a_month
  claim if choice.offers.is_empty() { result == model }

  Model { ..model, components: model.components.map(item => choice.item_for(item)) }
}

// A car never has both an old part and its replacement, and no other part comes, goes or changes.
pub proof fn each_part_is_bought_once(model: Model, choice: Choice) {
  spec before = model.components.flat_map(item => parts_in(item))
  spec after = planned(model, choice).components.flat_map(item => parts_in(item))
  claim after.map(part => part.name) == before.map(part => part.name)
  claim every offer in choice.offers {
    every part in after { part.name != offer.part or part.supplier == offer.supplier }
  }

  claim every at in 0..before.size {
    after[at] == before[at] or any offer in choice.offers { offer.part == before[at].name }
  }
}
