// README.md's rules for a sourcing plan, worked out plainly. Like the rest of the calculation, this
// must never call the code in rules/. A choice is its offers' numbers, from the lowest up.
import ../data/rates { months }
import ../data/suppliers { Supplier, supplier_named }
import ../rules/parts { Item, Model, Part }
import ./calculation { World, in_euros }

// The owner's table, written out again so that a slip in the page's copy is noticed.
const offered: List<(Text, Text, Int)> = [
  ("Gear set", "Sázava Gears", 30),
  ("Steering rack", "Penrose Chassis", 45),
  ("Steering rack", "Morava Harness", 20),
  ("Wiring harness", "Lindauer Electronic", 35),
  ("Cathode", "Kalix Cathode", 40),
  ("Anode", "Kalix Cathode", 50),
  ("Finished cells", "Vistula Cells", 60),
  ("Subframes and arms", "Lanhai Materials", -30),
]

pub data Terms { part: Text, supplier: Supplier, premium: Int }

pub fn terms(number: Int) -> Terms {
  (part, supplier, premium) = offered[number - 1]
  Terms { part, supplier: supplier_named(supplier), premium }
}

fn swapped(item: Item, offer: Terms) -> Item {
  match item {
    :assembly(name, items) => :assembly(name, items.map(inner => swapped(inner, offer)))
    :part(part) if part.name != offer.part or part.supplier == offer.supplier.label => item
    :part(part) => {
      (from, to) =
        (months[0].quotes[Int(part.currency)], months[0].quotes[Int(offer.supplier.currency)])
      :part(Part {
        name: part.name,
        supplier: offer.supplier.label,
        made_in: offer.supplier.country,
        currency: offer.supplier.currency,
        price: part.price * from * (100 + offer.premium) / to / 100,
        in_place_of: part.supplier,
      })
    }
  }
}

pub fn built_with(model: Model, choice: [Int]) -> Model {
  var components = copy model.components
  for number in choice {
    components = components.map(item => swapped(item, terms(number)))
  }

  Model { ..model, components }
}

pub fn open_numbers(model: Model) -> List<Int> {
  [1, 2, 3, 4, 5, 6, 7, 8].filter(number => built_with(model, [number]) != model)
}

pub fn after_click(choice: [Int], number: Int) -> List<Int> {
  others = choice.filter(other => terms(other).part != terms(number).part)
  if choice.has(number) { others } else { (others + [number]).sorted() }
}

pub fn parts_bill(world: World, model: Model) -> Int {
  in_euros(world.worth(model.components).value * model.cars_a_month)
}

// The page takes one outlay from the other. This takes the extra cost from the duty saved.
pub fn net_saving(world: World, model: Model, choice: [Int]) -> Int {
  car = built_with(model, choice)
  (world.bill([model]) - world.bill([car])) - (parts_bill(world, car) - parts_bill(world, model))
}

// What a month's cars spend under one of their offers, unrounded. The page looks for the parts that
// are marked as new. This finds them by their name and supplier.
pub fn ordered(world: World, car: Model, number: Int) -> Int {
  offer = terms(number)
  world.parts_of(car)
    .filter(it => it.part.name == offer.part and it.part.supplier == offer.supplier.label)
    .sum(it => it.cost * it.cars)
}

pub fn needs(world: World, model: Model, choice: [Int], number: Int) -> Bool {
  others = choice.filter(other => other != number)
  world.is_free(built_with(model, choice)) and not world.is_free(built_with(model, others))
}

pub fn best_choice(world: World, model: Model, cushion: Int) -> List<Int> {
  open = open_numbers(model)
  var ranked = List<(Bool, Int, Int, List<Int>)>()
  for bits in 0..(1 << open.size) {
    var choice = List<Int>()
    for at, number in open {
      if ((bits >> at) & 1) == 1 { choice.push(number) }
    }

    if choice.has(2) and choice.has(3) { continue }
    is_short = cushion != 0 and world.margin(built_with(model, choice)).floor_div(100) < cushion
    ranked.push((is_short, -net_saving(world, model, choice), choice.size, choice))
  }

  ranked.sorted()[0].3
}
