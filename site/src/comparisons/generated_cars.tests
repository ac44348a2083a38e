// Calls the rules, with no page, and compares them with the plain calculation on generated cars.
// The claims' spec functions use the agreement's constants, so this is what would notice a change
// to one of those.
import ../data/rates { months }
import ../reference/calculation { World }
import ../rules/agreement { Country, Percent }
import ../rules/branches { branches_of }
import ../rules/conditions { Conditions }
import ../rules/content { margin_of }
import ../rules/duty { duty_owed }
import ../rules/exchange { effect_of }
import ../rules/money { Currency, currency_count, one_euro }
import ../rules/parts { Item, Model, Part }

// With few suppliers and small prices, shares often fall exactly on a threshold.
type Maker = ash | birch | cedar
type Fives = Int where 1 <= it <= 4
type Shape = part(Maker, Country, Currency, Fives) | assembly(List<Shape>)

fn item_of(shape: Shape) -> Item {
  match shape {
    :part(maker, made_in, currency, fives) =>
      :part(Part { name: "Part", supplier: maker.name, made_in, currency, price: fives * 5 })
    :assembly(inner) => :assembly("Assembly", inner.map(it => item_of(it)))
  }
}

// An item's depth and name, and a part's origin, in the order of the parts tree.
fn outline(items: [Item], world: World, depth: Int, is_rolled_up: Bool) -> List<Text> {
  items.flat_map(item => match item {
    :part(part) => List.filled(1, "{depth} {part.name} {world.origin(part, is_rolled_up)}")
    :assembly(name, inner) => {
      below = outline(inner, world, depth + 1, is_rolled_up or world.worth(inner).reaches(60))
      List.filled(1, "{depth} {name}") + below
    }
  })
}

fn drawn(model: Model, under: Conditions) -> List<Text> {
  var depths = List<Int>(), found = List<Text>()
  for branch in branches_of(model, under) {
    depth = if branch.parent is some(parent) { depths[parent] + 1 } else { 0 }
    origin = if branch.holding is :part(line) { " {line.origin.label}" } else { "" }
    depths.push(depth)
    found.push("{depth} {branch.name}{origin}")
  }

  found
}

test "any car has the calculation's margin, duty, tree and currency effects" (
  shapes: List<Shape>,
  declared: List<Maker>,
  threshold: Percent,
  currency: Currency,
) {
  // The calculation divides by a car's value, so each has a part. content.tests has one with none.
  components = shapes.map(it => item_of(it)) + [item_of(:part(:ash, :poland, :euro, 1))]
  model = Model { name: "Car", cars_a_month: 7, components }
  names = Set.of(declared.map(maker => Text(maker.name)))
  under = Conditions { rates: [one_euro; currency_count], declared: names, threshold }
  world = World { rates: List.filled(currency_count, 1_000_000_000), declared: names, threshold }

  expect margin_of(model, under) == world.margin(model)
  expect duty_owed([model], under) == world.bill([model])
  expect drawn(model, under) == outline(components, world, 0, false)
  expect (effect_of(currency, model, under, months[0]) - world.effect(currency, model)).abs() < 1e-9
}
