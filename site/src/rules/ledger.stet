// A car's tree, flattened into a line for each part. The charts add up these lines.
import ./agreement { assembly_threshold }
import ./conditions { Conditions }
import ./content { content_of, regional_value_of, rolls_up, value_of }
import ./money { Value }
import ./parts { Item, Model, Part, parts_in }

pub table Origin | label: Str   | is_regional: Bool | meaning: Str {
  imported       | "Imported"   | false             | "Made outside the region"
  undeclared     | "Undeclared" | false             | "Made in the region, but with no valid declaration"
  rolled_up      | "Rolled up"  | true              | "Foreign, but in an assembly that qualifies"
  declared       | "Declared"   | true              | "Made in the region, with a valid declaration"
}

// `cost` is for one car, and `cars` is how many of those are built in a month.
pub data Line { part: Part, component: Text, origin: Origin, cost: Value, cars: u16 }

// The lines agree with the car's verdict, so a chart can't tell a different story.
pub fn lines_of(model: Model, under: Conditions) -> List<Line> {
  claim result.map(line => line.part) == model.components.flat_map(item => parts_in(item))
  claim result.map(line => line.origin)
    == model.components.flat_map(item => origins_in(item, false, under))
  claim result.map(line => line.component)
    == model.components.flat_map(item => parts_in(item).map(_ => Text(item.title())))
  claim every line in result { is_costed(line, model.cars_a_month, under) }
  claim total(result) == model.components.sum(item => value_of(item, under))
  claim regional(result) == model.components.sum(item => regional_value_of(item, under))

  var lines = List<Line>()
  for item in model.components {
    lines.append(lines_in(item, Place { component: item.title(), cars: model.cars_a_month }, under))
  }

  lines
}

// Where an item is fitted, and whether an assembly above it qualifies.
data Place { component: Text, cars: u16, is_rolled_up: Bool = false }

fn lines_in(item: Item, place: Place, under: Conditions) -> List<Line> {
  claim result.map(line => line.part) == parts_in(item)
  claim result.map(line => line.origin) == origins_in(item, place.is_rolled_up, under)
  claim every line in result {
    line.component == place.component and is_costed(line, place.cars, under)
  }

  claim total(result) == value_of(item, under)
  claim regional(result)
    == if place.is_rolled_up { value_of(item, under) } else { regional_value_of(item, under) }

  match item {
    :part(part) => {
      origin = origin_of(under.is_regional(part), place.is_rolled_up, part.made_in.is_in_region)
      [Line { part, component: place.component, origin, cost: under.cost(part), cars: place.cars }]
    }
    :assembly(_, items) => {
      is_rolled_up = place.is_rolled_up or content_of(items, under).meets(assembly_threshold)
      prove is_rolled_up == (place.is_rolled_up or rolls_up(items, under))
      inside = Place { ..place, is_rolled_up }
      var lines = List<Line>()
      for at, inner in items {
        invariant lines.map(line => line.part) == items[..at].flat_map(done => parts_in(done))
        invariant lines.map(line => line.origin)
          == items[..at].flat_map(done => origins_in(done, is_rolled_up, under))
        invariant total(lines) == items[..at].sum(done => value_of(done, under))
        invariant if is_rolled_up {
          regional(lines) == total(lines)
        } else {
          regional(lines) == items[..at].sum(done => regional_value_of(done, under))
        }

        lines.append(lines_in(inner, inside, under))
      }

      lines
    }
  }
}

table origin_of(is_regional: Bool, is_rolled_up: Bool, is_made_in_region: Bool) -> Origin {
  true  | _     | _     => :declared
  false | true  | _     => :rolled_up
  false | false | true  => :undeclared
  false | false | false => :imported
}

// How each part in an item counts, by the agreement.
spec fn origins_in(item: Item, is_rolled_up: Bool, under: Conditions) -> [Origin] {
  match item {
    :part(part) if part.made_in.is_in_region and under.declared.has(part.supplier) => [:declared]
    :part(_) if is_rolled_up => [:rolled_up]
    :part(part) => [if part.made_in.is_in_region { :undeclared } else { :imported }]
    :assembly(_, items) => {
      is_inside_rolled_up = is_rolled_up or rolls_up(items, under)
      items.flat_map(inner => origins_in(inner, is_inside_rolled_up, under))
    }
  }
}

spec fn is_costed(line: Line, cars: u16, under: Conditions) -> Bool {
  line.cost == line.part.price * under.rates[Int(line.part.currency)] and line.cars == cars
}

spec fn total(lines: [Line]) -> Int { lines.sum(line => line.cost) }

spec fn regional(lines: [Line]) -> Int {
  lines.sum(line => if line.origin.is_regional { line.cost } else { 0 })
}
