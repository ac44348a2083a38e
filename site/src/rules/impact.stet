// Which cars and assemblies qualify under one set of conditions, but not under another.
import ./agreement { assembly_threshold }
import ./conditions { Conditions }
import ./content { content_of, is_duty_free, qualifies, rolls_up, share_of }
import ./parts { Item, Model }

pub fn fallen_cars(models: [Model], before: Conditions, after: Conditions) -> List<Model> {
  claim result
    == models.filter(model => is_duty_free(model, before) and not is_duty_free(model, after))

  var fallen = List<Model>()
  for model in models {
    if qualifies(model, before) and not qualifies(model, after) { fallen.push(model) }
  }

  fallen
}

// An assembly that falls, and its regional shares in hundredths of a percent.
pub data Fall { name: Text, before: Int, after: Int }

// An inner assembly comes before the one that it's in, which is the order in which they topple.
pub fn fallen_assemblies(items: [Item], before: Conditions, after: Conditions) -> List<Fall> {
  claim result.map(fall => (fall.name, fall.before, fall.after))
    == items.flat_map(item => falls_in(item, before, after))

  var falls = List<Fall>()
  for item in items {
    :assembly(name, inner) = item else continue
    falls.append(fallen_assemblies(inner, before, after))
    (was, now) = (content_of(inner, before), content_of(inner, after))
    if was.meets(assembly_threshold) and not now.meets(assembly_threshold) {
      falls.push(Fall { name, before: was.share(), after: now.share() })
    }
  }

  falls
}

// The name and the two shares of each assembly in an item that falls.
pub spec fn falls_in(item: Item, before: Conditions, after: Conditions) -> [(Text, Int, Int)] {
  match item {
    :part(_) => []
    :assembly(name, items) => {
      inside = items.flat_map(inner => falls_in(inner, before, after))
      if rolls_up(items, before) and not rolls_up(items, after) {
        inside + [(name, share_of(items, before), share_of(items, after))]
      } else {
        inside
      }
    }
  }
}
