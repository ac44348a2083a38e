// A car's tree as a flat list, for drawing.
import ./conditions { Conditions }
import ./ledger { Line, lines_of }
import ./parts { Item, Model }

// A part comes with its line in the ledger, which says how it counts where it's fitted.
pub type Holding = part(Line) | assembly(List<Item>)

// An id is a branch's place in the list, since two branches may have the same name.
pub data Branch { id: Int, parent: Int?, name: Text, holding: Holding }

pub fn branches_of(model: Model, under: Conditions) -> List<Branch> {
  var found = List<Branch>(), lines = lines_of(model, under).reversed()
  for item in model.components { add(item, none, edit lines, edit found) }
  found
}

fn add(item: Item, parent: Int?, edit lines: List<Line>, edit found: List<Branch>) {
  id = found.size
  match item {
    :part(part) => {
      line = lines.pop() else panic("the ledger has a line for each part, in order")
      found.push(Branch { id, parent, name: part.name, holding: :part(line) })
    }
    :assembly(name, items) => {
      found.push(Branch { id, parent, name, holding: :assembly(items) })
      for inner in items { add(inner, id, edit lines, edit found) }
    }
  }
}
