// A model's parts tree, which shows how each assembly and part counts.
import extra/tree_view
import extra/viewers/trees
import ../rules/agreement { assembly_threshold }
import ../rules/branches { Branch, branches_of }
import ../rules/content { content_of }
import ../rules/ledger { Line }
import ../rules/money { to_euros }
import ../rules/parts { Item, Model }
import ../state/outlook
import ../state/picking
import ../wording { euros, percent }

pub view PartsTree(model: Model) {
  var open: List<Text> = failing_ids(branches_of(model, outlook.under))
  live all = branches_of(model, outlook.under)
  live outline = trees.from_records(
    @all,
    branch => trees.Item { id: "{branch.id}", label: branch.name },
    branch => branch.parent.map(id => "{id}"),
  )
  live tree = tree_view.tree(@outline, open: @open, on.open: @open = value)

  <tree_view.Rows tree={@tree} label="Parts of the {model.name}" class="tree">
    view row(it) {
      branch = @all[it.id.to_int() else panic("an id is a number")]
      <tree_view.TreeRow tree={@tree} row={it}>
        match branch.holding {
          :part(line) => <PartRow line={line}/>
          :assembly(items) => <AssemblyRow name={branch.name} items={items}/>
        }
      </tree_view.TreeRow>
    }
  </tree_view.Rows>
}

// The tree starts out open at the components that fail, since that's where the points are lost.
fn failing_ids(all: [Branch]) -> List<Text> {
  failing = all.filter(
    branch => branch.parent is none
      and branch.holding is :assembly(items)
      and not content_of(items, outlook.under).meets(assembly_threshold)
  )
  failing.map(branch => "{branch.id}")
}

view AssemblyRow(name: Str, items: List<Item>) {
  live now = content_of(items, outlook.under)
  live supposed = content_of(items, picking.supposed)
  live does_qualify = @now.meets(assembly_threshold)

  <span class="branch assembly" class.clear={@does_qualify} class.failing={not @does_qualify}>
    <span class="what">
      <strong>{name}</strong>
      <small class="verdict">
        if @does_qualify { "Qualifies" } else { "Fails" }
      </small>
      if @supposed.meets(assembly_threshold) != @does_qualify {
        <small class="turn">
          "Would {if @does_qualify { "fail" } else { "qualify" }} at {percent(@supposed.share())}"
        </small>
      }
    </span>
    <span class="how">
      <span class="meter">
        <span class="fill" style.width="{F64(@now.share()) / 100.0}%"></span>
        <span class="mark" style.left="{assembly_threshold}%"></span>
      </span>
      <span class="share">{percent(@now.share())}</span>
    </span>
    <span class="cost">{euros(to_euros(@now.total))}</span>
  </span>
}

view PartRow(line: Line) {
  part = line.part
  price = "{part.price.with_commas()} {part.currency.code}"

  <span class="branch part">
    <span class="what">
      {part.name} <small>"{part.supplier} · {part.made_in.label} · {price}"</small>
      if part.in_place_of is some(supplier) {
        <small class="replaced">"In place of the part from {supplier}"</small>
      }
    </span>
    <span class="how"><span class="swatch {line.origin.name}"></span>{line.origin.label}</span>
    <span class="cost">{euros(to_euros(line.cost))}</span>
  </span>
}
