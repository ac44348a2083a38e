// The supplier chart. It's a table too, so that it can be sorted and searched.
import fields
import extra/data_table { Query, column }
import ../rules/breakdown { Bar }
import ../rules/duty { duty_at_stake }
import ../rules/money { to_euros }
import ../state/brushing
import ../state/filtering
import ../state/outlook
import ../state/picking
import ../state/standings
import ../wording { short_euros }
import ./nothing_to_show { NothingToShow }
import ./stack_bar { Stack, longest_of, split_of }

pub data Row { bar: Bar, spend: Int, brushed: Int, fleet: Int }
pub Row is fields.Fields

const columns = [
  column("bar.label", "Supplier"),
  column("spend", "Spend", searchable: false),
  column("brushed", "Brushed stake", searchable: false),
  column("fleet", "Fleet stake", searchable: false),
]

// The filters choose the rows and their spending, but what's at stake is judged on whole cars.
fn row_for(bar: Bar) -> Row {
  Row {
    bar,
    spend: to_euros(bar.total()),
    brushed: duty_at_stake(brushing.brushed, outlook.under, [bar.label]),
    fleet: duty_at_stake(outlook.lineup, outlook.under, [bar.label]),
  }
}

pub view SupplierChart() {
  var query = Query { page_size: 100 }
  live bars = filtering.chart(:supplier)
  live longest = longest_of(@bars)
  live rows =
    @bars.map(bar => row_for(bar)).sorted_by(row => (-row.brushed, -row.fleet, -row.spend))
  live table = data_table.table(
    @rows,
    row => row.bar.label,
    columns,
    @query,
    default_sort: "-brushed",
    on.query: @query = value,
  )

  <section class="panel by-supplier" aria-label="Suppliers">
    <header>
      <div class="title">
        <h2>"Suppliers"</h2>
        <data_table.Search table={@table} label="Find a supplier"/>
      </div>
      <p>"Click one to take its declaration away, or tick several."</p>
    </header>
    if @rows.is_empty() {
      <NothingToShow/>
    } else {
      <data_table.Table
        table={@table}
        label="Spend and duty at stake by supplier"
        cards={false}
        class="scroller"
      >
        view cell(row, field) {
          match field {
            "bar.label" => <Name name={row.bar.label} tip={split_of(row.bar)}/>
            "spend" => <span class="spend">
              <Stack bar={row.bar} longest={@longest}/>
              <span class="total">{short_euros(row.spend)}</span>
            </span>
            "brushed" => <span class="stake">
              if outlook.under.declared.has(row.bar.label) { <Amount euros={row.brushed}/> }
            </span>
            else => <FleetStake row={row}/>
          }
        }
      </data_table.Table>
      <Together names={@table.matching_rows().map(row => row.bar.label)}/>
    }
  </section>
}

// Neither column can be added up, since several suppliers can sink the same car.
view Together(names: List<Text>) {
  <p class="together">
    <span>"All at once, each car counted once"</span>
    <span>
      <strong>{short_euros(duty_at_stake(brushing.brushed, outlook.under, names))}</strong>
      <small>"brushed"</small>
    </span>
    <span>
      <strong>{short_euros(duty_at_stake(outlook.lineup, outlook.under, names))}</strong>
      <small>"fleet"</small>
    </span>
  </p>
}

view Name(name: Str, tip: Str) {
  live is_picked = picking.picked.has(name)

  <span class="supplier">
    <input
      type="checkbox"
      aria-label="Include {name}"
      checked={@is_picked}
      on.change={picking.include(name, checked)}
    />
    <button
      class="plain label"
      aria-pressed={@is_picked}
      data-tip={tip}
      on.click={picking.pick_only(name)}
    >
      {name}
    </button>
  </span>
}

// A supplier with no declaration has none to lose, so this cell says why, for both stakes.
view FleetStake(row: Row) {
  <span class="stake">
    match standings.of(row.bar.label) {
      :in_region(:valid(_)) => <Amount euros={row.fleet}/>
      :in_region(:expired(_)) => <span class="lapsed">"Expired"</span>
      :in_region(:missing) => <span class="lapsed">"Not filed"</span>
      :abroad => "Abroad"
    }
  </span>
}

view Amount(euros: Int) {
  <span class.some={euros > 0}>{short_euros(euros)}</span>
}
