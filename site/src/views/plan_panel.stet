// The sourcing plan's figures for each model, and the search for the cheapest plan.
import fields
import extra/data_table { column }
import ../rules/content { margin_of }
import ../rules/outlay { Appraisal, appraise }
import ../rules/plan { Entry }
import ../rules/search { Cushion, is_under, max_cushion }
import ../state/inspecting
import ../state/outlook
import ../state/planning
import ../wording { euros, in_a_list, month_name, points }
import ./exposure { Exposed, exposure_meaning, is_exposed_now }
import ./order_list { OrderList }
import ./plan_figures { Margin, Saving }

pub data Row { name: Text, offers: List<Text>, figures: Appraisal }
pub Row is fields.Fields

const columns = [
  column("name", "Model", sortable: false),
  column("offers", "Offers", cell_class: "wrap", has_data: false),
  column("figures.margin_without", "Margin without", sortable: false),
  column("figures.margin_with", "Margin with", sortable: false),
  column("figures.extra_cost", "Extra parts cost", sortable: false),
  column("figures.duty_saved", "Duty saved", sortable: false),
  column("figures.net_saving", "Net saving", sortable: false),
]

fn row_for(entry: Entry) -> Row {
  Row {
    name: entry.model.name,
    offers: entry.choice.offers.sorted_by(it => it.number).map(it => "{it.number}. {it.part}"),
    figures: appraise(entry.model, entry.choice, outlook.under),
  }
}

pub view PlanPanel() {
  var cushion: Cushion = 0
  live rows = planning.entries
    .filter(entry => not entry.choice.offers.is_empty())
    .map(entry => row_for(entry))
    .sorted_by(row => -row.figures.net_saving)

  <section class="panel plan" aria-label="Sourcing plan">
    <header>
      <div class="title">
        <h2>"Sourcing plan"</h2>
        <p>
          "What other suppliers' offers would save in {month_name(outlook.month.date)}, for the whole fleet."
        </p>
      </div>
      <div class="controls">
        <label>
          "Cushion"
          <input type="range" aria-label="Cushion" min="0" max={max_cushion} value={edit @cushion}/>
          <strong>{@cushion.with_noun("point", "points")}</strong>
        </label>
        <button class="primary" on.click={planning.find_cheapest(outlook.under, @cushion)}>
          "Find the cheapest plan"
        </button>
        <button on.click={planning.clear()}>"Clear the plan"</button>
        <button disabled={not planning.can_undo} on.click={planning.undo()}>"Undo"</button>
        <label>
          <input
            type="checkbox"
            role="switch"
            checked={planning.is_applied}
            on.change={planning.set_applied(checked)}
          />
          "Apply the plan"
        </label>
      </div>
    </header>
    if not @rows.is_empty() { <Totals rows={@rows}/> }
    if @cushion > 0 { <UnderCushion cushion={@cushion}/> }
    if @rows.is_empty() {
      <p class="nothing">
        "The plan is empty. Tick an offer on a model's sheet, or find the cheapest plan."
      </p>
    } else {
      <ExposedAsPlanned/>
      <OrderList/>
      <section><h3 class="subheading">"By model"</h3><Rows rows={@rows}/></section>
    }
  </section>
}

view Totals(rows: List<Row>) {
  <dl class="totals" aria-label="Totals">
    <div>
      <dt>"Extra parts cost"</dt>
      <dd>{euros(rows.sum(row => row.figures.extra_cost))}</dd>
    </div>
    <div>
      <dt>"Duty saved"</dt>
      <dd>{euros(rows.sum(row => row.figures.duty_saved))}</dd>
    </div>
    <div>
      <dt>"Net saving"</dt>
      <dd><Saving amount={rows.sum(row => row.figures.net_saving)}/></dd>
    </div>
  </dl>
}

view UnderCushion(cushion: Cushion) {
  live short = planning.planned_cars
    .filter(car => is_under(cushion, car, outlook.under))
    .map(car => "{car.name} ({points(margin_of(car, outlook.under))})")

  <p class="under-cushion" class.on_edge={not @short.is_empty()} class.clear={@short.is_empty()}>
    if @short.is_empty() {
      "No model is under the cushion."
    } else {
      <strong>"Under the cushion: "</strong>
      {in_a_list(@short)}
    }
  </p>
}

view ExposedAsPlanned() {
  live names = planning.planned_cars.filter(car => is_exposed_now(car)).map(car => car.name)

  <p class="exposure" class.on_edge={not @names.is_empty()} class.clear={@names.is_empty()}>
    if @names.is_empty() {
      <span class="exposed">"No model is exposed as planned."</span>
    } else {
      <span class="exposed"><strong><Exposed/>" as planned: "</strong>{in_a_list(@names)}</span>
      <small>"Each is {exposure_meaning}"</small>
    }
  </p>
}

view Rows(rows: List<Row>) {
  live table = data_table.table(rows, row => row.name, columns)

  <data_table.Table table={@table} label="Planned models" class="planned tiled">
    view cell(row, field) {
      match field {
        "name" => <button
          class="plain name"
          aria-label="Offers for the {row.name}"
          on.click={inspecting.open(planning.entry_for(row.name).model)}
        >
          {row.name}
        </button>
        "offers" => <span class="taken">
          for offer in row.offers { <span>{offer}</span> }
        </span>
        "figures.margin_without" => <Margin margin={row.figures.margin_without}/>
        "figures.margin_with" => <Margin margin={row.figures.margin_with}/>
        "figures.extra_cost" => "{euros(row.figures.extra_cost)}"
        "figures.duty_saved" => "{euros(row.figures.duty_saved)}"
        else => <Saving amount={row.figures.net_saving}/>
      }
    }
  </data_table.Table>
}
