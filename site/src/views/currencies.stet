// What the exchange rates have done to the brushed models, and sliders to try other rates.
import fields
import extra/data_table { column }
import ../data/rates { months }
import ../rules/content { qualifies }
import ../rules/exchange { effect_of, first_to_tip }
import ../rules/money { Currency }
import ../rules/parts { Model }
import ../rules/scenario { max_shift }
import ../state/brushing
import ../state/outlook
import ../wording { change, in_a_list, short_month, signed }

pub data Row { currency: Currency, effect: F64 }
pub Row is fields.Fields

// Values are in euros, so the euro itself never moves.
fn rows_for(models: [Model]) -> List<Row> {
  Currency.all.filter(currency => currency != :euro).map(currency => {
    total = models.sum(model => effect_of(currency, model, outlook.under, months[0]))
    Row { currency, effect: total / F64(max(1, models.size)) }
  })
}

// Nothing sorts, because a row that moved would take its slider from under the pointer.
const columns = [
  column("currency", "Currency", sortable: false),
  column("rate", "Rate since {short_month(months[0].date)}", has_data: false),
  column("effect", "Effect on margin", sortable: false),
  column("tipping", "First to fail", cell_class: "wrap", has_data: false),
  column("shift", "What if it moved", has_data: false),
]

pub view Currencies() {
  live rows = rows_for(brushing.brushed)
  live qualifying = brushing.brushed.filter(model => qualifies(model, outlook.under))
  live table = data_table.table(@rows, row => row.currency.name, columns)

  <section class="panel currencies" aria-label="Currencies">
    <header>
      <div>
        <h2>"Currencies"</h2>
        <p>
          "The points that each one's move against the euro has won or lost the average brushed model."
        </p>
      </div>
      <label class="threshold">
        "What if the threshold were"
        <input
          type="range"
          aria-label="Threshold"
          min="60"
          max="90"
          value={outlook.what_if.threshold}
          on.input={outlook.set_threshold(value)}
        />
        <strong>"{outlook.what_if.threshold}%"</strong>
      </label>
    </header>
    <data_table.Table table={@table} label="Currencies" class="rates">
      view cell(row, field) {
        match field {
          "currency" => <span><strong>{row.currency.code}</strong> " {row.currency.label}"</span>
          "rate" => <Trend currency={row.currency}/>
          "effect" => <Effect points={row.effect} largest={largest_effect(@rows)}/>
          "tipping" => <FirstToFail currency={row.currency} models={@qualifying}/>
          else => <ShiftSlider currency={row.currency}/>
        }
      }
    </data_table.Table>
  </section>
}

// The scale is at least half a point, so that tiny effects look tiny.
fn largest_effect(rows: [Row]) -> F64 { max(0.5, rows.map(row => row.effect.abs()).max() else 0.0) }

// Every currency is drawn to one scale, in percent from its first rate.
view Trend(currency: Currency) {
  fn rise(rate: Int) -> F64 { F64(rate) / F64(months[0].quotes[Int(currency)]) - 100.0 }

  live published = months.map(month => rise(month.quotes[Int(currency)] * 100))
  live now = rise(outlook.under.rates[Int(currency)])

  <span class="trend">
    <svg viewBox="-3 -16 98 32" aria-hidden="true">
      <line x1="0" x2="92" y1="0" y2="0"/>
      <polyline
        points={
          List
            .filled_by(@published.size, at => "{at * 4},{(-@published[at]).round_to(1)}")
            .join(" ")
        }
      />
      <circle cx={outlook.month_index * 4} cy={(-@now).clamp(-13.5, 13.5).round_to(1)} r="2.5"/>
    </svg>
    <span class="rise">"{change(@now, places: 1)}%"</span>
  </span>
}

view Effect(points: F64, largest: F64) {
  length = (points.abs() * 50.0 / largest).round_to(1)

  <span class="effect" class.failing={points < 0.0} class.clear={points >= 0.0}>
    <span class="scale"><span style.width="{length}%"></span></span>
    <span class="points">{change(points, places: 2)}</span>
  </span>
}

view FirstToFail(currency: Currency, models: List<Model>) {
  live found =
    first_to_tip(models, currency, outlook.under, outlook.month, outlook.shift_of(currency))

  <span class="tipping">
    if @found.is_empty() {
      <span class="muted">"None within ±{max_shift}%"</span>
    } else {
      {@found.map(it => "{in_a_list(it.models)} at {signed(it.shift)}%").join("; ")}
    }
  </span>
}

view ShiftSlider(currency: Currency) {
  live shift = outlook.shift_of(currency)

  <span class="shift" class.moved={@shift != 0}>
    <input
      type="range"
      aria-label="Move the {currency.label}"
      min={-max_shift}
      max={max_shift}
      value={@shift}
      on.input={outlook.set_shift(currency, value)}
    />
    <span>"{signed(@shift)}%"</span>
  </span>
}

// The same figures for one model, with the currency that has cost it most on top.
pub view ModelCurrencies(model: Model) {
  live rows = rows_for([model]).sorted_by(row => row.effect)
  live verb = if qualifies(model, outlook.under) { "Fails" } else { "Qualifies" }

  <section class="model-currencies">
    <h3>
      "Currencies that moved it"
      <small>"Points since {short_month(months[0].date)}, one currency at a time"</small>
    </h3>
    <ul>
      for row in @rows key row.currency {
        found = first_to_tip(
          [model],
          row.currency,
          outlook.under,
          outlook.month,
          outlook.shift_of(row.currency),
        )
        moves = found.map(it => "{signed(it.shift)}%").join(" or ")
        <li>
          <span class="label">{row.currency.label}</span>
          <Effect points={row.effect} largest={largest_effect(@rows)}/>
          <span class="tipping muted">
            if found.is_empty() { "–" } else { "{@verb} at {moves}" }
          </span>
        </li>
      }
    </ul>
    <p class="note">
      "These don't add up, since several currencies can each tip the same assembly."
    </p>
  </section>
}
