// What the exchange rates have done to the brushed models, and sliders to try other rates.
import extra/data_table { column }
import ../data/rates { months }
import ../rules/content { qualifies }
import ../rules/exchange { first_to_tip }
import ../rules/money { Currency }
import ../rules/parts { Model }
import ../rules/scenario { max_shift }
import ../state/brushing
import ../state/outlook
import ../wording { change, in_a_list, short_month, signed }
import ./currency_effects { Effect, largest_effect, rows_for }
import ./what_ifs { ShiftSlider, ThresholdSlider }

// Nothing sorts, because a row that moved would take its slider from under the pointer.
const columns = [
  column("currency", "Currency", sortable: false),
  column("rate", "Rate since {short_month(months[0].date)}", has_data: false),
  column("effect", "Effect on margin", sortable: false),
  column("tipping", "First to fail (brushed models)", cell_class: "wrap", has_data: false),
  column("shift", "What if it moved", has_data: false),
]

pub view Currencies() {
  live rows = rows_for(brushing.brushed)
  live qualifying = brushing.brushed.filter(model => qualifies(model, outlook.under))
  live table = data_table.table(@rows, row => row.currency.name, columns)

  <section class="panel currencies" aria-label="Currencies">
    <header>
      <div>
        <h2>"Currencies"</h2>
        <p>
          "The points that each one's move against the euro has won or lost the average brushed model. Moves are tried in whole percentages."
        </p>
        <p class="cards-only">
          "Rates are since {short_month(months[0].date)}, and “First to fail” is for the brushed models."
        </p>
      </div>
      <ThresholdSlider/>
    </header>
    <data_table.Table table={@table} label="Currencies" class="rates tiled">
      view cell(row, field) {
        match field {
          "currency" => <span><strong>{row.currency.code}</strong> " {row.currency.label}"</span>
          "rate" => <Trend currency={row.currency}/>
          "effect" => <Effect points={row.effect} largest={largest_effect(@rows)}/>
          "tipping" => <FirstToFail currency={row.currency} models={@qualifying}/>
          else => <ShiftSlider currency={row.currency}/>
        }
      }
    </data_table.Table>
  </section>
}

// Every currency is drawn to one scale, in percent from its first rate.
view Trend(currency: Currency) {
  fn rise(rate: Int) -> F64 { F64(rate) / F64(months[0].quotes[Int(currency)]) - 100.0 }

  live published = months.map(month => rise(month.quotes[Int(currency)] * 100))
  live now = rise(outlook.under.rates[Int(currency)])

  <span class="trend">
    <svg viewBox="-3 -16 98 32" aria-hidden="true">
      <line x1="0" x2="92" y1="0" y2="0"/>
      <polyline
        points={
          List
            .filled_by(@published.size, at => "{at * 4},{(-@published[at]).round_to(1)}")
            .join(" ")
        }
      />
      <circle cx={outlook.month_index * 4} cy={(-@now).clamp(-13.5, 13.5).round_to(1)} r="2.5"/>
    </svg>
    <span class="rise">"{change(@now, places: 1)}%"</span>
  </span>
}

// `models` are those of the brushed that qualify.
view FirstToFail(currency: Currency, models: List<Model>) {
  live found =
    first_to_tip(models, currency, outlook.under, outlook.month, outlook.shift_of(currency))

  <span class="tipping">
    if brushing.brushed.is_empty() {
      <span class="muted">"No model is brushed"</span>
    } else if models.is_empty() {
      "All fail already"
    } else if @found.is_empty() {
      <span class="muted">"None within ±{max_shift}%"</span>
    } else {
      {@found.map(it => "{in_a_list(it.models)} at {signed(it.shift)}%").join("; ")}
    }
  </span>
}
