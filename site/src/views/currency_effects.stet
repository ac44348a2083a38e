// The points that each currency has won or lost, for the currency table and a model's sheet.
import fields
import ../data/rates { months }
import ../rules/content { qualifies }
import ../rules/exchange { effect_of, first_to_tip }
import ../rules/money { Currency }
import ../rules/parts { Model }
import ../state/outlook
import ../wording { change, short_month, signed }

pub data Row { currency: Currency, effect: F64 }
pub Row is fields.Fields

// Values are in euros, so the euro itself never moves.
pub fn rows_for(models: [Model]) -> List<Row> {
  Currency.all.filter(currency => currency != :euro).map(currency => {
    total = models.sum(model => effect_of(currency, model, outlook.under, months[0]))
    Row { currency, effect: total / F64(max(1, models.size)) }
  })
}

// The scale is at least half a point, so that tiny effects look tiny.
pub fn largest_effect(rows: [Row]) -> F64 {
  max(0.5, rows.map(row => row.effect.abs()).max() else 0.0)
}

pub view Effect(points: F64, largest: F64) {
  length = (points.abs() * 50.0 / largest).round_to(1)

  <span class="effect" class.failing={points < 0.0} class.clear={points >= 0.0}>
    <span class="scale"><span style.width="{length}%"></span></span>
    <span class="points">{change(points, places: 2)}</span>
  </span>
}

// The figures for one model, with the currency that has cost it most on top.
pub view ModelCurrencies(model: Model) {
  live rows = rows_for([model]).sorted_by(row => row.effect)
  live verb = if qualifies(model, outlook.under) { "Fails" } else { "Qualifies" }

  <section class="model-currencies">
    <h3 class="subheading">
      "Currencies that moved it"
      <small>"Points since {short_month(months[0].date)}, one currency at a time"</small>
    </h3>
    <ul>
      for row in @rows key row.currency {
        found = first_to_tip(
          [model],
          row.currency,
          outlook.under,
          outlook.month,
          outlook.shift_of(row.currency),
        )
        moves = found.map(it => "{signed(it.shift)}%").join(" or ")
        <li>
          <span class="label">{row.currency.label}</span>
          <Effect points={row.effect} largest={largest_effect(@rows)}/>
          <span class="tipping muted">
            if found.is_empty() { "–" } else { "{@verb} at {moves}" }
          </span>
        </li>
      }
    </ul>
    <p class="note">
      "These don't add up, since several currencies can each tip the same assembly."
    </p>
  </section>
}
