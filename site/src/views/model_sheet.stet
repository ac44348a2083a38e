// Everything about one model. It's always the whole car, whatever the charts are filtered by.
import icons { Icon }
import widgets/dialog
import ../rules/agreement { assembly_threshold }
import ../rules/content { content_of, margin_of }
import ../rules/duty { duty_per_car, monthly_duty }
import ../rules/ledger { lines_of }
import ../rules/money { to_euros }
import ../rules/parts { Model }
import ../rules/ranking { verdict_for }
import ../state/inspecting
import ../state/outlook
import ../state/picking
import ../state/planning
import ../wording { euros, month_name, percent, points, what_if_text }
import ./currency_effects { ModelCurrencies }
import ./exposure { Exposed, ExposureKey, is_exposed_now }
import ./offer_list { OfferList }
import ./parts_tree { PartsTree }
import ./timeline { MarginTimeline }

pub view ModelSheet(model: Model) {
  live verdict = verdict_for(margin_of(model, outlook.under))
  live is_exposed = is_exposed_now(model)

  <dialog.Sheet side={:right} class="model" aria-label={model.name} on.close={inspecting.close()}>
    <header class="top {@verdict.name}">
      <h2>{model.name}</h2>
      <span class="verdict-badge">{@verdict.label}</span>
      if @is_exposed { <span class="verdict-badge on_edge"><Exposed/></span> }
      <span class="muted">
        {month_name(outlook.month.date)}
        if outlook.is_supposing {
          ", supposing {what_if_text(outlook.what_if, planning.is_applied)}"
        }
      </span>
      <button class="ghost icon" aria-label="Close" on.click={inspecting.close()}>
        <Icon name={icons.x}/>
      </button>
    </header>
    <div class="summary">
      <Facts model={model}/>
      if @is_exposed { <ExposureKey class="meaning"/> }
    </div>
    <OfferList name={model.name}/>
    <div class="halves">
      <div class="half">
        <MarginTimeline model={model}/>
        <ForeignParts model={model}/>
        <ModelCurrencies model={model}/>
      </div>
      <section class="half">
        <h3 class="subheading">
          "Parts tree"
          <small>
            "An assembly that's {assembly_threshold}% regional counts as wholly regional."
          </small>
        </h3>
        <PartsTree model={model}/>
      </section>
    </div>
  </dialog.Sheet>
}

view Facts(model: Model) {
  live whole = content_of(model.components, outlook.under)
  live margin = margin_of(model, outlook.under)
  live supposed = margin_of(model, picking.supposed)

  <dl class="facts {verdict_for(@margin).name}">
    <div>
      <dt>"Margin"</dt>
      <dd class="toned">{points(@margin)}</dd>
      <dd>"points from {outlook.under.threshold}%"</dd>
    </div>
    <div>
      <dt>"Regional content"</dt>
      <dd>{percent(@whole.share())}</dd>
      <dd>"{euros(to_euros(@whole.regional))} of {euros(to_euros(@whole.total))}"</dd>
    </div>
    <div>
      <dt>
        if @margin < 0 { "Duty owed a month" } else { "Duty avoided a month" }
      </dt>
      <dd>{euros(monthly_duty(model, outlook.under))}</dd>
      <dd>
        "{Int(model.cars_a_month).with_commas()} cars at {euros(duty_per_car(model, outlook.under))}"
      </dd>
    </div>
    if picking.question is some(question) {
      <div class="{verdict_for(@supposed).name}">
        <dt>{question}</dt>
        <dd class="toned">{points(@supposed)}</dd>
        <dd>"would be its margin"</dd>
      </div>
    }
  </dl>
}

const parts_listed = 5

// The parts that count as foreign, and the share of the car's value that each one is.
view ForeignParts(model: Model) {
  live value = content_of(model.components, outlook.under).total
  live foreign = lines_of(model, outlook.under)
    .filter(line => not line.origin.is_regional)
    .sorted_by(line => -line.cost)
  live listed = min(parts_listed, @foreign.size)

  <section class="foreign-parts">
    <h3 class="subheading">
      "Parts that cost it points" <small>"Share of the car's value"</small>
    </h3>
    if @foreign.is_empty() { <p class="muted">"None. Every part counts as regional."</p> }
    <ul>
      for at, line in @foreign[..@listed] key at {
        <li>
          <span class="what">
            {line.part.name} <small>"{line.part.supplier} · {line.origin.label}"</small>
          </span>
          <span>
            <span
              class="swatch {line.origin.name}"
              style.width="{(F64(line.cost) * 100.0 / F64(@foreign[0].cost)).round_to(1)}%"
            ></span>
          </span>
          <span class="weight">{weight(line.cost, @value)}</span>
        </li>
      }
      if @foreign.size > @listed {
        <li class="muted">
          <span class="what">
            {(@foreign.size - @listed).with_noun("smaller part", "smaller parts")}
          </span>
          <span></span>
          <span class="weight">{weight(@foreign[@listed..].sum(line => line.cost), @value)}</span>
        </li>
      }
    </ul>
  </section>
}

fn weight(cost: Int, value: Int) -> Text { "{(F64(cost) * 100.0 / F64(value)).to_fixed(2)}%" }
