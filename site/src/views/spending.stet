// The country and component charts, and the pieces that the supplier chart shares with them.
import icons { Icon }
import ../rules/breakdown { Bar, Facet, Filter }
import ../rules/ledger { Origin }
import ../rules/money { to_euros }
import ../state/brushing
import ../state/filtering
import ../wording { short_euros }

pub view Spending(facet: Facet, title: Str) {
  live rows = filtering.chart(facet)
  live longest = @rows.map(bar => bar.total()).max() else 1

  <section class="panel by-{facet.name}" aria-label={title}>
    <header class="columns-head">
      <h2>{title}</h2>
      <span>"Foreign"</span>
      <span>"Spend"</span>
    </header>
    if @rows.is_empty() { <NothingToShow/> }
    <div class.has-choice={filtering.filters.any(filter => filter.facet == facet)}>
      for bar in @rows {
        filter = Filter { facet, label: bar.label }
        <button
          class="plain bar-row"
          aria-pressed={filtering.filters.has(filter)}
          data-tip={split_of(bar)}
          on.click={filtering.toggle(filter)}
        >
          <span class="label">{bar.label}</span>
          <Stack bar={bar} longest={@longest}/>
          <span class="foreign">{short_euros(to_euros(bar.foreign()))}</span>
          <span class="total">{short_euros(to_euros(bar.total()))}</span>
        </button>
      }
    </div>
  </section>
}

// A bar's pieces in figures, for the tooltip of its row.
pub fn split_of(bar: Bar) -> Text {
  Origin.all
    .filter(origin => bar.amount(origin) > 0)
    .map(origin => "{origin.label} {short_euros(to_euros(bar.amount(origin)))}")
    .join(" · ")
}

pub view Stack(bar: Bar, longest: Int) {
  <span class="stack-bar">
    for origin in Origin.all {
      amount = bar.amount(origin)
      if amount == 0 { continue }
      <span
        class="swatch {origin.name}"
        style.width="{(F64(amount) * 100.0 / F64(longest)).round_to(1)}%"
      ></span>
    }
  </span>
}

pub view NothingToShow() {
  <p class="nothing">
    if brushing.brushed.is_empty() {
      "No model is under the brush. Widen it to see some parts."
    } else {
      "The brushed models have no parts that match the filters."
    }
  </p>
}

// Says what the charts are narrowed to, and what their colors mean.
pub view Key() {
  <div class="key">
    <p class="scope">
      "A month's parts for "
      <strong>{brushing.brushed.size.with_noun("brushed model", "brushed models")}</strong>
    </p>
    for filter in filtering.filters key filter.label {
      <button
        class="small filter"
        aria-label="Remove the filter {filter.label}"
        on.click={filtering.toggle(filter)}
      >
        {filter.label}
        <Icon name={icons.x}/>
      </button>
    }
    <Legend/>
  </div>
}

pub view Legend() {
  <p class="legend">
    for is_regional in [false, true] {
      <span class="side">
        <span class="muted">
          if is_regional { "Counts as regional" } else { "Counts as foreign" }
        </span>
        for origin in Origin.all if origin.is_regional == is_regional {
          <span class="entry" tabindex="0" data-tip={origin.meaning}>
            <span class="swatch {origin.name}"></span>{origin.label}
          </span>
        }
      </span>
    }
  </p>
}
