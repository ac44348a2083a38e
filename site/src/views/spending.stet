// The country and component charts.
import ../rules/breakdown { Facet, Filter }
import ../rules/money { to_euros }
import ../state/filtering
import ../wording { short_euros }
import ./nothing_to_show { NothingToShow }
import ./stack_bar { Stack, longest_of, split_of }

pub view Spending(facet: Facet, title: Str) {
  live rows = filtering.chart(facet)
  live longest = longest_of(@rows)

  <section class="panel by-{facet.name}" aria-label={title}>
    <header class="columns-head">
      <h2>{title}</h2>
      <span>"Foreign"</span>
      <span>"Spend"</span>
    </header>
    if @rows.is_empty() { <NothingToShow/> }
    <div class.has-choice={filtering.filters.any(filter => filter.facet == facet)}>
      for bar in @rows {
        filter = Filter { facet, label: bar.label }
        <button
          class="plain bar-row"
          aria-pressed={filtering.filters.has(filter)}
          data-tip={split_of(bar)}
          on.click={filtering.toggle(filter)}
        >
          <span class="label">{bar.label}</span>
          <Stack bar={bar} longest={@longest}/>
          <span class="foreign">{short_euros(to_euros(bar.foreign()))}</span>
          <span class="total">{short_euros(to_euros(bar.total()))}</span>
        </button>
      }
    </div>
  </section>
}
