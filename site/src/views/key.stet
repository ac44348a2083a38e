// The line above the panels. It says what the charts are narrowed to, and what their colors mean.
import icons { Icon }
import ../rules/ledger { Origin }
import ../state/brushing
import ../state/filtering

pub view Key() {
  <div class="key">
    <p class="scope">
      "A month's parts for "
      <strong>{brushing.brushed.size.with_noun("brushed model", "brushed models")}</strong>
    </p>
    for filter in filtering.filters key filter.label {
      <button
        class="small filter"
        aria-label="Remove the filter {filter.label}"
        on.click={filtering.toggle(filter)}
      >
        {filter.label}
        <Icon name={icons.x}/>
      </button>
    }
    <Legend/>
  </div>
}

view Legend() {
  <p class="legend">
    for is_regional in [false, true] {
      <span class="side">
        <span class="muted">
          if is_regional { "Counts as regional" } else { "Counts as foreign" }
        </span>
        for origin in Origin.all if origin.is_regional == is_regional {
          <span class="entry" tabindex="0" data-tip={origin.meaning}>
            <span class="swatch {origin.name}"></span>{origin.label}
          </span>
        }
      </span>
    }
  </p>
}
