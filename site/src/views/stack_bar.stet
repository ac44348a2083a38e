// A bar of spending, split by how its parts count. The charts and the impact panel all draw these.
import ../rules/breakdown { Bar }
import ../rules/ledger { Origin }
import ../rules/money { to_euros }
import ../wording { short_euros }

// The bars in one chart are drawn to the scale of this.
pub fn longest_of(bars: [Bar]) -> Int { bars.map(bar => bar.total()).max() else 1 }

// A bar's pieces in figures, for the tooltip of its row.
pub fn split_of(bar: Bar) -> Text {
  Origin.all
    .filter(origin => bar.amount(origin) > 0)
    .map(origin => "{origin.label} {short_euros(to_euros(bar.amount(origin)))}")
    .join(" · ")
}

pub view Stack(bar: Bar, longest: Int) {
  <span class="stack-bar">
    for origin in Origin.all {
      amount = bar.amount(origin)
      if amount == 0 { continue }
      <span
        class="swatch {origin.name}"
        style.width="{(F64(amount) * 100.0 / F64(longest)).round_to(1)}%"
      ></span>
    }
  </span>
}
