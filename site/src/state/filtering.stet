// What the spending charts show. Nothing here reaches a car's verdict.
import ../rules/breakdown { Bar, Facet, Filter, bars, visible }
import ../rules/ledger { lines_of }
import ./brushing
import ./outlook

pub var filters = List<Filter>()

live lines = brushing.brushed.flat_map(model => lines_of(model, outlook.under))

pub fn chart(facet: Facet) -> List<Bar> { bars(visible(@lines, @filters, facet), facet) }

// Each chart has one filter at most, so choosing a bar lets go of the one before.
pub fn toggle(filter: Filter) {
  was_on = @filters.has(filter)
  @filters.retain(other => other.facet != filter.facet)
  if not was_on { @filters.push(filter) }
}
