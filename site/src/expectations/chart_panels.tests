// What the brush, and the supplier, country and component charts, have to say.
import test_tabs { BrowserTab, css }
import ../data/suppliers { supplier_named }
import ../driving/reading { rows, supplier_rows }
import ../reference/calculation { Fitted, covered_until, in_euros, region, spending }
import ../reference/page_state { PageState }
import ../wording { short_euros, signed }

pub fn expect_brush(tab: BrowserTab, state: PageState) {
  (models, brushed) = (state.cars(), state.brushed())
  is_whole = state.low == -20 and state.high == 20
  edges = if is_whole { "" } else { ", {signed(state.low)} to {signed(state.high)}" }
  expect tab.texts(css(".brushed")) == ["{brushed.size} of {models.size} models{edges}"]
  expect tab.texts(css(".lane:not(.outside) .name")) == brushed.map(model => model.name)
  expect tab.texts(css(".scope strong"))
    == [brushed.size.with_noun("brushed model", "brushed models")]
}

pub fn short(value: Int) -> Text { short_euros(in_euros(value)) }

fn brushed_parts(state: PageState, country: Text?, component: Text?) -> List<Fitted> {
  world = state.world()
  state.brushed()
    .flat_map(model => world.parts_of(model))
    .filter(it => country is none or country == it.part.made_in.label)
    .filter(it => component is none or component == it.component)
}

pub fn expect_spending(tab: BrowserTab, state: PageState) {
  countries = spending(brushed_parts(state, none, state.component), it => it.part.made_in.label)
  components = spending(brushed_parts(state, state.country, none), it => it.component)
  for (chart, spends) in [(".by-country", countries), (".by-component", components)] {
    expect rows(tab, ["{chart} .label", "{chart} .foreign", "{chart} .total"])
      == spends.map(spend => "{spend.label} {short(spend.foreign)} {short(spend.total)}")
  }
}

pub fn expect_suppliers(tab: BrowserTab, state: PageState) {
  (world, models, brushed) = (state.world(), state.cars(), state.brushed())
  all = spending(brushed_parts(state, state.country, state.component), it => it.part.supplier)
  listed = all
    .filter(spend => spend.label.lower_ascii().contains(state.search))
    .map(spend => (spend, world.stake(brushed, [spend.label]), world.stake(models, [spend.label])))
    .sorted_by(((spend, part, whole)) => (-part, -whole, -in_euros(spend.total)))
  expect supplier_rows(tab) == listed.map(((spend, part, whole)) => {
    "{spend.label} {short(spend.total)} {stakes_text(state, spend.label, part, whole)}"
  })

  names = listed.map(((spend, _, _)) => spend.label)
  together = [world.stake(brushed, names), world.stake(models, names)]
  expect tab.texts(css(".together strong"))
    == if all.is_empty() { [] } else { together.map(stake => short_euros(stake)) }
}

fn stakes_text(state: PageState, supplier: Str, brushed: Int, fleet: Int) -> Text {
  if state.world().declared.has(supplier) { return "{short_euros(brushed)} {short_euros(fleet)}" }
  if not region.has(supplier_named(supplier).country) { return "Abroad" }
  if covered_until(supplier, state.month) is none { "Not filed" } else { "Expired" }
}
