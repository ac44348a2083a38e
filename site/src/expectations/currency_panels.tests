// What the currency table, and the list of currencies on a model's sheet, have to say.
import test_tabs { BrowserTab, css }
import ../data/rates { months }
import ../driving/reading { rows }
import ../reference/page_state { PageState }
import ../rules/money { Currency }
import ../rules/parts { Model }
import ../wording { change, in_a_list, signed }

const moving = Currency.all.filter(currency => currency != :euro)

pub fn expect_currencies(tab: BrowserTab, state: PageState) {
  (world, brushed) = (state.world(), state.brushed())
  free = brushed.filter(model => world.is_free(model))

  // Only a model that qualifies can be said to withstand every move.
  otherwise = match (brushed.size, free.size) {
    (0, _) => "No model is brushed"
    (_, 0) => "All fail already"
    else => "None within ±20%"
  }

  expected = moving.map(currency => {
    rise = F64(world.rates[Int(currency)]) / F64(months[0].quotes[Int(currency)]) - 100.0
    effect = brushed.sum(model => world.effect(currency, model)) / F64(max(1, brushed.size))
    first = state.tipping(currency, free)
      .map(((names, shift)) => "{in_a_list(names)} at {signed(shift)}%")
    [
      Text(currency.code),
      "{change(rise, places: 1)}%",
      change(effect),
      if first.is_empty() { otherwise } else { first.join("; ") },
      "{signed(state.shifts[Int(currency)])}%",
    ].join(" ")
  })

  expect rows(tab, [
    ".rates td strong", ".rates .rise", ".rates .points", ".rates .tipping", ".rates .shift span",
  ]) == expected
}

// Each dot is on the month, at the rate in force, or at the drawing's edge if that's over 13.5%
// out.
pub fn expect_dots(tab: BrowserTab, state: PageState) {
  world = state.world()
  for at, currency in moving {
    dot = css(".rates tbody tr:nth-child({at + 1}) circle")
    rise = F64(world.rates[Int(currency)]) / F64(months[0].quotes[Int(currency)]) - 100.0
    expect tab.attribute(dot, "cx") == "{state.month * 4}"
    expect (tab.attribute(dot, "cy") else "").to_float() == (-rise).clamp(-13.5, 13.5).round_to(1)
  }
}

pub fn expect_model_currencies(tab: BrowserTab, state: PageState, model: Model) {
  world = state.world()
  verb = if world.is_free(model) { "Fails" } else { "Qualifies" }
  expected = moving.sorted_by(currency => world.effect(currency, model)).map(currency => {
    moves = state.tipping(currency, [model]).map(((_, shift)) => "{signed(shift)}%")
    first = if moves.is_empty() { "–" } else { "{verb} at {moves.join(" or ")}" }
    "{currency.label} {change(world.effect(currency, model))} {first}"
  })

  list = ".model-currencies"
  expect rows(tab, ["{list} .label", "{list} .points", "{list} .tipping"]) == expected
}
