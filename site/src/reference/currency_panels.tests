// What the currency table, and the list of currencies on a model's sheet, have to say.
import test_tabs { BrowserTab }
import ../data/rates { months }
import ../rules/money { Currency }
import ../rules/parts { Model }
import ../views/reading { rows }
import ../wording { change, signed }
import ./choices { Choices }

const moving = Currency.all.filter(currency => currency != :euro)

pub fn expect_currencies(tab: BrowserTab, chosen: Choices) {
  (world, brushed) = (chosen.world(), chosen.brushed())
  free = brushed.filter(model => world.is_free(model))
  expected = moving.map(currency => {
    rise = F64(world.rates[Int(currency)]) / F64(months[0].quotes[Int(currency)]) - 100.0
    effect = brushed.sum(model => world.effect(currency, model)) / F64(max(1, brushed.size))
    first = tipping(chosen, currency, free).map(((name, shift)) => "{name} at {signed(shift)}%")
    [
      Text(currency.code),
      "{change(rise, places: 1)}%",
      change(effect),
      first else "None within ±20%",
      "{signed(chosen.shifts[Int(currency)])}%",
    ].join(" ")
  })

  expect rows(tab, [
    ".rates td strong", ".rates .rise", ".rates .points", ".rates .tipping", ".rates .shift span",
  ]) == expected
}

pub fn expect_model_currencies(tab: BrowserTab, chosen: Choices, model: Model) {
  world = chosen.world()
  verb = if world.is_free(model) { "Fails" } else { "Qualifies" }
  expected = moving.sorted_by(currency => world.effect(currency, model)).map(currency => {
    first = tipping(chosen, currency, [model]).map(((_, shift)) => "{verb} at {signed(shift)}%")
    "{currency.label} {change(world.effect(currency, model))} {first else "–"}"
  })

  list = ".model-currencies"
  expect rows(tab, ["{list} .label", "{list} .points", "{list} .tipping"]) == expected
}

// Lists every place on the slider that changes a verdict, and takes the one nearest to its thumb.
// If two are as near, it takes the higher.
fn tipping(chosen: Choices, currency: Currency, models: [Model]) -> (Text, Int)? {
  world = chosen.world()
  verdicts = models.map(model => world.is_free(model))
  var found = List<(Text, Int)>()
  for shift in -20..=20 {
    moved = world.with_rate(currency, chosen.month, shift)
    for at, model in models {
      if moved.is_free(model) != verdicts[at] { found.push((model.name, shift)) }
    }
  }

  found.min_by(((_, shift)) => ((shift - chosen.shifts[Int(currency)]).abs(), -shift))
}
