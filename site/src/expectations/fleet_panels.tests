// What the masthead and the lanes have to say.
import test_tabs { BrowserTab, css }
import ../data/rates { months }
import ../driving/reading { exposed_lanes, margins }
import ../reference/choices { Choices }
import ../rules/money { Currency }
import ../wording { month_name, points, short_euros, short_month, signed }

pub fn expect_masthead(tab: BrowserTab, chosen: Choices) {
  (world, models) = (chosen.world(), chosen.cars())
  free = models.filter(model => world.is_free(model))
  expect tab.texts(css(".titles h1 + p"))
    == ["A car is free of duty when {chosen.threshold}% of its value is regional."]
  expect tab.texts(css(".figures dt + dd"))[..3] == [
    "{free.size} of {models.size}",
    "{free.count(model => world.margin(model) < 200)}",
    short_euros(world.bill(models)),
  ]
  expect tab.texts(css(".what-if p"))
    == if chosen.is_supposing() { ["Every figure supposes {suppositions(chosen)}"] } else { [] }
}

pub fn suppositions(chosen: Choices) -> Text {
  var listed = List<Text>()
  if chosen.is_applied { listed.push("the sourcing plan") }
  for at, shift in chosen.shifts {
    if shift != 0 { listed.push("{Currency.all[at].code} {signed(shift)}%") }
  }

  if chosen.threshold != 75 { listed.push("threshold {chosen.threshold}%") }
  listed.join(", ")
}

pub fn expect_duty_timeline(tab: BrowserTab, chosen: Choices) {
  expect tab.texts(css(".duty-timeline strong")) == [month_name(months[chosen.month].date)]
  models = chosen.cars()
  expect_columns(
    tab,
    ".duty-timeline",
    chosen,
    month => short_euros(chosen.world_in(month).bill(models)),
  )
}

// A timeline's columns give their figures in their tooltips.
pub fn expect_columns(tab: BrowserTab, timeline: Str, chosen: Choices, figure: fn(Int) -> Text) {
  tips = List.filled_by(months.size, at => "{short_month(months[at].date)}: {figure(at)}")
  shown = List.filled_by(
    months.size,
    at => tab.attribute(css("{timeline} .month:nth-child({at + 1})"), "data-tip") else "",
  )
  expect shown == tips
  expect tab.attribute(css("{timeline} .current"), "data-tip") == tips[chosen.month]
}

// The class that colors a margin.
pub fn tone(margin: Int) -> Str {
  if margin >= 200 { "clear" } else if margin >= 0 { "on_edge" } else { "failing" }
}

pub fn expect_lanes(tab: BrowserTab, chosen: Choices) {
  (world, lineup) = (chosen.world(), chosen.lineup())
  expect tab.texts(css(".axis .threshold")) == ["{chosen.threshold}%"]
  expect margins(tab) == lineup.map(model => "{model.name} {points(world.margin(model))}")
  expect exposed_lanes(tab) == lineup.filter(it => chosen.is_exposed(it)).map(it => it.name)
  for class in ["failing", "on_edge", "clear"] {
    expect tab.texts(css(".lane.{class} .name"))
      == lineup.filter(model => tone(world.margin(model)) == class).map(model => model.name)
  }
}
