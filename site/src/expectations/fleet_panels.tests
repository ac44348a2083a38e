// What the masthead and the lanes have to say.
import test_tabs { BrowserTab, css }
import ../data/rates { months }
import ../driving/reading { exposed_lanes, margins }
import ../reference/page_state { PageState }
import ../rules/money { Currency }
import ../wording { month_name, points, short_euros, short_month, signed }

pub fn expect_masthead(tab: BrowserTab, state: PageState) {
  (world, models) = (state.world(), state.cars())
  free = models.filter(model => world.is_free(model))
  expect tab.texts(css(".titles h1 + p"))
    == ["A car is free of duty when {state.threshold}% of its value is regional."]
  expect tab.texts(css(".figures dt + dd"))[..3] == [
    "{free.size} of {models.size}",
    "{free.count(model => world.margin(model) < 200)}",
    short_euros(world.bill(models)),
  ]
  expect tab.texts(css(".what-if p"))
    == if state.is_supposing() { ["Every figure supposes {suppositions(state)}"] } else { [] }
}

pub fn suppositions(state: PageState) -> Text {
  var listed = List<Text>()
  if state.is_applied { listed.push("the sourcing plan") }
  for at, shift in state.shifts {
    if shift != 0 { listed.push("{Currency.all[at].code} {signed(shift)}%") }
  }

  if state.threshold != 75 { listed.push("threshold {state.threshold}%") }
  listed.join(", ")
}

pub fn expect_duty_timeline(tab: BrowserTab, state: PageState) {
  expect tab.texts(css(".duty-timeline strong")) == [month_name(months[state.month].date)]
  models = state.cars()
  expect_columns(
    tab,
    ".duty-timeline",
    state,
    month => short_euros(state.world_in(month).bill(models)),
  )
}

// A timeline's columns give their figures in their tooltips.
pub fn expect_columns(tab: BrowserTab, timeline: Str, state: PageState, figure: fn(Int) -> Text) {
  tips = List.filled_by(months.size, at => "{short_month(months[at].date)}: {figure(at)}")
  shown = List.filled_by(
    months.size,
    at => tab.attribute(css("{timeline} .month:nth-child({at + 1})"), "data-tip") else "",
  )
  expect shown == tips
  expect tab.attribute(css("{timeline} .current"), "data-tip") == tips[state.month]
}

// The class that colors a margin.
pub fn tone(margin: Int) -> Str {
  if margin >= 200 { "clear" } else if margin >= 0 { "on_edge" } else { "failing" }
}

pub fn expect_lanes(tab: BrowserTab, state: PageState) {
  (world, lineup) = (state.world(), state.lineup())
  expect tab.texts(css(".axis .threshold")) == ["{state.threshold}%"]
  expect margins(tab) == lineup.map(model => "{model.name} {points(world.margin(model))}")
  expect exposed_lanes(tab) == lineup.filter(it => state.is_exposed(it)).map(it => it.name)
  for class in ["failing", "on_edge", "clear"] {
    expect tab.texts(css(".lane.{class} .name"))
      == lineup.filter(model => tone(world.margin(model)) == class).map(model => model.name)
  }
}
