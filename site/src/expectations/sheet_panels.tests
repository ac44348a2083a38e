// What a model's sheet has to say.
import test_tabs { BrowserTab, css }
import ../data/rates { months }
import ../driving/reading { css_percent, rows }
import ../reference/calculation { World, in_euros }
import ../reference/page_state { PageState }
import ../rules/parts { Item, Model }
import ../wording { euros, month_name, percent, points }
import ./currency_panels { expect_model_currencies }
import ./declaration_panels { question }
import ./fleet_panels { expect_columns, suppositions, tone }

// This leaves out the tree, whose rows depend on which branches are open.
pub fn expect_sheet(tab: BrowserTab, state: PageState, model: Model) {
  expect_heading(tab, state, model)
  expect_facts(tab, state, model)
  expect_foreign_parts(tab, state.world(), model)
  expect_model_currencies(tab, state, model)

  margins = List.filled_by(months.size, month => state.world_in(month).margin(model))
  expect_columns(tab, ".margin-timeline", state, month => points(margins[month]))
  expect tab.texts(css(".margin-timeline small"))
    == ["Between {points(margins.sorted()[0])} and {points(margins.sorted()[months.size - 1])}"]
}

fn expect_heading(tab: BrowserTab, state: PageState, model: Model) {
  margin = state.world().margin(model)
  verdict = if margin < 0 { "Pays duty" } else if margin < 200 { "On the edge" } else { "Clear" }
  supposing = if state.is_supposing() { ", supposing {suppositions(state)}" } else { "" }
  var words: List<Text> = [model.name, verdict]
  if state.is_exposed(model) { words.push("Exposed") }
  words.push("{month_name(months[state.month].date)}{supposing}")
  expect tab.texts(css("dialog .top.{tone(margin)} > :is(h2, span)")) == words
}

pub fn expect_facts(tab: BrowserTab, state: PageState, model: Model) {
  world = state.world()
  worth = world.worth(model.components)
  var facts: List<Text> = [
    "Margin",
    points(world.margin(model)),
    "points from {state.threshold}%",
    "Regional content",
    percent(worth.share()),
    "{euros(in_euros(worth.regional))} of {euros(in_euros(worth.value))}",
    "Duty {if world.is_free(model) { "avoided" } else { "owed" }} a month",
    euros(world.duty(model)),
    "{Int(model.cars_a_month).with_commas()} cars at {euros(world.duty_a_car(model))}",
  ]
  if question(state) is some(asked) {
    facts += [asked, points(state.supposed().margin(model)), "would be its margin"]
  }

  expect tab.texts(css(".facts :is(dt, dd)")) == facts
}

fn expect_foreign_parts(tab: BrowserTab, world: World, model: Model) {
  value = world.worth(model.components).value
  foreign = world.parts_of(model).filter(it => it.is_foreign()).sorted_by(it => -it.cost)
  listed = min(5, foreign.size)
  var expected = foreign[..listed].map(it => {
    "{it.part.name}{it.part.supplier} · {it.origin} {weight(it.cost, value)}"
  })

  if foreign.size > listed {
    rest = (foreign.size - listed).with_noun("smaller part", "smaller parts")
    expected.push("{rest} {weight(foreign[listed..].sum(it => it.cost), value)}")
  }

  expect rows(tab, [".foreign-parts .what", ".foreign-parts .weight"]) == expected
}

fn weight(cost: Int, value: Int) -> Text { percent((cost * 10_000 + value / 2) / value) }

// The tree starts out open at just the components that fail.
pub fn expect_first_branches(tab: BrowserTab, world: World, model: Model) {
  var failing = List<Text>()
  for item in model.components {
    if item is :assembly(name, items) and not world.worth(items).reaches(60) { failing.push(name) }
  }

  expect tab.texts(css(".tree [aria-expanded=true] strong")) == failing
}

pub fn expect_whole_tree(tab: BrowserTab, state: PageState, model: Model) {
  expect rows(tab, [".tree .what", ".tree .how", ".tree .cost"])
    == tree_rows(model.components, state.world(), state.supposed(), false)
  expect_meters(tab, model.components, state.world())
}

// Each is filled to its assembly's present share, whoever is picked.
fn expect_meters(tab: BrowserTab, items: [Item], world: World) {
  for item in items {
    :assembly(name, inner) = item else continue
    width = css_percent(world.worth(inner).share() * 10)
    expect tab.texts(css(".assembly:has(.fill[style='width: {width};']) strong")).has(name)
    expect_meters(tab, inner, world)
  }
}

fn tree_rows(items: [Item], world: World, supposed: World, is_rolled_up: Bool) -> List<Text> {
  var found = List<Text>()
  for item in items {
    match item {
      :part(part) => {
        (origin, cost) = (world.origin(part, is_rolled_up), euros(in_euros(world.cost(part))))
        price = "{part.price.with_commas()} {part.currency.code}"
        replaced = part.in_place_of.map(name => " In place of the part from {name}") else ""
        found.push(
          "{part.name} {part.supplier} · {part.made_in.label} · {price}{replaced} {origin} {cost}"
        )
      }
      :assembly(name, inner) => {
        (now, then) = (world.worth(inner), supposed.worth(inner))
        verdict = match (now.reaches(60), then.reaches(60)) {
          (true, true) => "Qualifies"
          (true, false) => "Qualifies Would fail at {percent(then.share())}"
          (false, true) => "Fails Would qualify at {percent(then.share())}"
          (false, false) => "Fails"
        }

        found.push("{name} {verdict} {percent(now.share())} {euros(in_euros(now.value))}")
        found += tree_rows(inner, world, supposed, is_rolled_up or now.reaches(60))
      }
    }
  }

  found
}
