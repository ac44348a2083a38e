// What the impact panel, the lanes' hollow dots and the watchlist have to say.
import test_tabs { BrowserTab, css }
import ../data/rates { months }
import ../data/suppliers { supplier_named }
import ../driving/reading { css_percent, headline_figures, rows, style }
import ../reference/calculation { World, covered_until, region, spending }
import ../reference/page_state { PageState }
import ../rules/parts { Item }
import ../wording { euros, points, short_euros, short_month }
import ./chart_panels { short }
import ./fleet_panels { tone }

pub fn expect_impact(tab: BrowserTab, state: PageState) {
  expect tab.texts(css(".by-supplier .supplier:has(:checked) [aria-pressed=true]"))
    == tab.texts(css(".by-supplier .label")).filter(name => state.picked.has(name))
  expect tab.texts(css(".impact .who")) == state.picked.map(name => {
    country = supplier_named(name).country
    status = if region.has(country) { status(name, state.month) } else { "Outside the region" }
    "{if state.picked.size == 1 { country.label } else { name }} · {status}"
  })

  if state.picked.is_empty() {
    expect tab.count(css(".impact")) == 0
  } else if question(state) is some(asked) {
    expect tab.texts(css(".impact h2")) == [asked]
    expect_total(tab, state)
    expect_cars(tab, state)
  } else {
    expect tab.texts(css(".impact h2")) == [who(state.picked)]
    expect_imports(tab, state)
  }
}

pub fn status(supplier: Str, month: Int) -> Text {
  last = covered_until(supplier, month) else return "No declaration on file"
  verb = if last < months[month].date { "expired after" } else { "valid through" }
  "Declaration {verb} {short_month(last)}"
}

// Only a declared supplier can lose a declaration, and only one in the region can be granted one.
pub fn question(state: PageState) -> Text? {
  world = state.world()
  losing = state.picked.filter(name => world.declared.has(name))
  if not losing.is_empty() { return "Without {who(losing)}" }
  gaining = state.picked.filter(name => region.has(supplier_named(name).country))
  if gaining.is_empty() { none } else { "If {who(gaining)} declared" }
}

fn who(names: [Text]) -> Text {
  if names.size == 1 { names[0] } else { "{names.size} suppliers" }
}

fn expect_total(tab: BrowserTab, state: PageState) {
  (world, supposed, brushed) = (state.world(), state.supposed(), state.brushed())
  whole = (supposed.bill(state.cars()) - world.bill(state.cars())).abs()
  part = (supposed.bill(brushed) - world.bill(brushed)).abs()
  what = if state.is_withdrawing() { "at stake" } else { "saved" }
  expect tab.has_text(css(".impact .total"), "{euros(whole)} of duty {what} a month")
  expect tab.texts(css(".impact .total small"))
    == if whole == 0 {
      []
    } else {
      ["That's for the whole fleet. The brushed models have {euros(part)} of it."]
    }
}

fn expect_cars(tab: BrowserTab, state: PageState) {
  (world, supposed) = (state.world(), state.supposed())
  var turned = List<Text>(), shaken = List<Text>()
  for model in state.lineup() {
    is_unchanged = world.worth(model.components) == supposed.worth(model.components)
    move = if is_unchanged { "unchanged" } else { "→ {points(supposed.margin(model))}" }
    car = "{model.name} {points(world.margin(model))} {move}"
    assemblies = changing_sides(model.components, world, supposed).join(" ")
    if world.is_free(model) != supposed.is_free(model) {
      why = if assemblies == "" { no_assembly } else { assemblies }
      turned.push("{car} {euros(world.duty(model))} {why}")
    } else if assemblies != "" {
      verdict = if world.is_free(model) { "Still free" } else { "Pays anyway" }
      shaken.push("{car} {verdict} {assemblies}")
    }
  }

  for (list, cars) in [(".turned", turned), (".shaken", shaken)] {
    expect rows(tab, ["{list} .name", "{list} .shift", "{list} .duty", "{list} .assemblies"])
      == cars
  }

  verb = if state.is_withdrawing() { "fail" } else { "qualify" }
  if turned.is_empty() {
    expect tab.texts(css(".cars > p")) == ["No model would {verb} because of this."]
  } else {
    expect tab.texts(css(".cars > :first-child"))
      == ["{turned.size.with_noun("model", "models")} would {verb}, with these assemblies"]
  }

  // A heading always has its list under it.
  expect tab.count(css(".cars h3")) == tab.count(css(".cars h3 + ul"))
}

const no_assembly = "No assembly changes sides. The parts alone tip it."

// An assembly comes after those that are inside it.
fn changing_sides(items: [Item], world: World, supposed: World) -> List<Text> {
  var found = List<Text>()
  for item in items {
    :assembly(name, inner) = item else continue
    found.append(changing_sides(inner, world, supposed))
    (now, then) = (world.worth(inner), supposed.worth(inner))
    if now.reaches(60) != then.reaches(60) {
      found.push("{name} {now.share() / 100}% → {then.share() / 100}%")
    }
  }

  found
}

fn expect_imports(tab: BrowserTab, state: PageState) {
  world = state.world()
  parts = state.lineup().flat_map(model => world.parts_of(model))
  spends = spending(parts.filter(it => state.picked.has(it.part.supplier)), it => it.component)
  expect tab.has_text(css(".impact"), "Nothing is at stake.")
  expect rows(tab, [".import .name", ".import .duty"])
    == spends.map(spend => "{spend.label} {short(spend.total)}")
}

pub fn expect_moves(tab: BrowserTab, state: PageState) {
  (world, supposed, lineup) = (state.world(), state.supposed(), state.lineup())
  moving = lineup.filter(model => world.margin(model) != supposed.margin(model))
  expect tab.texts(css(".lane:has(.move) .name")) == moving.map(model => model.name)
  expect tab.texts(css(".lane:has(.crosses) .name"))
    == moving.filter(model => world.is_free(model) != supposed.is_free(model)).map(it => it.name)

  for at, model in lineup {
    lane = ".lane:nth-child({at + 1})"
    expect style(tab, "{lane} .dot") == place(world.margin(model))
    if not moving.has(model) { continue }
    landing = supposed.margin(model)
    expect style(tab, "{lane} .move.{tone(landing)} .ghost-dot") == place(landing)
  }
}

// The axis runs 20 points each way.
fn place(margin: Int) -> Text {
  "left: {css_percent((margin.clamp(-2000, 2000) + 2000) * 25)};"
}

pub fn expect_watchlist(tab: BrowserTab, state: PageState) {
  (world, models) = (state.world(), state.cars())
  (ending, lapsed) = (state.to_chase(true), state.to_chase(false))
  at_stake = group(
    "Ending within 3 months",
    ending,
    names => "{short_euros(world.stake(models, names))} at stake",
  )
  to_save = group(
    "Lapsed or never filed",
    lapsed,
    names => "{short_euros(world.saving(models, names))} to save",
  )
  expect rows(tab, [".watchlist .label", ".watchlist .worth"]) == at_stake + to_save
  expect tab.texts(css(".watchlist small"))
    == (ending + lapsed).map(name => status(name, state.month))

  expect headline_figures(tab)[3] == short_euros(world.stake(models, ending))
  expect tab.texts(css(".figures dd + dd"))[3]
    == "{ending.size.with_noun("declaration ends", "declarations end")} soon"
}

fn group(title: Str, names: [Text], worth: fn([Text]) -> Text) -> List<Text> {
  var entries: List<Text> = ["{title} {if names.is_empty() { "None" } else { worth(names) }}"]
  for name in names { entries.push("{name} {worth([name])}") }
  entries
}
