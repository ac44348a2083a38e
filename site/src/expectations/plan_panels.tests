// What the sourcing plan's panel, and the offers on a model's sheet, have to say.
import test_tabs { BrowserTab, css }
import ../data/fleet { models }
import ../driving/reading { offer_tick, order_rows, plan_rows, plan_totals }
import ../reference/calculation { in_euros, region }
import ../reference/page_state { PageState }
import ../reference/sourcing {
  after_click, built_with, needs, net_saving, open_numbers, ordered, parts_bill, terms,
}
import ../rules/parts { Model }
import ../wording { euros, in_a_list, points, signed }
import ./declaration_panels { status }

pub fn expect_plan(tab: BrowserTab, state: PageState) {
  world = state.world()
  expect tab.is_checked("Apply the plan") == state.is_applied
  expect tab.is_visible("The sourcing plan is applied.") == state.is_applied
  expect tab.is_disabled("Undo") == state.undoable.is_empty()

  listed = models
    .filter(model => not state.offers_of(model).is_empty())
    .sorted_by(model => -net_saving(world, model, state.offers_of(model)))
  expect plan_rows(tab) == listed.map(model => {
    taken = state.offers_of(model).map(number => "{number}. {terms(number).part}").join(" ")
    margins = "{points(world.margin(model))} {points(world.margin(state.planned(model)))}"
    "{model.name} {taken} {margins} {sums(state, [model])}"
  })

  expect plan_totals(tab) == if listed.is_empty() { "" } else { sums(state, models) }
  expect order_rows(tab) == if listed.is_empty() { [] } else { by_offer(state) }

  short = models
    .map(model => state.planned(model))
    .filter(car => world.margin(car) < state.cushion * 100)
    .map(car => "{car.name} ({points(world.margin(car))})")
  expect tab.texts(css(".under-cushion")).join("") == match (state.cushion, short.size) {
    (0, _) => ""
    (_, 0) => "No model is under the cushion."
    else => "Under the cushion: {in_a_list(short)}"
  }

  exposed = models.filter(it => state.is_exposed(state.planned(it))).map(it => it.name)
  expect tab.texts(css(".plan .exposed")).join("") == match (listed.size, exposed.size) {
    (0, _) => ""
    (_, 0) => "No model is exposed as planned."
    else => "Exposed as planned: {in_a_list(exposed)}"
  }
}

fn sums(state: PageState, recorded: [Model]) -> Text {
  (world, cars) = (state.world(), recorded.map(model => state.planned(model)))
  extra = cars.sum(car => parts_bill(world, car)) - recorded.sum(it => parts_bill(world, it))
  saved = world.bill(recorded) - world.bill(cars)
  "{euros(extra)} {euros(saved)} {euros(saved - extra)}"
}

fn by_offer(state: PageState) -> List<Text> {
  world = state.world()
  var rows = List<(Int, Text)>(), all_orders = 0, marked = Map<Text, Int>()
  for number in 1..=8 {
    takers = models.filter(model => state.offers_of(model).has(number))
    if takers.is_empty() { continue }

    var words = described(number, state.month), stake = 0
    if state.to_chase(true).has(terms(number).supplier.label) { words.add(" Ending") }
    for model in takers {
      words.add(" {model.name}")
      if not needs(world, model, state.offers_of(model), number) { continue }
      words.add(" (at stake)")
      duty = world.duty(state.planned(model))
      stake += duty
      marked[model.name] = duty
    }

    orders = in_euros(takers.sum(model => ordered(world, state.planned(model), number)))
    all_orders += orders
    rows.push((stake, "{words} {euros(orders)} {euros(stake)}"))
  }

  in_all = "{euros(all_orders)} {euros(marked.values().sum())}"
  rows.sorted_by(row => -row.0).map(row => row.1)
    + ["All offers Each car's duty is counted once. {in_all}"]
}

fn described(number: Int, month: Int) -> Text {
  offer = terms(number)
  name = offer.supplier.label
  standing = if region.has(offer.supplier.country) {
    status(name, month)
  } else {
    "Outside the region"
  }

  "{number}. {offer.part} from {name} {standing}"
}

// The model is the one on record.
pub fn expect_offers(tab: BrowserTab, state: PageState, model: Model) {
  (world, choice, open) = (state.world(), state.offers_of(model), open_numbers(model))
  expect open.filter(number => tab.is_checked(offer_tick(number))) == choice
  expect tab.texts(css(".offers tbody tr")) == open.map(number => {
    (offer, clicked) = (terms(number), after_click(choice, number))
    note = if choice.has(number) { " if unticked" } else { "" }
    [
      described(number, state.month),
      "{signed(offer.premium)}%",
      points(world.margin(built_with(model, clicked))) + note,
      euros(net_saving(world, model, clicked) - net_saving(world, model, choice)) + note,
    ].join(" ")
  })
}
