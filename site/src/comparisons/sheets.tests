// Opens models' sheets, and compares all that's on them with the plain calculation.
import random
import test_tabs { BrowserTab, open_tab }
import ../data/fleet { models }
import ../driving/random_steps { random_step }
import ../driving/reading { offer_tick }
import ../driving/screens { open_tall_tab }
import ../driving/sheet { open_every_branch, open_sheet }
import ../driving/taking_steps { take_step }
import ../expectations/declaration_panels { expect_impact }
import ../expectations/plan_panels { expect_offers }
import ../expectations/sheet_panels {
  expect_facts, expect_first_branches, expect_sheet, expect_whole_tree,
}
import ../reference/page_state { PageState }
import ../reference/sourcing { open_numbers }
import ../reference/steps { Step, record }
import ../rules/parts { Model }

with test_tabs

fn expect_all_of_sheet(tab: BrowserTab, state: PageState, model: Model) {
  expect_sheet(tab, state, state.car(model))
  expect_whole_tree(tab, state, state.car(model))
  expect_offers(tab, state, model)
}

// The month is changed while the sheet is open, so a figure that doesn't follow it is noticed.
fn inspect(tab: BrowserTab, edit state: PageState, model: Model, next_month: Int) {
  open_sheet(tab, model.name)
  expect_first_branches(tab, state.world(), state.car(model))
  open_every_branch(tab)
  expect_all_of_sheet(tab, state, model)

  tab.type("Month of this sheet", "{next_month}")
  record(edit state, :month(next_month))
  expect_all_of_sheet(tab, state, model)
  tab.click("Close")
}

test "a picked supplier marks what would change, and the parts still count as they do now" {
  set_time_limit(3m)
  tab = open_tall_tab()
  var state = PageState {}
  take_step(tab, edit state, :pick(each("Vistula Cells", "Morava Harness")))
  hybrid =
    models.first_where(model => model.name == "Avocet Hybrid") else panic("it's in the fleet")
  inspect(tab, edit state, hybrid, 14)
}

// Two are declared, one has lapsed, one never filed, and two are abroad.
const mixed: List<Text> = [
  "Sázava Gears", "Vistula Cells", "Morava Harness", "Calder Tyres", "Kitano Precision",
  "Daeho Energy",
]

test "whatever mix is picked, the question is about just those whose declarations change" {
  set_time_limit(5m)
  tab = open_tab("/")
  var state = PageState {}

  // This is a Gray code, which comes to every mix by one tick at a time.
  for step in 1..(1 << mixed.size) {
    take_step(tab, edit state, :include(mixed[step.trailing_zeros()]))
    expect_impact(tab, state)
    model = models[step % models.size]
    open_sheet(tab, model.name)
    expect_facts(tab, state, model)
    tab.click("Close")
  }
}

test "each model's sheet has the calculation's figures, after random steps" {
  set_time_limit(5m)
  third = each(0..3)
  tab = open_tall_tab()
  var rng = random.new(third), state = PageState {}
  for at in third..models.size by 3 {
    for _ in 0..5 { take_step(tab, edit state, random_step(edit rng)) }
    inspect(tab, edit state, models[at], rng.below(24))
  }
}

// Between them, the Dunlin Hybrid, the Dunlin Electric and the Plover have every offer.
test "a sheet follows each click on an offer, whoever is picked" {
  set_time_limit(5m)
  at = each(3, 4, 5)
  model = models[at]
  tab = open_tall_tab()
  var state = PageState {}
  steps: List<Step> = [:shift(:yuan, 7), :find_plan, :pick("Penrose Chassis"), :threshold(77)]
  for step in steps { take_step(tab, edit state, step) }
  inspect(tab, edit state, model, 20)

  take_step(tab, edit state, :switch_plan)
  open_sheet(tab, model.name)
  open_every_branch(tab)
  expect_all_of_sheet(tab, state, model)
  for number in open_numbers(model) {
    tab.click(offer_tick(number))
    record(edit state, :offer(at, number))
    expect_all_of_sheet(tab, state, model)
  }
}
