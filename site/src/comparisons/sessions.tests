// Takes the page through a session, and compares it with the plain calculation after every step.
import random
import test_tabs { BrowserTab, open_tab }
import ../data/suppliers { Supplier }
import ../driving/random_steps { random_planning, random_step }
import ../driving/reading { order_rows }
import ../driving/taking_steps { take_step }
import ../expectations/chart_panels { expect_brush, expect_spending, expect_suppliers }
import ../expectations/currency_panels { expect_currencies, expect_dots }
import ../expectations/declaration_panels { expect_impact, expect_moves, expect_watchlist }
import ../expectations/fleet_panels { expect_duty_timeline, expect_lanes, expect_masthead }
import ../expectations/plan_panels { expect_plan }
import ../reference/page_state { PageState }
import ../reference/steps { Step }

with test_tabs

fn expect_page(tab: BrowserTab, state: PageState) {
  expect_masthead(tab, state)
  expect_duty_timeline(tab, state)
  expect_lanes(tab, state)
  expect_brush(tab, state)
  expect_spending(tab, state)
  expect_suppliers(tab, state)
  expect_impact(tab, state)
  expect_moves(tab, state)
  expect_watchlist(tab, state)
  expect_currencies(tab, state)
  expect_dots(tab, state)
  expect_plan(tab, state)
}

fn follow(steps: [Step]) {
  tab = open_tab("/")
  var state = PageState {}
  for step in steps {
    take_step(tab, edit state, step)
    expect_page(tab, state)
  }
}

// The views' own tests have this state's figures written out, so they check the calculation too.
test "the page opens with the calculation's figures" { expect_page(open_tab("/"), PageState {}) }

test "a supposed threshold and supposed rates reach every figure, in any month" {
  set_time_limit(3m)
  follow([:threshold(70), :month(14), :shift(:yen, 12), :shift(:zloty, -7), :back_to_records])
}

test "the charts follow the brush, each other's filters and the search" {
  set_time_limit(3m)
  follow([
    :month(15), :shift(:won, 9), :brush(-20, 20), :country("China"), :component("Interior"),
    :search("odra"), :brush(-20, 0), :country("Poland"), :search(""), :component("Interior"),
    :brush(0, 0),
  ])
}

test "a declared supplier has duty at stake, whoever is ticked beside it" {
  set_time_limit(3m)

  // Morava's declaration has lapsed, Calder never had one, and Kitano is abroad.
  follow([
    :include("Kitano Precision"), :include("Morava Harness"), :include("Vistula Cells"),
    :include("Calder Tyres"), :include("Kitano Precision"), :include("Vistula Cells"), :month(20),
    :threshold(80), :close_impact,
  ])
}

test "the impact of each supplier alone has the calculation's figures" {
  set_time_limit(3m)
  tab = open_tab("/")
  var state = PageState {}
  for supplier in Supplier.all {
    take_step(tab, edit state, :pick(supplier.label))
    expect_impact(tab, state)
  }
}

test "the watchlist's groups open the impact of the month and the what-if on show" {
  set_time_limit(3m)
  follow([:month(14), :chase(false), :shift(:yuan, -15), :month(11), :chase(true), :threshold(68)])
}

test "the first model to fail is looked for from where each currency's slider is" {
  set_time_limit(3m)
  follow([:shift(:yen, -15), :shift(:zloty, 20), :brush(-20, 20), :shift(:won, 20), :month(3)])
}

test "a model is marked as exposed by moves from each slider, up to its ends, whoever is picked" {
  set_time_limit(3m)
  follow([
    :pick("Kalix Cathode"), :brush(15, 16), :threshold(68), :shift(:krona, -18), :shift(:yuan, 20),
    :offer(5, 1), :switch_plan, :month(9), :shift(:krona, 17),
  ])
}

test "every month has the calculation's figures" {
  set_time_limit(3m)
  follow(List.filled_by(24, month => Step.month(month)))
}

// Opening a tab is slow, so this has a few long sessions in place of many generated ones.
test "a session of random steps has the calculation's figures" {
  set_time_limit(5m)
  var rng = random.new(each(1..=4))
  follow(List.filled_by(30, _ => random_step(edit rng)))
}

test "a plan reaches every figure while it's applied, and none while it isn't" {
  set_time_limit(3m)
  follow([
    :pick("Penrose Chassis"), :country("China"), :cushion(3), :find_plan, :month(2), :switch_plan,
    :threshold(82), :find_plan, :pick("Lanhai Materials"), :back_to_records, :offer(5, 3),
    :chase(false), :clear_plan, :switch_plan,
  ])
}

// At 85%, the plan takes every offer but the third, and many of its cars need two.
test "a large plan has the calculation's list by offer, in every month" {
  set_time_limit(3m)
  tab = open_tab("/")
  var state = PageState {}
  steps: List<Step> = [:threshold(85), :find_plan, :offer(0, 3), :switch_plan]
  for step in steps { take_step(tab, edit state, step) }
  expect order_rows(tab).size == 9
  for month in 0..24 {
    take_step(tab, edit state, :month(month))
    expect_plan(tab, state)
  }
}

test "a session of random steps with a plan has the calculation's figures" {
  set_time_limit(5m)
  var rng = random.new(each(1..=3))
  follow(List.filled_by(30, at => {
    if at % 2 == 0 { random_planning(edit rng) } else { random_step(edit rng) }
  }))
}
