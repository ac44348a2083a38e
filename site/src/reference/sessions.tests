// Takes the page through a session, and compares it with the plain calculation after every step.
import random
import test_tabs { BrowserTab, open_tab }
import ./chart_panels { expect_brush, expect_spending, expect_suppliers }
import ./choices { Choices, Step, random_step }
import ./fleet_panels { expect_duty_timeline, expect_lanes, expect_masthead }

with test_tabs

fn expect_page(tab: BrowserTab, chosen: Choices) {
  expect_masthead(tab, chosen)
  expect_duty_timeline(tab, chosen)
  expect_lanes(tab, chosen)
  expect_brush(tab, chosen)
  expect_spending(tab, chosen)
  expect_suppliers(tab, chosen)
}

fn follow(steps: [Step]) {
  tab = open_tab("/")
  var chosen = Choices {}
  for step in steps {
    chosen.apply(step, tab)
    expect_page(tab, chosen)
  }
}

// The views' own tests have this state's figures written out, so they check the calculation too.
test "the page opens with the calculation's figures" { expect_page(open_tab("/"), Choices {}) }

test "a supposed threshold and supposed rates reach every figure, in any month" {
  follow([:threshold(70), :month(14), :shift(:yen, 12), :shift(:zloty, -7), :back_to_records])
}

test "the charts follow the brush, each other's filters and the search" {
  set_time_limit(3m)
  follow([
    :month(15), :shift(:won, 9), :brush(-20, 20), :country("China"), :component("Interior"),
    :search("odra"), :brush(-20, 0), :country("Poland"), :search(""), :component("Interior"),
    :brush(0, 0),
  ])
}

test "every month has the calculation's figures" {
  set_time_limit(3m)
  follow(List.filled_by(24, month => Step.month(month)))
}

// Opening a tab is slow, so this has a few long sessions in place of many generated ones.
test "a session of random steps has the calculation's figures" {
  set_time_limit(5m)
  var rng = random.new(each(1..=4))
  follow(List.filled_by(30, _ => random_step(edit rng)))
}
