import random { Rng }
import test_tabs { BrowserTab, css, role, wait }
import ../driving/saved_plan { offer_text, plan_text, save_from_another_tab }
import ../driving/screens { open_tall_tab }

with test_tabs

const japan = css(".by-country .bar-row", showing: "Japan")

fn tips(tab: BrowserTab) -> List<Text> { tab.texts(role(:tooltip)) }

test "a tooltip that's open while the months play ends with December's figures" {
  set_time_limit(2m)
  tab = open_tall_tab()
  tab.click("Play the months")
  if each(true, false) {
    tab.hover(japan)
  } else {
    tab.press("tab")
    tab.focus(japan)
  }

  wait(500ms)
  expect tips(tab).size == 1
  wait(15s)
  expect tab.is_visible("December 2026")
  expect tips(tab).all(tip => tip == "Imported €25.7m · Rolled up €11.4m")
}

test "a tooltip doesn't keep its figures when a currency moves" {
  tab = open_tall_tab()
  tab.focus("Move the Yen")
  tab.hover(japan)
  wait(1s)
  expect tips(tab) == ["Imported €25.7m · Rolled up €11.4m"]
  if each(true, false) {
    for _ in 0..5 { tab.press("right") }
  } else {
    // A screen reader moves a slider like this, with no key.
    tab.type("Move the Yen", "5")
  }

  wait(1s)
  moved = "Imported €24.0m · Rolled up €11.0m"
  expect tab.value("Move the Yen") == "5" and tips(tab).all(tip => tip == moved)
  tab.hover(css("h1"))
  wait(1s)
  tab.hover(japan)
  wait(1s)
  expect tips(tab) == [moved]
}

// One of each kind of element that has figures in its tooltip.
const holders: List<Text> = [
  ".by-country .bar-row:first-child",
  ".by-component .bar-row:first-child",
  ".by-supplier tbody tr:first-child .label",
  ".impact .import:first-child",
  ".duty-timeline .month:nth-child(24)",
]

// None of these is a press or a key, at which the widget would hide the tooltip by itself.
fn disturb(tab: BrowserTab, edit rng: Rng) {
  match rng.below(5) {
    0 => tab.type("Month", "{rng.below(24)}")
    1 => tab.type("Move the Yen", "{rng.between(-20, 20)}")
    2 => tab.type("Threshold", "{rng.between(70, 80)}")
    3 => tab.type("Least margin", "{rng.between(-20, -10)}")
    else => save_from_another_tab(tab, plan_text([offer_text("Plover", rng.between(1, 4))]))
  }
}

test "whatever changes under it, an open tooltip says what its element says now" {
  set_time_limit(3m)
  at = each(0..holders.size)
  tab = open_tall_tab()
  for control in ["All", "Kitano Precision", "Apply the plan"] { tab.click(control) }

  var rng = random.new(at), changes = 0
  for _ in 0..12 {
    tab.hover(css("h1"))
    tab.hover(css(holders[at]))
    wait(1s)
    before = tips(tab)
    expect before == [tab.attribute(css(holders[at]), "data-tip") else ""]

    disturb(tab, edit rng)
    if tab.attribute(css(holders[at]), "data-tip") != before[0] { changes += 1 }
    for pause in [0s, 1s] {
      wait(pause)
      for tip in tips(tab) {
        expect tab.attribute(css("[data-tip][aria-describedby]"), "data-tip") == tip
      }
    }
  }

  expect changes > 0
}
