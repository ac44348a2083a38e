import test_tabs { BrowserTab, css, open_tab, role, wait }

with test_tabs

const japan = css(".by-country .bar-row", showing: "Japan")

// A scroll hides a tooltip, so this has room for the whole page.
fn open_tall_tab() -> BrowserTab {
  tab = open_tab("/")
  tab.resize(1440, 1800)
  tab
}

fn tips(tab: BrowserTab) -> List<Text> { tab.texts(role(:tooltip)) }

test "a tooltip that's open while the months play ends with December's figures" {
  set_time_limit(2m)
  tab = open_tall_tab()
  tab.click("Play the months")
  if each(true, false) {
    tab.hover(japan)
  } else {
    tab.press("tab")
    tab.focus(japan)
  }

  wait(500ms)
  expect tips(tab).size == 1
  wait(15s)
  expect tab.is_visible("December 2026")
  expect tips(tab).all(tip => tip == "Imported €25.7m · Rolled up €11.4m")
}

test "a tooltip doesn't keep its figures when a currency moves" {
  tab = open_tall_tab()
  tab.focus("Move the Yen")
  tab.hover(japan)
  wait(1s)
  expect tips(tab) == ["Imported €25.7m · Rolled up €11.4m"]
  if each(true, false) {
    for _ in 0..5 { tab.press("right") }
  } else {
    // A screen reader moves a slider like this, with no key.
    tab.type("Move the Yen", "5")
  }

  wait(1s)
  moved = "Imported €24.0m · Rolled up €11.0m"
  expect tab.value("Move the Yen") == "5" and tips(tab).all(tip => tip == moved)
  tab.hover(css("h1"))
  wait(1s)
  tab.hover(japan)
  wait(1s)
  expect tips(tab) == [moved]
}
