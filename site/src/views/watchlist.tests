import test_tabs { BrowserTab, css, open_tab }
import ../driving/reading { headline_figures, rows }

with test_tabs

fn listed(tab: BrowserTab) -> List<Text> { rows(tab, [".watchlist .label", ".watchlist .worth"]) }

test "the watchlist prices each declaration, and its totals count each car once" {
  tab = open_tab("/")
  expect listed(tab) == [
    "Ending within 3 months €38.3m at stake",
    "Vistula Cells €14.8m at stake",
    "Sázava Gears €30.6m at stake",
    "Jizera Lighting €0 at stake",
    "Lapsed or never filed €15.2m to save",
    "Morava Harness €8.1m to save",
    "Calder Tyres €6.1m to save",
  ]
  expect headline_figures(tab)[3] == "€38.3m" and tab.is_visible("3 declarations end soon")
}

test "a declaration that lasts three more months isn't listed yet" {
  tab = open_tab("/")
  tab.type("Month", "22")
  expect tab.texts(css(".ending .label"))[1..] == ["Vistula Cells", "Sázava Gears"]
  tab.type("Month", "0")
  expect listed(tab)[0] == "Ending within 3 months None" and headline_figures(tab)[3] == "€0"
}

test "a group's heading shows the impact of all its suppliers together" {
  tab = open_tab("/")
  tab.click(css(".ending .all"))
  expect tab.is_visible("Without 3 suppliers")
  expect tab.texts(css(".impact .total strong")) == ["€38,337,650"]
}

test "a renewal that leaves no gap raises no alarm, and one that leaves a gap does" {
  tab = open_tab("/")
  tab.type("Month", "10")
  expect tab.is_visible("November 2025")
  expect listed(tab)[0] == "Ending within 3 months None" and headline_figures(tab)[3] == "€0"
  tab.type("Month", "11")
  expect tab.texts(css(".ending .label"))[1..] == ["Odra Seating"]
  expect tab.texts(css(".ending small")) == ["Declaration valid through Feb 2026"]
  expect headline_figures(tab)[3] == "€10.8m"
  tab.click(css(".by-supplier .label", text: "Vistula Cells"))
  expect tab.texts(css(".who")) == ["Poland · Declaration valid through Jan 2027"]
}
