// Short sessions that cross several panels, with README.md's figures or the owner's.
import test_tabs { BrowserTab, css, open_tab }
import ./driving/reading {
  headline_figures, order_rows, plan_offers, plan_totals, rows, supplier_rows,
}
import ./driving/saved_plan { offer_text, open_with_saved, plan_text, saved_text }
import ./driving/sheet { click_offers }

with test_tabs

fn show_month(tab: BrowserTab, index: Int, name: Str) {
  tab.type("Month", "{index}")
  expect tab.texts(css(".duty-timeline strong")) == [name]
}

fn net_saving(tab: BrowserTab) -> Text? { tab.texts(css(".plan .totals dd")).last() }

// Each row's orders and stake, with "All offers" last.
fn order_sums(tab: BrowserTab) -> List<Text> {
  rows(tab, [".orders tbody td:nth-child(4)", ".orders tbody td:nth-child(5)"])
}

fn order_numbers(tab: BrowserTab) -> List<Text> {
  tab.texts(css(".orders tbody tr:not(:last-child) strong")).map(name => Text(name.cut('.').0))
}

fn exposed_as_planned(tab: BrowserTab) -> List<Text> { tab.texts(css(".plan .exposed")) }

fn has_supplier_row(tab: BrowserTab, name: Str, standing: Str) -> Bool {
  supplier_rows(tab).any(row => row.starts_with(name) and row.ends_with(standing))
}

test "README.md's example runs as shown" {
  set_time_limit(2m)
  tab = open_tab("/")
  expect tab.is_visible("December 2026")
  expect headline_figures(tab)[0] == "11 of 17" and headline_figures(tab)[2] == "€15.2m"

  tab.click("Avocet Hybrid")
  expect rows(tab, [".facts dt", ".facts dt + dd"])
    == ["Margin +0.66", "Regional content 75.66%", "Duty avoided a month €2,748,900"]
  tab.click("Close")

  tab.click("Vistula Cells")
  expect tab.is_visible("5 models would fail, with these assemblies")
  expect tab.has_text(css(".impact .total"), "€14,797,150 of duty at stake a month")
  expect rows(tab, [".turned .name", ".turned .shift"]).has("Avocet Hybrid +0.66 → −7.11")

  tab.click("Find the cheapest plan")
  expect headline_figures(tab)[0] == "17 of 17" and tab.is_visible(css(".order-list"))
  expect plan_totals(tab) == "€239,442 €15,239,000 €14,999,558"
  tab.click("Undo")
  expect plan_offers(tab) == [] and headline_figures(tab)[0] == "11 of 17"
}

test "a plan's figures and its exposed cars follow the month" {
  set_time_limit(2m)
  tab = open_tab("/")
  click_offers(tab, "Avocet Electric", [6])
  expect exposed_as_planned(tab) == ["Exposed as planned: Plover Electric"]
  show_month(tab, 22, "November 2026")
  expect exposed_as_planned(tab) == ["No model is exposed as planned."]
  expect net_saving(tab) == "€3,088,010" and order_sums(tab)[0] == "€3,146,628 €3,893,400"
}

test "every panel agrees that a supplier hasn't filed, in the month before its first declaration" {
  set_time_limit(2m)
  tab = open_tab("/")
  click_offers(tab, "Avocet Electric", [6])
  tab.click("All")
  show_month(tab, 3, "April 2025")
  expect order_rows(tab)[0]
    == "6. Anode from Kalix Cathode No declaration on file Avocet Electric €3,341,129 €0"
  expect net_saving(tab) == "−€1,324,233"
  expect has_supplier_row(tab, "Kalix Cathode", "Not filed")
  expect tab.texts(css(".watchlist .entry"))
    .has("Kalix Cathode No declaration on file €15.9m to save")
}

test "the chart and the impact each word a supplier that's expired, unfiled, abroad or declared" {
  set_time_limit(2m)
  tab = open_tab("/")
  show_month(tab, 14, "March 2026")
  tab.click("All")
  for (name, standing) in [
    ("Odra Seating", "Expired"),
    ("Calder Tyres", "Not filed"),
    ("Kitano Precision", "Abroad"),
  ] {
    tab.click("Include {name}")
    expect has_supplier_row(tab, name, standing)
  }

  expect tab.texts(css(".impact .who")) == [
    "Odra Seating · Declaration expired after Feb 2026",
    "Calder Tyres · No declaration on file",
    "Kitano Precision · Outside the region",
  ]
  expect tab.texts(css(".impact h2")) == ["If 2 suppliers declared"]
  expect tab.has_text(css(".impact .total"), "€22,628,750 of duty saved")

  tab.click("Include Morava Harness")
  expect tab.texts(css(".impact .who"))[3] == "Morava Harness · Declaration valid through Sep 2026"
  expect tab.texts(css(".impact h2")) == ["Without Morava Harness"]
  expect tab.has_text(css(".impact .total"), "€14,377,800 of duty at stake")
}

test "undoing a search leaves the month, the cushion and the what-ifs alone" {
  set_time_limit(2m)
  tab = open_tab("/")
  tab.type("Cushion", "2")
  tab.type("Move the Yen", "5")
  tab.click("Find the cheapest plan")
  expect net_saving(tab) == "€30,156,034"
  show_month(tab, 5, "June 2025")
  tab.click("Undo")
  expect plan_offers(tab) == [] and not tab.is_checked("Apply the plan") and tab.is_disabled("Undo")
  expect tab.is_visible("June 2025") and tab.value("Cushion") == "2"
  expect tab.texts(css(".what-if p")) == ["Every figure supposes JPY +5%"]
  expect tab.texts(css(".under-cushion")) == [
    "Under the cushion: Dunlin Electric (−2.38), Curlew (−0.27), Merlin (−3.82) and Heron Electric (−1.05)",
  ]
}

test "undoing an offer brings back the one that it replaced, and that's saved" {
  set_time_limit(2m)
  tab = open_tab("/")
  click_offers(tab, "Plover", [2, 3])
  expect net_saving(tab) == "−€153,309"
  tab.click("Undo")
  expect plan_offers(tab) == ["Plover 2"] and net_saving(tab) == "€3,758,602"
  expect saved_text(tab) == plan_text([offer_text("Plover", 2)])
  tab.reload()
  expect net_saving(tab) == "€3,758,602"
  expect not tab.is_checked("Apply the plan") and tab.is_disabled("Undo")
}

test "a saved plan opens with its figures, and with the switch off" {
  set_time_limit(2m)
  tab = open_with_saved(plan_text([offer_text("Merlin", 2), offer_text("Merlin", 4)]))
  expect not tab.is_checked("Apply the plan") and headline_figures(tab)[0] == "11 of 17"
  expect net_saving(tab) == "€662,810" and order_numbers(tab) == ["2", "4"]
  expect order_sums(tab) == ["€345,484 €874,650", "€385,350 €874,650", "€730,834 €874,650"]
}

test "at a threshold of 90%, the cheapest plan has six offers, by greatest stake" {
  set_time_limit(2m)
  tab = open_tab("/")
  tab.type("Threshold", "90")
  tab.click("Find the cheapest plan")
  expect headline_figures(tab)[0] == "11 of 17" and net_saving(tab) == "€32,078,691"
  expect order_numbers(tab) == ["2", "4", "7", "1", "5", "8"]
  expect tab.texts(css(".orders tbody td:last-child"))[..6]
    == ["€40,896,600", "€16,761,900", "€9,452,000", "€4,387,200", "€2,883,000", "€0"]
  expect order_sums(tab)[6..] == ["€52,561,146 €40,896,600"]
}

test "at a threshold of 60%, the cheapest plan only buys cheaper parts" {
  set_time_limit(2m)
  tab = open_tab("/")
  tab.type("Threshold", "60")
  tab.click("Find the cheapest plan")
  expect headline_figures(tab)[0] == "17 of 17"
  expect order_numbers(tab) == ["8"] and order_sums(tab)[0] == "€13,082,699 €0"
  expect plan_totals(tab) == "−€3,902,366 €0 €3,902,366"
  expect exposed_as_planned(tab) == ["Exposed as planned: Merlin Electric"]
}
