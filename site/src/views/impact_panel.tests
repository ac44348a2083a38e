import test_tabs { BrowserTab, css, open_tab }
import ../driving/reading { headline_figures, rows, style }
import ../driving/sheet { click_offers, open_sheet }

with test_tabs

fn cars(tab: BrowserTab, list: Str) -> List<Text> {
  rows(tab, [".{list} .name", ".{list} .shift", ".{list} .duty"])
}

fn total(tab: BrowserTab) -> Text { tab.texts(css(".impact .total strong")).join("") }

test "a supplier's impact lists each car and assembly that would fail, and the duty" {
  tab = open_tab("/")
  figures = headline_figures(tab)
  tab.click("Vistula Cells")
  expect tab.is_visible("Without Vistula Cells") and total(tab) == "€14,797,150"
  expect tab.is_visible("That's for the whole fleet. The brushed models have €7,092,750 of it.")
  expect cars(tab, "turned") == [
    "Merlin Electric +0.30 → −20.21 €1,360,350",
    "Avocet Hybrid +0.66 → −7.11 €2,748,900",
    "Curlew Electric +1.53 → −19.85 €2,983,500",
    "Plover Electric +9.55 → −10.32 €4,903,800",
    "Wren Electric +9.83 → −7.74 €2,800,600",
  ]
  expect tab.texts(css(".turned .assembly"))[0] == "Battery 60% → 38%"
  expect headline_figures(tab) == figures
}

test "the lanes show where each model would land, until the impact is closed" {
  tab = open_tab("/")
  tab.click("Vistula Cells")
  expect tab.count(css(".move.crosses")) == 5 and tab.count(css(".move")) == 7
  expect style(tab, ".lane:last-child .ghost-dot") == "left: 30.65%;"
  tab.click("Close the impact")
  expect tab.count(css(".move")) == 0 and tab.count(css(".impact")) == 0
}

test "a second supplier adds only the cars that the first didn't sink" {
  tab = open_tab("/")
  tab.click("Vistula Cells")
  tab.click("Include Kalix Cathode")
  expect tab.is_visible("Without 2 suppliers") and total(tab) == "€14,797,150"
  tab.click("Include Narew Plastics")
  expect total(tab) == "€19,734,550"
  expect cars(tab, "turned")[0] == "Heron Van +0.04 → −0.85 €4,937,400"
}

test "neither the brush nor a filter changes the impact" {
  tab = open_tab("/")
  tab.click("Odra Seating")
  before = cars(tab, "turned")
  tab.click("Failing")
  tab.click(css(".label", text: "China"))
  expect total(tab) == "€22,180,050" and cars(tab, "turned") == before
}

test "an assembly can fail without sinking its car" {
  tab = open_tab("/")
  tab.click("Jizera Lighting")
  expect total(tab) == "€0" and tab.is_visible("No model would fail because of this.")
  expect cars(tab, "shaken").size == 17
  expect cars(tab, "shaken")[0] == "Avocet Electric −10.93 unchanged Pays anyway"
  expect cars(tab, "shaken")[6] == "Heron Van +0.04 unchanged Still free"
}

test "a supplier that sinks no car says so in a sentence, and gives an unmoved margin once" {
  tab = open_tab("/")
  tab.click("Dalby Safety")
  expect tab.texts(css(".impact h3")) == ["Assemblies would fail here, but the verdict stands"]
  expect tab.texts(css(".cars p")) == ["No model would fail because of this."]
  expect cars(tab, "shaken")[0] == "Avocet Electric −10.93 unchanged Pays anyway"
}

test "a lapsed supplier shows what a new declaration would win, and what it once held up" {
  tab = open_tab("/")
  tab.click("Morava Harness")
  expect tab.is_visible("If Morava Harness declared") and total(tab) == "€8,086,600"
  expect tab.texts(css(".who")) == ["Czechia · Declaration expired after Sep 2026"]
  expect cars(tab, "turned")
    == ["Avocet Electric −10.93 → +5.49 €3,812,200", "Plover −2.74 → +1.05 €4,274,400"]
  expect tab.texts(css(".turned .assembly")) == ["Battery 59% → 62%"]
  tab.type("Month", "20")
  expect tab.is_visible("Without Morava Harness") and total(tab) == "€4,272,000"
}

test "a supplier abroad has nothing at stake, so its parts are shown" {
  tab = open_tab("/")
  tab.click("Kitano Precision")
  expect tab.has_text(css(".impact"), "Nothing is at stake.") and tab.count(css(".move")) == 0
  expect rows(tab, [".import .name", ".import .duty"])
    == ["Chassis €21.0m", "Transmission €15.0m", "Engine €11.8m", "Interior €4.1m"]
}

fn picked(tab: BrowserTab) -> List<Text> {
  tab.texts(css(".who")).map(it => Text(it.cut_text(" · ").0))
}

test "a supplier abroad is never said to declare" {
  tab = open_tab("/")
  tab.click("Kitano Precision")
  expect tab.texts(css(".impact h2")) == ["Kitano Precision"]
  tab.click("Heron Van")
  expect tab.texts(css(".facts .toned")) == ["+0.04"] and tab.count(css(".facts dt")) == 3
  tab.click("Close")

  tab.click("Include Morava Harness")
  expect tab.texts(css(".impact h2")) == ["If Morava Harness declared"]
  expect picked(tab) == ["Kitano Precision", "Morava Harness"] and total(tab) == "€8,086,600"
  open_sheet(tab, "Heron Van")
  expect tab.texts(css(".facts dt"))[3] == "If Morava Harness declared"
  expect tab.texts(css(".facts .toned")) == ["+0.04", "+7.81"]
}

test "a supplier with no declaration is never said to lose one" {
  tab = open_tab("/")
  tab.click("Sázava Gears")
  tab.click("Include Morava Harness")
  tab.click("Include Kitano Precision")
  expect tab.texts(css(".impact h2")) == ["Without Sázava Gears"] and total(tab) == "€30,633,250"
  expect picked(tab) == ["Sázava Gears", "Morava Harness", "Kitano Precision"]
  tab.click("Include Vistula Cells")
  expect tab.texts(css(".impact h2")) == ["Without 2 suppliers"]
}

test "a supplier abroad that the plan drops altogether gets a sentence, and not an empty list" {
  set_time_limit(2m)
  tab = open_tab("/")
  tab.click("Lanhai Materials")
  expect tab.count(css(".impact h3")) == 1
  for family in ["Wren", "Dunlin", "Plover", "Avocet", "Curlew", "Merlin"] {
    click_offers(tab, "{family} Electric", [6])
  }

  click_offers(tab, "Avocet Hybrid", [6])
  click_offers(tab, "Dunlin Electric", [5])
  expect tab.is_visible("The planned cars have none of these parts.")
  expect tab.count(css(".impact h3")) == 0
}
