import test_tabs { BrowserTab, css, open_tab }
import ../driving/reading { headline_figures, plan_offers, plan_rows, plan_totals }

with test_tabs

fn under_cushion(tab: BrowserTab) -> List<Text> { tab.texts(css(".under-cushion")) }

// The top of the page has to agree with the switch.
fn is_applied(tab: BrowserTab) -> Bool {
  expect tab.is_visible("The sourcing plan is applied.") == tab.is_checked("Apply the plan")
  tab.is_checked("Apply the plan")
}

test "the cheapest plan has the greatest net saving first, whatever is brushed or picked" {
  tab = open_tab("/")
  if each(false, true) {
    tab.click("Sázava Gears")
    tab.click("Failing")
  }

  tab.click("Find the cheapest plan")
  expect plan_offers(tab) == [
    "Plover 1 8", "Avocet Electric 6", "Dunlin Electric 5 8", "Curlew 1 8", "Heron Electric 2 4 8",
    "Merlin 2 4", "Dunlin 8", "Wren 8", "Plover Electric 8", "Wren Electric 8",
  ]
  expect plan_totals(tab) == "€239,442 €15,239,000 €14,999,558"
  expect plan_rows(tab)[5].ends_with(" €662,810")
  expect under_cushion(tab) == []
}

test "the plan is empty at first, and after it's cleared" {
  tab = open_tab("/")
  if each(false, true) {
    tab.click("Find the cheapest plan")
    tab.click("Clear the plan")
  }

  expect not is_applied(tab)
  expect plan_rows(tab) == [] and plan_totals(tab) == ""
  expect tab.has_text(css(".plan .nothing"), "The plan is empty.")
}

test "a cushion buys margin, and the model that can't reach it is named" {
  tab = open_tab("/")
  tab.type("Cushion", "2")
  tab.click("Find the cheapest plan")
  expect plan_rows(tab).size == 15 and not tab.texts(css(".planned .name")).has("Dunlin")
  expect plan_totals(tab) == "€1,932,448 €15,239,000 €13,306,552"
  expect plan_rows(tab)
    .has("Heron Van 2. Steering rack 8. Subframes and arms +0.04 +7.76 €201,569 €0 −€201,569")
  expect plan_offers(tab).has("Merlin 2 4")
  expect under_cushion(tab) == ["Under the cushion: Merlin (+1.09)"]
  tab.type("Cushion", "1")
  expect under_cushion(tab) == ["No model is under the cushion."]
}

test "a new cushion leaves the plan alone, and names models that have no offer too" {
  tab = open_tab("/")
  tab.click("Find the cheapest plan")
  before = plan_rows(tab)
  tab.type("Cushion", "1")
  expect plan_rows(tab) == before
  expect under_cushion(tab)[0].ends_with("Merlin Electric (+0.30) and Heron Van (+0.04)")
}

test "a plan that's found under a what-if keeps its offers afterwards" {
  tab = open_tab("/")
  tab.type("Move the Yen", "5")
  tab.click("Find the cheapest plan")
  found = plan_offers(tab)
  expect found.size == 15 and plan_totals(tab) == "€919,457 €31,914,150 €30,994,693"
  tab.click("Back to the records")
  expect not is_applied(tab) and headline_figures(tab)[0] == "11 of 17"
  expect plan_offers(tab) != found and plan_offers(tab).sorted() == found.sorted()
  expect plan_totals(tab) == "€1,355,056 €15,239,000 €13,883,944"
}

fn stake_of_sazava(tab: BrowserTab) -> Text {
  tab.click("Sázava Gears")
  stake = tab.texts(css(".impact .total strong")).join("")
  tab.click("Close the impact")
  stake
}

test "the switch changes the figures and the stakes, but not the panel" {
  tab = open_tab("/")
  tab.click("Find the cheapest plan")
  expect is_applied(tab) and headline_figures(tab) == ["17 of 17", "9", "€0", "€51.9m"]
  expect stake_of_sazava(tab) == "€37,523,300"
  panel = tab.texts(css(".plan"))

  tab.click("Apply the plan")
  expect not is_applied(tab) and headline_figures(tab) == ["11 of 17", "6", "€15.2m", "€38.3m"]
  expect stake_of_sazava(tab) == "€30,633,250"
  expect tab.texts(css(".plan")) == panel
}

test "nothing else changes with an empty plan, or once the records are back" {
  tab = open_tab("/")
  others = css(".masthead, .panel:not(.plan)")
  before = tab.texts(others)
  tab.click("Apply the plan")
  expect is_applied(tab) and tab.texts(others) == before
  tab.click("Find the cheapest plan")
  expect tab.texts(others) != before
  tab.click("Back to the records")
  expect not is_applied(tab) and tab.texts(others) == before and plan_rows(tab).size == 10
}

test "a sheet is for the planned car, and says so, only while the plan is applied" {
  tab = open_tab("/")
  tab.click("Find the cheapest plan")
  tab.click("Merlin")
  expect tab.texts(css("dialog .top span"))
    == ["On the edge", "December 2026, supposing the sourcing plan"]
  tab.click("Close")
  tab.click("Apply the plan")
  tab.click("Merlin")
  expect tab.texts(css("dialog .top span")) == ["Pays duty", "December 2026"]
}
