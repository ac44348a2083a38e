import test_tabs { BrowserTab, css, open_tab }
import ../driving/reading { headline_figures, offer_tick, plan_offers, plan_rows }
import ../driving/screens { open_tall_tab }
import ../driving/sheet { click_offers }

with test_tabs

fn offer_row(tab: BrowserTab, number: Int) -> Text {
  tab.texts(css(".offers tr:has([data-offer='{number}'])")).join("")
}

fn branch(tab: BrowserTab, name: Str) -> Text {
  tab.texts(css(".tree .branch")).first_where(it => it.starts_with(name)) else ""
}

test "a sheet lists its offers, and a tick puts the new part in its tree" {
  tab = open_tall_tab()
  tab.click("Avocet Electric")
  expect tab.texts(css(".offers label")) == [
    "2. Steering rack from Penrose Chassis",
    "3. Steering rack from Morava Harness",
    "4. Wiring harness from Lindauer Electronic",
    "6. Anode from Kalix Cathode",
    "8. Subframes and arms from Lanhai Materials",
  ]
  expect offer_row(tab, 6).ends_with("Declaration valid through Apr 2027 +50% +3.04 €3,117,109")
  expect offer_row(tab, 8).contains("Outside the region −30%")

  tab.click("6. Anode from Kalix Cathode")
  tab.click(css(".tree strong", text: "Cells"))
  expect branch(tab, "Anode").starts_with(
    "Anode Kalix Cathode · Sweden · 26,813 SEK In place of the part from Lanhai Materials Declared"
  )
  expect branch(tab, "Battery").starts_with("Battery Qualifies 93.44%")
  tab.click("Close")
  expect plan_rows(tab) == ["Avocet Electric 6. Anode −10.93 +3.04 €695,091 €3,812,200 €3,117,109"]
  expect headline_figures(tab)[0] == "12 of 17" and headline_figures(tab)[2] == "€11.4m"
}

test "a second offer for a part replaces the first, and counts only while it's declared" {
  tab = open_tab("/")
  tab.click("Plover")
  tab.click(offer_tick(2))
  expect plan_rows(tab) == ["Plover 2. Steering rack −2.74 +4.92 €515,798 €4,274,400 €3,758,602"]
  expect offer_row(tab, 3).ends_with("Declaration expired after Sep 2026 +20% −2.97 −€3,911,911")

  tab.click(offer_tick(3))
  expect tab.is_checked(offer_tick(3)) and not tab.is_checked(offer_tick(2))
  expect branch(tab, "Steering rack")
    .contains("16,884 CZK In place of the part from Kitano Precision Undeclared")
  expect plan_rows(tab) == ["Plover 3. Steering rack −2.74 −2.97 €138,909 −€14,400 −€153,309"]
  tab.type("Month of this sheet", "20")
  expect plan_rows(tab) == ["Plover 3. Steering rack +1.64 +8.93 €208,155 €0 −€208,155"]
}

test "a cheaper part can sink a car, until the plan is cleared" {
  tab = open_tab("/")
  click_offers(tab, "Heron Van", [8])
  expect plan_rows(tab)
    == ["Heron Van 8. Subframes and arms +0.04 −2.99 −€412,783 −€4,895,800 −€4,483,017"]
  expect headline_figures(tab)[0] == "10 of 17" and headline_figures(tab)[2] == "€20.1m"
  tab.click("Clear the plan")
  expect headline_figures(tab)[0] == "11 of 17" and headline_figures(tab)[2] == "€15.2m"
}

test "an offer's figures depend on the others that are ticked, and a ticked one's are for losing it" {
  tab = open_tab("/")
  tab.click("Merlin")
  expect offer_row(tab, 2).ends_with(" −€99,282") and offer_row(tab, 4).ends_with(" −€112,909")
  tab.click(offer_tick(2))
  expect offer_row(tab, 2).ends_with(" −9.24 if unticked €99,282 if unticked")
  expect offer_row(tab, 4).ends_with(" +1.09 €762,092")
}

test "only a ticked offer's figures say that they're for unticking it" {
  tab = open_tab("/")
  tab.click("Avocet Electric")
  tab.click(offer_tick(6))
  expect offer_row(tab, 6).ends_with(" +50% −10.93 if unticked −€3,117,109 if unticked")
  expect [2, 3, 4, 6, 8].filter(number => offer_row(tab, number).contains("if unticked")) == [6]
  tab.click(offer_tick(6))
  expect offer_row(tab, 6).ends_with(" +50% +3.04 €3,117,109")
}

test "the offers read the same with the switch off, and only a tick turns it on" {
  tab = open_tab("/")
  tab.click("Find the cheapest plan")
  tab.click("Offers for the Plover")
  listed = tab.texts(css(".offer-list"))
  tab.click("Close")
  tab.click("Apply the plan")
  tab.click("Offers for the Plover")
  expect tab.texts(css(".offer-list")) == listed and tab.is_checked(offer_tick(8))

  tab.click(offer_tick(8))
  expect plan_offers(tab).has("Plover 1") and not tab.is_checked("Apply the plan")
  tab.click(offer_tick(8))
  expect plan_offers(tab).has("Plover 1 8") and tab.is_checked("Apply the plan")
}

test "the search replaces what was ticked" {
  tab = open_tab("/")
  click_offers(tab, "Heron Van", [8])
  tab.click("Find the cheapest plan")
  expect plan_offers(tab).size == 10 and not plan_offers(tab).has("Heron Van 8")
}
