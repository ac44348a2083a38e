import test_tabs { open_tab }
import ../driving/reading { headline_figures, offer_tick, plan_offers, plan_totals }
import ../driving/saved_plan { offer_text, open_with_saved, plan_text, saved_text }
import ../driving/sheet { click_offers }

with test_tabs

test "a reload keeps the plan, and opens with the switch off" {
  set_time_limit(2m)
  tab = open_tab("/")
  tab.type("Month", "20")
  tab.click("Find the cheapest plan")
  found = plan_offers(tab).sorted()
  expect found.size == 17 and plan_totals(tab) == "−€3,496,466 €7,164,050 €10,660,516"

  tab.reload()
  expect tab.is_visible("December 2026") and not tab.is_checked("Apply the plan")
  expect headline_figures(tab)[0] == "11 of 17" and plan_offers(tab).sorted() == found
  expect plan_totals(tab) == "−€3,270,721 −€21,973,800 −€18,703,079"
  tab.click("Apply the plan")
  expect headline_figures(tab)[0] == "4 of 17" and headline_figures(tab)[2] == "€37.2m"

  tab.click("Clear the plan")
  tab.reload()
  expect plan_offers(tab) == []
}

test "a saved plan that can't be read is dropped, and a new one can be made" {
  set_time_limit(2m)
  cut_short = plan_text([offer_text("Plover", 1)]).replace("]}", "")
  tab = open_with_saved(each("", "[]", `{"picks":7}`, cut_short))
  expect plan_offers(tab) == [] and headline_figures(tab)[0] == "11 of 17"
  tab.click("Wren")
  tab.click(offer_tick(8))
  tab.reload()
  expect plan_offers(tab) == ["Wren 8"]
}

test "a saved offer that can't be read, or isn't an open offer, is dropped alone" {
  set_time_limit(2m)
  offers: List<Text> = [
    offer_text("Plover", 1), offer_text("Plover", 1), offer_text("Plover", 6),
    offer_text("Plover", 9), offer_text("Wren", 1), offer_text("Dodo", 8),
    `{"model":"Wren","offer":"eight"}`, `{"model":"Wren","offer":1e99}`, `{"offer":8}`, `null`,
    offer_text("Merlin", 2), offer_text("Merlin", 3),
  ]
  tab = open_with_saved(plan_text(offers))
  expect plan_offers(tab) == ["Plover 1", "Merlin 3"]
  tab.click("Merlin")
  tab.click(offer_tick(3))
  expect saved_text(tab) == plan_text([offer_text("Plover", 1)])
}

test "two tabs share the plan and lose none of each other's ticks, but each has its own switch" {
  set_time_limit(2m)
  (one, other) = (open_tab("/"), open_tab("/"))
  one.click("Plover")
  other.click("Plover")
  one.click(offer_tick(2))
  expect other.is_checked(offer_tick(2)) and not other.is_checked("Apply the plan")
  expect headline_figures(other)[0] == "11 of 17"
  other.click(offer_tick(3))
  one.click(offer_tick(1))
  expect plan_offers(one) == ["Plover 1 3"] and plan_offers(other) == ["Plover 1 3"]
}

test "a plan can still be made when the browser won't save it" {
  tab = open_tab("/")
  tab.set_storage_full(true)
  click_offers(tab, "Plover", [2, 8])
  expect plan_offers(tab) == ["Plover 2 8"] and tab.is_checked("Apply the plan")
  tab.click("Find the cheapest plan")
  expect plan_offers(tab).size == 10 and headline_figures(tab)[0] == "17 of 17"
}
