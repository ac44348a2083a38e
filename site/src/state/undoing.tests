import test_tabs { BrowserTab, css, open_tab }
import ../driving/reading { plan_offers }
import ../driving/saved_plan { offer_text, plan_text, save_from_another_tab }
import ../driving/sheet { click_offers }

with test_tabs

// The net saving, the switch, and whether there's anything to undo.
fn state_of(tab: BrowserTab) -> Text {
  saving = tab.texts(css(".plan .totals dd")).last() else "empty"
  switch = if tab.is_checked("Apply the plan") { "on" } else { "off" }
  "{saving}, {switch}{if tab.is_disabled("Undo") { "" } else { ", can undo" }}"
}

fn undone(tab: BrowserTab) -> Text {
  tab.click("Undo")
  state_of(tab)
}

test "Undo takes back each change in turn, with the switch as it was just before" {
  set_time_limit(2m)
  tab = open_tab("/")
  expect state_of(tab) == "empty, off"
  click_offers(tab, "Plover", [1, 2])
  tab.click("Apply the plan")
  for _ in 0..2 { tab.click("Find the cheapest plan") }
  for _ in 0..2 { tab.click("Clear the plan") }

  expect undone(tab) == "€14,999,558, on, can undo"
  expect undone(tab) == "€3,389,347, off, can undo" and plan_offers(tab) == ["Plover 1 2"]
  expect undone(tab) == "€3,905,145, on, can undo" and plan_offers(tab) == ["Plover 1"]
  expect undone(tab) == "empty, off"
}

test "a restored plan is shared and saved, and only the tab that made the last change can undo" {
  set_time_limit(2m)
  (first, second) = (open_tab("/"), open_tab("/"))
  click_offers(first, "Plover", [1])
  first.click("Clear the plan")
  expect undone(first) == "€3,905,145, on, can undo" and state_of(second) == "€3,905,145, off"

  second.click("Find the cheapest plan")
  expect state_of(first) == "€14,999,558, on" and state_of(second) == "€14,999,558, on, can undo"
  second.reload()
  expect state_of(first) == "€14,999,558, on" and state_of(second) == "€14,999,558, off"
}

test "a search that finds the same offers, in another order, doesn't count in any tab" {
  set_time_limit(2m)
  (first, second) = (open_tab("/"), open_tab("/"))
  first.click("Find the cheapest plan")
  click_offers(first, "Plover", [1, 1])
  each(first, second).click("Find the cheapest plan")
  first.click("Undo")
  expect plan_offers(first).has("Plover 8") and plan_offers(second).has("Plover 8")
}

fn change_unheard(tab: BrowserTab) {
  save_from_another_tab(tab, plan_text([offer_text("Wren", 8)]), is_heard: false)
}

test "Undo leaves alone another tab's change that it hasn't heard of" {
  set_time_limit(2m)
  tab = open_tab("/")
  click_offers(tab, "Plover", [1, 2])
  tab.click("Apply the plan")
  change_unheard(tab)
  expect undone(tab).ends_with(", off") and plan_offers(tab) == ["Wren 8"]
  tab.reload()
  expect plan_offers(tab) == ["Wren 8"]
}

test "a change on top of one that wasn't heard is undone to that one, and no further" {
  set_time_limit(2m)
  tab = open_tab("/")
  click_offers(tab, "Plover", [1])
  change_unheard(tab)
  match each("Find the cheapest plan", "Clear the plan", "Tick") {
    "Tick" => click_offers(tab, "Merlin", [2])
    button => tab.click(button)
  }

  expect undone(tab).ends_with(", on") and plan_offers(tab) == ["Wren 8"]
}

test "Undo works when the browser won't save the plan" {
  set_time_limit(2m)
  tab = open_tab("/")
  click_offers(tab, "Plover", [1])
  tab.set_storage_full(true)
  click_offers(tab, "Plover", [2])
  tab.click("Find the cheapest plan")
  expect undone(tab) == "€3,389,347, on, can undo"
  expect undone(tab) == "€3,905,145, on, can undo"
  expect undone(tab) == "empty, off"
}
