// The plan as the browser keeps it. The key and the text are written out here, and not taken from
// the page's code, so that a change which would strand an analyst's saved plan is noticed.
import test_tabs { BrowserTab, open_tab }

const plan_key = "sourcing-plan"

pub fn offer_text(model: Str, number: Int) -> Text {
  `{"model":"` + model + `","offer":` + "{number}}"
}

pub fn plan_text(offers: [Text]) -> Text { `{"picks":[` + offers.join(",") + "]}" }

expect plan_text([offer_text("Plover", 2)]) == `{"picks":[{"model":"Plover","offer":2}]}`

pub fn saved_text(tab: BrowserTab) -> Text? { tab.stored(:local, plan_key) }

// A tab that's frozen, or in the browser's back and forward cache, doesn't hear of the change.
pub fn save_from_another_tab(tab: BrowserTab, text: Str, is_heard: Bool = true) {
  tab.store(:local, plan_key, text, is_heard: is_heard)
}

pub fn open_with_saved(text: Str) -> BrowserTab {
  tab = open_tab("/")
  save_from_another_tab(tab, text)
  tab.reload()
  tab
}
